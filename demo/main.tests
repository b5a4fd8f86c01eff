test "a toolbar that's a little short of room keeps its important buttons large" {
  expect draw(toolbar().layout(64)) == """
    | [Pa]  [Cu] | [Bo] Bold      | [Ta]  [Pi] Picture |  [Fi]   |
    | [__]  [Co] | [It] Italic    | [__]  [Ch] Chart   |  [Re]   |
    | Paste      | [Un] Underline | Table [Sh] Shape   |  [Se]   |
    | Clipboard  |      Font      |       Insert       | Editing |
    """
}

test "a narrow toolbar lists its menus" {
  expect draw(toolbar().layout(32)).lines().last_items(2)
    == ["Clipboard menu: Paste, Cut, Copy", "Insert menu: Table, Picture, Chart, Shape"]
}

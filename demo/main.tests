test "a wide toolbar runs its Font group in two rows" {
  expect draw(toolbar().layout(100)) == """
    | [Pa]  [Cu] Cut  | [Fa] Face[Si] Size      | [Ta]   [Pi]   [Ch]  [Sh]  | [Fi]  [Re]    [Se]  |
    | [__]  [Co] Copy | [Bo][It][Un] [Co] Color | [__]   [__]   [__]  [__]  | [__]  [__]    [__]  |
    | Paste           |                         | Table Picture Chart Shape | Find Replace Select |
    |    Clipboard    |          Font           |          Insert           |       Editing       |
    """
}

test "a toolbar that's a little short of room keeps its important buttons large" {
  expect draw(toolbar().layout(64)) == """
    | [Pa]  [Cu] | [Fa] Face[Si] Size | [Ta]  [Pi] Picture |  [Fi]   |
    | [__]  [Co] | [Bo][It][Un]       | [__]  [Ch] Chart   |  [Re]   |
    | Paste      | [Co] Color         | Table [Sh] Shape   |  [Se]   |
    | Clipboard  |        Font        |       Insert       | Editing |
    """
}

test "a narrow toolbar lists its menus" {
  expect draw(toolbar().layout(32)).lines().last_items(3) == [
    "Clipboard menu: Paste, Cut, Copy",
    "Font menu: Face, Size, Bold, Italic, Underline, Color",
    "Insert menu: Table, Picture, Chart, Shape",
  ]
}

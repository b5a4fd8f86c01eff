const clipboard = Group {
  id: "clipboard",
  caption_width: 60,
  menu_width: 50,
  commands: [
    Command { id: "paste", large: 44 },
    Command { id: "cut", medium: 56, small: 24 },
    Command { id: "copy", medium: 64, small: 24, linked_to_previous: true },
  ],
}

fn rect(x: Int, y: Int, width: Int, height: Int) -> Rect { Rect { x, y, width, height } }

test "a wide bar shows every button at its largest" {
  fitted = Bar.new([clipboard, clipboard]).layout(1000)
  expect (fitted.width, fitted.height) == (237, 90)
  expect fitted.groups[1] == PlacedGroup {
    id: "clipboard",
    bounds: rect(119, 0, 118, 90),
    caption: rect(148, 72, 60, 18),
    content: :buttons([
      Button { id: "paste", size: :large, bounds: rect(123, 0, 44, 72) },
      Button { id: "cut", size: :medium, bounds: rect(169, 0, 56, 24) },
      Button { id: "copy", size: :medium, bounds: rect(169, 24, 64, 24) },
    ]),
  }
}

test "a folded group lists its commands in order" {
  expect Bar.new([clipboard]).layout(60).groups == [
    PlacedGroup {
      id: "clipboard",
      bounds: rect(0, 0, 58, 90),
      caption: none,
      content: :menu(Menu { button: rect(4, 0, 50, 90), commands: ["paste", "cut", "copy"] }),
    },
  ]
}

test "a bar that fits exactly isn't reduced" {
  bar = Bar.new([clipboard])
  expect [Int.max_value(), 118, 117, 78, 77].map(width => bar.layout(width).width)
    == [118, 118, 78, 78, 58]
}

test "a caller can tell how many reductions a width needs" {
  bar = Bar.new([clipboard])
  expect [118, 117, 78, 77, 0].map(width => bar.reductions_needed(width)) == [0, 1, 1, 2, 2]
}

test "a bar that can't fit overflows in its narrowest form" {
  bar = Bar.new([clipboard])
  expect bar.min_width() == 58
  expect bar.layout(each(57, 0, Int.min_value())) == bar.layout(58)
}

test "buttons are centered over a caption that's wider" {
  group = Bar.new([Group { ..clipboard, caption_width: 210 }]).layout(1000).groups[0]
  expect group.caption == rect(4, 72, 210, 18)
  expect group.content is :buttons(buttons) and buttons[0].bounds.x == 54
}

test "a bar without captions keeps no room for them" {
  expect Bar.new([Group { ..clipboard, caption_width: none }]).height == 72
}

test "a bar may be empty" {
  expect Bar.new([]).layout(0) == Layout { groups: [], width: 0, height: 72 }
}

test "a fault in any group is refused" {
  broken = Group { id: "font", menu_width: 50, commands: [Command { id: "bold" }] }
  expect Bar.new([clipboard, broken]) fails InvalidCommand { group: "font", command: "bold", .. }
}

test "a bar of many large groups fits at every stage" {
  commands = List.filled_by(60, at => Command {
    id: "{at}",
    large: 40 + at % 23,
    medium: 60 + at % 41,
    small: 24,
    importance: at % 5,
  })

  bar = Bar.new(List.filled(50, Group { ..clipboard, commands }))
  expect bar.min_width() == 50 * 58 + 49
  for width in bar.min_width()..bar.full_width by 5000 {
    bounds = bar.layout(width).groups[49].bounds
    expect bounds.x + bounds.width <= width
  }
}

test "the largest lengths don't overflow" {
  most = 0x7fff_ffff
  command = Command { id: "huge", large: most, medium: most, importance: Int.max_value() }
  group = Group {
    id: "huge",
    commands: List.filled(4, command),
    menu_width: most,
    caption_width: most,
  }

  metrics = Metrics {
    row_height: most,
    caption_height: most,
    column_gap: most,
    group_gap: most,
    group_padding: most,
  }

  bar = Bar.new([group, group], metrics)
  expect (bar.full_width, bar.height, bar.layout(0).width) == (19 * most, 4 * most, 7 * most)
}

test "the largest lengths don't overflow in rows" {
  most = 0x7fff_ffff
  commands =
    List.filled(4, Command { id: "huge", medium: most, small: 1, importance: Int.min_value() })
  group = Group { id: "huge", commands, menu_width: most, starting_rows: 1 }
  bar = Bar.new([group], Metrics { row_height: most, column_gap: most, group_padding: 0 })
  expect (bar.full_width, bar.reductions[0].width, bar.min_width()) == (7 * most, 3 * most, most)
  expect bar.layout(7 * most).groups[0].content is :buttons(buttons)
    and buttons[3].bounds == rect(6 * most, most, most, most)
}

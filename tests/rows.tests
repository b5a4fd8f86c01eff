// Worked examples of row groups.
import ribbon { Bar, Command, Group, InvalidCommand, Length, Metrics, PositiveLength }
import ./helpers { in_columns, in_rows, places, sequence, sizes }

fn icon(id: Str, linked_to_previous: Bool = false) -> Command {
  Command { id, small: 24, linked_to_previous }
}

fn icons(count: Size) -> List<Command> { List.filled_by(count, at => icon("{at}")) }

test "linked icons touch, and stay on one row until the group folds" {
  bar = Bar.new([in_rows(1, [icon("a"), icon("b", true), icon("c", true), icon("d", true)])])
  expect sequence(bar) == "104, fold 0 to 48"
  expect places(bar, 104) == [(4, 24), (28, 24), (52, 24), (76, 24)]
}

test "a row group has no large button, and no more rows than the bar" {
  commands = [Command { id: "A", large: 44, medium: 60 }, Command { id: "B", medium: 30 }]
  bar = Bar.new([Group { ..in_rows(3, commands), menu_width: 100 }], Metrics { rows: 1 })
  expect sequence(bar) == "100"
  expect (sizes(bar, 100), places(bar, 100)) == ("mm", [(4, 0), (66, 0)])
}

test "a strip starts small unless all its commands can be medium" {
  bar = Bar.new([in_rows(1, [Command { ..icon("a"), medium: 60 }, icon("b", true)])])
  expect sizes(bar, bar.full_width) == "ss"
}

test "a strip that can only be large is refused, though columns would take it" {
  group = in_rows(3, [
    Command { id: "A", large: 44, medium: 60 },
    Command { id: "B", large: 44, small: 24, linked_to_previous: true },
  ])

  metrics = Metrics { rows: 1 }
  expect Bar.new([group], metrics) fails InvalidCommand {
    group: "rows",
    command: "A",
    reason: :only_large,
  }

  expect sizes(Bar.new([Group { ..group, starting_rows: none }], metrics), 1000) == "ll"
}

test "a fault that columns would have too is the one that's reported" {
  group =
    in_rows(1, [Command { id: "A", large: 44 }, Command { id: "B", medium: 60 }, icon("C", true)])
  expect Bar.new([group]) fails InvalidCommand { command: "B", reason: :no_shared_size, .. }
}

test "each share of the unused height is rounded down, and what's left goes at the bottom" {
  metrics = Metrics { row_height: 23 }
  expect places(Bar.new([in_rows(2, icons(2))], metrics), 1000) == [(4, 7), (4, 37)]
  expect places(Bar.new([in_rows(1, icons(1))], Metrics { ..metrics, rows: 2 }), 1000) == [(4, 11)]
}

test "the height is shared among the rows in use, which may be fewer than those allowed" {
  expect places(Bar.new([in_rows(3, icons(4))]), 1000) == [(4, 8), (30, 8), (4, 40), (30, 40)]
}

test "an empty row group is like any empty group" {
  empty = Group { ..in_rows(each(1, 2, 3), []), caption_width: each(none, some(50)) }
  (bar, plain) = (Bar.new([empty]), Bar.new([Group { ..empty, starting_rows: none }]))
  expect bar.reductions == plain.reductions
  for width in [0, 1000] { expect bar.layout(width) == plain.layout(width) }
}

test "a word processor's Font group takes a third row, and then folds" {
  commands = [
    Command { id: "Face", medium: 130 },
    Command { id: "Size", medium: 48, linked_to_previous: true },
    icon("Grow"),
    icon("Shrink", true),
    icon("Bold"),
    icon("Italic", true),
    icon("Underline", true),
    icon("Strike"),
    icon("Sub", true),
    icon("Super", true),
    icon("Highlight"),
    icon("Color"),
  ]

  bar = Bar.new([Group { ..in_rows(2, commands), menu_width: 48 }])
  expect sequence(bar) == "236, rewrap 0 to 186, fold 0 to 56"
  expect places(bar, 236)
    == [4, 134, 184, 208].map(x => (x, 8)) + [4, 28, 52, 78, 102, 126, 152, 178].map(x => (x, 40))
  expect places(bar, 186)
    == [4, 134].map(x => (x, 0))
      + [4, 28, 54, 78, 102].map(x => (x, 24))
      + [4, 28, 52, 78, 104].map(x => (x, 48))
}

test "a group takes one more row at a time" {
  bar = Bar.new([in_rows(1, icons(5))])
  expect sequence(bar) == "136, rewrap 0 to 84, rewrap 0 to 58, fold 0 to 48"
  expect places(bar, 84) == [(4, 8), (30, 8), (56, 8), (4, 40), (30, 40)]
  expect places(bar, 58) == [(4, 0), (30, 0), (4, 24), (30, 24), (4, 48)]
}

fn labeled(medium: PositiveLength, importance: Int = 0) -> Command {
  Command { id: "labeled", medium, small: 24, importance }
}

test "a rewrap has the turn of restacking a button as important as the least important strip" {
  bar = Bar.new([
    in_rows(1, [Command { ..icon("a"), importance: 1 }, Command { ..icon("b"), importance: 5 }]),
    in_columns([labeled(60)]),
    in_columns([labeled(60, importance: 1)]),
  ])

  expect sequence(bar) == "196, shrink 1 to 160, rewrap 0 to 134, shrink 2 to 98"
}

test "among equals, the group on the right is rewrapped or restacked first" {
  rows = Group { ..in_rows(1, icons(3)), menu_width: 99 }
  columns = in_columns(List.filled(2, Command { id: "big", large: 30, medium: 40 }))
  expect sequence(Bar.new([rows, columns, rows]))
    == "240, rewrap 2 to 214, rewrap 2 to 188, shrink 1 to 166, rewrap 0 to 140, rewrap 0 to 114"
}

fn captioned_icons(caption_width: Length) -> Bar {
  Bar.new([Group { ..in_rows(1, icons(4)), caption_width }])
}

test "a caption that would leave a rewrap nothing to save goes first" {
  expect sequence(captioned_icons(120))
    == "128, remove_caption 0 to 110, rewrap 0 to 58, fold 0 to 48"
  expect sequence(captioned_icons(102)) == "110, rewrap 0 to 58, fold 0 to 48"
}

test "a caption that leaves a rewrap something to save stays, with the block centered on it" {
  bar = captioned_icons(80)
  expect sequence(bar) == "110, rewrap 0 to 88, remove_caption 0 to 58, fold 0 to 48"
  expect places(bar, 88) == [(19, 8), (45, 8), (19, 40), (45, 40)]
}

test "a label that costs nothing is kept, though it came due first" {
  commands = [labeled(80, importance: 1), labeled(40), Command { id: "C", medium: 50 }]
  bar = Bar.new([in_rows(3, commands)])
  expect sequence(bar) == "88, shrink 0 to 58, fold 0 to 48"
  expect (sizes(bar, 58), places(bar, 58)) == ("smm", [(4, 0), (4, 24), (4, 48)])
}

test "labels go after the rewrap, from the least important, and the rows are broken afresh" {
  commands = [0, 1, 2].map(importance => labeled(60, importance))
  bar = Bar.new([Group { ..in_rows(1, commands), menu_width: 200 }], Metrics { rows: 2 })
  expect sequence(bar) == "192, rewrap 0 to 130, shrink 0 to 94, shrink 0 to 68, shrink 0 to 58"
  expect [192, 130, 94, 68, 58].map(width => sizes(bar, width))
    == ["mmm", "mmm", "smm", "ssm", "sss"]
  expect places(bar, 192) == [(4, 12), (66, 12), (128, 12)]
  expect places(bar, 130) == [(4, 0), (66, 0), (4, 24)]
}

test "a shrink may use a row that a rewrap had no use for" {
  bar = Bar.new([in_rows(1, [labeled(60), icon("b"), icon("c")])])
  expect sequence(bar) == "120, rewrap 0 to 68, shrink 0 to 32"
  expect places(bar, 32) == [(4, 0), (4, 24), (4, 48)]
}

test "of two due labels that could each be kept, the one that came due last is" {
  // The top row has to lose 26 once the third label goes, and either of its own would do.
  for (left, right, expected) in [(1, 0, "mss"), (0, 1, "sms"), (0, 0, "mss")] {
    wide = Command { id: "wide", medium: 102, small: 76, importance: 2 }
    group = in_rows(2, [labeled(50, left), labeled(50, right), wide])
    bar = Bar.new([group], Metrics { rows: 2 })
    expect sequence(bar) == "110, shrink 0 to 84, fold 0 to 48"
    expect sizes(bar, 84) == expected
  }
}

test "a strip that's no narrower when it's small keeps its label, and hides no other saving" {
  odd = Command { id: "odd", medium: 20, small: each(20, 90) }
  bar = Bar.new([in_rows(1, [labeled(60), odd])], Metrics { rows: 1 })
  expect sequence(bar) == "90, shrink 0 to 54, fold 0 to 48"
  expect sizes(bar, 54) == "sm"
}

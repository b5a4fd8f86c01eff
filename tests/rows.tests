// Worked examples of row groups.
import ribbon { Bar, Command, Group, InvalidCommand, Metrics, RowCount }

fn icon(id: Str, linked_to_previous: Bool = false) -> Command {
  Command { id, small: 24, linked_to_previous }
}

fn icons(count: Size) -> List<Command> { List.filled_by(count, at => icon("{at}")) }

fn in_rows(starting_rows: RowCount, take commands: List<Command>) -> Group {
  Group { id: "rows", commands, menu_width: 40, starting_rows }
}

// Lists the full width, and then each reduction.
fn sequence(bar: Bar) -> Text {
  steps = bar.reductions.map(step => ", {step.change.name} {step.group} to {step.width}")
  "{bar.full_width}{steps.join("")}"
}

// Lists the (x, y) of each button in the first group.
fn places(bar: Bar, width: Int) -> List<(Int, Int)> {
  :buttons(buttons) = bar.layout(width).groups[0].content else panic("the group is folded")
  buttons.map(button => (button.bounds.x, button.bounds.y))
}

// Writes a letter for the size of each button in the first group.
fn sizes(bar: Bar, width: Int) -> Text {
  :buttons(buttons) = bar.layout(width).groups[0].content else panic("the group is folded")
  buttons.map(button => button.size.name.first_bytes(1)).join("")
}

test "linked icons touch, and stay on one row until the group folds" {
  bar = Bar.new([in_rows(1, [icon("a"), icon("b", true), icon("c", true), icon("d", true)])])
  expect sequence(bar) == "104, fold 0 to 48"
  expect places(bar, 104) == [(4, 24), (28, 24), (52, 24), (76, 24)]
}

test "a row group has no large button, and no more rows than the bar" {
  commands = [Command { id: "A", large: 44, medium: 60 }, Command { id: "B", medium: 30 }]
  bar = Bar.new([Group { ..in_rows(3, commands), menu_width: 100 }], Metrics { rows: 1 })
  expect sequence(bar) == "100"
  expect (sizes(bar, 100), places(bar, 100)) == ("mm", [(4, 0), (66, 0)])
}

test "a strip starts small unless all its commands can be medium" {
  bar = Bar.new([in_rows(1, [Command { ..icon("a"), medium: 60 }, icon("b", true)])])
  expect sizes(bar, bar.full_width) == "ss"
}

test "a strip that can only be large is refused, though columns would take it" {
  group = in_rows(3, [
    Command { id: "A", large: 44, medium: 60 },
    Command { id: "B", large: 44, small: 24, linked_to_previous: true },
  ])

  metrics = Metrics { rows: 1 }
  expect Bar.new([group], metrics) fails InvalidCommand {
    group: "rows",
    command: "A",
    reason: :only_large,
  }

  expect sizes(Bar.new([Group { ..group, starting_rows: none }], metrics), 1000) == "ll"
}

test "a fault that columns would have too is the one that's reported" {
  group =
    in_rows(1, [Command { id: "A", large: 44 }, Command { id: "B", medium: 60 }, icon("C", true)])
  expect Bar.new([group]) fails InvalidCommand { command: "B", reason: :no_shared_size, .. }
}

test "each share of the unused height is rounded down, and what's left goes at the bottom" {
  metrics = Metrics { row_height: 23 }
  expect places(Bar.new([in_rows(2, icons(2))], metrics), 1000) == [(4, 7), (4, 37)]
  expect places(Bar.new([in_rows(1, icons(1))], Metrics { ..metrics, rows: 2 }), 1000) == [(4, 11)]
}

test "the height is shared among the rows in use, which may be fewer than those allowed" {
  expect places(Bar.new([in_rows(3, icons(4))]), 1000) == [(4, 8), (30, 8), (4, 40), (30, 40)]
}

test "an empty row group is like any empty group" {
  empty = Group { ..in_rows(each(1, 2, 3), []), caption_width: each(none, some(50)) }
  (bar, in_columns) = (Bar.new([empty]), Bar.new([Group { ..empty, starting_rows: none }]))
  expect bar.reductions == in_columns.reductions
  for width in [0, 1000] { expect bar.layout(width) == in_columns.layout(width) }
}

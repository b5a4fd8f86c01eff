// What the worked examples share.
import ribbon { Bar, Button, Command, Group, RowCount }

pub fn in_columns(take commands: List<Command>) -> Group {
  Group { id: "columns", commands, menu_width: 40 }
}

pub fn in_rows(starting_rows: RowCount, take commands: List<Command>) -> Group {
  Group { id: "rows", commands, menu_width: 40, starting_rows }
}

// Lists the full width, and then each reduction.
pub fn sequence(bar: Bar) -> Text {
  steps = bar.reductions.map(step => ", {step.change.name} {step.group} to {step.width}")
  "{bar.full_width}{steps.join("")}"
}

pub fn buttons_at(bar: Bar, width: Int) -> List<Button> {
  bar.layout(width).groups.flat_map(group => {
    if group.content is :buttons(buttons) { buttons } else { [] }
  })
}

// Lists the (x, y) of each button in the first group.
pub fn places(bar: Bar, width: Int) -> List<(Int, Int)> {
  :buttons(buttons) = bar.layout(width).groups[0].content else panic("the group is folded")
  buttons.map(button => (button.bounds.x, button.bounds.y))
}

// Writes a letter for the size of each button in the first group.
pub fn sizes(bar: Bar, width: Int) -> Text {
  :buttons(buttons) = bar.layout(width).groups[0].content else panic("the group is folded")
  buttons.map(button => button.size.name.first_bytes(1)).join("")
}

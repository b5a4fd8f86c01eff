// Turns the picks for a group's runs into a place for each of its buttons.
import ./description { ButtonSize, Command, Metrics, PositiveLength }
import ./stacking { Pick }

// A button's place. x is from the left of the first column, and the top row is 0.
pub data Slot { size: ButtonSize, x: Int, row: Int, width: PositiveLength }

// Has a slot for each command. They read down each column, and then from left to right.
pub data Columns { slots: List<Slot>, width: Int }

pub fn columns_of(commands: [Command], picks: [Pick], metrics: Metrics) -> Columns {
  var slots = List<Slot>(), runs_begun = 0, x = 0, row = 0, width = 0
  for command in commands {
    if not command.linked_to_previous { runs_begun += 1 }
    pick = picks[runs_begun - 1]
    rows = metrics.rows_taken(pick.size)
    wants_column = pick.starts_column and not command.linked_to_previous
    if row > 0 and (wants_column or row + rows > metrics.rows) {
      x = width + metrics.column_gap
      row = 0
    }

    button_width = command.width_at(pick.size) else panic("a run's commands all have its size")
    slots.push(Slot { size: pick.size, x, row, width: button_width })
    width = max(width, x + button_width)
    row += rows
  }

  Columns { slots, width }
}

// Turns the choices for a row group's strips into a place for each of its buttons.
import ./blocks { Block, Slot }
import ./description { Command, Length, Metrics }
import ./runs { Choice }

// The slots read along each row, and then from top to bottom. Each break is the position of a strip
// that starts a new row.
pub fn rows_of(commands: [Command], strips: [Choice], breaks: [Int], gap: Length) -> Block {
  var slots = List<Slot>(), strips_begun = 0, x = 0, row = 0, width = 0
  for done, command in commands {
    if not command.linked_to_previous {
      if done > 0 and breaks.get(row) == strips_begun {
        x = 0
        row += 1
      } else if done > 0 {
        x += gap
      }

      strips_begun += 1
    }

    size = strips[strips_begun - 1].size
    button_width = command.width_at(size) else panic("a strip's commands all have its size")
    slots.push(Slot { size, x, row, width: button_width })
    x += button_width
    width = max(width, x)
  }

  Block { slots, width }
}

// The space above each row in use. The unused height is shared out above, between and below them.
pub fn row_spacing(block: Block, metrics: Metrics) -> Int {
  used = (block.slots.last()?.row else return 0) + 1
  (metrics.rows - used) * metrics.row_height / (used + 1)
}

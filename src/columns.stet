// Turns the picks for a group's runs into a place for each of its buttons.
import ./blocks { Block, Slot, is_just_above, is_packed_in_columns, precedes_in_columns }
import ./description { Command, Metrics, max_items, max_step }
import ./runs { run_at }
import ./stacking { Pick }

// The slots read down each column, and then from left to right.
pub fn columns_of(commands: [Command], picks: [Pick], metrics: Metrics) -> Block {
  proved require commands.size <= max_items
  proved require every at, command in commands {
    picks.get(run_at(commands, at)) is some(pick) and command.has(pick.size)
  }

  claim never panics
  claim result.shows(commands) and result.is_unstretched(commands)
  claim is_packed_in_columns(result, metrics)
  claim every at, slot in result.slots {
    picks.get(run_at(commands, at)) is some(pick) and slot.size == pick.size
  }

  var slots = List<Slot>(), runs_begun = 0, x = 0, row = 0, width = 0
  for done, command in commands {
    invariant slots.size == done and runs_begun == run_at(commands, done - 1) + 1

    // Each command adds at most one `max_step`, so the width can't overflow.
    invariant 0 <= x <= width <= done * max_step and 0 <= row <= metrics.rows
    invariant if done > 0 {
      runs_begun > 0
        and runs_begun <= picks.size
        and slots[done - 1].size == picks[runs_begun - 1].size
    }

    // (x, row) is the place under the last slot, and nothing so far is in its way.
    invariant every slot in slots {
      slot.is_within(width, metrics) and precedes_in_columns(slot, x, row, metrics)
    }

    invariant if done == 0 {
      x == 0 and row == 0
    } else {
      is_just_above(slots[done - 1], x, row, metrics)
    }

    if not command.linked_to_previous { runs_begun += 1 }
    pick = picks[runs_begun - 1]
    rows = metrics.rows_taken(pick.size)
    wants_column = pick.starts_column and not command.linked_to_previous
    if row > 0 and (wants_column or row + rows > metrics.rows) {
      x = width + metrics.column_gap
      row = 0
    }

    button_width = command.width_at(pick.size) else panic("a run's commands all have its size")
    slots.push(Slot { size: pick.size, x, row, width: button_width })
    width = max(width, x + button_width)
    row += rows
  }

  Block { slots, width }
}

// Turns the choices for a row group's strips into a place for each of its buttons.
import ./blocks {
  Block, Slot, have_no_slack_in_rows, is_packed_in_rows, precedes_in_rows, width_of,
}
import ./description { Command, Metrics, max_items, max_step }
import ./runs { Choice, run_at }

// The slots read along each row, and then from top to bottom. `chosen` has a choice for each
// strip, and each break is the position of a strip that starts a new row.
pub fn rows_of(commands: [Command], chosen: [Choice], breaks: [Int], metrics: Metrics) -> Block {
  proved require commands.size <= max_items and breaks.size < metrics.rows
  proved require every at, command in commands {
    chosen.get(run_at(commands, at)) is some(choice)
      and command.has(choice.size)
      and choice.size is not :large
  }

  claim never panics
  claim result.shows(commands) and result.is_unstretched(commands)
  claim is_packed_in_rows(result, commands, metrics)
  claim every at, slot in result.slots {
    slot.row <= breaks.size
      and chosen.get(run_at(commands, at)) is some(choice)
      and slot.size == choice.size
  }

  var slots = List<Slot>(), strips_begun = 0, x = 0, row = 0, width = 0
  for done, command in commands {
    invariant slots.size == done and strips_begun == run_at(commands, done - 1) + 1

    // Each command adds at most one `max_step`, so the width can't overflow.
    invariant 0 <= x <= width <= done * max_step and 0 <= row <= breaks.size

    // There's no slack among the slots so far, or beside them.
    invariant width == width_of(slots) and have_no_slack_in_rows(slots, commands, metrics)

    // (x, row) is the place just after the last slot, and nothing so far is in its way.
    invariant every slot in slots {
      slot.is_within(width, metrics) and precedes_in_rows(slot, x, row)
    }

    invariant if slots.last() is some(last) {
      x == last.x + last.width and row == last.row
    } else {
      x == 0 and row == 0
    }

    if not command.linked_to_previous {
      if done > 0 and breaks.get(row) == strips_begun {
        x = 0
        row += 1
      } else if done > 0 {
        x += metrics.column_gap
      }

      strips_begun += 1
    }

    size = chosen[strips_begun - 1].size
    button_width = command.width_at(size) else panic("a strip's commands all have its size")
    slots.push(Slot { size, x, row, width: button_width })
    x += button_width
    width = max(width, x)
  }

  Block { slots, width }
}

// The space above each row in use. The unused height is shared out above, between and below them.
pub fn row_spacing(block: Block, metrics: Metrics) -> Int {
  used = (block.slots.last()?.row else return 0) + 1
  (metrics.rows - used) * metrics.row_height / (used + 1)
}

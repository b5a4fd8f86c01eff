// Turns the choices for a row group's strips into a place for each of its buttons.
import ./blocks { Block, Slot, width_of }
import ./description { Command, Metrics, max_items, max_step }
import ./runs { Choice, run_at }

// The slots read along each row, and then from top to bottom. Each break is the position of a strip
// that starts a new row.
pub fn rows_of(commands: [Command], strips: [Choice], breaks: [Int], metrics: Metrics) -> Block {
  proved require commands.size <= max_items and breaks.size < metrics.rows
  proved require every at, command in commands {
    strips.get(run_at(commands, at)) is some(strip)
      and command.has(strip.size)
      and strip.size is not :large
  }

  claim never panics
  claim result.width <= commands.size * max_step
  claim result.suits(commands) and is_in_rows(result, commands, metrics)
  claim every at, slot in result.slots {
    slot.row <= breaks.size
      and strips.get(run_at(commands, at)) is some(strip)
      and slot.size == strip.size
  }

  var slots = List<Slot>(), strips_begun = 0, x = 0, row = 0, width = 0
  for done, command in commands {
    invariant slots.size == done and strips_begun == run_at(commands, done - 1) + 1
    invariant 0 <= x <= width <= done * max_step and 0 <= row <= breaks.size

    // There's no slack among the slots so far, or beside them.
    invariant width == width_of(slots) and are_packed(slots, commands, metrics)

    // (x, row) is the place just after the last slot, and nothing so far is in its way.
    invariant every slot in slots { slot.is_within(width, metrics) and precedes(slot, x, row) }
    invariant if slots.last() is some(last) {
      x == last.x + last.width and row == last.row
    } else {
      x == 0 and row == 0
    }

    if not command.linked_to_previous {
      if done > 0 and breaks.get(row) == strips_begun {
        x = 0
        row += 1
      } else if done > 0 {
        x += metrics.column_gap
      }

      strips_begun += 1
    }

    size = strips[strips_begun - 1].size
    button_width = command.width_at(size) else panic("a strip's commands all have its size")
    slots.push(Slot { size, x, row, width: button_width })
    x += button_width
    width = max(width, x)
  }

  Block { slots, width }
}

// The space above each row in use. The unused height is shared out above, between and below them.
pub fn row_spacing(block: Block, metrics: Metrics) -> Int {
  used = (block.slots.last()?.row else return 0) + 1
  (metrics.rows - used) * metrics.row_height / (used + 1)
}

// The slots are within the block's width and rows, and in reading order with no overlap. None is
// large, and there's no slack between them, or beside them.
pub spec fn is_in_rows(block: Block, commands: [Command], metrics: Metrics) -> Bool {
  slots = block.slots
  block.width >= 0
    and (every slot in slots {
      slot.is_within(block.width, metrics) and slot.size is not :large
    })
    and (every at, slot in slots {
      every earlier in 0..at { precedes(slots[earlier], slot.x, slot.row) }
    })
    and block.width == width_of(slots)
    and are_packed(slots, commands, metrics)
}

// A linked command touches the one before it. Any other is one gap further on, or starts the next
// row.
spec fn are_packed(slots: [Slot], commands: [Command], metrics: Metrics) -> Bool {
  slots.size <= commands.size and every at, slot in slots {
    if at == 0 {
      slot.x == 0 and slot.row == 0
    } else if commands[at].linked_to_previous {
      is_beside(slots[at - 1], slot, 0)
    } else {
      is_beside(slots[at - 1], slot, metrics.column_gap)
        or (slot.x == 0 and slot.row == slots[at - 1].row + 1)
    }
  }
}

spec fn is_beside(left: Slot, right: Slot, gap: Int) -> Bool {
  right.row == left.row and right.x == left.x + left.width + gap
}

spec fn precedes(slot: Slot, x: Int, row: Int) -> Bool {
  slot.row < row or (slot.row == row and slot.x + slot.width <= x)
}

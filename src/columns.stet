// Turns the picks for a group's runs into a place for each of its buttons.
import ./description { ButtonSize, Command, Metrics, PositiveLength, max_items, max_step }
import ./runs { run_at }
import ./stacking { Pick }

// A button's place. x is from the left of the first column, and the top row is 0.
pub data Slot { size: ButtonSize, x: Int, row: Int, width: PositiveLength }

// Has a slot for each command. They read down each column, and then from left to right.
pub data Columns { slots: List<Slot>, width: Int }

pub fn columns_of(commands: [Command], picks: [Pick], metrics: Metrics) -> Columns {
  proved require commands.size <= max_items
  proved require every at, command in commands {
    picks.get(run_at(commands, at)) is some(pick) and command.has(pick.size)
  }

  claim never panics
  claim result.width <= commands.size * max_step
  claim result.suits(commands) and result.is_tidy(metrics) and result.is_packed(metrics)
  claim every at, slot in result.slots {
    picks.get(run_at(commands, at)) is some(pick) and slot.size == pick.size
  }

  var slots = List<Slot>(), runs_begun = 0, x = 0, row = 0, width = 0
  for done, command in commands {
    invariant slots.size == done and runs_begun == run_at(commands, done - 1) + 1
    invariant 0 <= x <= width <= done * max_step and 0 <= row <= metrics.rows
    invariant if done > 0 {
      runs_begun > 0
        and runs_begun <= picks.size
        and slots[done - 1].size == picks[runs_begun - 1].size
    }

    // (x, row) is the place under the last slot, and nothing so far is in its way.
    invariant every slot in slots {
      slot.is_within(width, metrics) and slot.precedes(x, row, metrics)
    }

    invariant if done == 0 {
      x == 0 and row == 0
    } else {
      slots[done - 1].is_just_above(x, row, metrics)
    }

    if not command.linked_to_previous { runs_begun += 1 }
    pick = picks[runs_begun - 1]
    rows = metrics.rows_taken(pick.size)
    wants_column = pick.starts_column and not command.linked_to_previous
    if row > 0 and (wants_column or row + rows > metrics.rows) {
      x = width + metrics.column_gap
      row = 0
    }

    button_width = command.width_at(pick.size) else panic("a run's commands all have its size")
    slots.push(Slot { size: pick.size, x, row, width: button_width })
    width = max(width, x + button_width)
    row += rows
  }

  Columns { slots, width }
}

// Each command has a slot in one of its own sizes, and linked commands have the same size.
pub spec fn Columns.suits(self, commands: [Command]) -> Bool {
  @slots.size == commands.size
    and (every at, slot in @slots { commands[at].width_at(slot.size) == slot.width })
    and every at in 1..commands.size {
      if commands[at].linked_to_previous { @slots[at].size == @slots[at - 1].size }
    }
}

// The slots are within the columns' width and rows, and in reading order with no overlap.
pub spec fn Columns.is_tidy(self, metrics: Metrics) -> Bool {
  @width >= 0
    and (every slot in @slots { slot.is_within(@width, metrics) })
    and every at, slot in @slots {
      every earlier in 0..at { @slots[earlier].precedes(slot.x, slot.row, metrics) }
    }
}

// There's no slack between the slots, or beside them.
pub spec fn Columns.is_packed(self, metrics: Metrics) -> Bool {
  @width == width_of(@slots) and are_packed(@slots, metrics)
}

// Each slot is right under the one before it, or heads a column that's one gap from the last.
spec fn are_packed(slots: [Slot], metrics: Metrics) -> Bool {
  every at, slot in slots {
    if at == 0 {
      slot.x == 0 and slot.row == 0
    } else {
      slots[at - 1].is_just_above(slot.x, slot.row, metrics)
        or (slot.row == 0 and slot.x == width_of(slots[..at]) + metrics.column_gap)
    }
  }
}

// How far to the right the slots reach.
pub spec fn width_of(slots: [Slot]) -> Int {
  last = slots.last() else return 0
  max(width_of(slots[..slots.size - 1]), last.x + last.width)
}

spec fn Slot.is_just_above(self, x: Int, row: Int, metrics: Metrics) -> Bool {
  @x == x and @row + metrics.rows_taken(@size) == row
}

spec fn Slot.is_within(self, width: Int, metrics: Metrics) -> Bool {
  @x >= 0
    and @x + @width <= width
    and @row >= 0
    and @row + metrics.rows_taken(@size) <= metrics.rows
}

spec fn Slot.precedes(self, x: Int, row: Int, metrics: Metrics) -> Bool {
  @x + @width <= x or (@x == x and @row + metrics.rows_taken(@size) <= row)
}

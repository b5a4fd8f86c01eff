// A block is the buttons of an open group, each in its place.
import ./description { ButtonSize, Command, Group, Metrics, PositiveLength, max_step }

// A button's place. x is from the left of the block, and the top row is 0.
pub data Slot { size: ButtonSize, x: Int, row: Int, width: PositiveLength }

// Has a slot for each command, in their order.
pub data Block { slots: List<Slot>, width: Int }

pub fn Block.sizes(self) -> List<ButtonSize> { @slots.map(slot => slot.size) }

// This holds of every block of the group, whether or not its large slots have stretched.
pub spec fn Block.is_sound(self, group: Group, metrics: Metrics) -> Bool {
  @shows(group.commands) and is_packed(self, group, metrics)
}

// Each command has a slot in one of its own sizes, at a width that it allows, and linked commands
// have the same size.
pub spec fn Block.shows(self, commands: [Command]) -> Bool {
  @slots.size == commands.size
    and (every at, slot in @slots { commands[at].allows(slot.size, slot.width) })
    and every at in 1..commands.size {
      if commands[at].linked_to_previous { @slots[at].size == @slots[at - 1].size }
    }
}

// Each slot has just the width that was given, which leaves the block too narrow to overflow a bar.
pub spec fn Block.is_unstretched(self, commands: [Command]) -> Bool {
  @slots.size == commands.size
    and (every at, slot in @slots { commands[at].width_at(slot.size) == slot.width })
    and @width <= commands.size * max_step
}

pub spec fn Block.is_no_larger_than(self, other: Block) -> Bool {
  @slots.size == other.slots.size
    and every at, slot in @slots { slot.size.rank <= other.slots[at].size.rank }
}

// Each command is at the largest size that it can be shown in, and a row group has no extra row.
pub spec fn gives_nothing_up(block: Block, group: Group) -> Bool {
  every at, slot in block.slots {
    (if group.starting_rows is some(rows) { slot.row < rows }) and every size: ButtonSize {
      if group.can_show(size, at) { size.rank <= slot.size.rank }
    }
  }
}

pub spec fn is_packed(block: Block, group: Group, metrics: Metrics) -> Bool {
  if group.starting_rows is none {
    is_packed_in_columns(block, metrics)
  } else {
    is_packed_in_rows(block, group.commands, metrics)
  }
}

// The slots are within the block's width and rows, and in reading order with no overlap. There's no
// slack between them, or beside them.
pub spec fn is_packed_in_columns(block: Block, metrics: Metrics) -> Bool {
  slots = block.slots
  block.width >= 0
    and (every slot in slots { slot.is_within(block.width, metrics) })
    and (every at, slot in slots {
      every earlier in 0..at {
        precedes_in_columns(slots[earlier], slot.x, slot.row, metrics)
      }
    })
    and block.width == width_of(slots)
    and have_no_slack_in_columns(slots, metrics)
}

// Each slot is right under the one before it, or heads a column that's one gap from the last.
spec fn have_no_slack_in_columns(slots: [Slot], metrics: Metrics) -> Bool {
  every at, slot in slots {
    if at == 0 {
      slot.x == 0 and slot.row == 0
    } else {
      is_just_above(slots[at - 1], slot.x, slot.row, metrics)
        or (slot.row == 0 and slot.x == width_of(slots[..at]) + metrics.column_gap)
    }
  }
}

pub spec fn is_just_above(slot: Slot, x: Int, row: Int, metrics: Metrics) -> Bool {
  slot.x == x and slot.row + metrics.rows_taken(slot.size) == row
}

pub spec fn precedes_in_columns(slot: Slot, x: Int, row: Int, metrics: Metrics) -> Bool {
  slot.x + slot.width <= x or (slot.x == x and slot.row + metrics.rows_taken(slot.size) <= row)
}

// The slots are within the block's width and rows, and in reading order with no overlap. None is
// large, and there's no slack between them, or beside them.
pub spec fn is_packed_in_rows(block: Block, commands: [Command], metrics: Metrics) -> Bool {
  slots = block.slots
  block.width >= 0
    and (every slot in slots {
      slot.is_within(block.width, metrics) and slot.size is not :large
    })
    and (every at, slot in slots {
      every earlier in 0..at { precedes_in_rows(slots[earlier], slot.x, slot.row) }
    })
    and block.width == width_of(slots)
    and have_no_slack_in_rows(slots, commands, metrics)
}

// A linked command touches the one before it. Any other is one gap further on, or starts the next
// row.
pub spec fn have_no_slack_in_rows(slots: [Slot], commands: [Command], metrics: Metrics) -> Bool {
  slots.size <= commands.size and every at, slot in slots {
    if at == 0 {
      slot.x == 0 and slot.row == 0
    } else if commands[at].linked_to_previous {
      is_beside(slots[at - 1], slot, 0)
    } else {
      is_beside(slots[at - 1], slot, metrics.column_gap)
        or (slot.x == 0 and slot.row == slots[at - 1].row + 1)
    }
  }
}

spec fn is_beside(left: Slot, right: Slot, gap: Int) -> Bool {
  right.row == left.row and right.x == left.x + left.width + gap
}

pub spec fn precedes_in_rows(slot: Slot, x: Int, row: Int) -> Bool {
  slot.row < row or (slot.row == row and slot.x + slot.width <= x)
}

// How far to the right the slots reach.
pub spec fn width_of(slots: [Slot]) -> Int {
  last = slots.last() else return 0
  max(width_of(slots[..slots.size - 1]), last.x + last.width)
}

pub spec fn Slot.is_within(self, width: Int, metrics: Metrics) -> Bool {
  @x >= 0
    and @x + @width <= width
    and @row >= 0
    and @row + metrics.rows_taken(@size) <= metrics.rows
}

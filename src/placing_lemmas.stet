// Ties a block's slots to its buttons' rectangles, so that what's proved of the one holds of the
// other.
part of placing

// The button is the slot, moved right by `left`, and with `spacing` above each row.
spec fn fills(button: Button, slot: Slot, left: Int, spacing: Int, metrics: Metrics) -> Bool {
  button.size == slot.size
    and button.bounds.x == left + slot.x
    and button.bounds.y == spacing + slot.row * (metrics.row_height + spacing)
    and button.bounds.width == slot.width
    and button.bounds.height == metrics.rows_taken(slot.size) * metrics.row_height
}

// The first few buttons are as wide as their slots.
proof fn spans_agree(
  buttons: [Button],
  slots: [Slot],
  count: Int,
  left: Int,
  spacing: Int,
  metrics: Metrics,
) {
  require 0 <= count <= slots.size and buttons.size == slots.size
  require every at, button in buttons { fills(button, slots[at], left, spacing, metrics) }
  require if slots.size > 0 { slots[0].x == 0 }
  claim span_of(buttons[..count]) == width_of(slots[..count])

  if count > 0 {
    spans_agree(buttons, slots, count - 1, left, spacing, metrics)
  }
}

// In a row group, the first few buttons take as many rows as their slots.
proof fn rows_agree(
  buttons: [Button],
  slots: [Slot],
  count: Int,
  left: Int,
  spacing: Int,
  metrics: Metrics,
) {
  require 0 <= count <= slots.size and buttons.size == slots.size and spacing >= 0
  require every at, button in buttons { fills(button, slots[at], left, spacing, metrics) }
  require if slots.size > 0 { slots[0].row == 0 }
  require every at in 1..slots.size { 0 <= slots[at].row - slots[at - 1].row <= 1 }
  claim row_count_of(buttons[..count]) == if count == 0 { 0 } else { slots[count - 1].row + 1 }

  if count > 0 {
    rows_agree(buttons, slots, count - 1, left, spacing, metrics)
  }
}

// The buttons are in reading order and packed, since the slots are.
proof fn orders_agree(
  buttons: [Button],
  block: Block,
  group: Group,
  left: Int,
  spacing: Int,
  metrics: Metrics,
) {
  require buttons.size == block.slots.size and buttons.size == group.commands.size
  require is_packed(block, group, metrics)
  require every at, button in buttons { fills(button, block.slots[at], left, spacing, metrics) }
  require spacing >= 0 and if group.starting_rows is none { spacing == 0 }
  require every count in 0..=buttons.size {
    span_of(buttons[..count]) == width_of(block.slots[..count])
  }

  claim if group.starting_rows is none {
    read_in_columns(buttons) and are_packed_in_columns(buttons, metrics.column_gap)
  } else {
    read_in_rows(buttons) and are_packed_in_rows(buttons, group.commands, metrics.column_gap)
  }
}

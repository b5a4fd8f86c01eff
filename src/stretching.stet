// Widens a group's large buttons into the room that the bar has to spare.
import ./arrangements { Arrangement, Form, Open }
import ./blocks {
  Block, Slot, gives_nothing_up, is_packed_in_columns, precedes_in_columns, width_of,
}
import ./description { Command, Group, Metrics }
import ./layout { PlacedGroup }
import ./placing { has_form, height_needed, place }

// Places a group at x, once its buttons have taken their share out of the spare room.
pub fn place_with_share(
  group: Group,
  unstretched: Arrangement,
  edit spare: Int,
  x: Int,
  height: Int,
  metrics: Metrics,
) -> PlacedGroup {
  proved require unstretched.is_sound(group, metrics) and unstretched.form.is_unstretched(group)
  proved require spare == 0 or (spare > 0 and unstretched.form.is_full(group))
  proved require height >= height_needed(group, metrics)
  proved require 0 <= x and x + unstretched.width + spare <= Int.max_value()
  claim never panics
  claim spare == old spare - group.share(old spare) and result.takes_its_share(group, old spare)
  claim result.bounds.x == x and result.bounds.y == 0 and result.bounds.height == height
  claim result.bounds.width == unstretched.width_with(group.share(old spare), metrics)
  claim result.shows(group) and has_form(result, unstretched.form)
  claim result.is_tidy(group, metrics) and result.has_no_slack(group, metrics)
  claim if unstretched.form.is_full(group) { result.is_full(group) }

  // `has_a_widest` is only here for speed. Stretching a group without one would just copy it.
  arrangement = if spare > 0 and group.has_a_widest() {
    stretch(unstretched, group, edit spare, metrics)
  } else {
    unstretched
  }

  place(group, arrangement, x, height, metrics)
}

// What the buttons take comes out of `spare`, even if a wider caption keeps the group from growing.
fn stretch(
  arrangement: Arrangement,
  group: Group,
  edit spare: Int,
  metrics: Metrics,
) -> Arrangement {
  proved require arrangement.is_sound(group, metrics) and arrangement.form.is_unstretched(group)
  proved require arrangement.form.is_full(group)
  proved require 0 <= spare and arrangement.width + spare <= Int.max_value()
  claim never panics
  claim spare == old spare - group.share(old spare)
  claim result.width == arrangement.width_with(group.share(old spare), metrics)
  claim result.is_sound(group, metrics) and result.form.is_full(group)
  claim arrangement.form is :open(before)
    and result.form is :open(after)
    and after.has_caption == before.has_caption
    and is_stretch_of(after.block.slots, before.block.slots, group, old spare)

  :open(open) = arrangement.form else return arrangement
  block = stretched(open.block, group, spare, metrics)
  spare -= block.width - open.block.width
  form: Form = :open(Open { block, has_caption: open.has_caption })
  Arrangement { width: form.width(group, metrics), form, turn: arrangement.turn }
}

// A large button has its column to itself, so all that it takes moves the later slots along.
fn stretched(block: Block, group: Group, spare: Int, metrics: Metrics) -> Block {
  proved require block.is_sound(group, metrics) and block.is_unstretched(group.commands)
  proved require gives_nothing_up(block, group)
  proved require 0 <= spare and block.width + spare <= Int.max_value()
  claim never panics
  claim result.width == block.width + group.share(spare)
  claim result.is_sound(group, metrics)
  claim is_stretch_of(result.slots, block.slots, group, spare)

  var slots = List<Slot>(), taken = 0
  for at, slot in block.slots {
    invariant slots.size == at and taken == min(spare, group.max_stretch_before(at))
    invariant is_stretch_of(slots, block.slots, group, spare)

    extra = min(room_in(slot, group.commands[at]), spare - taken)
    slots.push(Slot { ..slot, x: slot.x + taken, width: slot.width + extra })
    taken += extra
  }

  wider = Block { slots, width: block.width + taken }
  proof if group.starting_rows is none {
    stays_in_columns(wider, block, group, spare, metrics)
  } else {
    prove wider.slots == block.slots
  }

  wider
}

// How much wider the slot may become.
fn room_in(slot: Slot, command: Command) -> Int {
  if slot.size is :large and command.widest is some(widest) {
    max(widest - slot.width, 0)
  } else {
    0
  }
}

// Each slot has taken its share of the spare room, and has moved along by the shares before it.
pub spec fn is_stretch_of(slots: [Slot], before: [Slot], group: Group, spare: Int) -> Bool {
  slots.size <= before.size and every at, slot in slots {
    slot.size == before[at].size
      and slot.row == before[at].row
      and slot.x == before[at].x + min(spare, group.max_stretch_before(at))
      and slot.width == before[at].width + group.share_at(at, spare)
  }
}

// The slots are a whole block in columns, stretched, and only its large ones could stretch.
spec fn stretches_columns(
  slots: [Slot],
  before: Block,
  group: Group,
  spare: Int,
  metrics: Metrics,
) -> Bool {
  spare >= 0
    and slots.size == before.slots.size
    and is_packed_in_columns(before, metrics)
    and is_stretch_of(slots, before.slots, group, spare)
    and every at, slot in before.slots { slot.size is :large or group.max_stretch_at(at) == 0 }
}

proof fn stays_in_columns(after: Block, before: Block, group: Group, spare: Int, metrics: Metrics) {
  require stretches_columns(after.slots, before, group, spare, metrics)
  require after.width == before.width + min(spare, group.max_stretch_before(after.slots.size))
  claim is_packed_in_columns(after, metrics)

  spec slots = after.slots
  prove every count in 0..=slots.size {
    width_of(slots[..count])
      == width_of(before.slots[..count]) + min(spare, group.max_stretch_before(count))
  }

  prove every at, slot in slots { slot.is_within(after.width, metrics) } by {
    max_stretch_grows(group, at + 1, slots.size)
  }

  prove every at, slot in slots {
    every earlier in 0..at {
      precedes_in_columns(slots[earlier], slot.x, slot.row, metrics)
    }
  } by {
    max_stretch_grows(group, earlier + 1, at)

    // No button that shares a column stretches, so its slots stay in line.
    column_moves_as_one(slots, before, group, spare, metrics, earlier, at)
  }
}

proof fn column_moves_as_one(
  slots: [Slot],
  before: Block,
  group: Group,
  spare: Int,
  metrics: Metrics,
  first: Int,
  last: Int,
) {
  require stretches_columns(slots, before, group, spare, metrics)
    and 0 <= first <= last < slots.size
  claim if before.slots[first].x == before.slots[last].x {
    group.max_stretch_before(first) == group.max_stretch_before(last)
  }

  if first < last {
    column_moves_as_one(slots, before, group, spare, metrics, first, last - 1)
  }
}

proof fn max_stretch_grows(group: Group, few: Int, many: Int) {
  require 0 <= few <= many
  claim group.max_stretch_before(few) <= group.max_stretch_before(many)

  if few < many { max_stretch_grows(group, few, many - 1) }
}

// Widens a group's large buttons into the room that the bar has to spare.
import ./arrangements { Arrangement, Form, Open }
import ./blocks { Block, Slot }
import ./description { Command, Group, Metrics }

// What the buttons take comes out of `spare`, even if a wider caption keeps the group from growing.
pub fn stretch(
  arrangement: Arrangement,
  group: Group,
  edit spare: Int,
  metrics: Metrics,
) -> Arrangement {
  :open(open) = arrangement.form else return arrangement
  block = stretched(open.block, group.commands, spare)
  spare -= block.width - open.block.width
  form: Form = :open(Open { block, has_caption: open.has_caption })
  Arrangement { width: form.width(group, metrics), form, turn: arrangement.turn }
}

// A large button has its column to itself, so all that it takes moves the later slots along.
fn stretched(block: Block, commands: [Command], spare: Int) -> Block {
  var slots = List<Slot>(), taken = 0
  for at, slot in block.slots {
    extra = min(room_in(slot, commands[at]), spare - taken)
    slots.push(Slot { ..slot, x: slot.x + taken, width: slot.width + extra })
    taken += extra
  }

  Block { slots, width: block.width + taken }
}

// How much wider the slot may become.
fn room_in(slot: Slot, command: Command) -> Int {
  if slot.size is :large and command.widest is some(widest) {
    max(widest - slot.width, 0)
  } else {
    0
  }
}

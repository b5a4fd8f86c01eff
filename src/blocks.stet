// A block is the buttons of an open group, each in its place.
import ./description { ButtonSize, Command, Metrics, PositiveLength }

// A button's place. x is from the left of the block, and the top row is 0.
pub data Slot { size: ButtonSize, x: Int, row: Int, width: PositiveLength }

// Has a slot for each command, in their order.
pub data Block { slots: List<Slot>, width: Int }

pub fn Block.sizes(self) -> List<ButtonSize> { @slots.map(slot => slot.size) }

// Each command has a slot in one of its own sizes, and linked commands have the same size.
pub spec fn Block.suits(self, commands: [Command]) -> Bool {
  @slots.size == commands.size
    and (every at, slot in @slots { commands[at].width_at(slot.size) == slot.width })
    and @keeps_links(commands)
}

// Like `suits`, but large slots may have stretched.
pub spec fn Block.can_show(self, commands: [Command]) -> Bool {
  @slots.size == commands.size
    and (every at, slot in @slots { commands[at].allows(slot.size, slot.width) })
    and @keeps_links(commands)
}

spec fn Block.keeps_links(self, commands: [Command]) -> Bool {
  @slots.size == commands.size and every at in 1..commands.size {
    if commands[at].linked_to_previous { @slots[at].size == @slots[at - 1].size }
  }
}

pub spec fn Block.is_no_larger_than(self, other: Block) -> Bool {
  @slots.size == other.slots.size
    and every at, slot in @slots { slot.size.rank <= other.slots[at].size.rank }
}

// How far to the right the slots reach.
pub spec fn width_of(slots: [Slot]) -> Int {
  last = slots.last() else return 0
  max(width_of(slots[..slots.size - 1]), last.x + last.width)
}

pub spec fn Slot.is_within(self, width: Int, metrics: Metrics) -> Bool {
  @x >= 0
    and @x + @width <= width
    and @row >= 0
    and @row + metrics.rows_taken(@size) <= metrics.rows
}

// The order in which things give way. It decides the sequence of reductions, and also which
// commands shrink when several stackings are equally narrow.
import ./description { ButtonSize }

// Says when a change is made, among those of all the groups. The lower turn comes first.
pub data Turn { stage: Int, importance: Int = 0, removes_label: Bool = false }

Turn is Ordered

pub const opening_stage = 0
pub const shrinking_stage = 1
pub const caption_stage = 2
pub const folding_stage = 3

// When a command of this importance may go down to this size.
pub fn shrinking_turn(importance: Int, size: ButtonSize) -> Turn {
  Turn { stage: shrinking_stage, importance, removes_label: size is :small }
}

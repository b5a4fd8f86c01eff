// Works out the useful arrangements of one group, from its widest to its narrowest. They're the
// steps that its buttons take, the loss of its caption, and its fold.
import ./blocks { Block, gives_nothing_up }
import ./column_steps { column_steps }
import ./description { Group, InvalidCommand, Metrics, max_items }
import ./row_steps { row_steps }
import ./turns { Turn, caption_stage, folding_stage }

pub data Open { block: Block, has_caption: Bool }
pub type Form = open(Open) | folded

// The width includes the group's padding, and the turn is when the group takes this form.
pub data Arrangement { form: Form, width: Int, turn: Turn }

pub type Ladder { pub readonly group: Group, pub readonly arrangements: List<Arrangement> }

pub fn Ladder.new(take group: Group, metrics: Metrics) -> Ladder fails InvalidCommand {
  proved require group.commands.size <= max_items
  claim never panics
  claim succeeds == (old group).is_valid()
  claim if succeeds { result.group == old group and result.is_sound(metrics) }

  Ladder { arrangements: arrangements_of(group, metrics), group }
}

fn arrangements_of(group: Group, metrics: Metrics) -> List<Arrangement> {
  proved require group.commands.size <= max_items
  claim never panics
  claim succeeds == group.is_valid()
  claim if succeeds { result.size > 0 and is_ladder(result, group, metrics) }
  claim if succeeds {
    result[0].form.is_full(group) and ends_narrow(result, group, metrics)
  }

  steps = if group.is_in_rows() { row_steps(group, metrics) } else { column_steps(group, metrics) }
  spec planned = steps
  var open = Open { block: steps[0].block, has_caption: group.caption_width is not none }
  var found = List<Arrangement>()
  for done, step in take steps {
    invariant is_ladder(found, group, metrics) and may_follow(found, :open(open), group, metrics)
    invariant open.block == planned[max(done - 1, 0)].block
    invariant if done == 0 {
      found.is_empty() and open.has_caption == (group.caption_width is not none)
    } else {
      found.size > 0 and found[0].form.is_full(group)
    }

    // The caption goes first if it would leave this step with nothing to save.
    if done > 0 and shown_caption_width(open, group) >= open.block.width {
      open.has_caption = false
      add_if_narrower(edit found, :open(open), step.turn, group, metrics)
    }

    open.block = step.block
    add_if_narrower(edit found, :open(open), step.turn, group, metrics)
  }

  // A group is as important as its most important command, so an empty one matters least.
  importance = group.commands.max_by(command => command.importance)?.importance else Int.min_value()
  open.has_caption = false
  add_if_narrower(
    edit found,
    :open(open),
    Turn { stage: caption_stage, importance },
    group,
    metrics,
  )
  add_if_narrower(edit found, :folded, Turn { stage: folding_stage, importance }, group, metrics)
  found
}

fn add_if_narrower(
  edit found: List<Arrangement>,
  take form: Form,
  turn: Turn,
  group: Group,
  metrics: Metrics,
) {
  proved require is_ladder(found, group, metrics) and may_follow(found, form, group, metrics)
  proved require group.commands.size <= max_items
  claim never panics
  claim found.size > 0 and is_ladder(found, group, metrics)
  claim may_follow(found, old form, group, metrics)
  claim identical(found[0].form, (old found).first()?.form else old form)
  claim if old form is :folded { ends_narrow(found, group, metrics) }

  width = form.width(group, metrics)
  if found.last() is some(last) and last.width <= width { return }
  found.push(Arrangement { form, width, turn })
}

// The width of the group in this form, with its padding.
pub fn Form.width(self, group: Group, metrics: Metrics) -> Int {
  2 * metrics.group_padding + match self {
    :open(open) => max(open.block.width, shown_caption_width(open, group))
    :folded => group.menu_width
  }
}

fn shown_caption_width(open: Open, group: Group) -> Int {
  if open.has_caption and group.caption_width is some(width) { width } else { 0 }
}

pub spec fn Ladder.is_sound(self, metrics: Metrics) -> Bool {
  @arrangements.size > 0
    and is_ladder(@arrangements, @group, metrics)
    and @arrangements[0].form.is_full(@group)
    and ends_narrow(@arrangements, @group, metrics)
}

pub spec fn Ladder.width_at(self, rung: Int) -> Int {
  if 0 <= rung < @arrangements.size { @arrangements[rung].width } else { 0 }
}

pub spec fn Ladder.narrows(self) -> Bool {
  (every arrangement in @arrangements { arrangement.width >= 0 })
    and every rung in 1..@arrangements.size {
      @arrangements[rung].width < @arrangements[rung - 1].width
    }
}

// Each arrangement is narrower than those before it, with no larger command and no new caption.
// None has stretched, since that's only done to lay the bar out.
spec fn is_ladder(arrangements: [Arrangement], group: Group, metrics: Metrics) -> Bool {
  (every arrangement in arrangements {
    arrangement.is_sound(group, metrics) and arrangement.form.is_unstretched(group)
  })
    and every at, later in arrangements {
      every earlier in 0..at {
        later.width < arrangements[earlier].width
          and later.form.is_no_larger_than(arrangements[earlier].form)
      }
    }
}

// It shows any caption, and each command at the largest size that it can take.
pub spec fn Form.is_full(self, group: Group) -> Bool {
  :open(open) = self else return false
  open.has_caption == (group.caption_width is not none) and gives_nothing_up(open.block, group)
}

spec fn ends_narrow(arrangements: [Arrangement], group: Group, metrics: Metrics) -> Bool {
  arrangements.last() is some(last) and last.width <= group.menu_width + 2 * metrics.group_padding
}

spec fn may_follow(found: [Arrangement], form: Form, group: Group, metrics: Metrics) -> Bool {
  form.is_sound(group, metrics)
    and form.is_unstretched(group)
    and every earlier in found { form.is_no_larger_than(earlier.form) }
}

// What the arrangement shows exactly fills the room between its paddings.
pub spec fn Arrangement.is_sound(self, group: Group, metrics: Metrics) -> Bool {
  room = @width - 2 * metrics.group_padding
  @form.is_sound(group, metrics) and match @form {
    :open(open) => room == max(open.block.width, shown_caption_width(open, group))
    :folded => room == group.menu_width
  }
}

spec fn Form.is_sound(self, group: Group, metrics: Metrics) -> Bool {
  :open(open) = self else return true
  (if open.has_caption { group.caption_width is not none }) and open.block.is_sound(group, metrics)
}

pub spec fn Form.is_unstretched(self, group: Group) -> Bool {
  :open(open) = self else return true
  open.block.is_unstretched(group.commands)
}

// Its width once its buttons have stretched by this much.
pub spec fn Arrangement.width_with(self, taken: Int, metrics: Metrics) -> Int {
  :open(open) = @form else return @width
  max(@width, open.block.width + taken + 2 * metrics.group_padding)
}

pub spec fn Form.is_no_larger_than(self, other: Form) -> Bool {
  :open(narrow) = self else return true
  :open(wide) = other else return false
  (if narrow.has_caption { wide.has_caption }) and narrow.block.is_no_larger_than(wide.block)
}

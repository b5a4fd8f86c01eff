// Works out the useful arrangements of one group, from its widest to its narrowest.
//
// The runs are permitted to shrink, one size at a time and the least important first. A run
// doesn't shrink until that saves width, which may have to wait until its neighbors may too.
import ./blocks { Block }
import ./columns { columns_of, is_in_columns }
import ./description { ButtonSize, Group, InvalidCommand, Metrics, can_take, max_items, max_step }
import ./runs { Run, run_at, runs_of }
import ./stacking { SizeRange, can_be_stacked, narrowest }
import ./turns {
  Turn, caption_stage, folding_stage, opening_stage, shrinking_stage, shrinking_turn,
}

pub data Open { block: Block, has_caption: Bool }
pub type Form = open(Open) | folded

// The width includes the group's padding, and the turn is when the group takes this form.
pub data Arrangement { form: Form, width: Int, turn: Turn }

pub type Ladder { pub readonly group: Group, pub readonly arrangements: List<Arrangement> }

pub fn Ladder.new(take group: Group, metrics: Metrics) -> Ladder fails InvalidCommand {
  proved require group.commands.size <= max_items
  claim never panics
  claim succeeds == (old group).is_valid()
  claim if succeeds { result.group == old group and result.is_sound(metrics) }

  Ladder { arrangements: arrangements_of(group, metrics), group }
}

fn arrangements_of(group: Group, metrics: Metrics) -> List<Arrangement> {
  proved require group.commands.size <= max_items
  claim never panics
  claim succeeds == group.is_valid()
  claim if succeeds { result.size > 0 and is_ladder(result, group, metrics) }
  claim if succeeds {
    result[0].form.is_full(group) and ends_narrow(result, group, metrics)
  }

  runs = runs_of(group, metrics)
  var ranges =
    runs.map(run => SizeRange { largest: run.choices[0].size, smallest: run.choices[0].size })
  largest = narrowest(runs, ranges, metrics)
  var open = Open {
    block: columns_of(group.commands, largest, metrics),
    has_caption: group.caption_width is not none,
  }

  var found = List<Arrangement>()
  add_if_narrower(edit found, :open(open), Turn { stage: opening_stage }, group, metrics)
  permits = permits_in_turn(runs)
  for done, permit in permits {
    invariant can_be_stacked(runs, ranges)
    invariant every at in done..permits.size {
      permits[at].size.rank <= ranges[permits[at].run].smallest.rank
    }

    invariant found.size > 0 and is_ladder(found, group, metrics)
    invariant found[0].form.is_full(group)
    invariant may_follow(found, :open(open), group, metrics)
    invariant every at, slot in open.block.slots {
      ranges.get(run_at(group.commands, at)) is some(range) and range.largest.rank <= slot.size.rank
    }

    ranges[permit.run].smallest = permit.size
    picks = narrowest(runs, ranges, metrics)
    columns = columns_of(group.commands, picks, metrics)
    if columns.width >= open.block.width { continue }

    // The caption goes first if it would leave this change with nothing to save.
    if shown_caption_width(open, group) >= open.block.width {
      open.has_caption = false
      add_if_narrower(edit found, :open(open), permit.turn, group, metrics)
    }

    for at, pick in picks { ranges[at].largest = pick.size }

    open.block = columns
    add_if_narrower(edit found, :open(open), permit.turn, group, metrics)
  }

  // A group is as important as its most important command, so an empty one matters least.
  importance = runs.map(run => run.importance).max() else Int.min_value()
  open.has_caption = false
  add_if_narrower(
    edit found,
    :open(open),
    Turn { stage: caption_stage, importance },
    group,
    metrics,
  )
  add_if_narrower(edit found, :folded, Turn { stage: folding_stage, importance }, group, metrics)
  found
}

fn add_if_narrower(
  edit found: List<Arrangement>,
  take form: Form,
  turn: Turn,
  group: Group,
  metrics: Metrics,
) {
  proved require is_ladder(found, group, metrics) and may_follow(found, form, group, metrics)
  proved require group.commands.size <= max_items
  claim never panics
  claim found.size > 0 and is_ladder(found, group, metrics)
  claim may_follow(found, old form, group, metrics)
  claim identical(found[0].form, (old found).first()?.form else old form)
  claim if old form is :folded { ends_narrow(found, group, metrics) }

  width = 2 * metrics.group_padding + match form {
    :open(open) => max(open.block.width, shown_caption_width(open, group))
    :folded => group.menu_width
  }

  if found.last() is some(last) and last.width <= width { return }
  found.push(Arrangement { form, width, turn })
}

fn shown_caption_width(open: Open, group: Group) -> Int {
  if open.has_caption and group.caption_width is some(width) { width } else { 0 }
}

// Permission for a run to take a smaller size.
data Permit { run: Int, size: ButtonSize, turn: Turn }

// Among equals, the run on the right goes first.
fn permits_in_turn(runs: [Run]) -> List<Permit> {
  proved require every run in runs { run.is_sound() }
  claim never panics
  claim every permit in result { permit.is_for(runs) }
  claim every at, permit in result {
    every earlier in 0..at {
      if result[earlier].run == permit.run { permit.size.rank <= result[earlier].size.rank }
    }
  }

  var permits = List<Permit>()
  for at, run in reverse runs {
    for choice in run.choices[1..] {
      turn = shrinking_turn(run.importance, choice.size)
      permits.push(Permit { run: at, size: choice.size, turn })
    }
  }

  permits.sort_by(permit => permit.turn)
  permits
}

// It names one of the runs, and a size of that run's other than the largest.
spec fn Permit.is_for(self, runs: [Run]) -> Bool {
  runs.get(@run) is some(run)
    and run.choices.size > 0
    and run.has(@size)
    and @size.rank < run.choices[0].size.rank
    and @turn
      == Turn { stage: shrinking_stage, importance: run.importance, removes_label: @size is :small }
}

pub spec fn Ladder.is_sound(self, metrics: Metrics) -> Bool {
  @arrangements.size > 0
    and is_ladder(@arrangements, @group, metrics)
    and @arrangements[0].form.is_full(@group)
    and ends_narrow(@arrangements, @group, metrics)
}

pub spec fn Ladder.width_at(self, rung: Int) -> Int {
  if 0 <= rung < @arrangements.size { @arrangements[rung].width } else { 0 }
}

pub spec fn Ladder.narrows(self) -> Bool {
  (every arrangement in @arrangements { arrangement.width >= 0 })
    and every rung in 1..@arrangements.size {
      @arrangements[rung].width < @arrangements[rung - 1].width
    }
}

// Each arrangement is narrower than those before it, with no larger command and no new caption.
spec fn is_ladder(arrangements: [Arrangement], group: Group, metrics: Metrics) -> Bool {
  (every arrangement in arrangements { arrangement.is_sound(group, metrics) })
    and every at, later in arrangements {
      every earlier in 0..at {
        later.width < arrangements[earlier].width
          and later.form.is_no_larger_than(arrangements[earlier].form)
      }
    }
}

// It shows any caption, and each command at the largest size that it can take.
pub spec fn Form.is_full(self, group: Group) -> Bool {
  :open(open) = self else return false
  open.has_caption == (group.caption_width is not none) and every at, slot in open.block.slots {
    every size: ButtonSize {
      if can_take(size, group.commands, at) { size.rank <= slot.size.rank }
    }
  }
}

spec fn ends_narrow(arrangements: [Arrangement], group: Group, metrics: Metrics) -> Bool {
  arrangements.last() is some(last) and last.width <= group.menu_width + 2 * metrics.group_padding
}

spec fn may_follow(found: [Arrangement], form: Form, group: Group, metrics: Metrics) -> Bool {
  form.is_sound(group, metrics) and every earlier in found { form.is_no_larger_than(earlier.form) }
}

// What the arrangement shows exactly fills the room between its paddings.
pub spec fn Arrangement.is_sound(self, group: Group, metrics: Metrics) -> Bool {
  room = @width - 2 * metrics.group_padding
  @form.is_sound(group, metrics) and match @form {
    :open(open) => room == max(open.block.width, shown_caption_width(open, group))
    :folded => room == group.menu_width
  }
}

spec fn Form.is_sound(self, group: Group, metrics: Metrics) -> Bool {
  :open(open) = self else return true
  (if open.has_caption { group.caption_width is not none })
    and open.block.width <= group.commands.size * max_step
    and open.block.suits(group.commands)
    and is_in_columns(open.block, metrics)
}

pub spec fn Form.is_no_larger_than(self, other: Form) -> Bool {
  :open(narrow) = self else return true
  :open(wide) = other else return false
  (if narrow.has_caption { wide.has_caption })
    and narrow.block.slots.size == wide.block.slots.size
    and every at, slot in narrow.block.slots { slot.size.rank <= wide.block.slots[at].size.rank }
}

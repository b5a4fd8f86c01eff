// Works out the blocks that a group's buttons go through, from the widest to the narrowest.
//
// The runs are permitted to shrink, one size at a time and the least important first. A run
// doesn't shrink until that saves width, which may have to wait until its neighbors may too.
import ./blocks { Block, gives_nothing_up }
import ./columns { columns_of }
import ./description { ButtonSize, Group, Metrics, RowCount, max_items }
import ./rows { rows_of }
import ./runs { Choice, Run, are_strips_of, divide, run_at }
import ./stacking { SizeRange, can_be_stacked, narrowest }
import ./turns { Turn, opening_stage, shrinking_stage, shrinking_turn }
import ./wrapping { fit_within, have_widths, keep_labels, narrowest_breaks }

// The turn is when the group's buttons take this block.
pub data Step { block: Block, turn: Turn }

pub fn column_steps(group: Group, runs: [Run], metrics: Metrics) -> List<Step> {
  proved require group.commands.size <= max_items and divide(runs, group.commands)
  proved require group.starting_rows is none
  claim never panics
  claim are_steps_of(result, group, metrics)

  var ranges =
    runs.map(run => SizeRange { largest: run.choices[0].size, smallest: run.choices[0].size })
  largest = columns_of(group.commands, narrowest(runs, ranges, metrics), metrics)
  var steps: List<Step> = [Step { block: largest, turn: Turn { stage: opening_stage } }]
  permits = permits_in_turn(runs)
  for done, permit in permits {
    invariant can_be_stacked(runs, ranges)
    invariant every at in done..permits.size {
      permits[at].size.rank <= ranges[permits[at].run].smallest.rank
    }

    invariant are_steps_of(steps, group, metrics)
    invariant every at, slot in steps[steps.size - 1].block.slots {
      ranges.get(run_at(group.commands, at)) is some(range) and range.largest.rank <= slot.size.rank
    }

    ranges[permit.run].smallest = permit.size
    picks = narrowest(runs, ranges, metrics)
    block = columns_of(group.commands, picks, metrics)
    if block.width >= last_width(steps) { continue }
    for at, pick in picks { ranges[at].largest = pick.size }
    steps.push(Step { block, turn: permit.turn })
  }

  steps
}

// A row group takes more rows first, and then loses labels.
pub fn row_steps(
  group: Group,
  strips: [Run],
  starting_rows: RowCount,
  metrics: Metrics,
) -> List<Step> {
  proved require group.commands.size <= max_items and are_strips_of(strips, group)
  proved require group.starting_rows == starting_rows
  claim never panics
  claim are_steps_of(result, group, metrics)

  // The package's own proof doesn't need this, but that of a program that imports it does.
  prove every strip in strips { strip.choices.size > 0 }
  var shown = strips.map(strip => strip.choices[0])
  first_rows = min(starting_rows, metrics.rows)
  largest = wrapped(group, shown, first_rows, metrics)
  var steps: List<Step> = [Step { block: largest, turn: Turn { stage: opening_stage } }]

  // A rewrap has the turn of restacking a large button, which is before any of these labels go.
  least_importance = strips.map(strip => strip.importance).min() else return steps
  for rows in first_rows + 1..metrics.rows + 1 {
    invariant are_steps_of(steps, group, metrics)
    invariant has_sizes_of(steps[steps.size - 1].block, shown, group)

    block = wrapped(group, shown, rows, metrics)
    if block.width >= last_width(steps) { continue }
    prove block.is_no_larger_than(steps[steps.size - 1].block)
    steps.push(Step { block, turn: shrinking_turn(least_importance, :medium) })
  }

  // `least` has each strip at its narrowest, given the labels that are due so far.
  var least = copy shown, due = List<Int>()
  for permit in permits_in_turn(strips) {
    invariant are_steps_of(steps, group, metrics)
    invariant has_sizes_of(steps[steps.size - 1].block, shown, group)
    invariant are_chosen_from(shown, strips) and are_chosen_from(least, strips)
    invariant every at, choice in least { choice.size.rank <= shown[at].size.rank }
    invariant every at in due { 0 <= at < strips.size }

    small = strips[permit.run].choices[1]
    prove small.size is :small
    if small.width >= shown[permit.run].width { continue }
    least[permit.run] = small
    due.push(permit.run)
    if not fit_within(last_width(steps) - 1, least, metrics.rows, metrics.column_gap) { continue }
    spec before = shown
    shown = keep_labels(shown, least, due, metrics.rows, metrics.column_gap)
    prove are_chosen_from(shown, strips)
    prove every at, choice in shown { choice.size.rank <= before[at].size.rank }
    steps.push(Step { block: wrapped(group, shown, metrics.rows, metrics), turn: permit.turn })
  }

  steps
}

fn wrapped(group: Group, strips: [Choice], rows: RowCount, metrics: Metrics) -> Block {
  proved require group.commands.size <= max_items and group.starting_rows is not none
  proved require rows <= metrics.rows and have_widths(strips)
  proved require every at in 0..group.commands.size {
    strips.get(run_at(group.commands, at)) is some(strip) and group.can_show(strip.size, at)
  }

  claim never panics
  claim result.is_sound(group, metrics) and result.is_unstretched(group.commands)
  claim has_sizes_of(result, strips, group)
  claim every slot in result.slots { slot.row < rows }

  rows_of(group.commands, strips, narrowest_breaks(strips, rows, metrics.column_gap), metrics)
}

fn last_width(steps: [Step]) -> Int { steps[steps.size - 1].block.width }

// Permission for a run to take a smaller size.
data Permit { run: Int, size: ButtonSize, turn: Turn }

// Among equals, the run on the right goes first.
fn permits_in_turn(runs: [Run]) -> List<Permit> {
  proved require every run in runs { run.is_sound() }
  claim never panics
  claim every permit in result { permit.is_for(runs) }
  claim every at, permit in result {
    every earlier in 0..at {
      if result[earlier].run == permit.run { permit.size.rank <= result[earlier].size.rank }
    }
  }

  var permits = List<Permit>()
  for at, run in reverse runs {
    for choice in run.choices[1..] {
      turn = shrinking_turn(run.importance, choice.size)
      permits.push(Permit { run: at, size: choice.size, turn })
    }
  }

  permits.sort_by(permit => permit.turn)
  permits
}

// It names one of the runs, and a size of that run's other than the largest.
spec fn Permit.is_for(self, runs: [Run]) -> Bool {
  runs.get(@run) is some(run)
    and run.choices.size > 0
    and run.has(@size)
    and @size.rank < run.choices[0].size.rank
    and @turn
      == Turn { stage: shrinking_stage, importance: run.importance, removes_label: @size is :small }
}

// The first step gives nothing up, and no step has a larger command than the one before it.
pub spec fn are_steps_of(steps: [Step], group: Group, metrics: Metrics) -> Bool {
  steps.size > 0
    and gives_nothing_up(steps[0].block, group)
    and (every step in steps {
      step.block.is_sound(group, metrics) and step.block.is_unstretched(group.commands)
    })
    and every at in 1..steps.size { steps[at].block.is_no_larger_than(steps[at - 1].block) }
}

spec fn has_sizes_of(block: Block, strips: [Choice], group: Group) -> Bool {
  every at, slot in block.slots {
    strips.get(run_at(group.commands, at)) is some(strip) and slot.size == strip.size
  }
}

spec fn are_chosen_from(chosen: [Choice], strips: [Run]) -> Bool {
  chosen.size == strips.size
    and have_widths(chosen)
    and every at, choice in chosen { strips[at].has(choice.size) }
}

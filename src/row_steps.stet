// Works out the steps of a row group. It's rewrapped first, taking one more row at a time, and then
// its strips lose their labels, the least important first.
import ./blocks { Block }
import ./description { Group, InvalidCommand, Metrics, RowCount, max_items }
import ./rows { rows_of }
import ./runs { Choice, Run, are_strips_of, run_at, strips_of }
import ./steps { Step, are_steps_of, last_width, permits_in_turn }
import ./turns { Turn, opening_stage, shrinking_turn }
import ./wrapping { fit_within, have_widths, keep_labels, narrowest_breaks }

pub fn row_steps(group: Group, metrics: Metrics) -> List<Step> fails InvalidCommand {
  proved require group.commands.size <= max_items and group.starting_rows is not none
  claim never panics
  claim succeeds == group.is_valid()
  claim if succeeds { are_steps_of(result, group, metrics) }

  strips = strips_of(group)

  // The package's own proof doesn't need this, but that of a program that imports it does.
  prove every strip in strips { strip.choices.size > 0 }
  largest = strips.map(strip => strip.choices[0])
  var steps = wrapping_steps(group, strips, largest, metrics)
  add_label_steps(edit steps, group, strips, largest, metrics)
  steps
}

// Returns the opening step, and then each rewrap that saves width.
fn wrapping_steps(group: Group, strips: [Run], largest: [Choice], metrics: Metrics) -> List<Step> {
  proved require group.commands.size <= max_items and group.starting_rows is not none
  proved require are_strips_of(strips, group) and are_chosen_from(largest, strips)
  proved require every at, choice in largest { choice == strips[at].choices[0] }
  claim never panics
  claim are_steps_of(result, group, metrics)
  claim has_sizes_of(result[result.size - 1].block, largest, group)

  starting_rows = group.starting_rows else panic("a row group has starting rows")
  first_rows = min(starting_rows, metrics.rows)
  opening = wrapped(group, largest, first_rows, metrics)
  var steps: List<Step> = [Step { block: opening, turn: Turn { stage: opening_stage } }]

  // A rewrap has the turn of restacking a large button, which is before any of these labels go.
  least_importance = strips.min_by(strip => strip.importance)?.importance else return steps
  for rows in first_rows + 1..metrics.rows + 1 {
    invariant are_steps_of(steps, group, metrics)
    invariant has_sizes_of(steps[steps.size - 1].block, largest, group)

    block = wrapped(group, largest, rows, metrics)
    if block.width >= last_width(steps) { continue }
    prove block.is_no_larger_than(steps[steps.size - 1].block)
    steps.push(Step { block, turn: shrinking_turn(least_importance, :medium) })
  }

  steps
}

// Adds a step each time that the labels which are due allow a narrower block. The strips start as
// they're `shown` in the last step.
fn add_label_steps(
  edit steps: List<Step>,
  group: Group,
  strips: [Run],
  take shown: List<Choice>,
  metrics: Metrics,
) {
  proved require group.commands.size <= max_items and group.starting_rows is not none
  proved require are_strips_of(strips, group) and are_chosen_from(shown, strips)
  proved require are_steps_of(steps, group, metrics)
  proved require has_sizes_of(steps[steps.size - 1].block, shown, group)
  claim never panics
  claim are_steps_of(steps, group, metrics)

  // `least` has each strip at its narrowest, given the labels that are due so far.
  var least = copy shown, due = List<Int>()
  for permit in permits_in_turn(strips) {
    // The steps so far are in order, and the last of them has the strips as they're shown.
    invariant are_steps_of(steps, group, metrics)
    invariant has_sizes_of(steps[steps.size - 1].block, shown, group)
    invariant are_chosen_from(shown, strips) and are_chosen_from(least, strips)
    invariant every at, choice in least { choice.size.rank <= shown[at].size.rank }

    // `keep_labels` looks these positions up.
    invariant every at in due { 0 <= at < strips.size }

    // No strip is large, so the only smaller size is the one without labels.
    prove permit.choice.size is :small
    if permit.choice.width >= shown[permit.run].width { continue }
    least[permit.run] = permit.choice
    due.push(permit.run)
    if not fit_within(last_width(steps) - 1, least, metrics.rows, metrics.column_gap) { continue }
    spec before = shown
    shown = keep_labels(shown, least, due, metrics.rows, metrics.column_gap)
    prove are_chosen_from(shown, strips)
    prove every at, choice in shown { choice.size.rank <= before[at].size.rank }
    steps.push(Step { block: wrapped(group, shown, metrics.rows, metrics), turn: permit.turn })
  }
}

fn wrapped(group: Group, chosen: [Choice], rows: RowCount, metrics: Metrics) -> Block {
  proved require group.commands.size <= max_items and group.starting_rows is not none
  proved require rows <= metrics.rows and have_widths(chosen)
  proved require every at in 0..group.commands.size {
    chosen.get(run_at(group.commands, at)) is some(choice) and group.can_show(choice.size, at)
  }

  claim never panics
  claim result.is_sound(group, metrics) and result.is_unstretched(group.commands)
  claim has_sizes_of(result, chosen, group)
  claim every slot in result.slots { slot.row < rows }

  rows_of(group.commands, chosen, narrowest_breaks(chosen, rows, metrics.column_gap), metrics)
}

spec fn has_sizes_of(block: Block, chosen: [Choice], group: Group) -> Bool {
  every at, slot in block.slots {
    chosen.get(run_at(group.commands, at)) is some(choice) and slot.size == choice.size
  }
}

spec fn are_chosen_from(chosen: [Choice], strips: [Run]) -> Bool {
  chosen.size == strips.size
    and have_widths(chosen)
    and every at, choice in chosen { strips[at].has(choice.size) }
}

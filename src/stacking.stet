// Finds the narrowest way to stack a group's runs into columns, without changing their order.
//
// Sizes and column breaks have to be chosen together. A medium button is usually wider than a large
// one, so it only saves width if it shares a column, and removing a label only saves width if
// nothing else in its column is as wide.
import ./description { ButtonSize, Metrics, largest_first, max_items, max_step }
import ./runs { Choice, Run, command_count_of }
import ./turns { Turn, shrinking_turn }

// The sizes that a run may take for now.
pub data SizeRange { largest: ButtonSize, smallest: ButtonSize }

pub fn SizeRange.has(self, size: ButtonSize) -> Bool {
  @smallest.rank <= size.rank <= @largest.rank
}

pub data Pick { size: ButtonSize, starts_column: Bool }

// Lower is better. Of two stackings that are equally wide, the better one has larger buttons, or
// failing that, gives up what has the earlier turn, or else keeps larger buttons on the left.
data Cost {
  width: Int = 0,
  sizes_lost: Int = 0,

  // These have an item for each size that a command loses, and a plan has the highest item first.
  // They're ranks, so they aren't added up: no sum of low ones outweighs a higher one.
  turns: List<Turn> = [],
  places_from_right: List<Int> = [],
}

Cost is Ordered

// The best stacking of the runs from some run on: where its first column ends, how wide that column
// is, and what the whole stacking costs. A run that needs several columns counts as one here.
data Plan { end: Int, column_width: Int, cost: Cost }

// Returns a pick for each run.
pub fn narrowest(runs: [Run], ranges: [SizeRange], metrics: Metrics) -> List<Pick> {
  proved require can_be_stacked(runs, ranges)
  claim never panics
  claim result.size == runs.size
  claim every at, pick in result { ranges[at].has(pick.size) and runs[at].has(pick.size) }

  plans = best_plans(runs, ranges, metrics)
  var picks = List<Pick>(), start = 0
  for at, run in runs {
    invariant 0 <= start <= at <= plans[start].end

    if at == plans[start].end { start = at }
    plan = plans[start]
    size = largest_within(plan.column_width, run, ranges[at], is_alone: plan.end == start + 1)
    picks.push(Pick { size, starts_column: at == start })
  }

  picks
}

// Works from the right, so that each possible first column is followed by a plan that's known.
fn best_plans(runs: [Run], ranges: [SizeRange], metrics: Metrics) -> List<Plan> {
  proved require can_be_stacked(runs, ranges)
  claim never panics
  claim result.size == runs.size + 1 and result[runs.size].end == runs.size
  claim every start in 0..runs.size { result[start].holds(start, runs, ranges) }

  var plans = List.filled(runs.size + 1, Plan { end: runs.size, column_width: 0, cost: Cost {} })
  for start in reverse 0..runs.size {
    // The plans on the right are finished. A run can always stand alone, so this one will be too.
    invariant every at in start..runs.size { plans[at].holds(at, runs, ranges) }
    invariant every at in start..runs.size + 1 {
      plans[at].cost.is_bounded(command_count_of(runs[at..]), 2)
    }

    var rows_used = 0
    for end in start + 1..runs.size + 1 {
      invariant every at in start + 1..runs.size + 1 {
        plans[at].cost.is_bounded(command_count_of(runs[at..]), 2)
      }

      invariant rows_used == command_count_of(runs[start..end - 1])
      invariant if end > start + 1 {
        plans[start].holds(start, runs, ranges)
          and plans[start].cost.is_bounded(command_count_of(runs[start..]), 2)
      }

      prove command_count_of(runs[start..])
        == command_count_of(runs[start..end]) + command_count_of(runs[end..])
      prove command_count_of(runs[start..]) <= max_items
      is_alone = end == start + 1
      rows_used += runs[end - 1].command_count
      if not is_alone and rows_used > metrics.rows { break }
      column = column_cost(runs[start..end], ranges[start..end], runs.size - start) else break
      rest = plans[end].cost
      cost = Cost {
        width: column.width + metrics.column_gap + rest.width,
        sizes_lost: column.sizes_lost + rest.sizes_lost,
        turns: (column.turns + rest.turns).sorted().reversed(),
        places_from_right: column.places_from_right + rest.places_from_right,
      }

      // A tie goes to the fuller column, which leaves any short one on the right.
      if is_alone or cost <= plans[start].cost {
        plans[start] = Plan { end, column_width: column.width, cost }
      }
    }
  }

  plans
}

// Returns none if the runs can't share a column, because one of them has to be large. The first of
// them is `from_right` runs from the group's right end.
fn column_cost(runs: [Run], ranges: [SizeRange], from_right: Int) -> Cost? {
  proved require can_be_stacked(runs, ranges) and runs.size <= from_right
  claim never panics
  claim if runs.size == 1 { result is not none }
  claim if result is some(cost) {
    cost.is_bounded(command_count_of(runs), 1)
      and every at, run in runs { fits(run, cost.width, ranges[at], runs.size == 1) }
  }

  is_alone = runs.size == 1
  var cost = Cost {}
  for at, run in runs {
    invariant 0 <= cost.width <= command_count_of(runs[..at]) * max_step
    invariant every done in 0..at { fits(runs[done], cost.width, ranges[done], is_alone) }

    cost.width = max(cost.width, try least_width(run, ranges[at], is_alone))
  }

  for at, run in runs {
    invariant 0 <= cost.sizes_lost <= 2 * command_count_of(runs[..at])

    prove command_count_of(runs[..at + 1]) <= max_items
    size = largest_within(cost.width, run, ranges[at], is_alone)
    lost = (ranges[at].largest.rank - size.rank) * run.command_count
    prove 0 <= lost <= 2 * run.command_count
    cost.sizes_lost += lost
    cost.places_from_right.grow_by(lost, from_right - at)
    for step in largest_first {
      if size.rank <= step.rank < ranges[at].largest.rank {
        cost.turns.grow_by(run.command_count, shrinking_turn(run.importance, step))
      }
    }
  }

  cost
}

fn least_width(run: Run, range: SizeRange, is_alone: Bool) -> Int? {
  claim (result is not none) == any choice in run.choices { is_allowed(choice, range, is_alone) }
  claim if result is some(width) {
    any choice in run.choices {
      is_allowed(choice, range, is_alone) and choice.width == width
    }
  }

  var least: Int? = none
  for choice in run.choices {
    if is_allowed(choice, range, is_alone) { least = min(choice.width, least else choice.width) }
  }

  least
}

fn largest_within(width: Int, run: Run, range: SizeRange, is_alone: Bool) -> ButtonSize {
  proved require fits(run, width, range, is_alone)
  claim never panics
  claim range.has(result) and run.has(result)

  for choice in run.choices {
    if is_allowed(choice, range, is_alone) and choice.width <= width { return choice.size }
  }

  panic("a column is wide enough for each of its runs")
}

fn is_allowed(choice: Choice, range: SizeRange, is_alone: Bool) -> Bool {
  range.has(choice.size) and (is_alone or choice.size is not :large)
}

// Each run has a range, which includes one of its choices.
pub spec fn can_be_stacked(runs: [Run], ranges: [SizeRange]) -> Bool {
  ranges.size == runs.size and command_count_of(runs) <= max_items and every at, run in runs {
    run.is_sound() and any choice in run.choices { ranges[at].has(choice.size) }
  }
}

// The plan's first column has at least one run, and is wide enough for each.
spec fn Plan.holds(self, start: Int, runs: [Run], ranges: [SizeRange]) -> Bool {
  0 <= start < @end <= runs.size
    and runs.size == ranges.size
    and every at in start..@end { fits(runs[at], @column_width, ranges[at], @end == start + 1) }
}

spec fn fits(run: Run, width: Int, range: SizeRange, is_alone: Bool) -> Bool {
  any choice in run.choices {
    is_allowed(choice, range, is_alone) and choice.width <= width
  }
}

// It's no more than this many commands could cost, so it can't overflow. A column takes at most
// one `max_step` for each command, and a plan takes two, to allow for the gaps.
spec fn Cost.is_bounded(self, command_count: Int, steps_each: Int) -> Bool {
  0 <= @width <= steps_each * command_count * max_step and 0 <= @sizes_lost <= 2 * command_count
}

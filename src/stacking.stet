// Finds the narrowest way to stack a group's runs into columns, without changing their order.
//
// Sizes and column breaks have to be chosen together. A medium button is usually wider than a large
// one, so it only saves width if it shares a column, and removing a label only saves width if
// nothing else in its column is as wide.
import ./description { ButtonSize, Metrics }
import ./runs { Choice, Run }

// The sizes that a run may take for now.
pub data SizeRange { largest: ButtonSize, smallest: ButtonSize }

pub fn SizeRange.has(self, size: ButtonSize) -> Bool {
  @smallest.rank <= size.rank <= @largest.rank
}

pub data Pick { size: ButtonSize, starts_column: Bool }

// Lower is better. Of two stackings that are equally wide, the better one has larger buttons, or
// failing that, has its larger buttons on more important commands.
data Cost { width: Int = 0, sizes_lost: Int = 0, importance_lost: i128 = 0 }

Cost is Ordered

// The best stacking of the runs from some run on: where its first column ends, how wide that column
// is, and what the whole stacking costs. A run that needs several columns counts as one here.
data Plan { end: Int, column_width: Int, cost: Cost }

// Returns a pick for each run. Each range has to include one of its run's choices.
pub fn narrowest(runs: [Run], ranges: [SizeRange], metrics: Metrics) -> List<Pick> {
  claim result.size == runs.size
  claim every at, pick in result { at < ranges.size and ranges[at].has(pick.size) }

  plans = best_plans(runs, ranges, metrics)
  var picks = List<Pick>(), start = 0
  for at, run in runs {
    if at == plans[start].end { start = at }
    plan = plans[start]
    size = largest_within(plan.column_width, run, ranges[at], is_alone: plan.end == start + 1)
    picks.push(Pick { size, starts_column: at == start })
  }

  picks
}

// Works from the right, so that each possible first column is followed by a plan that's known.
fn best_plans(runs: [Run], ranges: [SizeRange], metrics: Metrics) -> List<Plan> {
  var plans = List.filled(runs.size + 1, Plan { end: runs.size, column_width: 0, cost: Cost {} })
  for start in reverse 0..runs.size {
    var rows_used = 0
    for end in start + 1..=runs.size {
      is_alone = end == start + 1
      rows_used += runs[end - 1].command_count
      if not is_alone and rows_used > metrics.rows { break }
      column = column_cost(runs[start..end], ranges[start..end]) else break
      rest = plans[end].cost
      cost = Cost {
        width: column.width + metrics.column_gap + rest.width,
        sizes_lost: column.sizes_lost + rest.sizes_lost,
        importance_lost: column.importance_lost + rest.importance_lost,
      }

      // A tie goes to the fuller column, which leaves any short one on the right.
      if is_alone or cost <= plans[start].cost {
        plans[start] = Plan { end, column_width: column.width, cost }
      }
    }
  }

  plans
}

// Returns none if the runs can't share a column, because one of them has to be large.
fn column_cost(runs: [Run], ranges: [SizeRange]) -> Cost? {
  is_alone = runs.size == 1
  var cost = Cost {}
  for at, run in runs {
    cost.width = max(cost.width, try least_width(run, ranges[at], is_alone))
  }

  for at, run in runs {
    size = largest_within(cost.width, run, ranges[at], is_alone)
    lost = (ranges[at].largest.rank - size.rank) * run.command_count
    cost.sizes_lost += lost
    cost.importance_lost += i128(run.importance) * lost
  }

  cost
}

fn least_width(run: Run, range: SizeRange, is_alone: Bool) -> Int? {
  var least: Int? = none
  for choice in run.choices {
    if is_allowed(choice, range, is_alone) { least = min(choice.width, least else choice.width) }
  }

  least
}

fn largest_within(width: Int, run: Run, range: SizeRange, is_alone: Bool) -> ButtonSize {
  claim range.has(result)

  for choice in run.choices {
    if is_allowed(choice, range, is_alone) and choice.width <= width { return choice.size }
  }

  panic("a column is wide enough for each of its runs")
}

fn is_allowed(choice: Choice, range: SizeRange, is_alone: Bool) -> Bool {
  range.has(choice.size) and (is_alone or choice.size is not :large)
}

// Merges the groups' ladders into one sequence of reductions for the whole bar.
import ./arrangements { Form, Ladder }
import ./description { Metrics, max_items, max_step }
import ./turns { Turn }

// `shrink` restacks buttons or removes their labels, and `rewrap` gives a row group another row.
// Either may take the caption with it.
pub type Change = shrink | remove_caption | fold | rewrap

// Moves the group at this position on to its next arrangement, which leaves the bar this wide.
pub data Reduction { group: Int, change: Change, width: Int }

pub fn full_width_of(ladders: [Ladder], metrics: Metrics) -> Int {
  proved require every ladder in ladders { ladder.is_sound(metrics) }
  proved require item_count_of(ladders) <= max_items
  claim never panics
  claim result
    == groups_width(ladders, ladders.size, []) + max(ladders.size - 1, 0) * metrics.group_gap

  var width = 0
  for at, ladder in ladders {
    invariant 0 <= width <= 2 * max_step * item_count_of(ladders[..at])

    if at > 0 { width += metrics.group_gap }
    width += ladder.arrangements[0].width
  }

  width
}

pub fn reductions_of(ladders: [Ladder], full_width: Int) -> List<Reduction> {
  proved require every ladder in ladders { ladder.arrangements.size > 0 and ladder.narrows() }
  proved require groups_width(ladders, ladders.size, []) <= full_width
  claim never panics
  claim always_narrows(full_width, result) and stays_on(ladders, result)
  claim reaches_the_ends(ladders, result)
  claim every at, reduction in result {
    full_width - reduction.width
      == groups_width(ladders, ladders.size, [])
        - groups_width(ladders, ladders.size, result[..at + 1])
  }

  var reductions = List<Reduction>(), rungs = List.filled(ladders.size, 0), width = full_width
  order = groups_in_turn(ladders)
  for done, group in order {
    invariant every at, rung in rungs { rung == order[..done].count_of(at) }
    invariant every at, rung in rungs { rung == rung_after(reductions, at) }
    invariant width == (reductions.last()?.width else full_width)

    // The bar is at least as wide as its groups, so taking a saving off it can't overflow.
    invariant full_width - width
      == groups_width(ladders, ladders.size, []) - groups_width(ladders, ladders.size, reductions)

    spec made = reductions
    proof more_groups_are_wider(ladders, 0, ladders.size, made)
    before = ladders[group].arrangements[rungs[group]]
    rungs[group] += 1
    after = ladders[group].arrangements[rungs[group]]
    width -= before.width - after.width
    reductions.push(Reduction { group, change: change_between(before.form, after.form), width })
    proof one_more(ladders, ladders.size, made, reductions[made.size])
  }

  reductions
}

// Returns the position that each group has reached on its ladder, once these reductions are made.
pub fn rungs_after(made: [Reduction], group_count: Size) -> List<Int> {
  proved require every reduction in made { 0 <= reduction.group < group_count }
  claim never panics
  claim result.size == group_count
  claim every at, rung in result { rung == rung_after(made, at) }

  var rungs = List.filled(group_count, 0)
  for done, reduction in made {
    invariant every at, rung in rungs { rung == rung_after(made[..done], at) }

    rungs[reduction.group] += 1
  }

  rungs
}

// Lists a group's position once for each step down its ladder. Among equals, the group on the right
// goes first.
fn groups_in_turn(ladders: [Ladder]) -> List<Int> {
  proved require every ladder in ladders { ladder.arrangements.size > 0 }
  claim every group in result { 0 <= group < ladders.size }
  claim every at, ladder in ladders { result.count_of(at) == ladder.arrangements.size - 1 }

  var steps = List<(Turn, Int)>()
  for group, ladder in reverse ladders {
    invariant every step in steps { group <= step.1 < ladders.size }

    for done, arrangement in ladder.arrangements[1..] {
      invariant every at in 0..ladders.size {
        steps.count(step => step.1 == at)
          == if at < group {
            0
          } else if at == group {
            done
          } else {
            ladders[at].arrangements.size - 1
          }
      }

      steps.push((arrangement.turn, group))
    }
  }

  steps.sort_by(((turn, _)) => turn)
  steps.map(((_, group)) => group)
}

fn change_between(before: Form, after: Form) -> Change {
  :open(open) = after else return :fold
  if before is :open(wider) and wider.block.sizes() == open.block.sizes() {
    if wider.block == open.block { :remove_caption } else { :rewrap }
  } else {
    :shrink
  }
}

spec fn item_count_of(ladders: [Ladder]) -> Int {
  ladders.sum(ladder => ladder.group.commands.size + 1)
}

// Each reduction leaves the bar narrower than it was at any time before.
pub spec fn always_narrows(full_width: Int, reductions: [Reduction]) -> Bool {
  every at, reduction in reductions {
    reduction.width < full_width
      and every earlier in 0..at { reduction.width < reductions[earlier].width }
  }
}

// Each reduction names one of the groups, and none takes its group past the end of its ladder.
pub spec fn stays_on(ladders: [Ladder], reductions: [Reduction]) -> Bool {
  (every reduction in reductions { 0 <= reduction.group < ladders.size })
    and every at, ladder in ladders { rung_after(reductions, at) < ladder.arrangements.size }
}

// Together the reductions take every group to the end of its ladder.
pub spec fn reaches_the_ends(ladders: [Ladder], reductions: [Reduction]) -> Bool {
  every at, ladder in ladders { rung_after(reductions, at) == ladder.arrangements.size - 1 }
}

// The position that a group has reached on its ladder, once these reductions are made.
pub spec fn rung_after(made: [Reduction], group: Int) -> Int {
  made.count(reduction => reduction.group == group)
}

// The total width of the first few groups, without their gaps, once these reductions are made.
pub spec fn groups_width(ladders: [Ladder], count: Int, made: [Reduction]) -> Int {
  if count <= 0 or count > ladders.size { return 0 }
  groups_width(ladders, count - 1, made) + ladders[count - 1].width_at(rung_after(made, count - 1))
}

// A reduction changes the width of its own group, and of no other.
pub proof fn one_more(ladders: [Ladder], count: Int, made: [Reduction], next: Reduction) {
  require 0 <= count <= ladders.size and 0 <= next.group < ladders.size

  spec rung = rung_after(made, next.group)
  spec saved = ladders[next.group].width_at(rung) - ladders[next.group].width_at(rung + 1)
  claim groups_width(ladders, count, made + [next])
    == groups_width(ladders, count, made) - if next.group < count { saved } else { 0 }

  if count > 0 { one_more(ladders, count - 1, made, next) }
}

pub proof fn more_groups_are_wider(ladders: [Ladder], few: Int, many: Int, made: [Reduction]) {
  require 0 <= few <= many <= ladders.size
  require every at, ladder in ladders { ladder.width_at(rung_after(made, at)) >= 0 }
  claim groups_width(ladders, few, made) <= groups_width(ladders, many, made)

  if few < many { more_groups_are_wider(ladders, few, many - 1, made) }
}

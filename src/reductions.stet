// Merges the groups' ladders into one sequence of reductions for the whole bar.
import ./arrangements { Form, Ladder, Turn }
import ./description { Metrics }

// `shrink` restacks buttons or removes their labels, and may take the caption with them.
pub type Change = shrink | remove_caption | fold

// Moves the group at this position on to its next arrangement, which leaves the bar this wide.
pub data Reduction { group: Int, change: Change, width: Int }

pub fn full_width_of(ladders: [Ladder], metrics: Metrics) -> Int {
  ladders.sum(ladder => ladder.arrangements[0].width) + max(ladders.size - 1, 0) * metrics.group_gap
}

pub fn reductions_of(ladders: [Ladder], full_width: Int) -> List<Reduction> {
  var reductions = List<Reduction>(), rungs = List.filled(ladders.size, 0), width = full_width
  for group in groups_in_turn(ladders) {
    before = ladders[group].arrangements[rungs[group]]
    rungs[group] += 1
    after = ladders[group].arrangements[rungs[group]]
    width -= before.width - after.width
    reductions.push(Reduction { group, change: change_between(before.form, after.form), width })
  }

  reductions
}

// Lists a group's position once for each step down its ladder. Among equals, the group on the right
// goes first.
fn groups_in_turn(ladders: [Ladder]) -> List<Int> {
  var steps = List<(Turn, Int)>()
  for group, ladder in reverse ladders {
    for arrangement in ladder.arrangements[1..] { steps.push((arrangement.turn, group)) }
  }

  steps.sort_by(((turn, _)) => turn)
  steps.map(((_, group)) => group)
}

fn change_between(before: Form, after: Form) -> Change {
  :open(open) = after else return :fold
  if before is :open(wider) and wider.columns == open.columns { :remove_caption } else { :shrink }
}

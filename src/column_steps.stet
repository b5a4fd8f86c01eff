// Works out the steps of a group in columns.
//
// The runs are permitted to shrink, one size at a time and the least important first. A run
// doesn't shrink until that saves width, which may have to wait until its neighbors may too.
import ./columns { columns_of }
import ./description { Group, InvalidCommand, Metrics, max_items }
import ./runs { run_at, runs_of }
import ./stacking { SizeRange, can_be_stacked, narrowest }
import ./steps { Step, are_steps_of, last_width, permits_in_turn }
import ./turns { Turn, opening_stage }

pub fn column_steps(group: Group, metrics: Metrics) -> List<Step> fails InvalidCommand {
  proved require group.commands.size <= max_items and group.starting_rows is none
  claim never panics
  claim succeeds == group.is_valid()
  claim if succeeds { are_steps_of(result, group, metrics) }

  runs = runs_of(group, metrics)
  var ranges =
    runs.map(run => SizeRange { largest: run.choices[0].size, smallest: run.choices[0].size })
  largest = columns_of(group.commands, narrowest(runs, ranges, metrics), metrics)
  var steps: List<Step> = [Step { block: largest, turn: Turn { stage: opening_stage } }]
  permits = permits_in_turn(runs)
  for done, permit in permits {
    invariant can_be_stacked(runs, ranges)
    invariant every at in done..permits.size {
      permits[at].choice.size.rank <= ranges[permits[at].run].smallest.rank
    }

    invariant are_steps_of(steps, group, metrics)
    invariant every at, slot in steps[steps.size - 1].block.slots {
      ranges.get(run_at(group.commands, at)) is some(range) and range.largest.rank <= slot.size.rank
    }

    ranges[permit.run].smallest = permit.choice.size
    picks = narrowest(runs, ranges, metrics)
    block = columns_of(group.commands, picks, metrics)
    if block.width >= last_width(steps) { continue }
    for at, pick in picks { ranges[at].largest = pick.size }
    steps.push(Step { block, turn: permit.turn })
  }

  steps
}

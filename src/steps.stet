// A group's steps are the blocks that its buttons go through, from the widest to the narrowest.
// This has what column_steps.stet and row_steps.stet share.
import ./blocks { Block, gives_nothing_up }
import ./description { Group, Metrics }
import ./runs { Choice, Run }
import ./turns { Turn, shrinking_stage, shrinking_turn }

// The turn is when the group's buttons take this block.
pub data Step { block: Block, turn: Turn }

pub fn last_width(steps: [Step]) -> Int { steps[steps.size - 1].block.width }

// Permission for a run to take a smaller size.
pub data Permit { run: Int, choice: Choice, turn: Turn }

// Among equals, the run on the right goes first.
pub fn permits_in_turn(runs: [Run]) -> List<Permit> {
  proved require every run in runs { run.is_sound() }
  claim never panics
  claim every permit in result { permit.is_for(runs) }
  claim every at, permit in result {
    every earlier in 0..at {
      if result[earlier].run == permit.run {
        permit.choice.size.rank <= result[earlier].choice.size.rank
      }
    }
  }

  var permits = List<Permit>()
  permits.reserve(runs.size)
  for at, run in reverse runs {
    for choice in run.choices[1..] {
      turn = shrinking_turn(run.importance, choice.size)
      permits.push(Permit { run: at, choice, turn })
    }
  }

  permits.sort_by(permit => permit.turn)
  permits
}

// It names one of the runs, and a choice of that run's other than the largest.
spec fn Permit.is_for(self, runs: [Run]) -> Bool {
  runs.get(@run) is some(run)
    and run.choices.size > 0
    and run.choices.has(@choice)
    and @choice.size.rank < run.choices[0].size.rank
    and @turn == Turn {
      stage: shrinking_stage,
      importance: run.importance,
      removes_label: @choice.size is :small,
    }
}

// The first step gives nothing up, and no step has a larger command than the one before it.
pub spec fn are_steps_of(steps: [Step], group: Group, metrics: Metrics) -> Bool {
  steps.size > 0
    and gives_nothing_up(steps[0].block, group)
    and (every step in steps {
      step.block.is_sound(group, metrics) and step.block.is_unstretched(group.commands)
    })
    and every at in 1..steps.size { steps[at].block.is_no_larger_than(steps[at - 1].block) }
}

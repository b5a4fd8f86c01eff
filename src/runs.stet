// Divides a group into runs. A run is a lone command, or neighbors that are linked. Sizes are only
// ever chosen for whole runs, which is what keeps linked commands alike.
import ./description {
  ButtonSize, Command, Group, InvalidCommand, Metrics, all_have, are_linked, can_take,
  largest_first, share_a_size,
}

// A size that every command in a run has, and the width that the run takes at that size.
pub data Choice { size: ButtonSize, width: Int }

pub data Run {
  command_count: Int,

  // That of its most important command.
  importance: Int,

  // From the largest size to the smallest.
  choices: List<Choice>,
}

pub fn runs_of(group: Group, metrics: Metrics) -> List<Run> fails InvalidCommand {
  claim succeeds == group.is_valid()
  claim if succeeds { divide(result, group.commands) }

  commands = group.commands
  if commands.first() is some(first) and first.linked_to_previous {
    // The caller may mean a link to the group before, which would break when either one folds.
    fail InvalidCommand { group: group.id, command: first.id, reason: :nothing_to_link }
  }

  if commands.first_where(command => not has_a_size(command)) is some(sizeless) {
    fail InvalidCommand { group: group.id, command: sizeless.id, reason: :no_size }
  }

  var runs = List<Run>(), start = 0
  for end in 1..commands.size + 1 {
    invariant 0 <= start < end and are_linked(commands, start, end)
    invariant runs.size == run_at(commands, start - 1) + 1
    invariant every at in start..end {
      if at < commands.size { run_at(commands, at) == runs.size }
    }

    invariant every run in runs { run.is_sound() }
    invariant every at in 0..start { is_covered(runs, commands, at) }
    invariant if end > commands.size { start == commands.size }
    invariant if start < commands.size { not commands[start].linked_to_previous }
    invariant every to in 1..=start {
      every from in 0..to {
        if are_linked(commands, from, to) { share_a_size(commands, from, to) }
      }
    }

    if end < commands.size and commands[end].linked_to_previous { continue }
    run = run_of(commands[start..end], metrics)
    if run.choices.is_empty() {
      fail InvalidCommand { group: group.id, command: commands[start].id, reason: :no_shared_size }
    }

    runs.push(run)
    start = end
  }

  runs
}

fn has_a_size(command: Command) -> Bool {
  largest_first.any(size => command.width_at(size) is not none)
}

fn run_of(commands: [Command], metrics: Metrics) -> Run {
  claim result.choices.is_empty() or result.is_sound()
  claim every size: ButtonSize {
    result.has(size) == every command in commands { command.has(size) }
  }

  Run {
    command_count: commands.size,
    importance: commands.map(command => command.importance).max() else panic("a run isn't empty"),
    choices: largest_first.filter_map(size => choice_at(size, commands, metrics)),
  }
}

// A run fills as many columns as it needs. Returns none if one of its commands lacks the size.
fn choice_at(size: ButtonSize, commands: [Command], metrics: Metrics) -> Choice? {
  claim (result is not none) == every command in commands { command.has(size) }
  claim if result is some(choice) { choice.size == size }

  per_column = metrics.rows / metrics.rows_taken(size)
  var width = -metrics.column_gap
  for column in commands.chunks(per_column) {
    var widest = 0
    for command in column { widest = max(widest, try command.width_at(size)) }
    width += metrics.column_gap + widest
  }

  Choice { size, width }
}

pub spec fn Run.has(self, size: ButtonSize) -> Bool {
  any choice in @choices { choice.size == size }
}

// The position of the run that has the command at this position.
pub spec fn run_at(commands: [Command], at: Int) -> Int {
  if 0 <= at < commands.size {
    commands[..at + 1].count(command => not command.linked_to_previous) - 1
  } else {
    -1
  }
}

// Each command is in one of the runs, which has the sizes that all of its commands have.
pub spec fn divide(runs: [Run], commands: [Command]) -> Bool {
  runs.size == run_at(commands, commands.size - 1) + 1
    and (every run in runs { run.is_sound() })
    and every at in 0..commands.size { is_covered(runs, commands, at) }
}

spec fn is_covered(runs: [Run], commands: [Command], at: Int) -> Bool {
  runs.get(run_at(commands, at)) is some(run)
    and every size: ButtonSize { run.has(size) == can_take(size, commands, at) }
}

pub spec fn Run.is_sound(self) -> Bool {
  @choices.size > 0 and every at, choice in @choices {
    every earlier in 0..at { choice.size.rank < @choices[earlier].size.rank }
  }
}

// Divides a group into runs. A run is a lone command, or neighbors that are linked. Sizes are only
// ever chosen for whole runs, which is what keeps linked commands alike.
import ./description {
  ButtonSize, Command, Group, InvalidCommand, Metrics, are_linked, are_valid, can_take,
  largest_first, max_items, max_step,
}

// A size that every command in a run has, and the width that the run takes at that size.
pub data Choice { size: ButtonSize, width: Int }

pub data Run {
  command_count: Int,

  // That of its most important command.
  importance: Int,

  // From the largest size to the smallest.
  choices: List<Choice>,
}

pub fn runs_of(group: Group, metrics: Metrics) -> List<Run> fails InvalidCommand {
  proved require group.commands.size <= max_items
  claim never panics
  claim succeeds == are_valid(group.commands)
  claim if succeeds { are_runs_of(result, group.commands) }

  commands = group.commands
  if commands.first() is some(first) and first.linked_to_previous {
    // The caller may mean a link to the group before, which would break when either one folds.
    fail InvalidCommand { group: group.id, command: first.id, reason: :nothing_to_link }
  }

  if commands.first_where(command => not has_a_size(command)) is some(sizeless) {
    fail InvalidCommand { group: group.id, command: sizeless.id, reason: :no_size }
  }

  var runs = List<Run>(), start = 0
  for end in 1..commands.size + 1 {
    // The commands before `start` are in finished runs, and those from there on are in the next.
    invariant 0 <= start < end and are_linked(commands, start, end)
    invariant command_count_of(runs) == start
    invariant runs.size == run_at(commands, start - 1) + 1
    invariant every run in runs { run.is_sound() }
    invariant every at in 0..start { is_covered(runs, commands, at) }
    invariant if end > commands.size { start == commands.size }
    invariant if start < commands.size { not commands[start].linked_to_previous }

    if end < commands.size and commands[end].linked_to_previous { continue }
    run = run_of(commands[start..end], metrics)
    proof covers_its_commands(run, commands, start, end)
    if run.choices.is_empty() {
      fail InvalidCommand { group: group.id, command: commands[start].id, reason: :no_shared_size }
    }

    runs.push(run)
    start = end
  }

  proof each_can_take_a_size(runs, commands)
  runs
}

// A strip is a run in a row group. Its buttons touch, side by side, and are never large.
pub fn strips_of(group: Group) -> List<Run> fails InvalidCommand {
  proved require group.commands.size <= max_items and group.starting_rows is not none
  claim never panics
  claim succeeds == group.is_valid()
  claim if succeeds { are_strips_of(result, group) }

  // With one row each button has its own column, and with no gap those touch. So each choice comes
  // out with the width that it has in a strip, whatever the bar's real metrics are.
  side_by_side = Metrics { rows: 1, column_gap: 0 }
  runs = runs_of(group, side_by_side)
  strips = runs.map(without_large)
  proof strips_cover_the_commands(strips, runs, group)

  var strips_begun = 0
  for done, command in group.commands {
    invariant strips_begun == run_at(group.commands, done - 1) + 1
    invariant every at in 0..strips_begun { strips[at].is_sound() }

    // None of the commands so far has to be large.
    invariant every at in 0..done {
      can_take(:medium, group.commands, at) or can_take(:small, group.commands, at)
    }

    if not command.linked_to_previous { strips_begun += 1 }
    strip = strips[strips_begun - 1]
    proof is_empty_if_only_large(strips, group, done)
    if strip.choices.is_empty() {
      fail InvalidCommand { group: group.id, command: command.id, reason: :only_large }
    }
  }

  strips
}

fn without_large(run: Run) -> Run {
  proved require run.is_sound()
  claim never panics
  claim result.choices.is_empty() or result.is_sound()
  claim every size: ButtonSize { result.has(size) == (size is not :large and run.has(size)) }

  if run.choices[0].size is :large { Run { ..run, choices: run.choices[1..] } } else { run }
}

fn has_a_size(command: Command) -> Bool {
  largest_first.any(size => command.width_at(size) is not none)
}

fn run_of(commands: [Command], metrics: Metrics) -> Run {
  proved require 0 < commands.size <= max_items
  claim never panics
  claim result.command_count == commands.size
  claim result.choices.is_empty() or result.is_sound()
  claim every size: ButtonSize {
    result.has(size) == every command in commands { command.has(size) }
  }

  var choices = List<Choice>()
  for size in largest_first {
    if choice_at(size, commands, metrics) is some(choice) { choices.push(choice) }
  }

  importance = commands.map(command => command.importance).max() else panic("a run isn't empty")
  Run { command_count: commands.size, importance, choices }
}

// A run fills as many columns as it needs. Returns none if one of its commands lacks the size.
fn choice_at(size: ButtonSize, commands: [Command], metrics: Metrics) -> Choice? {
  proved require 0 < commands.size <= max_items
  claim never panics
  claim (result is not none) == every command in commands { command.has(size) }
  claim if result is some(choice) { choice.size == size and choice.is_bounded(commands.size) }

  per_column = metrics.rows / metrics.rows_taken(size)
  var x = 0, width = 0
  for done, command in commands {
    if done > 0 and done % per_column == 0 { x = width + metrics.column_gap }
    width = max(width, x + try command.width_at(size))
  }

  Choice { size, width }
}

pub spec fn Run.has(self, size: ButtonSize) -> Bool {
  any choice in @choices { choice.size == size }
}

// The position of the run that has the command at this position.
pub spec fn run_at(commands: [Command], at: Int) -> Int {
  if 0 <= at < commands.size {
    commands[..at + 1].count(command => not command.linked_to_previous) - 1
  } else {
    -1
  }
}

// Each command is in one of the runs, which has the sizes that all of its commands have.
pub spec fn are_runs_of(runs: [Run], commands: [Command]) -> Bool {
  runs.size == run_at(commands, commands.size - 1) + 1
    and command_count_of(runs) == commands.size
    and (every run in runs { run.is_sound() })
    and every at in 0..commands.size { is_covered(runs, commands, at) }
}

// Each command is in one of the strips, which has the sizes that the group can show it in.
pub spec fn are_strips_of(strips: [Run], group: Group) -> Bool {
  (every strip in strips { strip.is_sound() and not strip.has(:large) })
    and every at in 0..group.commands.size { is_in_a_strip(strips, group, at) }
}

spec fn is_in_a_strip(strips: [Run], group: Group, at: Int) -> Bool {
  strips.get(run_at(group.commands, at)) is some(strip)
    and every size: ButtonSize { strip.has(size) == group.can_show(size, at) }
}

spec fn is_covered(runs: [Run], commands: [Command], at: Int) -> Bool {
  runs.get(run_at(commands, at)) is some(run)
    and every size: ButtonSize { run.has(size) == can_take(size, commands, at) }
}

pub spec fn Run.is_sound(self) -> Bool {
  @command_count > 0
    and (every choice in @choices { choice.is_bounded(@command_count) })
    and @choices.size > 0
    and every at, choice in @choices {
      every earlier in 0..at { choice.size.rank < @choices[earlier].size.rank }
    }
}

// It's no wider than this many commands could be, so it can't overflow.
spec fn Choice.is_bounded(self, command_count: Int) -> Bool {
  0 <= @width <= command_count * max_step
}

pub spec fn command_count_of(runs: [Run]) -> Int { runs.sum(run => run.command_count) }

proof fn covers_its_commands(run: Run, commands: [Command], start: Int, end: Int) {
  require 0 <= start < end <= commands.size and are_linked(commands, start, end)
  require not commands[start].linked_to_previous
  require end == commands.size or not commands[end].linked_to_previous
  require every size: ButtonSize {
    run.has(size) == every command in commands[start..end] { command.has(size) }
  }

  claim every at in start..end {
    every size: ButtonSize { run.has(size) == can_take(size, commands, at) }
  }
}

proof fn each_can_take_a_size(runs: [Run], commands: [Command]) {
  require are_runs_of(runs, commands)
  claim every at in 0..commands.size {
    can_take(:large, commands, at)
      or can_take(:medium, commands, at)
      or can_take(:small, commands, at)
  } by {
    prove can_take(runs[run_at(commands, at)].choices[0].size, commands, at)
  }
}

proof fn strips_cover_the_commands(strips: [Run], runs: [Run], group: Group) {
  require group.starting_rows is not none and are_runs_of(runs, group.commands)
  require strips.size == runs.size and every at, strip in strips {
    every size: ButtonSize {
      strip.has(size) == (size is not :large and runs[at].has(size))
    }
  }

  claim every at in 0..group.commands.size { is_in_a_strip(strips, group, at) }
}

proof fn is_empty_if_only_large(strips: [Run], group: Group, at: Int) {
  require group.starting_rows is not none and is_in_a_strip(strips, group, at)

  spec strip = strips[run_at(group.commands, at)]
  claim strip.choices.is_empty()
    == not (can_take(:medium, group.commands, at) or can_take(:small, group.commands, at))
}

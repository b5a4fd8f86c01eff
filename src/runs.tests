fn runs(take commands: List<Command>) -> List<Run> {
  runs_of(Group { id: "font", commands, menu_width: 40 }, Metrics {})
}

test "linked commands make one run, with the sizes that they share and their highest importance" {
  found = runs([
    Command { id: "bold", large: 40, medium: 60, small: 24, importance: -3 },
    Command { id: "italic", large: 44, small: 20, importance: -1, linked_to_previous: true },
    Command { id: "color", medium: 70 },
  ])

  shared: List<Choice> = [Choice { size: :large, width: 86 }, Choice { size: :small, width: 24 }]
  expect found == [
    Run { command_count: 2, importance: -1, choices: shared },
    Run { command_count: 1, importance: 0, choices: [Choice { size: :medium, width: 70 }] },
  ]
}

test "a run that's longer than a column fills several" {
  commands =
    List.filled_by(4, at => Command { id: "{at}", small: 20 + at, linked_to_previous: at > 0 })
  expect runs(commands)[0].choices == [Choice { size: :small, width: 22 + 2 + 23 }]
}

test "an empty group has no runs" { expect runs([]).is_empty() }

test "a command needs a size" {
  expect runs([Command { id: "bold" }]) fails InvalidCommand {
    command: "bold",
    reason: :no_size,
    ..,
  }
}

test "a group's first command can't be linked" {
  bold = Command { id: "bold", small: 24, linked_to_previous: true }
  expect runs([bold]) fails InvalidCommand { command: "bold", reason: :nothing_to_link, .. }
}

test "a whole run needs a size in common, even if each pair of neighbors has one" {
  expect runs([
    Command { id: "bold", large: 40 },
    Command { id: "italic", large: 40, small: 24, linked_to_previous: true },
    Command { id: "underline", small: 24, linked_to_previous: true },
  ]) fails InvalidCommand { command: "bold", reason: :no_shared_size, .. }
}

test "a refusal says where the fault is" {
  refusal = InvalidCommand { group: "font", command: "bold", reason: :no_size }
  expect "{refusal}" == `command "bold" in group "font" has no size`
}

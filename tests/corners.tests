// Worked examples of the rules whose results might surprise, and of several features at once.
import ribbon { Bar, Command, Group, InvalidCommand, Metrics, Rect }
import ./helpers { buttons_at, in_columns, in_rows, places, sequence, sizes }

test "an early step rules out a narrower form" {
  a = Command { id: "A", large: 40, medium: 79 }
  b = Command { id: "B", large: 40, medium: 60, small: 20, importance: 1 }
  bar = Bar.new([in_columns([a, b])], Metrics { column_gap: 0, group_gap: 0, group_padding: 0 })
  expect sequence(bar) == "80, shrink 0 to 79, fold 0 to 40"
  expect (sizes(bar, 79), places(bar, 79)) == ("mm", [(0, 0), (0, 24)])

  // A large A beside a small B would take 60, but A can't grow back.
  expect bar.layout(60).groups[0].content is :menu(menu) and menu.commands == ["A", "B"]
}

test "a long linked set shares none of its columns" {
  group = in_columns([
    Command { id: "A", medium: 20 },
    Command { id: "B", medium: 20, linked_to_previous: true },
    Command { id: "C", medium: 90, linked_to_previous: true },
    Command { id: "D", medium: 90, linked_to_previous: true },
    Command { id: "E", small: 24 },
  ])

  bar = Bar.new([group])
  expect sequence(bar) == "216, fold 0 to 48"
  expect places(bar, 216) == [(4, 0), (4, 24), (4, 48), (96, 0), (188, 0)]
}

test "labels go to save one unit" {
  labeled = Command { id: "labeled", medium: 70, small: 24 }
  bar = Bar.new([
    Group { ..in_columns(List.filled(3, labeled)), caption_width: 69 },
    in_columns([Command { id: "D", medium: 60, small: 24, importance: 5 }]),
  ])

  expect sequence(bar) == "147, shrink 0 to 146, shrink 1 to 110, remove_caption 0 to 65"
  expect (sizes(bar, 146), places(bar, 146)) == ("sss", [(26, 0), (26, 24), (26, 48)])
  expect bar.layout(146).groups[0].caption == Rect { x: 4, y: 72, width: 69, height: 18 }
}

test "centering rounds down, and a caption of 0 stays" {
  bar = Bar.new([
    Group { ..in_columns([Command { id: "A", large: 44 }]), caption_width: 61, menu_width: 60 },
    in_columns([]),
    Group { ..in_columns([Command { id: "B", small: 25 }]), caption_width: 0 },
  ])

  full = bar.layout(112)
  expect (full.width, full.height) == (112, 90)
  expect full.groups.map(group => (group.bounds.x, group.bounds.width))
    == [(0, 69), (70, 8), (79, 33)]
  expect places(bar, 112) == [(12, 0)]
  expect full.groups[2].caption == Rect { x: 95, y: 72, width: 0, height: 18 }
  expect sequence(bar) == "112, remove_caption 0 to 95"
  expect bar.layout(0).groups[2].caption == Rect { x: 78, y: 72, width: 0, height: 18 }
}

test "a bar with other metrics has both kinds of group, and stretches" {
  metrics = Metrics {
    rows: 2,
    row_height: 20,
    caption_height: 10,
    column_gap: 3,
    group_gap: 5,
    group_padding: 6,
  }

  columns = in_columns([
    Command { id: "A", large: 50, widest: 80 },
    Command { id: "B", small: 20 },
    Command { id: "C", small: 22 },
    Command { id: "D", small: 24 },
  ])

  rows = in_rows(1, [Command { id: "E", small: 24 }, Command { id: "F", small: 24 }])
  bar = Bar.new([Group { ..columns, caption_width: 30 }, rows], metrics)
  expect (sequence(bar), bar.height) == ("180, rewrap 1 to 153, fold 0 to 93", 50)

  roomy = buttons_at(bar, 192).map(button => button.bounds)
  expect roomy[0] == Rect { x: 6, y: 0, width: 62, height: 40 }
  expect roomy[1..].map(bounds => (bounds.x, bounds.y))
    == [(71, 0), (94, 0), (94, 20), (135, 10), (162, 10)]
  expect bar.layout(192).groups[0].caption == Rect { x: 47, y: 40, width: 30, height: 10 }

  tight = buttons_at(bar, 179).map(button => button.bounds)
  expect (bar.layout(179).width, tight[0].width) == (153, 50)
  expect tight[4..].map(bounds => (bounds.x, bounds.y)) == [(123, 0), (123, 20)]
}

fn refusal_of(groups: [Group]) -> InvalidCommand {
  _ = Bar.new(groups) catch refusal { return refusal }
  panic("the groups were accepted")
}

test "of several faults, a missing size is reported first, and a later group's fault last" {
  a = Command { id: "A", large: 44 }
  b = Command { id: "B", small: 24, linked_to_previous: true }
  d = Command { id: "D", small: 24, linked_to_previous: true }
  var g = Group { id: "g", commands: [a, b, Command { id: "C" }], menu_width: 40 }
  h = Group { id: "h", commands: [d], menu_width: 40 }
  expect refusal_of([g, h]) == InvalidCommand { group: "g", command: "C", reason: :no_size }

  g.commands[2].small = 24
  expect refusal_of([g, h]) == InvalidCommand { group: "g", command: "A", reason: :no_shared_size }

  g.commands[1].linked_to_previous = false
  refusal = refusal_of([g, h])
  expect refusal.reason is :nothing_to_link
  expect "{refusal}"
    == `command "D" in group "h" is linked to the previous command, but is the first in its group`
}

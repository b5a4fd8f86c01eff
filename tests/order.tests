// Checks what gives way first, and that each stacking on the way is the narrowest.
import random
import ribbon { Bar, ButtonSize, Group, Metrics, PlacedGroup, RowCount }
import ../src/samples { group_of, CommandSample, GroupSample }
import ./model { Frame, Picture, frames_of }

// The model takes exponential time in a group's size.
type SmallGroup = GroupSample where it.commands.size <= 6
type Gap = Int where 0 <= it <= 3
data SmallBar { groups: List<SmallGroup>, rows: RowCount, column_gap: Gap } where groups.size <= 3

fn picture_of(placed: PlacedGroup) -> Picture {
  var columns = List<List<ButtonSize>>()
  if placed.content is :buttons(buttons) {
    for button in buttons {
      if button.bounds.y == 0 { columns.push([]) }
      columns[columns.size - 1].push(button.size)
    }
  }

  Picture {
    columns,
    has_caption: placed.caption is not none,
    is_folded: placed.content is :menu(_),
    width: placed.bounds.width,
  }
}

fn expect_as_modeled(groups: [Group], metrics: Metrics) {
  bar = Bar.new(groups, metrics)
  full = bar.layout(bar.full_width).groups.map(picture_of)
  var frames: List<Frame> = [Frame { change: "none", group: none, pictures: full }]
  for reduction in bar.reductions {
    pictures = bar.layout(reduction.width).groups.map(picture_of)
    frames.push(Frame { change: reduction.change.name, group: reduction.group, pictures })
  }

  expect frames == frames_of(groups, metrics)
}

test "every step is the one that the model takes" (sample: SmallBar) {
  groups = sample.groups.map(group => group_of(group, "group"))
  expect_as_modeled(groups, Metrics { rows: sample.rows, column_gap: sample.column_gap })
}

// Generated samples are mostly short, so these are full. Their widths are ordered as real buttons'
// are, and are close enough to tie often.
fn crowded_bar(seed: Int) -> (List<Group>, Metrics) {
  var rng = random.new(u64(seed))
  groups = List.filled_by(3, at => {
    commands = List.filled_by(3 + rng.below(4), _ => CommandSample {
      large: 3 + rng.below(3),
      medium: 4 + rng.below(5),
      small: 2 + rng.below(2),
      missing_sizes: (ButtonSize.all.get(rng.below(6)), ButtonSize.all.get(rng.below(6))),
      importance: rng.below(3) - 1,
      wants_link: rng.below(4) == 0,
    })

    caption_width: Int? = if rng.below(4) == 0 { none } else { 1 + rng.below(20) }
    group_of(GroupSample { commands, menu_width: 1 + rng.below(12), caption_width }, "{at}")
  })

  (groups, Metrics { rows: 1 + rng.below(3), column_gap: rng.below(3) })
}

test "every step of a crowded bar is the one that the model takes" {
  for seed in 0..500 {
    (groups, metrics) = crowded_bar(seed)
    expect_as_modeled(groups, metrics)
  }
}

// Checks what gives way first, and that each stacking on the way is the narrowest.
import random
import ribbon { Bar, ButtonSize, Command, Group, Layout, Metrics, PlacedGroup, Reduction, RowCount }
import ../src/samples { BarSample, CommandSample, GroupSample, group_of, groups_of, metrics_of }
import ./model { Frame, Picture, best_stacking, due, frames_of, height_order, linked_sets }
import ./ties

// The model takes exponential time in a group's size.
type SmallBar = BarSample where it.groups.all(group => group.commands.size <= 6)

fn picture_of(placed: PlacedGroup, group: Group) -> Picture {
  var columns = List<List<ButtonSize>>(), in_rows = List<(ButtonSize, Int, Int)>()
  if placed.content is :buttons(buttons) {
    for button in buttons {
      if group.starting_rows is not none {
        in_rows.push((button.size, button.bounds.x - buttons[0].bounds.x, button.bounds.y))
        continue
      }

      if button.bounds.y == 0 { columns.push([]) }
      columns[columns.size - 1].push(button.size)
    }
  }

  Picture {
    columns,
    in_rows,
    has_caption: placed.caption is not none,
    is_folded: placed.content is :menu(_),
    width: placed.bounds.width,
  }
}

fn pictures_of(layout: Layout, groups: [Group]) -> List<Picture> {
  List.filled_by(groups.size, at => picture_of(layout.groups[at], groups[at]))
}

fn expect_as_modeled(groups: [Group], metrics: Metrics) {
  bar = Bar.new(groups, metrics)
  full = pictures_of(bar.layout(bar.full_width), groups)
  var frames: List<Frame> = [Frame { change: "none", group: none, pictures: full }]
  for reduction in bar.reductions {
    pictures = pictures_of(bar.layout(reduction.width), groups)
    frames.push(Frame { change: reduction.change.name, group: reduction.group, pictures })
  }

  expect frames == frames_of(groups, metrics)
}

test "every step is the one that the model takes" (sample: SmallBar) {
  expect_as_modeled(groups_of(sample, has_row_groups: false), metrics_of(sample))
}

test "every step of a bar with row groups is the one that the model takes" (sample: SmallBar) {
  expect_as_modeled(groups_of(sample, has_row_groups: true), metrics_of(sample))
}

// Generated samples are mostly short, so these are full. Their widths are ordered as real buttons'
// are, and are close enough to tie often.
fn crowded_bar(seed: Int, has_row_groups: Bool = false) -> (List<Group>, Metrics) {
  var rng = random.new(u64(seed))
  groups = List.filled_by(3, at => {
    commands = List.filled_by(3 + rng.below(4), _ => CommandSample {
      large: 3 + rng.below(3),
      medium: 4 + rng.below(5),
      small: 2 + rng.below(2),
      missing_sizes: (ButtonSize.all.get(rng.below(6)), ButtonSize.all.get(rng.below(6))),
      importance: rng.below(3) - 1,
      wants_link: rng.below(4) == 0,
    })

    caption_width: Int? = if rng.below(4) == 0 { none } else { 1 + rng.below(20) }
    sample = GroupSample { commands, menu_width: 1 + rng.below(12), caption_width }
    group_of(sample, "{at}", if has_row_groups { RowCount.of(rng.below(4)) } else { none })
  })

  (groups, Metrics { rows: 1 + rng.below(3), column_gap: rng.below(3) })
}

test "every step of a crowded bar is the one that the model takes" {
  has_row_groups = each(false, true)
  for seed in 0..500 {
    (groups, metrics) = crowded_bar(seed, has_row_groups)
    expect_as_modeled(groups, metrics)
  }
}

test "every step of a group that often ties is the one that the model takes" {
  for group in ties.tied_groups() { expect_as_modeled([group], ties.metrics) }
}

// Many of these labels are due before one that saves anything, so there's often a choice.
test "every step of a row group with many labels is the one that the model takes" {
  var rng = random.new(1)
  for _ in 0..600 {
    commands = List.filled_by(4 + rng.below(4), _ => {
      small = 1 + rng.below(12)
      Command { id: "label", medium: small + rng.below(4), small, importance: rng.below(4) }
    })

    group = Group { id: "labels", commands, menu_width: 1, starting_rows: 1 + rng.below(3) }
    expect_as_modeled([group], Metrics { rows: 2 + rng.below(2), column_gap: rng.below(2) })
  }
}

// The rest don't follow the model's steps. They ask whether anything was given up too soon.

fn sizes_in(placed: PlacedGroup) -> List<ButtonSize> {
  :buttons(buttons) = placed.content else return []
  buttons.map(button => button.size)
}

// Whether an open group's buttons could be narrower, just by changes that are due before the limit.
fn could_narrow(group: Group, placed: PlacedGroup, metrics: Metrics, limit: (Int, Bool)) -> Bool {
  :buttons(buttons) = placed.content else return false
  left = buttons.first()?.bounds.x else return false
  right = buttons.map(button => button.bounds.x + button.bounds.width).max() else left
  var sets = linked_sets(group), first = 0
  for edit set in sets {
    now = buttons[first].size
    set.permitted = set.shared_sizes().filter(
      size => size == now
        or (height_order(size) < height_order(now) and due(set.importance(), size) < limit)
    )

    first += set.commands.size
  }

  best_stacking(sets, metrics).width(metrics) < right - left
}

// The latest that any of the changes from one form of a group to the next was due.
fn latest_due(group: Group, before: PlacedGroup, after: PlacedGroup) -> (Int, Bool)? {
  importances = linked_sets(group).flat_map(set => set.commands.map(_ => set.importance()))
  earlier = sizes_in(before)
  var dues = List<(Int, Bool)>()
  for at, size in sizes_in(after) {
    if size != earlier[at] { dues.push(due(importances[at], size)) }
  }

  dues.max()
}

test "a command never shrinks while a lesser loss would narrow some group's buttons" {
  for seed in 0..300 {
    (groups, metrics) = crowded_bar(seed)
    bar = Bar.new(groups, metrics)
    for reduction in bar.reductions.filter(reduction => reduction.change is :shrink) {
      before = bar.layout(width_before(bar, reduction)).groups
      after = bar.layout(reduction.width).groups[reduction.group]
      limit = latest_due(groups[reduction.group], before[reduction.group], after)
        else panic("nothing shrank")
      for at, group in groups { expect not could_narrow(group, before[at], metrics, limit) }
    }
  }
}

test "no group folds, and no bar overflows, while any buttons could still be narrower" {
  for seed in 0..300 {
    (groups, metrics) = crowded_bar(seed)
    bar = Bar.new(groups, metrics)
    fold = bar.reductions.first_where(reduction => reduction.change is :fold)
    width = if fold is some(first) { width_before(bar, first) } else { bar.min_width() }
    for at, placed in bar.layout(width).groups {
      expect not could_narrow(groups[at], placed, metrics, (Int.max_value(), true))
    }
  }
}

fn width_before(bar: Bar, reduction: Reduction) -> Int {
  bar.reductions.last_where(each => each.width > reduction.width)?.width else bar.full_width
}

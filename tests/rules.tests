// Checks the rules on generated bars, from nothing but the description and the rectangles.
import ribbon { Bar, Button, Group, Layout, Metrics, PlacedGroup, Rect }
import ../src/samples { BarSample, groups_of, metrics_of, without_stretching }

// Has the layouts at each reduction's width and on both sides of it, and at some with room to
// spare, from the widest down.
data Sweep { groups: List<Group>, metrics: Metrics, bar: Bar, layouts: List<(Int, Layout)> }

fn sweep_of(sample: BarSample, may_stretch: Bool = true) -> Sweep {
  // Each sample is tried all in columns, and then with its row groups.
  given = groups_of(sample, has_row_groups: each(false, true))
  groups = if may_stretch { given } else { given.map(without_stretching) }
  metrics = metrics_of(sample)
  bar = Bar.new(groups, metrics)
  widths = ([bar.full_width] + bar.reductions.map(reduction => reduction.width)).flat_map(width => [
    width - 1,
    width,
    width + 1,
  ])

  roomy = [3, 10, 30, 2000].map(spare => bar.full_width + spare)
  layouts = (widths + roomy).sorted().reversed().map(width => (width, bar.layout(width)))
  Sweep { groups, metrics, bar, layouts }
}

// Visits each group that isn't folded, in every layout.
fn Sweep.each_open(self, visit: fn(Group, PlacedGroup, [Button])) {
  for (_, layout) in @layouts {
    for at, placed in layout.groups {
      if placed.content is :buttons(buttons) { visit(@groups[at], placed, buttons) }
    }
  }
}

// Lists each command's id, and how large it is, from 0 in a menu to 3.
fn commands_in(layout: Layout) -> List<(Text, Int)> {
  layout.groups.flat_map(group => match group.content {
    :buttons(buttons) => buttons.map(
      button => (
        button.id,
        match button.size {
          :small => 1
          :medium => 2
          :large => 3
        },
      )
    )
    :menu(menu) => menu.commands.map(id => (id, 0))
  })
}

fn rects_in(group: PlacedGroup) -> List<Rect> {
  var rects: List<Rect> = match group.content {
    :buttons(buttons) => buttons.map(button => button.bounds)
    :menu(menu) => [menu.button]
  }

  if group.caption is some(caption) { rects.push(caption) }
  rects
}

fn row_count(group: PlacedGroup) -> Int {
  :buttons(buttons) = group.content else return 0
  Set.of(buttons.map(button => button.bounds.y)).size
}

fn right(rect: Rect) -> Int { rect.x + rect.width }
fn bottom(rect: Rect) -> Int { rect.y + rect.height }

fn overlap(a: Rect, b: Rect) -> Bool {
  a.x < right(b) and b.x < right(a) and a.y < bottom(b) and b.y < bottom(a)
}

test "every command appears once, in its original order" (sample: BarSample) {
  sweep = sweep_of(sample)
  ids = sweep.groups.flat_map(group => group.commands.map(command => command.id))
  for (_, layout) in sweep.layouts { expect commands_in(layout).map(((id, _)) => id) == ids }
  sweep.each_open((group, _, buttons) => {
    for at in 1..buttons.size {
      (a, b) = (buttons[at - 1].bounds, buttons[at].bounds)
      if group.starting_rows is none {
        expect (b.x == a.x and b.y == bottom(a)) or (b.x >= right(a) and b.y == 0)
      } else {
        expect (b.y == a.y and b.x >= right(a)) or (b.y >= bottom(a) and b.x == buttons[0].bounds.x)
      }
    }
  })
}

test "narrowing never makes a command larger, or brings a caption back" (sample: BarSample) {
  layouts = sweep_of(sample).layouts.map(((_, layout)) => layout)
  for step in 1..layouts.size {
    (wide, narrow) = (layouts[step - 1], layouts[step])
    before = commands_in(wide)
    for at, (_, size) in commands_in(narrow) { expect size <= before[at].1 }
    for at, group in narrow.groups {
      expect group.caption is none or wide.groups[at].caption is not none
    }
  }
}

test "narrowing never widens the bar, or a button that keeps its size" (sample: BarSample) {
  layouts = sweep_of(sample).layouts.map(((_, layout)) => layout)
  for step in 1..layouts.size {
    (wide, narrow) = (layouts[step - 1], layouts[step])
    expect narrow.width <= wide.width
    for position, group in narrow.groups {
      :buttons(buttons) = group.content else continue
      :buttons(before) = wide.groups[position].content else panic("{group.id} came out of its menu")
      for at, button in buttons {
        if button.size == before[at].size { expect button.bounds.width <= before[at].bounds.width }
      }
    }
  }
}

test "each reduction narrows just the group that it names" (sample: BarSample) {
  sweep = sweep_of(sample)
  bar = sweep.bar
  var before = bar.layout(bar.full_width)
  for reduction in bar.reductions {
    after = bar.layout(before.width - 1)
    expect after.width == reduction.width and after.width < before.width
    for at, group in after.groups {
      saved = before.groups[at].bounds.width - group.bounds.width
      expect saved == if at == reduction.group { before.width - after.width } else { 0 }
    }

    expect (reduction.change is :fold) == (after.groups[reduction.group].content is :menu(_))
    expect (reduction.change is :remove_caption | :rewrap)
      == (commands_in(after) == commands_in(before))
    (was, now) = (before.groups[reduction.group], after.groups[reduction.group])
    if reduction.change is :remove_caption { expect row_count(now) == row_count(was) }
    if reduction.change is :rewrap {
      expect sweep.groups[reduction.group].starting_rows is not none
      expect row_count(now) > row_count(was)
    }

    before = after
  }
}

test "without stretching, the layout is the widest one that fits" (sample: BarSample) {
  sweep = sweep_of(sample, may_stretch: false)
  widths = sweep.layouts.map(((_, layout)) => layout.width)
  expect widths.min() == sweep.bar.min_width()
  for (available, layout) in sweep.layouts {
    expect layout.width == (widths.filter(width => width <= available).max() else widths.min())
  }
}

test "stretching costs no size or caption, and never makes the bar overflow" (sample: BarSample) {
  sweep = sweep_of(sample)
  bar = sweep.bar
  plain = Bar.new(sweep.groups.map(without_stretching), sweep.metrics)
  expect (bar.full_width, bar.min_width()) == (plain.full_width, plain.min_width())
  expect bar.reductions == plain.reductions
  for (available, layout) in sweep.layouts {
    unstretched = plain.layout(available)
    expect bar.reductions_needed(available) == plain.reductions_needed(available)
    expect unstretched.width <= layout.width <= max(available, unstretched.width)
    expect commands_in(layout) == commands_in(unstretched)
    for at, group in layout.groups {
      expect (group.caption is none) == (unstretched.groups[at].caption is none)
    }

    if available <= bar.full_width { expect layout == unstretched }
  }
}

test "rectangles don't overlap, and fill the width that's reported" (sample: BarSample) {
  for (_, layout) in sweep_of(sample).layouts {
    var x = 0
    for group in layout.groups {
      expect group.bounds.x == x
      x = right(group.bounds) + sample.group_gap
      rects = rects_in(group)
      if rects.is_empty() { continue }
      expect rects.map(rect => rect.x).min() == group.bounds.x + sample.group_padding
      expect rects.map(right).max() == right(group.bounds) - sample.group_padding
      for at, rect in rects {
        expect rect.y >= 0 and bottom(rect) <= layout.height
        expect not rects[..at].any(other => overlap(rect, other))
      }
    }

    expect layout.width == max(x - sample.group_gap, 0)
  }
}

test "a button has one of its command's sizes, and stays within the rows" (sample: BarSample) {
  sweep = sweep_of(sample)
  row = sweep.metrics.row_height
  sweep.each_open((group, _, buttons) => {
    for at, button in buttons {
      command = group.commands[at]
      expect bottom(button.bounds) <= sample.rows * row
      if button.size is :large
          and command.large is some(large)
          and command.widest is some(widest)
          and widest > large {
        expect large <= button.bounds.width <= widest and button.bounds.height == sample.rows * row
        continue
      }

      expect (some(button.bounds.width), button.bounds.height) == match button.size {
        :large => (command.large, sample.rows * row)
        :medium => (command.medium, row)
        :small => (command.small, row)
      }
    }
  })
}

test "the height never changes, and a menu button or a caption reaches the bottom" (
  sample: BarSample,
) {
  sweep = sweep_of(sample)
  rows_end = sample.rows * sweep.metrics.row_height
  has_captions = sweep.groups.any(group => group.caption_width is not none)
  height = rows_end + if has_captions { sweep.metrics.caption_height } else { 0 }
  for (_, layout) in sweep.layouts {
    expect (layout.height, sweep.bar.height) == (height, height)
    for group in layout.groups {
      if group.caption is some(caption) {
        expect (caption.y, bottom(caption)) == (rows_end, height)
      }

      if group.content is :menu(menu) { expect (menu.button.y, bottom(menu.button)) == (0, height) }
    }
  }
}

test "buttons and their caption are centered on each other" (sample: BarSample) {
  sweep_of(sample).each_open((_, placed, buttons) => {
    if placed.caption is some(caption)
        and buttons.map(button => right(button.bounds)).max() is some(end) {
      expect ((buttons[0].bounds.x - caption.x) - (right(caption) - end)).abs() <= 1
    }
  })
}

test "linked commands share a size, and a column if one can hold them" (sample: BarSample) {
  sweep_of(sample).each_open((group, _, buttons) => {
    if group.starting_rows is not none { return }
    var first = 0
    for at, button in buttons {
      if not group.commands[at].linked_to_previous { first = at }
      expect button.size == buttons[first].size
      if button.size is not :large and at - first < sample.rows {
        expect button.bounds.x == buttons[first].bounds.x
      }
    }
  })
}

test "a strip's buttons touch on one row, in one size that isn't large" (sample: BarSample) {
  sweep_of(sample).each_open((group, placed, buttons) => {
    if group.starting_rows is none { return }
    expect row_count(placed) <= sample.rows
    for at, button in buttons {
      expect button.size is not :large
      if not group.commands[at].linked_to_previous { continue }
      previous = buttons[at - 1]
      expect button.size == previous.size
      expect (button.bounds.x, button.bounds.y) == (right(previous.bounds), previous.bounds.y)
    }
  })
}

test "folding comes last, and takes every group that it would narrow" (sample: BarSample) {
  sweep = sweep_of(sample)
  expect sweep.bar.reductions.map(reduction => reduction.change is :fold).is_sorted()
  for at, group in sweep.bar.layout(0).groups {
    expect group.bounds.width <= sweep.groups[at].menu_width + 2 * sample.group_padding
  }
}

test "with room to spare, nothing is folded, and a lone command is at its largest" (
  sample: BarSample,
) {
  sweep = sweep_of(sample)
  for position, placed in sweep.bar.layout(Int.max_value()).groups {
    group = sweep.groups[position]
    expect (placed.caption is none) == (group.caption_width is none)
    :buttons(buttons) = placed.content else panic("{group.id} is folded")
    if group.starting_rows is some(rows) { expect row_count(placed) <= rows }
    for at, command in group.commands {
      if group.commands[at..].first_items(2).any(each => each.linked_to_previous) { continue }
      if command.large is not none and group.starting_rows is none {
        expect buttons[at].size is :large
      }

      if command.medium is not none { expect buttons[at].size is not :small }
    }
  }
}

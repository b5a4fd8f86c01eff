// Fits a tall toolbar to its width, by restacking each group's buttons into short columns or
// wrapping them in rows, removing captions and finally folding whole groups into menus.
//
// Make a Bar when the commands change, and call its `layout` whenever the width does.

pub module

import ./src/arrangements { Arrangement, Ladder }
import ./src/description { max_stretch_of, room_left_for }
import ./src/layout { are_in_a_row }
import ./src/placing { has_form, height_needed }
import ./src/reductions {
  always_narrows, full_width_of, groups_width, reductions_of, rung_after, rungs_after, stays_on,
  more_groups_are_wider, one_more, reaches_the_ends,
}
import ./src/stretching { place_with_share }

pub type Length = description.Length
pub type PositiveLength = description.PositiveLength
pub type RowCount = description.RowCount
pub type ButtonSize = description.ButtonSize
pub type Command = description.Command
pub type Group = description.Group
pub type Metrics = description.Metrics
pub type InvalidCommand = description.InvalidCommand
pub type Reason = description.Reason

pub type Reduction = reductions.Reduction
pub type Change = reductions.Change

pub type Layout = layout.Layout
pub type PlacedGroup = layout.PlacedGroup
pub type Content = layout.Content
pub type Button = layout.Button
pub type Menu = layout.Menu
pub type Rect = layout.Rect

pub type Bar {
  ladders: List<Ladder>,
  metrics: Metrics,

  // The height is the same at every width, so that what's below the bar never jumps.
  pub readonly height: Int,

  // The width before any reduction or stretching.
  pub readonly full_width: Int,

  // In the order that they're made as the bar narrows.
  pub readonly reductions: List<Reduction>,
}
  claim every ladder in @ladders {
    ladder.is_sound(@metrics) and @height >= height_needed(ladder.group, @metrics)
  }
  claim always_narrows(@full_width, @reductions) and stays_on(@ladders, @reductions)
  claim reaches_the_ends(@ladders, @reductions)
  claim @full_width == width_with_gaps(@ladders, [], @metrics)
  claim every at, reduction in @reductions {
    reduction.width == width_with_gaps(@ladders, @reductions[..at + 1], @metrics)
  }

// Works out every reduction. This takes time and memory that grow with the square of a group's
// size, or at worst time that grows with its cube. It takes at most a billion groups and commands
// in all, so that no width can overflow, and panics beyond that.
pub fn Bar.new(groups: [Group], metrics: Metrics = Metrics {}) -> Bar fails InvalidCommand {
  claim never panics except [Bar.new]  // That only allows it to break the `require` of `bar_of`.
  claim terminates
  claim succeeds == every group in groups { group.is_valid() }
  claim if succeeds {
    result.groups() == groups and result.given_metrics() == metrics
  }

  // allow(slow-guard): counting takes one step for each group, which is far less than the rest.
  bar_of(groups, metrics)
}

// This is apart from `Bar.new`, where its `require` would give every caller a slow-guard warning.
fn bar_of(groups: [Group], metrics: Metrics) -> Bar fails InvalidCommand {
  require groups.sum(group => group.commands.size + 1) <= description.max_items
  claim never panics
  claim terminates
  claim succeeds == every group in groups { group.is_valid() }
  claim if succeeds {
    result.groups() == groups and result.given_metrics() == metrics
  }

  ladders = groups.map(group => Ladder.new(group, metrics))
  prove ladders.size == groups.size and every at, ladder in ladders {
    ladder.group == groups[at] and groups[at].is_valid() and ladder.is_sound(metrics)
  }

  has_captions = groups.any(group => group.caption_width is not none)
  height = metrics.rows * metrics.row_height + if has_captions { metrics.caption_height } else { 0 }
  full_width = full_width_of(ladders, metrics)
  Bar { reductions: reductions_of(ladders, full_width), ladders, metrics, height, full_width }
}

// The width after every reduction. The bar overflows anything narrower.
pub fn Bar.min_width(self) -> Int { @width_after(@reductions.size) }

// Lays the bar out with the fewest reductions that make it fit, or with all of them if none do.
// Large buttons stretch into any room beyond the full width.
pub fn Bar.layout(self, available_width: Int) -> Layout {
  spec made = @reductions[..@reductions_needed(available_width)]
  spec room = max(available_width - @full_width, 0)

  claim never panics

  // Every group is there, with all its commands, and with nothing overlapping and no width wasted.
  claim result.groups.size == @groups().size
  claim every at, placed in result.groups {
    placed.shows(@groups()[at])
      and placed.is_tidy(@groups()[at], @metrics)
      and placed.has_no_slack(@groups()[at], @metrics)
  }

  // The groups stand side by side, and the layout ends where the last one does.
  claim are_in_a_row(result.groups, @metrics.group_gap, result.height)
  claim result.width == if result.groups.last() is some(last) { last.bounds.right() } else { 0 }

  // The rectangles really take the width that the sequence promises, and what stretching adds.
  claim 0 <= result.width - @width_after(made.size) <= min(room, @max_stretch())

  // With enough room, nothing is given up.
  claim if available_width >= @full_width {
    every at, placed in result.groups { placed.is_full(@groups()[at]) }
  }

  // The room beyond the full width is handed out from left to right.
  claim every at, placed in result.groups {
    placed.takes_its_share(@groups()[at], room_left_for(@groups(), at, room))
  }

  // Before the bar overflows, every group is as narrow as folding can make it.
  claim if available_width <= @min_width() {
    every at, placed in result.groups { placed.shown_width() <= @groups()[at].menu_width }
  }

  // Each group is in the arrangement that the reductions took it to, widened by its share of the
  // room. This is what lets proved.stet compare the layouts for two widths.
  claim every at, placed in result.groups {
    @reached(made.size, at) is some(reached)
      and has_form(placed, reached.form)
      and placed.bounds.width
        == reached.width_with(@groups()[at].share(room_left_for(@groups(), at, room)), @metrics)
  }

  rungs = rungs_after(@reductions[..@reductions_needed(available_width)], @ladders.size)
  var spare = @spare_room(available_width)
  var groups = List<PlacedGroup>(), x = 0
  groups.reserve(@ladders.size)
  for at, ladder in @ladders {
    invariant groups.size == at and are_in_a_row(groups, @metrics.group_gap, @height)
    invariant spare == max(room_left_for(@groups(), at, room), 0) and x >= 0
    invariant 0
      <= x - groups_width(@ladders, at, made) - max(at - 1, 0) * @metrics.group_gap
      <= room - spare
    invariant if at > 0 { x == groups[at - 1].bounds.right() }

    proof more_groups_are_wider(@ladders, at + 1, @ladders.size, made)
    if at > 0 { x += @metrics.group_gap }
    arrangement = ladder.arrangements[rungs[at]]
    placed = place_with_share(ladder.group, arrangement, edit spare, x, @height, @metrics)
    x += placed.bounds.width
    groups.push(placed)
  }

  Layout { groups, width: x, height: @height }
}

// The room that buttons may stretch into. What a reduction leaves over doesn't count: a button that
// took it would be wider than at the full width, so narrowing the bar would have made it larger.
fn Bar.spare_room(self, available_width: Int) -> Int {
  if available_width > @full_width { available_width - @full_width } else { 0 }
}

// How many of the reductions `layout` makes. Two widths with the same count have the same layout,
// apart from stretching.
pub fn Bar.reductions_needed(self, available_width: Int) -> Int {
  claim 0 <= result <= @reductions.size
  claim result == @reductions.size or @width_after(result) <= available_width
  claim every fewer in 0..result { @width_after(fewer) > available_width }

  for count in 0..@reductions.size {
    if @width_after(count) <= available_width { return count }
  }

  @reductions.size
}

fn Bar.width_after(self, count: Int) -> Int {
  if count == 0 { @full_width } else { @reductions[count - 1].width }
}

// The groups that the bar was made from.
pub spec fn Bar.groups(self) -> [Group] { @ladders.map(ladder => ladder.group) }

// How much its buttons can stretch in all.
pub spec fn Bar.max_stretch(self) -> Int { max_stretch_of(@groups(), @groups().size) }

// The metrics that the bar was made with.
pub spec fn Bar.given_metrics(self) -> Metrics { @metrics }

// The arrangement that a group is in after the first few reductions.
internal spec fn Bar.reached(self, count: Int, group: Int) -> Arrangement? {
  (try @ladders.get(group)).arrangements.get(rung_after(@reductions.first_items(count), group))
}

internal proof fn Bar.groups_only_shrink(self, few: Int, many: Int, group: Int) {
  require 0 <= few <= many <= @reductions.size and 0 <= group < @groups().size
  claim @reached(few, group) is some(wide)
    and @reached(many, group) is some(narrow)
    and narrow.form.is_no_larger_than(wide.form)
}

internal proof fn Bar.saving_is_its_groups(self, at: Int) {
  require 0 <= at < @reductions.size
  claim @reached(at, @reductions[at].group) is some(wide)
    and @reached(at + 1, @reductions[at].group) is some(narrow)
    and wide.width - narrow.width == @width_after(at) - @width_after(at + 1)

  one_more(@ladders, @ladders.size, @reductions[..at], @reductions[at])
  prove @reductions[..at + 1] == @reductions[..at] + [@reductions[at]]
}

spec fn width_with_gaps(ladders: [Ladder], made: [Reduction], metrics: Metrics) -> Int {
  groups_width(ladders, ladders.size, made) + max(ladders.size - 1, 0) * metrics.group_gap
}

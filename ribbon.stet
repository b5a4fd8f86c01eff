// Fits a tall toolbar to its width, by restacking each group's buttons into short columns, removing
// captions and finally folding whole groups into menus.
//
// Make a Bar when the commands change, and call its `layout` whenever the width does.

pub module

import ./src/arrangements { Ladder }
import ./src/description
import ./src/layout { place }
import ./src/reductions { always_narrows, full_width_of, groups_width, reductions_of }

pub type Length = description.Length
pub type PositiveLength = description.PositiveLength
pub type RowCount = description.RowCount
pub type ButtonSize = description.ButtonSize
pub type Command = description.Command
pub type Group = description.Group
pub type Metrics = description.Metrics
pub type InvalidCommand = description.InvalidCommand
pub type Reason = description.Reason

pub type Reduction = reductions.Reduction
pub type Change = reductions.Change

pub type Layout = layout.Layout
pub type PlacedGroup = layout.PlacedGroup
pub type Content = layout.Content
pub type Button = layout.Button
pub type Menu = layout.Menu
pub type Rect = layout.Rect

pub type Bar {
  ladders: List<Ladder>,
  metrics: Metrics,

  // The height is the same at every width, so that what's below the bar never jumps.
  pub readonly height: Int,

  // The width before any reduction.
  pub readonly full_width: Int,

  // In the order that they're made as the bar narrows.
  pub readonly reductions: List<Reduction>,
}
  claim every ladder in @ladders { ladder.is_sound(@metrics) }
  claim always_narrows(@full_width, @reductions)
  claim @full_width == width_with_gaps(@ladders, [], @metrics)
  claim every at, reduction in @reductions {
    reduction.width == width_with_gaps(@ladders, @reductions[..at + 1], @metrics)
  }

// Works out every reduction. This takes time and memory that grow with the square of a group's
// size.
pub fn Bar.new(groups: [Group], metrics: Metrics = Metrics {}) -> Bar fails InvalidCommand {
  ladders = groups.map(group => Ladder.new(group, metrics))
  has_captions = groups.any(group => group.caption_width is not none)
  height = metrics.rows * metrics.row_height + if has_captions { metrics.caption_height } else { 0 }
  full_width = full_width_of(ladders, metrics)
  Bar { reductions: reductions_of(ladders, full_width), ladders, metrics, height, full_width }
}

// The width after every reduction. The bar overflows anything narrower.
pub fn Bar.min_width(self) -> Int { @reductions.last()?.width else @full_width }

// Lays the bar out with the fewest reductions that make it fit, or with all of them if none do.
pub fn Bar.layout(self, available_width: Int) -> Layout {
  var rungs = List.filled(@ladders.size, 0), width = @full_width
  for reduction in @reductions {
    if width <= available_width { break }
    rungs[reduction.group] += 1
    width = reduction.width
  }

  var groups = List<PlacedGroup>(), x = 0
  for at, ladder in @ladders {
    arrangement = ladder.arrangements[rungs[at]]
    groups.push(place(ladder.group, arrangement, x, @height, @metrics))
    x += arrangement.width + @metrics.group_gap
  }

  Layout { groups, width, height: @height }
}

spec fn width_with_gaps(ladders: [Ladder], made: [Reduction], metrics: Metrics) -> Int {
  groups_width(ladders, ladders.size, made) + max(ladders.size - 1, 0) * metrics.group_gap
}

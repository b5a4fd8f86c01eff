// What a layout promises, in terms of just the caller's description and the rectangles. The claims
// of `Bar.layout` say when each promise holds, and README.md puts them in a user's words.
part of layout

// It has exactly the group's commands, in their order. Each button has one of its command's sizes,
// and linked commands have the same size. Everything has the width that was given for it, or is a
// large button that has stretched no further than its widest.
pub spec fn PlacedGroup.shows(self, group: Group) -> Bool {
  commands = group.commands
  @id == group.id
    and (if @caption is some(caption) { group.caption_width == caption.width })
    and match @content {
      :menu(menu) => menu.commands == commands.map(command => command.id)
        and menu.button.width == group.menu_width
      :buttons(buttons) => buttons.size == commands.size and every at, button in buttons {
        button.id == commands[at].id
          and commands[at].allows(button.size, button.bounds.width)
          and if at > 0 and commands[at].linked_to_previous { button.size == buttons[at - 1].size }
      }
    }
}

// Everything is between the group's paddings. The buttons have their heights and are within the
// rows, in reading order with no overlap, and the caption is below the rows.
pub spec fn PlacedGroup.is_tidy(self, group: Group, metrics: Metrics) -> Bool {
  rows_end = metrics.rows * metrics.row_height
  padding = metrics.group_padding
  (if @caption is some(caption) { @bounds.encloses(caption, padding) and caption.y >= rows_end })
    and match @content {
      :menu(menu) => @bounds.encloses(menu.button, padding) and @caption is none
      :buttons(buttons) => (every button in buttons {
        @bounds.encloses(button.bounds, padding)
          and has_given_height(button, metrics)
          and button.bounds.bottom() <= rows_end
      })
        and if group.starting_rows is none {
          read_in_columns(buttons)
        } else {
          read_in_rows(buttons) and row_count_of(buttons) <= metrics.rows
        }
    }
}

// The group is just as wide as what it shows and its padding, and its buttons are packed.
pub spec fn PlacedGroup.has_no_slack(self, group: Group, metrics: Metrics) -> Bool {
  @bounds.width == @shown_width() + 2 * metrics.group_padding
    and if @content is :buttons(buttons) {
      if group.starting_rows is none {
        are_packed_in_columns(buttons, metrics.column_gap)
      } else {
        are_packed_in_rows(buttons, group.commands, metrics.column_gap)
      }
    }
}

// The groups stand side by side from x = 0, a gap apart and all of this height.
pub spec fn are_in_a_row(groups: [PlacedGroup], gap: Int, height: Int) -> Bool {
  every at, group in groups {
    group.bounds.y == 0
      and group.bounds.width >= 0
      and group.bounds.height == height
      and group.bounds.x == if at == 0 { 0 } else { groups[at - 1].bounds.right() + gap }
  }
}

// It's open, with any caption that it has, and no button could be in a larger size. A row group
// has no more rows than it starts with.
pub spec fn PlacedGroup.is_full(self, group: Group) -> Bool {
  :buttons(buttons) = @content else return false
  (@caption is none) == (group.caption_width is none)
    and (if group.starting_rows is some(rows) { row_count_of(buttons) <= rows })
    and every at, button in buttons {
      (if group.can_show(:large, at) { button.size is :large })
        and if group.can_show(:medium, at) { button.size is not :small }
    }
}

// Each button is wider than was given by just its share of the spare room.
pub spec fn PlacedGroup.takes_its_share(self, group: Group, spare: Int) -> Bool {
  :buttons(buttons) = @content else return true
  buttons.size == group.commands.size and every at, button in buttons {
    group.commands[at].width_at(button.size) is some(given)
      and button.bounds.width == given + group.share_at(at, spare)
  }
}

// The rest is the geometry that those promises are stated in.

// The width of the widest thing that a user sees: the caption, the buttons or the menu's button.
pub spec fn PlacedGroup.shown_width(self) -> Int {
  max(@caption?.width else 0, match @content {
    :buttons(buttons) => span_of(buttons)
    :menu(menu) => menu.button.width
  })
}

// From the first button's left edge to the right edge that's furthest from it.
pub spec fn span_of(buttons: [Button]) -> Int {
  last = buttons.last() else return 0
  max(span_of(buttons[..buttons.size - 1]), last.bounds.right() - buttons[0].bounds.x)
}

// Counts the buttons that aren't level with the one before them.
pub spec fn row_count_of(buttons: [Button]) -> Int {
  last = buttons.last() else return 0
  rest = buttons[..buttons.size - 1]
  row_count_of(rest)
    + if rest.last() is some(previous) and previous.bounds.y == last.bounds.y { 0 } else { 1 }
}

// This names the sizes, so that it doesn't rely on the code's own `rows_taken`.
spec fn has_given_height(button: Button, metrics: Metrics) -> Bool {
  button.bounds.height == metrics.row_height * if button.size is :large { metrics.rows } else { 1 }
}

pub spec fn read_in_columns(buttons: [Button]) -> Bool {
  every at, button in buttons {
    every earlier in 0..at { buttons[earlier].bounds.precedes(button.bounds) }
  }
}

// None is large, and each is wholly below those before it, or wholly to their right in the same
// row.
pub spec fn read_in_rows(buttons: [Button]) -> Bool {
  every at, button in buttons {
    button.size is not :large and every earlier in 0..at {
      before = buttons[earlier].bounds
      before.bottom() <= button.bounds.y
        or (before.y == button.bounds.y and before.right() <= button.bounds.x)
    }
  }
}

// Each button is right under the one before it, or heads a column that's one gap from the last.
pub spec fn are_packed_in_columns(buttons: [Button], gap: Int) -> Bool {
  every at, button in buttons {
    (at > 0 and buttons[at - 1].bounds.is_just_above(button.bounds))
      or (button.bounds.y == 0
        and if at > 0 {
          button.bounds.x == buttons[0].bounds.x + span_of(buttons[..at]) + gap
        })
  }
}

// A linked button touches the one before it, on the same row. Any other is one gap further on, or
// starts a lower row, in line with the first.
pub spec fn are_packed_in_rows(buttons: [Button], commands: [Command], gap: Int) -> Bool {
  buttons.size == commands.size and every at in 1..buttons.size {
    (before, bounds) = (buttons[at - 1].bounds, buttons[at].bounds)
    if commands[at].linked_to_previous {
      before.is_beside(bounds, 0)
    } else {
      before.is_beside(bounds, gap)
        or (bounds.x == buttons[0].bounds.x and bounds.y >= before.bottom())
    }
  }
}

pub spec fn Rect.right(self) -> Int { @x + @width }

internal spec fn Rect.bottom(self) -> Int { @y + @height }

spec fn Rect.encloses(self, inner: Rect, padding: Int) -> Bool {
  @x + padding <= inner.x
    and inner.right() <= @right() - padding
    and @y <= inner.y
    and inner.bottom() <= @bottom()
}

spec fn Rect.is_just_above(self, other: Rect) -> Bool { @x == other.x and @bottom() == other.y }

spec fn Rect.is_beside(self, other: Rect, gap: Int) -> Bool {
  @y == other.y and @right() + gap == other.x
}

// It's wholly to the left of the other, or wholly above it in the same column.
spec fn Rect.precedes(self, other: Rect) -> Bool {
  @right() <= other.x or (@x == other.x and @bottom() <= other.y)
}

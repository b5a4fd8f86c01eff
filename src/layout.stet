// What the caller draws: a rectangle for each part of the bar, and the contents of each menu.
import ./arrangements { Arrangement, Form }
import ./blocks { Block, Slot, is_packed, width_of }
import ./description { ButtonSize, Command, Group, Metrics }
import ./rows { row_spacing }

// x and y are from the bar's top left corner.
pub data Rect { x: Int, y: Int, width: Int, height: Int }

pub data Button { id: Text, size: ButtonSize, bounds: Rect }

// The button that opens a folded group's menu, and the ids of the commands to list in it.
pub data Menu { button: Rect, commands: List<Text> }

// Either one has all of the group's commands, in their original order.
pub type Content = buttons(List<Button>) | menu(Menu)

// The bounds include the group's padding. The caption is none if it isn't to be shown.
pub data PlacedGroup { id: Text, bounds: Rect, caption: Rect?, content: Content }

pub data Layout {
  groups: List<PlacedGroup>,

  // This is more than the available width if even the last reduction leaves the bar too wide.
  width: Int,
  height: Int,
}

pub fn place(
  group: Group,
  arrangement: Arrangement,
  x: Int,
  height: Int,
  metrics: Metrics,
) -> PlacedGroup {
  proved require arrangement.is_sound(group, metrics)
  proved require height >= height_needed(group, metrics)
  proved require 0 <= x and x + arrangement.width <= Int.max_value()
  claim never panics
  claim result.bounds == Rect { x, y: 0, width: arrangement.width, height }
  claim result.shows(group) and has_form(result, arrangement.form)
  claim result.is_tidy(group, metrics) and result.has_no_slack(group, metrics)
  claim if arrangement.form.is_full(group) { result.is_full(group) }
  claim if arrangement.form is :open(open) and result.content is :buttons(buttons) {
    every at, button in buttons { button.bounds.width == open.block.slots[at].width }
  }

  bounds = Rect { x, y: 0, width: arrangement.width, height }
  content: Content = match arrangement.form {
    :open(open) => {
      left = centered(open.block.width, bounds)
      spacing = if group.is_in_rows() { row_spacing(open.block, metrics) } else { 0 }
      buttons = buttons_of(group.commands, open.block, left, spacing, metrics)
      prove every count in 0..=buttons.size {
        span_of(buttons[..count]) == width_of(open.block.slots[..count])
      } by {
        // Every button is the same distance from its slot.
        spans_agree(buttons, open.block.slots, count, left, spacing, metrics)
      }

      proof if group.starting_rows is not none {
        rows_agree(buttons, open.block.slots, buttons.size, left, spacing, metrics)
      }

      proof orders_agree(buttons, open.block, group, left, spacing, metrics)
      prove every button in buttons { button.bounds.bottom() <= metrics.rows * metrics.row_height }
      :buttons(buttons)
    }
    :folded => {
      button = Rect { ..bounds, x: centered(group.menu_width, bounds), width: group.menu_width }
      :menu(Menu { button, commands: group.commands.map(command => command.id) })
    }
  }

  has_caption = arrangement.form is :open(open) and open.has_caption
  caption = if has_caption { caption_of(group, bounds, metrics) } else { none }
  PlacedGroup { id: group.id, bounds, caption, content }
}

// The spacing is the space above each row.
fn buttons_of(
  commands: [Command],
  block: Block,
  left: Int,
  spacing: Int,
  metrics: Metrics,
) -> List<Button> {
  proved require 0 <= spacing <= metrics.row_height
  proved require every slot in block.slots { slot.is_within(block.width, metrics) }
  claim result.size == block.slots.size
  claim every at, button in result {
    at < commands.size
      and button.id == commands[at].id
      and button.fills(block.slots[at], left, spacing, metrics)
  }

  var buttons = List<Button>()
  for at, slot in block.slots {
    prove 0 <= slot.row <= 2

    // There are at most three rows, so y can't overflow.
    prove 0 <= slot.row * (metrics.row_height + spacing) <= 4 * metrics.row_height

    bounds = Rect {
      x: left + slot.x,
      y: spacing + slot.row * (metrics.row_height + spacing),
      width: slot.width,
      height: metrics.rows_taken(slot.size) * metrics.row_height,
    }

    buttons.push(Button { id: commands[at].id, size: slot.size, bounds })
  }

  buttons
}

fn caption_of(group: Group, bounds: Rect, metrics: Metrics) -> Rect? {
  width = try group.caption_width
  y = metrics.rows * metrics.row_height
  Rect { x: centered(width, bounds), y, width, height: metrics.caption_height }
}

// Returns the x at which something of this width is in the middle of the bounds.
fn centered(width: Int, bounds: Rect) -> Int { bounds.x + (bounds.width - width) / 2 }

pub spec fn height_needed(group: Group, metrics: Metrics) -> Int {
  metrics.rows * metrics.row_height
    + if group.caption_width is none { 0 } else { metrics.caption_height }
}

// It has exactly the group's commands, in their order. Each button has one of its command's sizes,
// and linked commands have the same size. Everything has the width that was given for it, or is a
// large button that has stretched no further than its widest.
pub spec fn PlacedGroup.shows(self, group: Group) -> Bool {
  commands = group.commands
  @id == group.id
    and (if @caption is some(caption) { group.caption_width == caption.width })
    and match @content {
      :menu(menu) => menu.commands == commands.map(command => command.id)
        and menu.button.width == group.menu_width
      :buttons(buttons) => buttons.size == commands.size and every at, button in buttons {
        button.id == commands[at].id
          and commands[at].allows(button.size, button.bounds.width)
          and if at > 0 and commands[at].linked_to_previous { button.size == buttons[at - 1].size }
      }
    }
}

// Each button is wider than was given by just its share of the spare room.
pub spec fn PlacedGroup.takes_its_share(self, group: Group, spare: Int) -> Bool {
  :buttons(buttons) = @content else return true
  buttons.size == group.commands.size and every at, button in buttons {
    group.commands[at].width_at(button.size) is some(given)
      and button.bounds.width == given + group.share_at(at, spare)
  }
}

// This names the sizes, so that it doesn't rely on the code's own `rows_taken`.
spec fn has_given_height(button: Button, metrics: Metrics) -> Bool {
  button.bounds.height == metrics.row_height * if button.size is :large { metrics.rows } else { 1 }
}

// Everything is between the group's paddings. The buttons have their heights and are within the
// rows, in reading order with no overlap, and the caption is below the rows.
pub spec fn PlacedGroup.is_tidy(self, group: Group, metrics: Metrics) -> Bool {
  rows_end = metrics.rows * metrics.row_height
  padding = metrics.group_padding
  (if @caption is some(caption) { @bounds.encloses(caption, padding) and caption.y >= rows_end })
    and match @content {
      :menu(menu) => @bounds.encloses(menu.button, padding) and @caption is none
      :buttons(buttons) => (every button in buttons {
        @bounds.encloses(button.bounds, padding)
          and has_given_height(button, metrics)
          and button.bounds.bottom() <= rows_end
      })
        and if group.starting_rows is none {
          read_in_columns(buttons)
        } else {
          read_in_rows(buttons) and row_count_of(buttons) <= metrics.rows
        }
    }
}

spec fn read_in_columns(buttons: [Button]) -> Bool {
  every at, button in buttons {
    every earlier in 0..at { buttons[earlier].bounds.precedes(button.bounds) }
  }
}

// None is large, and each is wholly below those before it, or wholly to their right in the same
// row.
spec fn read_in_rows(buttons: [Button]) -> Bool {
  every at, button in buttons {
    button.size is not :large and every earlier in 0..at {
      before = buttons[earlier].bounds
      before.bottom() <= button.bounds.y
        or (before.y == button.bounds.y and before.right() <= button.bounds.x)
    }
  }
}

// Counts the buttons that aren't level with the one before them.
spec fn row_count_of(buttons: [Button]) -> Int {
  last = buttons.last() else return 0
  rest = buttons[..buttons.size - 1]
  row_count_of(rest)
    + if rest.last() is some(previous) and previous.bounds.y == last.bounds.y { 0 } else { 1 }
}

// It's open, with any caption that it has, and no button could be in a larger size. A row group
// has no more rows than it starts with.
pub spec fn PlacedGroup.is_full(self, group: Group) -> Bool {
  :buttons(buttons) = @content else return false
  (@caption is none) == (group.caption_width is none)
    and (if group.starting_rows is some(rows) { row_count_of(buttons) <= rows })
    and every at, button in buttons {
      (if group.can_show(:large, at) { button.size is :large })
        and if group.can_show(:medium, at) { button.size is not :small }
    }
}

// The group is just as wide as what it shows and its padding, and its buttons are packed.
pub spec fn PlacedGroup.has_no_slack(self, group: Group, metrics: Metrics) -> Bool {
  @bounds.width == @shown_width() + 2 * metrics.group_padding
    and if @content is :buttons(buttons) {
      if group.starting_rows is none {
        are_packed_in_columns(buttons, metrics.column_gap)
      } else {
        are_packed_in_rows(buttons, group.commands, metrics.column_gap)
      }
    }
}

// The width of the widest thing that a user sees: the caption, the buttons or the menu's button.
pub spec fn PlacedGroup.shown_width(self) -> Int {
  max(@caption?.width else 0, match @content {
    :buttons(buttons) => span_of(buttons)
    :menu(menu) => menu.button.width
  })
}

// From the first button's left edge to the right edge that's furthest from it.
spec fn span_of(buttons: [Button]) -> Int {
  last = buttons.last() else return 0
  max(span_of(buttons[..buttons.size - 1]), last.bounds.right() - buttons[0].bounds.x)
}

// Each button is right under the one before it, or heads a column that's one gap from the last.
spec fn are_packed_in_columns(buttons: [Button], gap: Int) -> Bool {
  every at, button in buttons {
    (at > 0 and buttons[at - 1].bounds.is_just_above(button.bounds))
      or (button.bounds.y == 0
        and if at > 0 {
          button.bounds.x == buttons[0].bounds.x + span_of(buttons[..at]) + gap
        })
  }
}

// A linked button touches the one before it, on the same row. Any other is one gap further on, or
// starts a lower row, in line with the first.
spec fn are_packed_in_rows(buttons: [Button], commands: [Command], gap: Int) -> Bool {
  buttons.size == commands.size and every at in 1..buttons.size {
    (before, bounds) = (buttons[at - 1].bounds, buttons[at].bounds)
    if commands[at].linked_to_previous {
      before.is_beside(bounds, 0)
    } else {
      before.is_beside(bounds, gap)
        or (bounds.x == buttons[0].bounds.x and bounds.y >= before.bottom())
    }
  }
}

proof fn spans_agree(
  buttons: [Button],
  slots: [Slot],
  count: Int,
  left: Int,
  spacing: Int,
  metrics: Metrics,
) {
  require 0 <= count <= slots.size and buttons.size == slots.size
  require every at, button in buttons { button.fills(slots[at], left, spacing, metrics) }
  require if slots.size > 0 { slots[0].x == 0 }
  claim span_of(buttons[..count]) == width_of(slots[..count])

  if count > 0 {
    spans_agree(buttons, slots, count - 1, left, spacing, metrics)
  }
}

proof fn rows_agree(
  buttons: [Button],
  slots: [Slot],
  count: Int,
  left: Int,
  spacing: Int,
  metrics: Metrics,
) {
  require 0 <= count <= slots.size and buttons.size == slots.size and spacing >= 0
  require every at, button in buttons { button.fills(slots[at], left, spacing, metrics) }
  require if slots.size > 0 { slots[0].row == 0 }
  require every at in 1..slots.size { 0 <= slots[at].row - slots[at - 1].row <= 1 }
  claim row_count_of(buttons[..count]) == if count == 0 { 0 } else { slots[count - 1].row + 1 }

  if count > 0 {
    rows_agree(buttons, slots, count - 1, left, spacing, metrics)
  }
}

proof fn orders_agree(
  buttons: [Button],
  block: Block,
  group: Group,
  left: Int,
  spacing: Int,
  metrics: Metrics,
) {
  require buttons.size == block.slots.size and buttons.size == group.commands.size
  require is_packed(block, group, metrics)
  require every at, button in buttons { button.fills(block.slots[at], left, spacing, metrics) }
  require spacing >= 0 and if group.starting_rows is none { spacing == 0 }
  require every count in 0..=buttons.size {
    span_of(buttons[..count]) == width_of(block.slots[..count])
  }

  claim if group.starting_rows is none {
    read_in_columns(buttons) and are_packed_in_columns(buttons, metrics.column_gap)
  } else {
    read_in_rows(buttons) and are_packed_in_rows(buttons, group.commands, metrics.column_gap)
  }
}

pub spec fn has_form(placed: PlacedGroup, form: Form) -> Bool {
  :buttons(buttons) = placed.content else return form is :folded
  form is :open(open)
    and open.has_caption == (placed.caption is not none)
    and buttons.size == open.block.slots.size
    and every at, button in buttons { button.size == open.block.slots[at].size }
}

// The groups stand side by side from x = 0, a gap apart and all of this height.
pub spec fn are_in_a_row(groups: [PlacedGroup], gap: Int, height: Int) -> Bool {
  every at, group in groups {
    group.bounds.y == 0
      and group.bounds.width >= 0
      and group.bounds.height == height
      and group.bounds.x == if at == 0 { 0 } else { groups[at - 1].bounds.right() + gap }
  }
}

spec fn Button.fills(self, slot: Slot, left: Int, spacing: Int, metrics: Metrics) -> Bool {
  @size == slot.size
    and @bounds.x == left + slot.x
    and @bounds.y == spacing + slot.row * (metrics.row_height + spacing)
    and @bounds.width == slot.width
    and @bounds.height == metrics.rows_taken(slot.size) * metrics.row_height
}

pub spec fn Rect.right(self) -> Int { @x + @width }
spec fn Rect.bottom(self) -> Int { @y + @height }

spec fn Rect.encloses(self, inner: Rect, padding: Int) -> Bool {
  @x + padding <= inner.x
    and inner.right() <= @right() - padding
    and @y <= inner.y
    and inner.bottom() <= @bottom()
}

spec fn Rect.is_just_above(self, other: Rect) -> Bool { @x == other.x and @bottom() == other.y }

spec fn Rect.is_beside(self, other: Rect, gap: Int) -> Bool {
  @y == other.y and @right() + gap == other.x
}

// It's wholly to the left of the other, or wholly above it in the same column.
spec fn Rect.precedes(self, other: Rect) -> Bool {
  @right() <= other.x or (@x == other.x and @bottom() <= other.y)
}

// Turns a group's arrangement into the rectangles that the caller draws.
import ./arrangements { Arrangement, Form }
import ./blocks { Block, Slot, is_packed, width_of }
import ./description { Command, Group, Metrics }
import ./layout {
  Button, Content, Menu, PlacedGroup, Rect, are_packed_in_columns, are_packed_in_rows,
  read_in_columns, read_in_rows, row_count_of, span_of,
}
import ./rows { row_spacing }

part placing_lemmas

pub fn place(
  group: Group,
  arrangement: Arrangement,
  x: Int,
  height: Int,
  metrics: Metrics,
) -> PlacedGroup {
  proved require arrangement.is_sound(group, metrics)
  proved require height >= height_needed(group, metrics)
  proved require 0 <= x and x + arrangement.width <= Int.max_value()
  claim never panics
  claim result.bounds == Rect { x, y: 0, width: arrangement.width, height }
  claim result.shows(group) and has_form(result, arrangement.form)
  claim result.is_tidy(group, metrics) and result.has_no_slack(group, metrics)
  claim if arrangement.form.is_full(group) { result.is_full(group) }
  claim if arrangement.form is :open(open) and result.content is :buttons(buttons) {
    every at, button in buttons { button.bounds.width == open.block.slots[at].width }
  }

  bounds = Rect { x, y: 0, width: arrangement.width, height }
  content: Content = match arrangement.form {
    :open(open) => {
      left = centered(open.block.width, bounds)
      spacing = if group.is_in_rows() { row_spacing(open.block, metrics) } else { 0 }
      buttons = buttons_of(group.commands, open.block, left, spacing, metrics)
      prove every count in 0..=buttons.size {
        span_of(buttons[..count]) == width_of(open.block.slots[..count])
      } by {
        // Every button is the same distance from its slot.
        spans_agree(buttons, open.block.slots, count, left, spacing, metrics)
      }

      proof if group.starting_rows is not none {
        rows_agree(buttons, open.block.slots, buttons.size, left, spacing, metrics)
      }

      proof orders_agree(buttons, open.block, group, left, spacing, metrics)
      prove every button in buttons { button.bounds.bottom() <= metrics.rows * metrics.row_height }
      :buttons(buttons)
    }
    :folded => {
      button = Rect { ..bounds, x: centered(group.menu_width, bounds), width: group.menu_width }
      :menu(Menu { button, commands: group.commands.map(command => command.id) })
    }
  }

  has_caption = arrangement.form is :open(open) and open.has_caption
  caption = if has_caption { caption_of(group, bounds, metrics) } else { none }
  PlacedGroup { id: group.id, bounds, caption, content }
}

// The spacing is the space above each row.
fn buttons_of(
  commands: [Command],
  block: Block,
  left: Int,
  spacing: Int,
  metrics: Metrics,
) -> List<Button> {
  proved require 0 <= spacing <= metrics.row_height
  proved require every slot in block.slots { slot.is_within(block.width, metrics) }
  claim result.size == block.slots.size
  claim every at, button in result {
    at < commands.size
      and button.id == commands[at].id
      and fills(button, block.slots[at], left, spacing, metrics)
  }

  var buttons = List<Button>()
  for at, slot in block.slots {
    prove 0 <= slot.row <= 2

    // There are at most three rows, so y can't overflow.
    prove 0 <= slot.row * (metrics.row_height + spacing) <= 4 * metrics.row_height

    bounds = Rect {
      x: left + slot.x,
      y: spacing + slot.row * (metrics.row_height + spacing),
      width: slot.width,
      height: metrics.rows_taken(slot.size) * metrics.row_height,
    }

    buttons.push(Button { id: commands[at].id, size: slot.size, bounds })
  }

  buttons
}

fn caption_of(group: Group, bounds: Rect, metrics: Metrics) -> Rect? {
  width = try group.caption_width
  y = metrics.rows * metrics.row_height
  Rect { x: centered(width, bounds), y, width, height: metrics.caption_height }
}

// Returns the x at which something of this width is in the middle of the bounds.
fn centered(width: Int, bounds: Rect) -> Int { bounds.x + (bounds.width - width) / 2 }

pub spec fn height_needed(group: Group, metrics: Metrics) -> Int {
  metrics.rows * metrics.row_height
    + if group.caption_width is none { 0 } else { metrics.caption_height }
}

pub spec fn has_form(placed: PlacedGroup, form: Form) -> Bool {
  :buttons(buttons) = placed.content else return form is :folded
  form is :open(open)
    and open.has_caption == (placed.caption is not none)
    and buttons.size == open.block.slots.size
    and every at, button in buttons { button.size == open.block.slots[at].size }
}

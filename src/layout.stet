// What the caller draws: a rectangle for each part of the bar, and the contents of each menu.
import ./arrangements { Arrangement }
import ./columns { Columns }
import ./description { ButtonSize, Command, Group, Metrics }

// x and y are from the bar's top left corner.
pub data Rect { x: Int, y: Int, width: Int, height: Int }

pub data Button { id: Text, size: ButtonSize, bounds: Rect }

// The button that opens a folded group's menu, and the ids of the commands to list in it.
pub data Menu { button: Rect, commands: List<Text> }

// Either one has all of the group's commands, in their original order.
pub type Content = buttons(List<Button>) | menu(Menu)

// The bounds include the group's padding. The caption is none if it isn't to be shown.
pub data PlacedGroup { id: Text, bounds: Rect, caption: Rect?, content: Content }

pub data Layout {
  groups: List<PlacedGroup>,

  // This is more than the available width if even the last reduction leaves the bar too wide.
  width: Int,
  height: Int,
}

pub fn place(
  group: Group,
  arrangement: Arrangement,
  x: Int,
  height: Int,
  metrics: Metrics,
) -> PlacedGroup {
  bounds = Rect { x, y: 0, width: arrangement.width, height }
  content: Content = match arrangement.form {
    :open(open) => {
      left = centered(open.columns.width, bounds)
      :buttons(buttons_of(group.commands, open.columns, left, metrics))
    }
    :folded => {
      button = Rect { ..bounds, x: centered(group.menu_width, bounds), width: group.menu_width }
      :menu(Menu { button, commands: group.commands.map(command => command.id) })
    }
  }

  has_caption = arrangement.form is :open(open) and open.has_caption
  caption = if has_caption { caption_of(group, bounds, metrics) } else { none }
  PlacedGroup { id: group.id, bounds, caption, content }
}

fn buttons_of(commands: [Command], columns: Columns, left: Int, metrics: Metrics) -> List<Button> {
  var buttons = List<Button>()
  for at, slot in columns.slots {
    bounds = Rect {
      x: left + slot.x,
      y: slot.row * metrics.row_height,
      width: slot.width,
      height: metrics.rows_taken(slot.size) * metrics.row_height,
    }

    buttons.push(Button { id: commands[at].id, size: slot.size, bounds })
  }

  buttons
}

fn caption_of(group: Group, bounds: Rect, metrics: Metrics) -> Rect? {
  width = try group.caption_width
  y = metrics.rows * metrics.row_height
  Rect { x: centered(width, bounds), y, width, height: metrics.caption_height }
}

// Returns the x at which something of this width is in the middle of the bounds.
fn centered(width: Int, bounds: Rect) -> Int { bounds.x + (bounds.width - width) / 2 }

// What the caller draws: a rectangle for each part of the bar, and the contents of each menu.
import ./description { ButtonSize, Command, Group, Metrics }

part promises

// x and y are from the bar's top left corner.
pub data Rect { x: Int, y: Int, width: Int, height: Int }

pub data Button { id: Text, size: ButtonSize, bounds: Rect }

// The button that opens a folded group's menu, and the ids of the commands to list in it.
pub data Menu { button: Rect, commands: List<Text> }

// Either one has all of the group's commands, in their original order.
pub type Content = buttons(List<Button>) | menu(Menu)

// The bounds include the group's padding. The caption is none if it isn't to be shown.
pub data PlacedGroup { id: Text, bounds: Rect, caption: Rect?, content: Content }

pub data Layout {
  groups: List<PlacedGroup>,

  // This is more than the available width if even the last reduction leaves the bar too wide.
  width: Int,
  height: Int,
}

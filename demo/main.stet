// Draws a word processor's toolbar in the terminal, at each width that's given as an argument, or
// else at a few that show it collapsing. Every length is in character cells.
import ribbon { Bar, Button, Command, Group, Layout, Metrics, Rect, RowCount }

const metrics = Metrics {
  row_height: 1,
  caption_height: 1,
  column_gap: 1,
  group_gap: 1,
  group_padding: 1,
}

// Here an id is also the label. A real program would look the label and the icon up by it.
fn icon(label: Str) -> Text { "[{label.first_bytes(2)}]" }

fn command(label: Str, importance: Int = 0, linked_to_previous: Bool = false) -> Command {
  small = icon(label).size
  large = max(small, label.size)
  Command {
    id: label,
    large,
    medium: small + 1 + label.size,
    small,
    importance,
    linked_to_previous,
  }
}

fn group(caption: Str, take commands: List<Command>, starting_rows: RowCount? = none) -> Group {
  Group {
    id: caption,
    commands,
    caption_width: caption.size,
    menu_width: icon(caption).size,
    starting_rows,
  }
}

fn toolbar() -> Bar {
  clipboard = group("Clipboard", [
    Command { ..command("Paste", importance: 3), medium: none, small: none },
    Command { ..command("Cut"), large: none },
    Command { ..command("Copy", linked_to_previous: true), large: none },
  ])

  // A row group, which takes a third row when the bar is short of room.
  font = group(
    "Font",
    [
      Command { ..command("Face"), small: none },
      Command { ..command("Size", linked_to_previous: true), small: none },
      Command { ..command("Bold", importance: 2), medium: none },
      Command { ..command("Italic", linked_to_previous: true), medium: none },
      Command { ..command("Underline", linked_to_previous: true), medium: none },
      command("Color", importance: 1),
    ],
    starting_rows: 2,
  )

  insert = group("Insert", [
    command("Table", importance: 2),
    command("Picture", importance: 1),
    command("Chart", importance: 1),
    command("Shape", importance: 1),
  ])

  editing = group("Editing", [command("Find"), command("Replace"), command("Select")])
  Bar.new([clipboard, font, insert, editing], metrics)
}

type Canvas { lines: List<List<u8>> }

// Writes text in the middle of one row of a rectangle.
fn Canvas.write(edit self, bounds: Rect, row: Int, text: Str) {
  left = bounds.x + (bounds.width - text.size) / 2
  for at, byte in text.bytes { @lines[bounds.y + row][left + at] = byte }
}

fn Canvas.draw_button(edit self, button: Button) {
  match button.size {
    :large => {
      @write(button.bounds, 0, icon(button.id))
      @write(button.bounds, 1, "[__]")
      @write(button.bounds, 2, button.id)
    }
    :medium => @write(button.bounds, 0, "{icon(button.id)} {button.id}")
    :small => @write(button.bounds, 0, icon(button.id))
  }
}

fn draw(layout: Layout) -> Text {
  var canvas = Canvas { lines: List.filled(layout.height, List.filled(layout.width, u8(' '))) }
  var menus = List<Text>()
  for placed in layout.groups {
    if placed.bounds.x > 0 {
      for edit line in canvas.lines { line[placed.bounds.x - 1] = '|' }
    }

    if placed.caption is some(bounds) { canvas.write(bounds, 0, placed.id) }
    match placed.content {
      :buttons(buttons) => for button in buttons { canvas.draw_button(button) }
      :menu(menu) => {
        canvas.write(menu.button, 0, icon(placed.id))
        canvas.write(menu.button, 1, `\/`)
        menus.push("{placed.id} menu: {menu.commands.join(", ")}")
      }
    }
  }

  (canvas.lines.map(line => "|{line.utf8_lossy()}|") + menus).join("\n")
}

fn main() -> u8 {
  var widths = List<Int>()
  for argument in Env.args() {
    width = argument.to_int() else {
      Log.line("each argument has to be a width, as a whole number")
      return 2
    }

    widths.push(width)
  }

  if widths.is_empty() { widths = [100, 72, 50, 32] }
  bar = toolbar()
  for width in widths {
    Console.print("In {width} cells:\n{draw(bar.layout(width))}\n")
  }

  0
}

#!/bin/sh
# Releases programs that add this package as README.md says, and checks what they print.
set -eu
. test/programs.sh

new_program empty_bar <<'END'
import local/ribbon { Bar }

fn main() { Console.print("{Bar.new([]).layout(100).width}") }
END
release
expect_output <<'END'
0
END

new_program first_example <<END
$(readme_block stet 1)
END
release
expect_output <<END
$(readme_block text 2)
END

new_program row_group <<END
import local/ribbon { Bar, Command, Group }

fn main() {
$(readme_block stet 3 | sed 's/^/  /')

  bar = Bar.new([font])
  for width in [308, 307, 185] {
    layout = bar.layout(width)
    shown = match layout.groups[0].content {
      :buttons(buttons) => buttons.map(button => "{button.id} at y {button.bounds.y}").join(", ")
      :menu(menu) => "a menu of {menu.commands.join(", ")}"
    }

    Console.print("{width}: {layout.width} wide, {shown}")
  }
}
END
release
expect_output <<'END'
308: 308 wide, face at y 24, size at y 24, bold at y 24, italic at y 24, color at y 24
307: 186 wide, face at y 8, size at y 8, bold at y 40, italic at y 40, color at y 40
185: 56 wide, a menu of face, size, bold, italic, color
END

new_program gallery <<'END'
import local/ribbon { Bar, Command, Group }

fn main() {
  gallery = Command { id: "gallery", large: 200, widest: 320 }
  find = Command { id: "find", medium: 60, small: 24 }
  bar = Bar.new([
    Group { id: "styles", menu_width: 40, commands: [gallery] },
    Group { id: "editing", menu_width: 40, commands: [find] },
  ])

  for width in [500, 337, 277, 276] {
    layout = bar.layout(width)
    var line = "{width}: {layout.width} wide"
    for group in layout.groups {
      :buttons([button]) = group.content else panic("each group shows its one button")
      line.add(", {button.size.name} {button.id} {button.bounds.width}")
    }

    Console.print(line)
  }
}
END
release
expect_output <<'END'
500: 397 wide, large gallery 320, medium find 60
337: 337 wide, large gallery 260, medium find 60
277: 277 wide, large gallery 200, medium find 60
276: 241 wide, large gallery 200, small find 24
END

new_program refusal <<'END'
import local/ribbon { Bar, Command, Group }

fn main() {
  paste = Command { id: "paste", large: 44 }
  arrow = Command { id: "arrow", small: 24, linked_to_previous: true }
  _ = Bar.new([Group { id: "clipboard", menu_width: 40, commands: [paste, arrow] }]) catch refusal {
    Console.print("{refusal.reason.name}: {refusal}")
    return
  }
}
END
release
expect_output <<'END'
no_shared_size: command "paste" in group "clipboard" has no size in common with the commands that it's linked to
END

new_program demo <<END
$(sed 's|^import ribbon |import local/ribbon |' "$package/demo/main.stet")
END
sed -i.old 's/may run nothing/may read args/' package.stet
rm package.stet.old
release
expect_output 100 64 32 <<END
In 100 cells:
$(readme_block text 1 | head -n 4)

In 64 cells:
$(readme_block text 1 | tail -n 4)

In 32 cells:
| [Cl] | [Fo] | [In] | [Fi] |
|  \\/  |  \\/  |  \\/  | [Re] |
|      |      |      | [Se] |
|      |      |      |      |
Clipboard menu: Paste, Cut, Copy
Font menu: Face, Size, Bold, Italic, Underline, Color
Insert menu: Table, Picture, Chart, Shape

END

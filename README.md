# ribbon
A Stet package that fits a tall toolbar to its width. It restacks each group's buttons into columns
of up to three, removes labels and captions, and finally folds whole groups into menus. You measure
and draw, and it says where everything goes.

```text
| [Pa]  [Cu] Cut  | [Bo] Bold      | [Ta]   [Pi]   [Ch]  [Sh]  | [Fi]  [Re]    [Se]  |
| [__]  [Co] Copy | [It] Italic    | [__]   [__]   [__]  [__]  | [__]  [__]    [__]  |
| Paste           | [Un] Underline | Table Picture Chart Shape | Find Replace Select |
|    Clipboard    |      Font      |          Insert           |       Editing       |

| [Pa]  [Cu] | [Bo] Bold      | [Ta]  [Pi] Picture |  [Fi]   |
| [__]  [Co] | [It] Italic    | [__]  [Ch] Chart   |  [Re]   |
| Paste      | [Un] Underline | Table [Sh] Shape   |  [Se]   |
| Clipboard  |      Font      |       Insert       | Editing |
```
demo/main.stet drew those. Build and run it, for any widths, with `stet run demo/main.stet -- 90 64 32`.

## Using it
Add it to your program with `stet add PATH_TO_THIS_FOLDER local/ribbon`.
```stet
import local/ribbon { Bar, Command, Group }

fn main() {
  clipboard = Group {
    id: "clipboard",
    caption_width: 60,
    menu_width: 50,
    commands: [
      Command { id: "paste", large: 44, importance: 1 },
      Command { id: "cut", medium: 56, small: 24 },
      Command { id: "copy", medium: 64, small: 24, linked_to_previous: true },
    ],
  }

  bar = Bar.new([clipboard])  // Do this once, and call layout on every resize.
  for width in [120, 80, 60] {
    for group in bar.layout(width).groups {
      if group.caption is some(bounds) { Console.print("{width}: caption at {bounds}") }
      match group.content {
        :buttons(buttons) => for button in buttons {
          Console.print("{width}: {button.size.name} {button.id} at {button.bounds}")
        }
        :menu(menu) => Console.print("{width}: menu of {menu.commands} at {menu.button}")
      }
    }
  }
}
```

A **Command** has a width for each size that it can take. `large` is as tall as all the rows,
`medium` is one row with a label, and `small` is one row with just an icon. Lengths are whole numbers
in any unit. **Metrics** sets the number of rows (1 to 3), their height, and the gaps and padding.

| Call | What it gives |
|-|-|
| `Bar.new(groups, metrics = Metrics {})` | A bar with all its reductions worked out. It fails with `InvalidCommand` if a command has no size, linked commands have none in common, or a group's first command is linked. |
| `bar.layout(width)` | The bounds, caption, and buttons or menu of each group. |
| `bar.full_width`, `bar.min_width()`, `bar.height` | The bar's extent. Given less than `min_width()`, a layout is still that wide, and you have to scroll or clip it. |
| `bar.reductions` | The sequence: for each step, the group's position, the kind of change and the bar's new width. |
| `bar.reductions_needed(width)` | How many steps a width takes. If that hasn't changed, nor has the layout. |

## What gives way first
1. Commands shrink, from the least important to the most. Among equals, large buttons are restacked
   before labels are removed. A change that would save nothing waits until it would.
2. A group loses its caption when that's what keeps it wide.
3. When nothing else is left, groups fold, the least important first. A group that's already as
   narrow as its menu button stays open.

Linked commands use only the sizes that they all have, and stay in one column if it can hold them.
A group, or a set of linked commands, is as important as its most important command. Since no step is
ever undone, the last one isn't always the narrowest bar that could be made from scratch.

For 10 groups of 10 commands, `Bar.new` takes about 0.4 ms, and `layout` 5 µs. The time and memory
of `Bar.new` grow with the square of a group's size: one group of 1,000 commands takes 0.1 s.

## What's proved
These hold for every bar that `Bar.new` returns, at every width:
- Every command appears exactly once, as a button or in its group's menu, in its original order.
- Narrowing the bar never gives a command a larger size, or takes it out of a menu. Sizes go from
  large to medium to small, even where the medium button is the widest.
- Each reduction makes the bar narrower, and the groups' rectangles end at the width that it reports.
- Linked commands always have the same size.
- The bar fits any width from `min_width()` up, with no more reductions than it needs.
- A button has one of its command's sizes, at the width that you gave. Buttons stay within the rows
  and their group, and don't overlap each other or the caption. Groups don't overlap either.
- `layout` never panics.

These are only tested: which descriptions `Bar.new` accepts, and that it doesn't panic; the order in
which things give way; that a stacking is the narrowest for the sizes that it may use; that a group is
no wider than its contents and padding; and that linked commands share a column. The ranges of lengths
and of the row count are checked where you make a value, at run time if the compiler can't tell.

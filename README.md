# ribbon
This Stet package fits a tall toolbar, like a word processor's ribbon, to the width of its window. You
describe your commands and their groups. For any width, it tells you where each button goes and what each
menu holds. You do the measuring and the drawing, so it works with any kind of screen.

As the bar narrows, the package restacks each group's buttons into columns of up to three, or wraps them
in rows. It also removes labels and captions, and finally folds whole groups into menus. Here is one
toolbar at two widths:

```text
| [Pa]  [Cu] Cut  | [Fa] Face[Si] Size      | [Ta]   [Pi]   [Ch]  [Sh]  | [Fi]  [Re]    [Se]  |
| [__]  [Co] Copy | [Bo][It][Un] [Co] Color | [__]   [__]   [__]  [__]  | [__]  [__]    [__]  |
| Paste           |                         | Table Picture Chart Shape | Find Replace Select |
|    Clipboard    |          Font           |          Insert           |       Editing       |

| [Pa]  [Cu] | [Fa] Face[Si] Size | [Ta]  [Pi] Picture |  [Fi]   |
| [__]  [Co] | [Bo][It][Un]       | [__]  [Ch] Chart   |  [Re]   |
| Paste      | [Co] Color         | Table [Sh] Shape   |  [Se]   |
| Clipboard  |        Font        |       Insert       | Editing |
```
Font's buttons run in rows, and the other groups are in columns. demo/main.stet drew these. To see other
widths, run `stet run demo/main.stet -- 100 64 32`.

## Laying out a bar
Add the package to your program with `stet add PATH_TO_THIS_FOLDER local/ribbon`. This program describes
one group of three commands, and lays it out at three widths:
```stet
import local/ribbon { Bar, Command, Group }

fn main() {
  clipboard = Group {
    id: "clipboard",
    caption_width: 60,
    menu_width: 50,
    commands: [
      Command { id: "paste", large: 44, importance: 1 },
      Command { id: "cut", medium: 56, small: 24 },
      Command { id: "copy", medium: 64, small: 24, linked_to_previous: true },
    ],
  }

  bar = Bar.new([clipboard])  // Do this once, and call layout on every resize.
  for width in [120, 80, 60] {
    for group in bar.layout(width).groups {
      if group.caption is some(bounds) { Console.print("{width}: caption at {bounds}") }
      match group.content {
        :buttons(buttons) => for button in buttons {
          Console.print("{width}: {button.size.name} {button.id} at {button.bounds}")
        }
        :menu(menu) => Console.print("{width}: menu of {menu.commands} at {menu.button}")
      }
    }
  }
}
```
It prints:
```text
120: caption at Rect { x: 29, y: 72, width: 60, height: 18 }
120: large paste at Rect { x: 4, y: 0, width: 44, height: 72 }
120: medium cut at Rect { x: 50, y: 0, width: 56, height: 24 }
120: medium copy at Rect { x: 50, y: 24, width: 64, height: 24 }
80: caption at Rect { x: 9, y: 72, width: 60, height: 18 }
80: large paste at Rect { x: 4, y: 0, width: 44, height: 72 }
80: small cut at Rect { x: 50, y: 0, width: 24, height: 24 }
80: small copy at Rect { x: 50, y: 24, width: 24, height: 24 }
60: menu of ["paste", "cut", "copy"] at Rect { x: 4, y: 0, width: 50, height: 90 }
```
In 120 everything fits. In 80, Cut and Copy lose their labels, and in 60 the group folds into a menu.

## Describing a bar
Lengths are whole numbers in any one unit, such as pixels or terminal cells.

A **Command** has a width for each size that it can take. A `large` button is as tall as all the rows, a
`medium` one takes one row and has a label, and a `small` one takes one row and has just an icon. A command
with a higher `importance` shrinks later.

Set `linked_to_previous` to keep a command together with the one before it in its group. Linked commands
always have the same size, so they use only the sizes that they all have. They share a column if one can
hold them.

A **Group** lists its commands in order. It has the width of the button that opens its menu once it's
folded, and it may have the width of a caption, which goes under its buttons.

**Metrics** sets the number of rows, from 1 to 3, the heights of a row and a caption, and the gaps and
padding. Each of those has a default.

## The calls
A **reduction** is one step that makes the bar narrower. A bar has a single sequence of them, and a layout
makes as few as it needs to fit.

| Call | What it does |
|-|-|
| `Bar.new(groups, metrics = Metrics {})` | It makes a bar, and works out all its reductions. |
| `bar.layout(width)` | It returns each group's bounds, its caption, and its buttons or its menu. |
| `bar.full_width`, `bar.min_width()`, `bar.height` | These give the bar's extent, without stretching. Given less than `min_width()`, a layout is still that wide, and you have to scroll or clip it. |
| `bar.reductions` | This lists the steps. Each has the group's position, the kind of change (`shrink`, `rewrap`, `remove_caption` or `fold`) and the bar's new width. |
| `bar.reductions_needed(width)` | It says how many steps a width takes. If that hasn't changed, nor has the layout, except that buttons may stretch above `full_width`. |

`Bar.new` fails with an `InvalidCommand`, which names a group and a command, for one of four reasons:
- `no_size` means that the command has no size.
- `no_shared_size` means that linked commands have no size in common.
- `nothing_to_link` means that a group's first command is linked.
- `only_large` means that a command in a row group can only be large.

## Stretching
Give a command `widest`, and its large button may stretch that far, as a gallery would want to.
```stet
styles = Command { id: "styles", large: 200, medium: 90, widest: 320 }
```
The spare room is the available width less `full_width`. It's handed out from left to right, whatever
the importances or links: each large button takes all that it can, and the next has what's left.
Anything still over stays at the right. A stretched button's column widens with it, and `layout.width`
is the width that the bar really takes.

Only large buttons stretch, so nothing does in a row group or a menu. `widest` has no effect on a command
with no large size, or one that's already that wide, and it never changes the reductions.

Nothing stretches below `full_width`, even where a reduction leaves room over, since a button would then
grow as the window narrowed.

## Row groups
Give a group `starting_rows`, from 1 to 3, and its buttons run in rows. It starts with at most that
many, and takes more as the bar narrows, but never has more than the bar's number. A bar can mix both kinds
of group.
```stet
font = Group {
  id: "font",
  menu_width: 48,
  starting_rows: 1,
  commands: [
    Command { id: "face", medium: 130 },
    Command { id: "size", medium: 48, linked_to_previous: true },
    Command { id: "bold", small: 24 },
    Command { id: "italic", small: 24, linked_to_previous: true },
    Command { id: "color", medium: 70, small: 24 },
  ],
}
```
A **strip** is a set of linked commands, or an unlinked command by itself. Its buttons touch, side by
side. Strips run left to right, a column gap apart, and the rows are broken where the group comes out
narrowest. No button is large: a strip starts medium if all its commands have that size, and else
small. One whose only shared size is large is refused as `only_large`, naming its first command.

## What gives way first
1. Commands shrink, from the least important to the most. Among equals, large buttons are restacked
   before labels are removed. A change that would save nothing waits until it would. If there are
   two ways to make the same saving in columns, the one that loses fewer sizes wins, and then this order
   decides. So once its turn has come, one important command shrinks in place of two lesser ones. A row
   group takes more rows, one at a time, before any of its labels go. Each such rewrap has the turn of
   restacking a large button that's as important as the group's least important strip.
2. A group loses its caption when that's what keeps it wide.
3. When nothing else is left, groups fold, the least important first. A group that's already as
   narrow as its menu button stays open.

A group, or a set of linked commands, is as important as its most important command. Only the order of the
importances matters, and not how far apart they are. Since no step is ever undone, a group may fold, or the
bar overflow, at a width where other sizes would have fit.

## Speed
For 10 groups of 10 commands, `Bar.new` takes about 0.5 ms, and `layout` 5 µs. The time and memory
of `Bar.new` grow with the square of a group's size: one group of 1,000 commands takes about 0.5 s
and 30 MB. On contrived widths, the time can grow with the cube. Row groups grow in the same way, and
one of 1,000 commands takes about 0.2 s and 20 MB.

## Releasing your program
Your program's first `stet release` proves the package's claims that it relies on, which takes about 15 s.
Your own claims can build on them, including `claim never panics`. But a module that says `must not panic`
can't call `Bar.new` or `layout`.

## What's proved
The claims behind this section are on the calls in ribbon.stet, and those that compare two widths are in
proved.stet. src/promises.stet defines what they say of a layout.

`Bar.new` refuses every description that has one of the four faults above, and accepts every other. It
always ends, and neither it nor `layout` panics, within these limits:
- A bar has at most a billion groups and commands in all. `Bar.new` checks that on every call, and panics
  beyond it.
- There's enough memory. A single group of 30,000 commands can need tens of gigabytes.
- Your numbers are in range. A button's width and a row's height are at least 1, other lengths are at least
  0, none is over 2,147,483,647, and a row count is from 1 to 3. If the compiler can't tell, that's checked
  as you make the Command, Group or Metrics, so a button measured as 0 panics there.

The rest holds for every bar, at every width.

These things are true of every layout:
- Every command appears exactly once, as a button or in its group's menu, in its original order.
- Linked commands always have the same size.
- A button has one of its command's sizes, at the width that you gave, except that a large one may
  stretch as far as its `widest`. A large one is as tall as all the rows, and any other is one row tall.
- Buttons stay within the rows, inside their group and clear of its padding. They don't overlap each other
  or the caption, and groups don't overlap either.
- A group is exactly as wide as its padding and what it shows: its menu button, or the wider of its
  buttons and its caption. A layout's width is where its last group ends.

These are true when there's room to spare, from `full_width` up:
- No group is folded, and every caption is shown.
- Each command is at its largest size, and linked commands are at the largest that they all have. A row
  group goes no larger than medium, and has no more rows than `starting_rows`.
- The room beyond `full_width` goes to the large buttons from left to right. Each takes all that it can, up
  to its `widest`. Below `full_width`, nothing stretches.

These are true as the bar narrows:
- No command gets a larger size or comes out of a menu, and no caption comes back.
- The bar never gets wider, and nor does a button that keeps its size. One that goes down a size can get
  wider, as when its medium width is more than its large one.
- Each reduction makes the bar narrower, and leaves it at the width that it reports. The whole saving comes
  out of something that's shown, in the group that it names.
- The bar fits any width from `min_width()` up, stretched or not. A layout makes the reductions in order,
  and stops as soon as it fits.
- At `min_width()` and below, no group is wider than its menu button and padding.

These are true of a group in columns:
- Each button is right under the one before it, or at the top of a column that's one gap further on.
- A large button has its column to itself, and no column has more buttons than there are rows.

These are true of a row group that isn't folded:
- A strip is never split: its buttons touch, on one row. Each strip is one gap after the one before it,
  or starts a lower row, in line with the first.
- Reading the rows from left to right and top to bottom gives the commands in their original order.
- No button is large, and there are no more rows than the bar has.

The proofs don't say that the reductions are well chosen. They would allow a bar that never stacked or
rewrapped its buttons, kept every label, and only folded its groups. That choice is only tested.

## What's only tested
- Things give way in the order above, and each stacking on the way is the narrowest for the sizes that it
  may use. Every step of generated bars is compared with a model that tries every stacking
  (tests/model.tests), for up to four groups of six commands. In columns, other tests look for anything
  that was given up while a lesser loss would have done.
- Ties are settled as this page and NOTES.md say, and only the order of the importances matters. Both are
  tried on groups that are made to tie (tests/ties.tests).
- A row group starts with the right rows, breaks them where it's narrowest and shares the height among them.
  It rewraps at the right time, and loses the right labels. The model tries every break and every choice
  of labels (tests/row_model.tests), for up to seven strips, and tests/rows.tests has worked examples.
- `widest` changes neither `full_width` nor the reductions, so adding it never makes anything give way
  sooner. Generated bars are compared with the same bars without it (tests/rules.tests). Stretched ones are
  also compared with bars that were given those widths to begin with, and tests/stretching.tests has worked
  examples.
- In columns, linked commands share a column if one can hold them.
- A reduction's `change` is the right kind, and a refusal names a command that's at fault.
- Buttons and captions are centered, and the bar, a caption and a menu button have exactly their heights.
- A separate program that adds the package checks without a warning, can be released, and then gives the
  same answers as `stet run`. test/release.sh checks that the demo and the first example print what this
  page shows, and tries a row group, stretching and a refusal. test/every_call.sh tries a program that makes
  every call and has claims of its own. A proof can pass here and fail there, so run `stet test --scripts`
  after you change or prune one.

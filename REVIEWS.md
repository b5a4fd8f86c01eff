# Reviews

## 2027-01-08, second review, at bd658d3
**One bug found:** a program that uses the package can't be released. I saw no wrong layout.

### Bug 1: `stet release` fails in a program that uses the package
**Input.** Make a program with `stet new app tool`, and remove the starter's src/rules.stet, src/main.tests
and test/. Run `stet add PATH_TO_THIS_FOLDER local/ribbon`, as README.md says. Put README.md's first example
in src/main.stet, or just this, and run `stet release`:
```stet
import local/ribbon { Bar }

fn main() { Console.print("{Bar.new([]).layout(100).width}") }
```
**The right answer** is a release in out/. SPEC.md asks for "a package that other programs import", and
`stet release` is how a program is shipped. These programs have no claims or `must` lines of their own.

**What it did.** It built nothing, and exited with 1:
```text
deps/local.ribbon/src/runs.stet:67: not proved: no proof was found. The search reached its limit where the function ends at line 95, …
  It couldn't prove `are_strips_of(result, group)`.
  47 more claims are held up by this one, …
The release wasn't built.
release: FAILED: the claim at deps/local.ribbon/src/runs.stet:67 isn't proved.
```
- It failed in all three programs that I tried, with Stet 55. `--fresh`, `--thorough`, `--no-tests` and
  `--lib js` fail in the same way, and so does the program's `stet prove`, with or without `--thorough`.
- The starter releases with the package added but not imported. `stet run` and `stet build` work with it imported.
- It doesn't show from inside this project. In a clean clone, `stet prove` passes, and so does
  `stet release --no-tests`, of the package and of demo/main.stet. Even `stet prove deps` passes in the
  program, and its release still fails afterward. So check a fix from a separate program.

### What else I tried
All but the demo went through a separate program that added the package with `stet add`.
- Larger groups: 3,000 random bars, with up to five groups of 6 to 30 commands, and 82,827 reductions. Each
  step's width and the order of the shrinks, rewraps and folds agreed with a model that I wrote in Python.
  Each step had the right kind, no command shrank before it was due, linked commands shared their column,
  and buttons were centered.
- The same bars with one thing changed: every width multiplied by 1,000,003, the importances spread out,
  every `widest` removed, or the last group removed. Nothing else changed that shouldn't have.
- Builds for JavaScript and WebAssembly gave the same answers as the native one on 1,500 bars, including
  widths of 2,147,483,647 and the least and greatest importances. So did 64 tasks that shared each Bar.
- Speed. A search of 10,000 repeating patterns for a slow one found nothing worse than 1 s for a group of
  1,000 commands, and 5 s for 2,000. 300,000 groups of three took 2 s and 600 MB. A group of 30,000 commands
  took under 0.1 s if they had one size or were all linked. I didn't run 30,000 that shrink separately.
- The demo, at every width from 0 to 120, at -5 and the greatest Int, and with arguments that aren't widths.

### For the owner to decide
README.md or NOTES.md allows each of these, and they follow on from the eight below. The metrics are the
defaults, and a menu button is 40.

9. **A group can fold to save one pixel.** One group has A (large 41), and another has Gallery (large 400,
   importance 1). From 458 to 457, A goes into a menu of one command. At 456 Gallery folds too, and A stays
   in its menu. The bar is then 97 wide, and would be 98 with A showing.
10. **An empty group's caption outlasts the most important label.** An empty group has a caption of 80, and
    another has one command (medium 70, small 24, importance 9). From 167 to 166, that command loses its
    label, and the caption stays over nothing. A program that hides all of a group's commands would meet this.
11. **A link takes sizes away without warning, even with room to spare.** Paste (large 44, medium 70, small 24,
    importance 9) is always small if an arrow (small 24) is linked to it. If Paste is only large, the bar is
    refused. So a large button can't be kept together with a small one, since a link also means the same size.

## 2027-01-08, at a350d5d
**No bug found.**

### What I tried
All of it went through a separate program that added the package with `stet add`.
- The ticket's seven cases, README.md's first example, and the demo, which draws README.md's picture.
- 15,000 random descriptions, against a brute-force model that I wrote in Python. The 13,029 valid ones
  agreed on every reduction, and on every rectangle of 306,153 layouts. The rest were refused, naming the
  right group. They had up to four groups of five commands, in columns and rows, with links, captions and
  stretching. They included many ties, empty groups, gaps of 0, lengths of 2,147,483,647, the least and
  greatest importances, and repeated, empty and non-ASCII ids. Each was laid out at and beside every
  reduction's width, with room to spare, and at 0, -1 and the least and greatest Int.
- Speed, on 13 kinds of group, both in columns and in rows, and on 1,500 repeating patterns of everyday
  widths. The slowest group of 1,000 commands took 0.6 s, and none that I timed at several sizes grew with
  the cube. One of 4,000 took 7 s and 400 MB, and 10,000 groups of 10 took 0.6 s. That agrees with README.md.

### For the owner to decide
README.md or NOTES.md allows each of these, but a user could mind. The metrics are the defaults, and a menu
button is 40, unless given.
1. **A gallery doesn't stretch once anything has shrunk.** In the ticket's case 1, a window of 276 leaves
   Gallery at 200 and 35 empty, where the ticket's words give 235. But 235 would break SPEC.md's "narrowing
   the bar never makes a command larger", if that covers stretching. This is NOTES.md's open question.
2. **The bar can overflow, or fold a group, where other sizes would fit.** With no gaps or padding, take A
   (large 40, medium 79) and B (large 40, medium 60, small 20, importance 1), and a menu button of 80. A
   window of 60 gets a bar of 79, though a large A beside a small B takes 60. With a menu button of 40, it folds.
3. **Important labels go before an unimportant group folds, and stay gone.** One group has three commands
   (medium 70, small 24, importance 9), and another has a gallery (large 400). In 440 the gallery is folded,
   and the bar is 81 wide with no labels. It would be 127 with them.
4. **Labels can go to save one pixel, while the caption that's in the way stays.** Three commands (medium 70,
   small 24) have a caption of 69, and a second group has one command (medium 60, small 24, importance 5).
   From 147 to 146, the three lose their labels. At 145 the important one loses its own, though removing
   the caption would have saved 45.
5. **A button can get wider as the window narrows.** Of three commands (large 44, medium 70), two go from 44
   to 70 wide between windows of 144 and 143. "Larger" is taken to mean large, medium or small.
6. **A button under a wide caption uses up room that stays empty.** A (large 40, widest 200) has a caption of
   100, and a second group has Gallery (large 200, widest 320). In 377, the bar is 317 and Gallery is still
   200, with 60 empty. The ticket asks for this, in its case 4.
7. **More than three linked commands aren't stacked as narrowly as they could be.** With no gaps or padding,
   four that are 20, 20, 90 and 90 wide take 180, where two columns of two would take 110.
8. **A button width of 0 panics in the caller,** as it makes the Command, and isn't an `InvalidCommand`. A
   program that measures a hidden button as 0 would stop.

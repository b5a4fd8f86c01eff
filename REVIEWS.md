# Reviews

## 2027-01-08, at a350d5d
**No bug found.**

### What I tried
All of it went through a separate program that added the package with `stet add`.
- The ticket's seven cases, README.md's first example, and the demo, which draws README.md's picture.
- 15,000 random descriptions, against a brute-force model that I wrote in Python. The 13,029 valid ones
  agreed on every reduction, and on every rectangle of 306,153 layouts. The rest were refused, naming the
  right group. They had up to four groups of five commands, in columns and rows, with links, captions and
  stretching. They included many ties, empty groups, gaps of 0, lengths of 2,147,483,647, the least and
  greatest importances, and repeated, empty and non-ASCII ids. Each was laid out at and beside every
  reduction's width, with room to spare, and at 0, -1 and the least and greatest Int.
- Speed, on 13 kinds of group, both in columns and in rows, and on 1,500 repeating patterns of everyday
  widths. The slowest group of 1,000 commands took 0.6 s, and none that I timed at several sizes grew with
  the cube. One of 4,000 took 7 s and 400 MB, and 10,000 groups of 10 took 0.6 s. That agrees with README.md.

### For the owner to decide
README.md or NOTES.md allows each of these, but a user could mind. The metrics are the defaults, and a menu
button is 40, unless given.
1. **A gallery doesn't stretch once anything has shrunk.** In the ticket's case 1, a window of 276 leaves
   Gallery at 200 and 35 empty, where the ticket's words give 235. But 235 would break SPEC.md's "narrowing
   the bar never makes a command larger", if that covers stretching. This is NOTES.md's open question.
2. **The bar can overflow, or fold a group, where other sizes would fit.** With no gaps or padding, take A
   (large 40, medium 79) and B (large 40, medium 60, small 20, importance 1), and a menu button of 80. A
   window of 60 gets a bar of 79, though a large A beside a small B takes 60. With a menu button of 40, it folds.
3. **Important labels go before an unimportant group folds, and stay gone.** One group has three commands
   (medium 70, small 24, importance 9), and another has a gallery (large 400). In 440 the gallery is folded,
   and the bar is 81 wide with no labels. It would be 127 with them.
4. **Labels can go to save one pixel, while the caption that's in the way stays.** Three commands (medium 70,
   small 24) have a caption of 69, and a second group has one command (medium 60, small 24, importance 5).
   From 147 to 146, the three lose their labels. At 145 the important one loses its own, though removing
   the caption would have saved 45.
5. **A button can get wider as the window narrows.** Of three commands (large 44, medium 70), two go from 44
   to 70 wide between windows of 144 and 143. "Larger" is taken to mean large, medium or small.
6. **A button under a wide caption uses up room that stays empty.** A (large 40, widest 200) has a caption of
   100, and a second group has Gallery (large 200, widest 320). In 377, the bar is 317 and Gallery is still
   200, with 60 empty. The ticket asks for this, in its case 4.
7. **More than three linked commands aren't stacked as narrowly as they could be.** With no gaps or padding,
   four that are 20, 20, 90 and 90 wide take 180, where two columns of two would take 110.
8. **A button width of 0 panics in the caller,** as it makes the Command, and isn't an `InvalidCommand`. A
   program that measures a hidden button as 0 would stop.

# Notes

## Rules that must always hold
These are for groups in columns and row groups alike, unless they name one kind.
1. I can reach every command exactly once, on the bar or in a menu, in the order that it was given.
2. Making the window narrower never makes a command larger, by its size or by stretching, or takes it
   out of a menu. So nothing stretches into the room that a reduction leaves over.
3. Every reduction makes the bar narrower, by narrowing something that I can see.
4. Linked commands are always the same size as each other: large, medium or small.
5. The bar fits my window if its reductions can make it fit, and takes no more of them than that needs.
6. No button covers another or sticks out of its group, and no column or row group has more than
   three rows.
7. A button only appears in a size that its command has, at the width that was given for that size.
   Only a large button that can stretch may be wider than that, and never beyond its widest width.
8. A valid description is always accepted.
9. With enough room nothing is given up, except that a row group shows medium or small buttons in
   place of large ones. The bar doesn't overflow while a fold would narrow it.
10. In an open row group, a strip is never split: its buttons touch, on one row. Reading the rows from
    left to right and top to bottom gives the commands in their original order.
11. Stretching never makes the bar overflow, and never costs any command its size or any group its
    caption.
12. A program that adds the package as README.md says checks without a warning from it, and can be
    released at the first try. The release gives the same answers as running it does.

## Other rules that a user would notice
### Every group
- Commands that "must stay together" are the linked ones. A link joins neighbors in one group.
  Commands that are apart, or in different groups, can't be linked.
- "Removing captions" means both kinds: a button loses its label on going from medium to small, and a
  group loses its caption when that is what keeps it wide.
- "Real width" is at least one unit of the whole bar's width, which has to come out of something that's
  shown, and not out of empty space. So a step can cost much and save little: under a caption of 69, a
  column of 70 loses all its labels to save 1. That caption then stays until more important commands
  have shrunk, where one of 70 would have gone with the labels.
- Each saving is taken when its turn comes, and no command grows back. Folding is always last.
- If the narrowest bar is still too wide, it's returned with its true width, for the caller to scroll
  or clip, since no command may be dropped.
- Among equals, the command or the group on the right gives way first.
- A button shrinks only when that narrows its group's columns or rows, so an unimportant command may
  keep a label that costs nothing while a more important one loses its own.
- Only the order of the importances matters, and not how far apart they are.
- Buttons and their caption are centered on each other. Width that no button stretches into is left at
  the right of the bar.
- A caption that holds up no shrinking or rewrap stays until all of those are done. It never comes back
  as the bar narrows.
- A menu button is as tall as the whole bar, and its group has no caption rectangle.
- The bar has room for captions at every width, if any group has one.
- Empty groups of either kind and empty bars are allowed. An empty group keeps its padding.
- Ids are only handed back, and needn't be unique.

### Groups in columns
- Restacking comes before removing a label only among commands of equal importance. Otherwise
  importance decides, so that Paste can stay large while Cut becomes an icon.
- An early step may rule out a narrower arrangement later, so that the group folds sooner. Say A is 40
  large or 79 medium, and a more important B is 40, 60 or 20 small. With no gaps they go from 80 to 79
  and then fold, though a large A beside a small B takes 60.
- Columns are broken where the group comes out narrowest. A tie goes to the stacking that loses the
  fewest sizes, so one important command shrinks in place of two lesser ones, if it's due. Next it
  spares the loss that would come last: the most important command's, and among equals a label. Then it
  keeps the leftmost buttons large, and last it fills the columns on the left.
- Linked commands aren't split between columns if one column can hold them. Those that need more fill
  their columns from the top, and share none of them. So four that are 20, 20, 90 and 90 wide take 180
  as three and one, though two and two would take 110.
- Stacked buttons keep their own widths, and line up at the top and left of their column.

### Stretching
- What a button takes comes out of the spare room even where a wider caption keeps its group from
  growing. So the bar can end short of the window while a button could still stretch.
- A command that's never large, because it's linked to one with no large size, takes no spare room.
- A widest width may be 0, and like any that's no more than the large width, it has no effect.

### Row groups
- A row group starts with the bar's number of rows if that's fewer than its own.
- Rows line up at the left, and the widest is the width of the block.
- If a group has a strip that can only be large, and also a fault that would be refused in columns,
  that fault is the one reported.
- Strips are broken into at most the allowed number of rows. Of breaks that are equally narrow, the top
  row takes as many strips as it can, and then the second.
- The height of the bar's unused rows is shared out equally above, between and below the rows in use.
  Each share is rounded down, and what's left goes at the bottom.
- An extra row that wouldn't narrow the block isn't a reduction, though a later shrink may use it.
- Labels come due strip by strip, and a loss that would save nothing waits. Once the due labels allow a
  narrower block, it becomes as narrow as they allow, broken afresh among all the bar's rows. That's a
  shrink, even if strips change rows.
- Where there's a choice of which due labels go, the one that came due last is kept if it can be, then
  the one before it, and so on. So a strip that's no narrower without its labels never loses them.
- A caption that would leave a rewrap nothing to save goes first. If it's exactly as wide as the block,
  it goes in the same step, as it does with a shrink.

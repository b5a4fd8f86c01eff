# Notes

## Rules that must always hold
These are for groups in columns and row groups alike, unless they name one kind.
1. I can reach every command exactly once, on the bar or in a menu, in the order that it was given. In a
   row group, that order runs along each row from left to right, and then from top to bottom.
2. Making the window narrower never makes a command larger, by its size or by stretching, or takes it
   out of a menu. So nothing stretches into the room that a reduction leaves over.
3. Every reduction makes the bar narrower by at least one unit, by narrowing something that I can see.
4. Linked commands are always the same size as each other: large, medium or small. In an open row group
   they're never split either: their buttons touch, on one row.
5. The bar fits my window if its reductions can make it fit, whether or not anything stretches. It doesn't
   overflow while a fold would narrow it.
6. The bar takes no more reductions than it needs to fit, and stretching never costs a command its size or
   a group its caption. So with enough room nothing is given up, except that a row group shows medium or
   small buttons in place of large ones.
7. No button covers another or sticks out of its group, and no column or row group has more than
   three rows.
8. A button only appears in a size that its command has, at the width that was given for that size.
   Only a large button that can stretch may be wider than that, and never beyond its widest width.
9. A valid description is always accepted.
10. A program that adds the package as README.md says checks without a warning from it, and can be
    released at the first try. The release gives the same answers as running it does.

## Other rules that a user would notice
### Every group
- A button shrinks when its turn has come and that narrows its group's columns or rows, however little the
  bar saves. So under a caption of 69, a column of 70 loses all its labels to save 1. And an unimportant
  command may keep a label that costs nothing while a more important one loses its own.
- Among equals, the command or the group on the right gives way first.
- A caption that would leave a shrink or a rewrap nothing to save goes just before it, or in the same step
  if it's exactly as wide as the buttons. Any other stays until all the shrinks and rewraps of the bar are
  done, and then goes only if it's wider than its buttons. If any group has a caption, the bar keeps the
  height for it at every width.
- Buttons and their caption are centered on each other, with the narrower one's x rounded down. Within a
  column, buttons line up at the top and the left.
- A menu button is as tall as the whole bar, and its group has no caption rectangle.
- Empty groups of either kind and empty bars are allowed. An empty group keeps its padding.
- Ids are only handed back, and needn't be unique.
- Of several faults, one in the first group that has any is reported. There `nothing_to_link` comes first,
  then `no_size`, then `no_shared_size`, and `only_large` last.

### Groups in columns
- Of stackings that are equally narrow and lose as many sizes, the one wins that spares the loss that would
  come last: the most important command's, and among equals a label. Next a tie keeps the leftmost buttons
  large, and last it fills the columns on the left.
- Linked commands that need more than one column fill theirs from the top, and share none of them. So four
  that are 20, 20, 90 and 90 wide take 180 as three and one, though two and two would take 110.
- What a button takes by stretching comes out of the spare room even where a wider caption keeps its group
  from growing. So the bar can end short of the window while a button could still stretch. A command that's
  never large, because it's linked to one with no large size, takes none of the room.

### Row groups
- Of breaks that are equally narrow, the top row takes as many strips as it can, and then the second.
- The height of the bar's unused rows is shared out equally above, between and below the rows in use.
  Each share is rounded down, and what's left goes at the bottom.
- Labels come due strip by strip. Once the due labels allow a narrower group, it becomes as narrow as they
  allow, broken afresh among all the bar's rows, including one that no rewrap had a use for. That's a
  shrink, even if strips change rows. Where there's a choice of which due labels go, the one that came due
  last is kept if it can be, then the one before it, and so on. So a strip that's no narrower without its
  labels never loses them.

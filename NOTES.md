# Notes

## Open questions about the spec
- **Are commands that "must stay together" the same as "linked" ones?** Taken as yes. A link joins
  neighbors in one group, which then share a size and aren't split between columns if one column can
  hold them. Commands that are apart, or in different groups, can't be linked.
- **Whose captions are removed?** Taken as both: a button loses its label on going from medium to
  small, and a group loses its caption when that is what keeps it wide.
- **Does all restacking come before any label is removed?** Only among commands of equal importance.
  Otherwise importance decides, so that Paste can stay large while Cut becomes an icon. Folding is
  always last.
- **How much is "real width"?** Taken as at least one unit of the whole bar's width, which has to
  come out of something that's shown, and not out of empty space. So a step can cost much and save
  little: under a caption of 69, a column of 70 loses all its labels to save 1. That caption then
  stays until more important commands have shrunk, where one of 70 would have gone with the labels.
  The alternative is a least saving, set by the caller.
- **What if the narrowest bar is still too wide?** It's returned with its true width, for the caller
  to scroll or clip, since no command may be dropped.
- **May an early step rule out a narrower arrangement later?** Taken as yes: each saving is taken when
  its turn comes, and no command grows back. Say A is 40 large or 79 medium, and a more important B is
  40, 60 or 20 small. With no gaps they go from 80 to 79 and then fold, though a large A beside a small
  B takes 60. About one in five random groups with realistic widths ends wider than it could, and so
  folds sooner. The alternative is to skip such steps, which takes labels from important commands sooner.
- **In a tie, do fewer losses beat less important ones?** Taken as yes: one important command shrinks
  in place of two lesser ones, if it's due and the result is as narrow. The alternative is to let
  importance decide first.
- **May a long set of linked commands leave a column short?** Taken as no. Four that are 20, 20, 90
  and 90 wide take 180 as three and one, where two and two would take 110.

## Rules that must always hold
1. I can reach every command exactly once, on the bar or in a menu, in the order that it was given.
2. Making the window narrower never makes a command larger, or takes it out of a menu.
3. Every reduction makes the bar narrower, by narrowing something that I can see.
4. Linked commands are always the same size as each other.
5. The bar fits my window if its reductions can make it fit, and takes no more of them than that needs.
6. No button covers another or sticks out of its group, and no column has more than three rows.
7. A button only appears in a size that its command has, at the width that was given for that size.
8. A valid description is always accepted.
9. With enough room nothing is given up, and the bar doesn't overflow while a fold would narrow it.

## Other rules that a user would notice
- Among equals, the command or the group on the right gives way first.
- A button shrinks only when that narrows its group's columns, so an unimportant command may keep a
  label that costs nothing while a more important one loses its own.
- Columns are broken where the group comes out narrowest. A tie goes to the stacking that loses the
  fewest sizes. Next it spares the loss that would come last: the most important command's, and among
  equals a label. Then it keeps the leftmost buttons large, and last it fills the columns on the left.
- Only the order of the importances matters, and not how far apart they are.
- Linked commands that need more than one column fill them from the top, and share none of them.
- Stacked buttons keep their own widths, and line up at the top and left of their column.
- Buttons and their caption are centered on each other. Spare width is left at the right of the bar.
- A caption that holds up no shrinking stays until all shrinking is done. It never comes back as the
  bar narrows.
- A menu button is as tall as the whole bar, and its group has no caption rectangle.
- The bar has room for captions at every width, if any group has one.
- Empty groups and empty bars are allowed. An empty group keeps its padding.
- Ids are only handed back, and needn't be unique.

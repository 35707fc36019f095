# Notes

## Rules that must always hold
1. A split gives two blocks whose edges are on the raster and whose widths add up to the original's, and the partner is split at the same offset.
2. Every paired block has its partner, exactly the duplex offset away and just as wide.
3. Two blocks merge only if they touch and share a raster, and the merged block covers exactly what they did.
4. Blocks in a saved plan never overlap.
5. An edit changes only the blocks that I picked and their partners, and one that's refused changes nothing.
6. I can undo every change, and get back exactly the plan that I had.
7. The file changes only when I write it, and then it holds the whole plan that I see, with its labels and comments.
8. A split never drops anything from a label but a " (part N)" at its end.
9. When I type a block's whole label and then the number of one of its channels, that channel is listed, and the block is never above it.
10. Adding, resizing or deleting never makes an overlap, or widens one.
11. A resize leaves every channel's label on its frequency, and drops one only after I've answered `y`.
12. Changing a raster never drops a channel's label, or moves it to another frequency.
13. If anything fits what I typed exactly, Enter goes to something that does.
14. A single Ctrl-C never discards my changes.
15. Writing the plan and opening it again never changes what a comment belongs to.

## Other rules
- A raster starts at its block's lower edge. No edit takes a block off that grid, so a move, or the shift of an edge, has to be a whole number of channels.
- Blocks whose pairing differs don't merge, even if they touch and share a raster. That's when only one is paired, or their offsets differ.
- Partners may have different rasters. A split, a move or a resize then has to suit both, and a merge needs the two partners to share theirs.
- A plan may overlap when it's opened and while it's edited, so that it can be mended, and so that blocks can pass each other. Only writing is refused.
- A file with any other mistake, or with no blocks, isn't opened. The program says why, and exits with 1.
- After a split, the lower half keeps the label and the comments. The upper half gets the whole label and then " (part 2)", or the first number from 2 up that gives a label no block has. An ending " (part N)", where N is any digits, is replaced.
- The partner's upper half is named in the same way from its own label. Both are checked against the labels from before the split, so partners that share a label give their upper halves the same one.
- A merged block has the lower one's label, and the comments of both.
- A split, a merge or a resize renumbers channels, but their labels stay on their frequencies. A move takes them along.
- Labels needn't be unique. They can't be blank or have control characters. Renaming a block doesn't rename its partner.
- If several overlapping blocks begin at a block's upper edge, `m` takes the narrowest that can merge with it.
- Pairs that lie on the very same frequencies are matched in the order of the file.
- In an exact fit, missing spaces and accents do count, so `band2` is only part of a label. The space after `ch` may be left out. "ß" fits "SS", and an accent fits however it's encoded.
- The channels whose labels have the typed zeros go just before the numbered channel, from the lowest up, even if its own label has them too. If the block has no channel of that number, they aren't exact fits.
- Among the matches that aren't exact, if what's typed after `/` ends with a number, a block that has to go below the channels with that number drops only to just below the last of them. The other channels are listed last, below every block.
- Among those matches, with leading zeros, as in `marine 04`, the channels that have the number but not those zeros are in the order that `marine 4` gives them, below any block that keeps its place. Blocks and all other channels have to match the zeros too.
- A typed amount with no unit is in hertz. No edge can go below 0 Hz, or above 9,223,372,036,854,775,807 Hz, which is the most that a file can hold.
- `a` and `e` are refused if a frequency that the block or its partner gains would be in another block afterwards, even its own partner. So a block may take what its partner gives up in the same resize. Touching is fine, and so is an overlap that's already there. A move may still overlap.
- In `a` and `e`, an answer that can't be read is refused at its Enter, and the edit as a whole at the last one. The answers are kept, and one that's left empty follows its suggestion, so correcting the lower edge in `a` can change the upper one that's suggested.
- In `a`, a sign never makes an edge relative, and an offset with no sign is upward. An offset of 0 is refused, and isn't taken for none.
- A resize has to keep at least one of the block's channels. The chosen channel stays on its frequency, or else the nearest one left is chosen. If neither edge changes, there's nothing to undo.
- `e` asks about the labeled channels that it would cut off, in both blocks, only once nothing else stands in its way. Their comments go with them. Redo doesn't ask again, after `e` or `x`.
- When `c` gives up what's left over at the top of a paired block, the partner gives up the same amount, on its own raster, without asking. If that isn't a whole number of the partner's channels, or one of those has a label, the change is refused.
- In `c`, a `+` never makes the raster relative. A labeled channel that begins in what would be given up stops the change too. If several labels stand in the way, the refusal names one, and the block's own come before its partner's.
- `x` is refused, without asking, if no block would be left. After it, the next remaining block in the list is chosen, or else the last.
- Writing sorts the blocks by frequency and lines up the columns, with LF line endings. A comment stays with the line below it, but those above a blank line at the top of the file stay at the top. A blank line that's above all of the first block's comments parts none of them from it, so it's still written.
- If something else has changed or removed the file, `w` asks before it writes. A `y` is for that one write, so if it fails, `w` asks again. The editor's own failed write never counts as such a change.
- A file that was removed, and is written again with `y`, can be read only by its writer.
- A write that the disk fails may still have replaced the file. After one that had changes to write, the plan counts as modified, even if they're undone, until a write succeeds.
- A signal or a closed terminal discards changes that aren't written, without asking.
- Undo still works after a write, back to the plan that was opened.
- A small screen leaves out the lower ruler, and the Channels and Duplex columns.

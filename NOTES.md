# Notes

## Rules that must always hold
1. A split gives two blocks whose edges are on the raster and whose widths add up to the original's, and the partner is split at the same offset. It never drops anything from a label but a " (part N)" at its end.
2. Every paired block has its partner, exactly the duplex offset away and just as wide.
3. Two blocks merge only if they touch and share a raster, and the merged block covers exactly what they did.
4. Blocks in a saved plan never overlap, and adding, resizing or deleting never makes an overlap, or widens one.
5. An edit changes only the blocks that I picked and their partners, and one that's refused changes nothing.
6. A resize or a change of raster leaves every channel's label on its frequency. A change of raster never drops one, and a resize does only after I've answered `y`.
7. I can undo every change, and get back exactly the plan that I had.
8. The file changes only when I write it, and then it holds the whole plan that I see, with its labels and comments. Opening it again never changes what a comment belongs to.
9. If anything fits what I typed exactly, Enter goes to something that does. A block's whole label and then the number of one of its channels always lists that channel, and the block is never above it.
10. A single Ctrl-C never discards my changes.

## Other rules
These are the ones that neither SPEC.md nor README.md gives.

### Finding
- In an exact fit, missing spaces and accents do count, so `band2` is only part of a label. The space after `ch` may be left out. "ß" fits "SS", and an accent fits however it's encoded.
- The channels whose labels have the typed zeros go before the numbered channel from the lowest up, even if its own label has them too. If the block has no channel of that number, they aren't exact fits.
- Among the matches that aren't exact, a block that has to go below the channels with the typed number drops only to just below the last of them. The other channels are listed last, below every block.
- Among those matches, with leading zeros, as in `marine 04`, the channels that have the number but not those zeros are in the order that `marine 4` gives them, below any block that keeps its place. Blocks and all other channels have to match the zeros too.

### Editing
- Labels needn't be unique. They can't be blank or have control characters. Renaming a block doesn't rename its partner.
- `a` and `e` are refused if a frequency that the block or its partner gains would be in another block afterwards, even its own partner. So a block may touch another, and may take what its partner gives up in the same resize.
- In `a` and `e`, an answer that can't be read is refused at its Enter, and the edit as a whole at the last one. An answer that's left empty follows its suggestion, so correcting the lower edge in `a` can change the upper one that's suggested.
- In `a` and `c`, a sign never makes an edge or a raster relative. An offset with no sign is upward. An offset of 0 is refused, and isn't taken for none.
- After a resize, the chosen channel stays on its frequency, or else the nearest one left is chosen. If neither edge changes, there's nothing to undo.
- `e` asks about the labeled channels that it would cut off, in both blocks, only once nothing else stands in its way. Their comments go with them.
- If several labels stand in the way of `c`, the refusal names one, and the block's own come before its partner's.
- When `x` is refused, it doesn't ask first. After a deletion, the next remaining block in the list is chosen, or else the last.
- Redo doesn't ask again, after `e` or `x`.

### The file
- A file with no blocks, or with any mistake but an overlap, isn't opened. The program says why, and exits with 1.
- Pairs that lie on the very same frequencies are matched in the order of the file.
- The file is written with LF line endings. A blank line that's above all of the first block's comments is written, since it parts none of them from the block.
- When `w` asks about a file that has changed, a `y` is for that one write, so if it fails, `w` asks again. The editor's own failed write never counts as such a change.
- A write that the disk fails may still have replaced the file. After one that had changes to write, the plan counts as modified, even if they're undone, until a write succeeds.

### The terminal
- A signal or a closed terminal discards changes that aren't written, without asking.
- A small screen leaves out the lower ruler. The Channels column needs a screen that's 76 wide, and the Duplex column one that's 60 wide.

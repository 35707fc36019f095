# Notes

## Open questions
- **Where does a raster start?** SPEC.md doesn't say. Here it starts at the block's lower edge, since real channel edges often aren't multiples of the raster (GSM's are 890.1 MHz + n × 200 kHz). No edit takes a block off that grid, so a move has to be a whole number of channels.
- **What if only one of two blocks is paired, or their offsets differ?** The merged block could have no partner of its width, so the merge is refused, even though the two touch and share a raster.
- **Do partners have to share a raster?** SPEC.md only asks for the same width, so they needn't. A split or a move then has to suit both rasters, and a merge needs the two partners to share theirs.

## Rules that must always hold
1. A split gives two blocks whose edges are on the raster and whose widths add up to the original's, and the partner is split at the same offset.
2. Every paired block has its partner, exactly the duplex offset away and just as wide.
3. Two blocks merge only if they touch and share a raster, and the merged block covers exactly what they did.
4. Blocks in a saved plan never overlap.
5. An edit changes only the blocks that I picked and their partners, and one that's refused changes nothing.
6. I can undo every change, and get back exactly the plan that I had.
7. The file changes only when I write it, and then it holds the whole plan that I see, with its labels and comments.

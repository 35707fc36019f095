# Reviews

## 2027-01-07, at 363953b
One bug, in finding. I found no lost data, panic or bad file.

### Bug: a block's whole label and a channel's number go to another block
With this file, type `/Band 2 21` and Enter.

    block 450000000 451000000 25000 - Band 1
    block 452000000 453000000 25000 - Band 2

- **Right:** channel 21 of Band 2, 452.5–452.525 MHz. SPEC.md has the engineer type a label to jump to it, and README.md says to end with a number to find any channel, and to type the label's own number too. All of that was typed, exactly.
- **What it did:** it chose channel 21 of Band 1, 450.5–450.525 MHz, and listed Band 2's second. `/Band 2 2`, Enter, `s` and `w` split Band 1 in the file, and left Band 2 whole.
- I couldn't tell beforehand which would go wrong. With a Band 3 above those, `Band 3 1` and `Band 3 13` work, but `Band 3 3`, `Band 3 30` and `band 3 ch 3` go to Band 1.
- It happens with letters too. With the blocks "PCS A", "PCS B" and "PCS C", in that order, `pcs c 5` lists channel 5 of A first, and of C last. `PCS C 5` works.

Rule 9 in NOTES.md still holds to the letter, since the channel is listed, and above its block.

### For the owner to decide
Each of these follows README.md or NOTES.md, but could hurt. I saw them all.
1. **Should a block's exact label go to that block?** With "3GPP Band 28" (9 channels) and "3GPP Band 8" (175), `/3GPP Band 28` and Enter goes to channel 28 of Band 8. The 3 in "3GPP" counts as a second number, so the block loses its place.
2. **Should `x` say that comments will go?** It deletes all those between the entry above and the block. That includes a section's heading with a blank line below it, and a line such as `# channel 3 retired` that was meant for the block above. The question counts only labeled channels.
3. **Should a heading stay with its block when that block becomes the first?** Take block A, then `# Marine band` and a blank line, then block B. Move A above B, write, and open the file again. The heading now belongs to the top of the file: `x` on B leaves it there, over another block. Without reopening, `x` deletes it.
4. **Should `q` ask if the file has been replaced since `w`?** Edit, write, and put the old file back from outside. `q` quits at once, and the edits are then nowhere.
5. **Should `y` ask again if the file changes again while the question is open?** It overwrites the later change too.
6. **Should `c` ask before it trims a partner?** This is the open question in NOTES.md. `300k` on a 1 MHz pair took 100 kHz from both, and said so only afterwards.
7. **Should `w` warn of a hard link?** It says "Written.", and the file's other name keeps the old plan, as README.md's limits say.

### What I tried
All of it was on the built program, in a terminal.
- **Edits:** 150 runs of 120 random commands, on screens from 1 by 1 to 200 by 60. Each written plan had whole channels, matched partners and no overlap, and undoing everything gave back the original. In the half with no move, deletion or cut-off, every label stayed on its frequency. Also each dialog twice in one burst of keys, pasting, and a click or a resize during a question.
- **Finding:** 26 odd labels (other scripts, accents, `!`, `$`, 400 characters, ones that look like a line of the file), which were also written back unchanged, and labels that differ by one number or letter.
- **Files:** a symbolic link, one whose target was removed, a folder or other bytes in the file's place, a pipe, a file cut short, the same plan twice, CRLF with a byte order mark, and the highest frequency.
- **Size:** 100,000 blocks open in under a second, and a split takes about 50 ms. After 200 splits, one undo takes 0.4 s.
- **Not tried:** permissions as an ordinary user, a full disk, and another program's write in the instant after `w` checks the file.

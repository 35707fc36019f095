# Reviews

## 2027-01-07, at 363953b
One bug, in finding. I found no lost data, panic or bad file.

### Bug: a block's whole label and a channel's number go to another block
With this file, type `/Band 2 21` and Enter.

    block 450000000 451000000 25000 - Band 1
    block 452000000 453000000 25000 - Band 2

- **Right:** channel 21 of Band 2, 452.5–452.525 MHz. SPEC.md has the engineer type a label to jump to it, and README.md says to end with a number to find any channel, and to type the label's own number too. All of that was typed, exactly.
- **What it did:** it chose channel 21 of Band 1, 450.5–450.525 MHz, and listed Band 2's second. `/Band 2 2`, Enter, `s` and `w` split Band 1 in the file, and left Band 2 whole.
- I couldn't tell beforehand which would go wrong. With a Band 3 above those, `Band 3 1` and `Band 3 13` work, but `Band 3 3`, `Band 3 30` and `band 3 ch 3` go to Band 1.
- It happens with letters too. With the blocks "PCS A", "PCS B" and "PCS C", in that order, `pcs c 5` lists channel 5 of A first, and of C last. `PCS C 5` works.

Rule 9 in NOTES.md still holds to the letter, since the channel is listed, and above its block.

### For the owner to decide
Each of these follows README.md or NOTES.md, but could hurt. I saw them all.
1. **Should a block's exact label go to that block?** With "3GPP Band 28" (9 channels) and "3GPP Band 8" (175), `/3GPP Band 28` and Enter goes to channel 28 of Band 8. The 3 in "3GPP" counts as a second number, so the block loses its place.
2. **Should `x` say that comments will go?** It deletes all those between the entry above and the block. That includes a section's heading with a blank line below it, and a line such as `# channel 3 retired` that was meant for the block above. The question counts only labeled channels.
3. **Should a heading stay with its block when that block becomes the first?** Take block A, then `# Marine band` and a blank line, then block B. Move A above B, write, and open the file again. The heading now belongs to the top of the file: `x` on B leaves it there, over another block. Without reopening, `x` deletes it.
4. **Should `q` ask if the file has been replaced since `w`?** Edit, write, and put the old file back from outside. `q` quits at once, and the edits are then nowhere.
5. **Should `y` ask again if the file changes again while the question is open?** It overwrites the later change too.
6. **Should `c` ask before it trims a partner?** This is the open question in NOTES.md. `300k` on a 1 MHz pair took 100 kHz from both, and said so only afterwards.
7. **Should `w` warn of a hard link?** It says "Written.", and the file's other name keeps the old plan, as README.md's limits say.

### What I tried
All of it was on the built program, in a terminal.
- **Edits:** 150 runs of 120 random commands, on screens from 1 by 1 to 200 by 60. Each written plan had whole channels, matched partners and no overlap, and undoing everything gave back the original. In the half with no move, deletion or cut-off, every label stayed on its frequency. Also each dialog twice in one burst of keys, pasting, and a click or a resize during a question.
- **Finding:** 26 odd labels (other scripts, accents, `!`, `$`, 400 characters, ones that look like a line of the file), which were also written back unchanged, and labels that differ by one number or letter.
- **Files:** a symbolic link, one whose target was removed, a folder or other bytes in the file's place, a pipe, a file cut short, the same plan twice, CRLF with a byte order mark, and the highest frequency.
- **Size:** 100,000 blocks open in under a second, and a split takes about 50 ms. After 200 splits, one undo takes 0.4 s.
- **Not tried:** permissions as an ordinary user, a full disk, and another program's write in the instant after `w` checks the file.

## 2027-01-07, second review, at eadb105
Two more bugs in finding, and a small one in comments. I found no panic, bad file or wrong edit. The code hasn't changed since the review above, so its bug and its questions still stand.

### Bug: a channel's exact label goes to another channel
With this file, type `/Tac 3` and Enter.

    block 450000000 451000000 25000 - Public safety
      channel 3 Tac 1
      channel 4 Tac 2
      channel 5 Tac 3

- **Right:** channel 5, "Tac 3", at 450.1 MHz. SPEC.md has the engineer type a channel's label to jump to it, and only that channel has this label.
- **What it did:** it chose channel 3, "Tac 1", at 450.05 MHz, and listed "Tac 3" second. `s` and `w` then split the block at 450.05 MHz in the file. `Public safety Tac 3` does the same, though `Tac 1`, `Tac 2` and `tac3` work.
- The editor's own edits lead to it. With channels 1 to 8 labeled "Tac 1" to "Tac 8", `/Tac 5` works. After `e` with `-50k` for the lower edge, it goes to "Tac 3".

README.md puts both channels above the other matches, and doesn't say which comes first. So its rule still holds to the letter.

### Bug: a block's exact label goes to one with the same words in another order
With this file, type `/PMR base to mobile` and Enter.

    block 450000000 451000000 25000 +10000000 PMR mobile to base
    block 460000000 461000000 25000 -10000000 PMR base to mobile

- **Right:** the block at 460 MHz, whose whole label was typed exactly.
- **What it did:** it chose the block at 450 MHz, and listed the right one second. `c` with `12.5k`, and `w`, then changed the raster of the wrong half of the pair in the file.
- Likewise `shore to ship` goes to "Ship to shore", if that's below "Shore to ship" in frequency. Unlike the other bugs in finding, this needs no number.

### Small bug: after a merge, the first block's comment reads back as the top of the file
With this file, press `m`, `w` and `q`. Open it again, and press `x`, `y` and `w`.

    # Licence 17
    block 450000000 451000000 25000 - A

    # Licence 18
    block 451000000 452000000 25000 - B
    block 460000000 461000000 25000 - C

- **Right:** both comments go with the merged block, as they do if the file isn't opened again. README.md says that what's written reads back the same, except for a block that "has become the first". A was first all along, and its comment was directly above it.
- **What it did:** it left `# Licence 17` at the top, over C. This is close to question 3 above, but needs no heading and no move.

### For the owner to decide
These go on from the seven above. I saw both.

8. **Should Ctrl-C discard the changes at `q`'s question?** Edit, press `q`, and press Ctrl-C once to back out. It exits with 130, and the edits are gone. The question offers only `w`, `d` and Escape, and NOTES.md says that it takes a second Ctrl-C.
9. **Should there be a way to write to another file?** Open `p.plan` from its own folder, and edit. From outside, remove the folder and put it back with the same file. `w` and `y` then fail with "no such file or folder", though the file is there, and the edits can't be saved anywhere. It works if it was started outside the folder.

### What I tried
All of it was on the built program, in a terminal.
- **The screen:** 120 random plans, scrolled and zoomed, against a separate model. The counts of gaps and overlaps, every column of the upper ruler and every row of the list were right. I only looked at the lower ruler. Also plans from kilohertz to gigahertz at 40 to 80 columns, refusals at 11 to 20 rows (at 12, the dialog of `a` hides the reason), and the wheel during each edit's question.
- **Finding:** 144 queries made of whole block and channel labels, in seven plans with names such as "Band 11 uplink", "n78", "Fixed/Mobile" and "Mobile (part 12)". Also choosing a match with the mouse, and labels in four scripts.
- **Files:** a write that fails for a limit on file size (the file stayed whole, and the plan modified), two editors that write at once (one asks), a change during Ctrl-Z, a folder that's swapped or removed, a link that's pointed elsewhere, a locked file, another owner's file, odd and 255-byte names, and redirected input or output.
- **Size:** a block with 100,000 labeled channels opens, is searched, changes raster and is written in under 0.2 s each. On 2,280 labeled channels, undoing all of 1,000 moves takes 14 s, and all of 500 splits 9 s.
- **Not tried:** permissions as an ordinary user, and a disk that's really full.

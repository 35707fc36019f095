# Band plan editor

This is a full-screen terminal editor for radio spectrum planners who keep a band plan in a text file.

A plan is a list of *blocks*. Each block is a range of frequencies that's divided into equal *channels*, counted from its lower edge, and the width of one channel is its *raster*. Many blocks have a duplex *partner*, which is just as wide and lies a fixed *offset* away.

You type a few letters to jump to a block or a channel, and then split, merge or otherwise edit the block there. The editor keeps partners in step, highlights gaps and overlaps on a ruler, and lets you undo every change.

## Try it
Build the program, and open a copy of the example, so that example.plan stays as it is:

    stet build
    cp example.plan tmp/try.plan
    tmp/main tmp/try.plan

1. Type `/carrier` and Enter. That finds the channel "Test carrier" at 902.3 MHz, in the block "P-GSM uplink".
2. Press `s` to split the block there. Its partner, "P-GSM downlink", is split too.
3. Type `/e-gsm uplink` and Enter, to go to the block just below.
4. Press `m` to merge that with the lower half of "P-GSM uplink". Their partners merge too.
5. Press `w` to write the file, and `q` to quit.

tmp/try.plan now ends with these lines:

    block  880100000  902300000  200000  +45000000  E-GSM uplink
    block  902300000  914900000  200000  +45000000  P-GSM uplink (part 2)
      channel  1  Test carrier
    block  921100000  924900000  200000  -45000000  GSM-R downlink
    block  925100000  947300000  200000  -45000000  E-GSM downlink
    block  947300000  959900000  200000  -45000000  P-GSM downlink (part 2)

## Keys
| Key | What it does |
|-|-|
| ↑ ↓ | Choose a block. Page Up, Page Down, Home and End work too |
| ← → | Choose a channel, ten at a time with Shift |
| `/` | Find a block or a labeled channel. End with a number to find any channel, as in `pgsm down 57` |
| `p`, `o` | Go to the duplex partner, or to the next overlap |
| `s` | Split the block and its partner at ▲, the lower edge of the chosen channel |
| `m` | Merge the block with the next one up in frequency, and their partners too |
| `r` | Rename the block |
| `v` | Move the block and its partner by a distance, such as `+200 kHz` or `-1.4M` |
| `<`, `>` | Move them by one channel |
| `a` | Add a block, or a pair, in free spectrum |
| `e` | Resize the block and its partner |
| `c` | Change the block's raster. Its partner keeps its own |
| `x` | Delete the block and its partner, with their channels and comments. It asks first |
| `u`, `U` | Undo, redo |
| `+`, `-` | Zoom the lower ruler. The upper one shows the whole plan |
| `w`, `q`, `?` | Write the file, quit, help |

On the rulers, `█` is a block, `·` a gap and `X` an overlap. `─` marks the chosen block, and `═` its partner.

## Finding
Press `/` and type, choose a match with ↑ and ↓, and press Enter to go there. What fits exactly is listed first, in this order:
1. A block whose whole label is what you typed.
2. A channel whose whole label is what you typed, alone or after its block's whole label, as in `Tac 3` or `Public safety Tac 3`.
3. The channel whose number you typed after its block's whole label, as in `Band 2 21` or `Band 2 ch 21`. If you typed leading zeros, that block's channels whose labels have the number just as typed come just before it.

Capitals and extra spaces don't count in an exact fit. Within one kind, those with just your capitals come first, and then the lowest in frequency. The other matches follow, and nothing is listed twice.

### Part of a label
Part of a label can't settle what you meant, so look at the list before you press Enter. Its letters have to be in the label, but its words may be in any order. Once you type a capital, capitals have to match: `marine` and `Marine` find "Marine VHF", and `MARINE` doesn't.

A number at the end of what's typed means a channel. So the channels that have that number, as their own or in their label, are listed above the blocks and the other channels that match in part.

There's one exception: if it's the only number typed, a block keeps its place when a number in its label begins with those digits. So `gsm 18` goes to the block "GSM 1800 uplink", and `gsm up 9` to the block "GSM 900 uplink". To reach channel 9 of "GSM 900 uplink", type the 900 too: `gsm 900 up 9`.

The number may have leading zeros, so `rfid 04` finds channel 4. A channel whose label has the number just as it was typed, such as "Ch 04", comes before one that only has it without the zeros.

## Splitting
`s` cuts the chosen block at the lower edge of the chosen channel, and cuts its partner at the same distance from its own lower edge. The cut has to fall between two channels in both. So you can't split at the first channel, or inside a channel of a partner that has another raster.

The lower half keeps the block's label and comments. The upper half's channels are numbered from 1 again, and each channel's label stays on its frequency.

The upper half gets the whole label and then " (part 2)", or the first number from 2 up that gives a label no block has. If the label already ends with " (part N)", where N is any digits, that ending is replaced. The partner's upper half is named in the same way from its own label. Both are checked against the labels from before the split, so partners that share a label give their upper halves the same one.

## Merging
`m` joins the chosen block with the next one up in frequency, and joins their partners too. The two have to touch and share a raster. They also need the same duplex offset, or none, and their partners have to share a raster. If several overlapping blocks begin at the chosen one's upper edge, `m` takes the narrowest that can merge with it.

The merged block has the lower one's label, and the comments of both. Channels are renumbered, and their labels stay on their frequencies.

## Moving
`v` asks for a distance, and moves the block and its partner by that much, with their labels and comments. Type an amount such as `+200 kHz` or `-1.4M`. One with no unit is in hertz. `<` and `>` move them by one of the chosen block's channels.

The distance has to be a whole number of channels in both blocks, and both have to stay in the spectrum. That runs from 0 Hz to 9,223,372,036,854,775,807 Hz, which is the most that a file can hold. A block may land on another, so that two can pass each other.

## Adding, resizing and deleting
`a` asks for the lower edge, the upper edge, the raster, the duplex offset and the label, and then for the partner's label if there's an offset. End each with Enter, and type amounts as for `v`. Enter alone takes the suggestion that's shown: the first gap from the chosen block's upper edge up, on its raster, with no partner. The new block has to be a whole number of channels wide, and clear of its own partner.

`e` asks for the lower edge and then the upper one. Enter alone keeps an edge, `451.5M` puts it there, and `-100k` or `+100k` shifts it. The partner's edges shift by the same distances, which have to be whole channels in both, and each block has to keep at least one of its channels. Channels are renumbered, and their labels stay on their frequencies. If labeled channels would be cut off, it says how many, and `y` drops them.

Both take only free spectrum, and a refusal names a block that's in the way. An overlap that's already there doesn't stop you trimming a block, growing it on a free side, or deleting it. After a refusal the answers are still there: go to one with ↑ and ↓, correct it (Ctrl-U clears it), and press Enter through the rest. Escape cancels the whole command.

`x` names the block and its partner, says how many labeled channels they have, and deletes both at `y`. It's refused if no block would be left. The comments above the blocks and their channels go with them. A comment directly above the first block belongs to that block, even on the file's first line, so `x` deletes it too. A blank line below a heading keeps it at the top of the file.

## Changing a raster
`c` shows the block's raster and asks for a new one. Type an amount as for `v`, and Enter. Enter alone, or the present raster, changes nothing and leaves nothing to undo.

The lower edge stays, and the block gets as many whole channels as fit. What's left over at the top is given up, and the message says how much. Channels are renumbered, and each labeled one keeps its lower edge, its label and its comments. The new channel that holds the chosen one's lower edge is then chosen, or else the last.

A partner keeps its own raster. It has to stay just as wide, so it gives up what's left over too, without asking.

It's refused if the raster isn't above 0 Hz or is wider than the block, if no new channel would begin where a labeled one does, or if the partner would have to give up a labeled channel or part of a channel. Correct the amount, or cancel with Escape.

## Writing and quitting
`w` writes the plan back to its file, with the blocks sorted by frequency and the columns lined up. If something else has changed or removed the file, it asks first. You can still undo after a write, back to the plan that was opened.

A plan may have overlaps when it's opened and while it's edited, so that you can mend them, but it isn't written until they're gone. `o` goes to the next one.

With changes that aren't written, `q` asks before it quits. A first Ctrl-C leads to the same question, even if that's already open, and it then says that another Ctrl-C discards the changes. Only while it says so does Ctrl-C do that, and exit with 130. After Escape, the next Ctrl-C is a first one again.

## The file

    # A line that begins with # is a comment.
    block  876100000  879900000  200000  +45000000  GSM-R uplink
      channel  19  Shunting
    block  921100000  924900000  200000  -45000000  GSM-R downlink
    block  862000000  863000000  25000   -          Wideband data

- A `block` line has the lower edge, the upper edge, the raster and the duplex offset, all in whole hertz, and then the label. The width has to be a whole number of channels.
- The offset has a sign, or is `-` for a block with no partner. The partner is the block of the same width that lies that far away and has the opposite offset.
- A `channel` line labels a channel of the block above it. Channels are numbered from 1, at the block's lower edge.
- A comment belongs to the block or channel below it, except that those which a blank line parts from the first block are the top of the file. So a write leaves out any blank line that would part the first block from its own comments.

## Limits
- A write replaces the file, so it breaks a hard link: the file's other names keep the old plan.
- When `w` asks about a file that has changed, `y` overwrites whatever the file holds by then, even if it has changed again.
- There's no way to write to another file.
- A file that was removed, and is written again with `y`, can be read only by its writer.
- The list of blocks needs a screen of at least 11 rows.

## What's proved
`stet prove` shows that these rules hold for every plan. The proofs start from the plan as it was read, the chosen block and channel, and the amounts and labels that a command is given. They're about commands that finish. One that panics is dropped, and the screen says so.

- **Partners stay in step.** In every plan, a paired block has its partner, exactly the duplex offset away and just as wide.
- **Splits and merges add up.** A split falls at the chosen channel, and gives two blocks on the raster whose widths add up to the original's. The partner is split at the same offset. A merged block covers exactly what the two did, and so does its partner.
- **An edit does just what was asked.** A split, merge, move, addition, resize, new raster or deletion is made exactly when its section above allows it, and gives the edges and rasters that it describes. An edit changes no block that's already there but the chosen one, any that's merged in, and their partners. The comments at the top and the bottom of the file stay, and an edit that's refused changes nothing.
- **Labels and comments are kept.** Those of a channel stay on its frequency, or go along with a move. Only a deletion or a resize drops them, and only at `y`, though redo doesn't ask again. A split drops nothing from a block's label but a " (part N)" at its end.
- **Taking spectrum never makes an overlap.** After an addition, a resize, a deletion or a new raster, two blocks overlap only where they did before.
- **Every edit can be undone.** Undo gives back exactly the plan from before it, all the way to the one that was opened, and redo gives back exactly the one from after it.
- **What's written is the whole plan.** It has every block, labeled channel and comment, and no two blocks in it overlap. None of the first block's comments is written as part of the top of the file. The proof uses the definition of the format in src/plan_text.stet, and not the program's own reader.
- **The file is written only when you ask.** That's at `w`, or at `y` when the editor asks whether to overwrite it. `w` replaces only text that the editor opened, wrote or tried to write. It checks just before it writes, so another program's change in that instant can still be lost.
- **`q` doesn't drop your edits.** Unless the plan is the one that was last written, or else opened, `q` quits only after a write, or at `d` for discard. It doesn't check whether something else has changed the file since.

Three things are checked each time as the program runs, and not proved: that the chosen block and channel exist, that a resized block is still a whole number of channels, and that the label which a split makes up is a valid one.

## What's only tested
`stet test --scripts` runs the tests. Besides fixed cases, they make random edits, undos and writes on random plans, and compare the results with a plain model.

- **Reading the file is only tested.** The tests check that the plan which is opened is all that the file says, and that what's written reads back with the same blocks, channels and comments.
- **Finding is only tested.** The tests check the order of the matches, and that Enter goes to an exact fit if there is one.
- **The keys and dialogs are only tested.** The tests check that each key does its job with what was typed, what's chosen afterwards, and what each question, suggestion and refusal says. They also check that `y` deletes and `d` quits only in answer to their questions, and that a single Ctrl-C never discards changes.
- **Some details of the edits are only tested.** These are the block that `m` takes if several suit, the " (part N)" that a split adds, and that `e` asks only when a label would be cut off.
- **The screen is only tested.** The tests check the rulers with their gaps and overlaps, the highlighted block and the word "modified", and that the questions and the help fit 80 by 24.
- **Trouble with the disk is only tested.** The tests check that the file is whole after a crash or a full disk, that a failed write leaves nothing wrongly marked as saved, and that `w` asks only when someone else has changed the file.

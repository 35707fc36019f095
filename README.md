# Band plan editor

This is a full-screen terminal editor for radio spectrum planners who keep a band plan in a text file.

A plan is a list of *blocks*. Each block is a range of frequencies that's divided into equal *channels*, counted from its lower edge, and the width of one channel is its *raster*. Many blocks have a duplex *partner*, which is just as wide and lies a fixed *offset* away.

You type a few letters to jump to a block or a channel, and then split, merge or otherwise edit the block there. The editor keeps partners in step, highlights gaps and overlaps on a ruler, and lets you undo every change.

## Try it
Build the program, and open a copy of the example, so that example.plan stays as it is:

    stet build
    cp example.plan tmp/try.plan
    tmp/main tmp/try.plan

1. Type `/carrier` and Enter. That finds the channel "Test carrier" at 902.3 MHz, in the block "P-GSM uplink".
2. Press `s` to split the block there. Its partner, "P-GSM downlink", is split too.
3. Type `/e-gsm uplink` and Enter, to go to the block just below.
4. Press `m` to merge that with the lower half of "P-GSM uplink". Their partners merge too.
5. Press `w` to write the file, and `q` to quit.

tmp/try.plan now ends with these lines:

    block  880100000  902300000  200000  +45000000  E-GSM uplink
    block  902300000  914900000  200000  +45000000  P-GSM uplink (part 2)
      channel  1  Test carrier
    block  921100000  924900000  200000  -45000000  GSM-R downlink
    block  925100000  947300000  200000  -45000000  E-GSM downlink
    block  947300000  959900000  200000  -45000000  P-GSM downlink (part 2)

## Keys
| Key | What it does |
|-|-|
| ↑ ↓ | Choose a block. Page Up, Page Down, Home and End work too |
| ← → | Choose a channel, ten at a time with Shift |
| `/` | Find a block or a labeled channel. End with a number to find any channel, as in `pgsm down 57` |
| `p`, `o` | Go to the duplex partner, or to the next overlap |
| `s` | Split the block and its partner at ▲, the lower edge of the chosen channel |
| `m` | Merge the block with the next one up in frequency, and their partners too |
| `r` | Rename the block |
| `v` | Move the block and its partner by a distance, such as `+200 kHz` or `-1.4M` |
| `<`, `>` | Move them by one channel |
| `a` | Add a block, or a pair, in free spectrum |
| `e` | Resize the block and its partner |
| `c` | Change the block's raster. Its partner keeps its own |
| `x` | Delete the block and its partner, with their channels and comments. It asks first |
| `u`, `U` | Undo, redo |
| `+`, `-` | Zoom the lower ruler. The upper one shows the whole plan |
| `w`, `q`, `?` | Write the file, quit, help |

On the rulers, `█` is a block, `·` a gap and `X` an overlap. `─` marks the chosen block, and `═` its partner.

## Finding
Press `/` and type, choose a match with ↑ and ↓, and press Enter to go there. What fits exactly is listed first, in this order:
1. A block whose whole label is what you typed.
2. A channel whose whole label is what you typed, alone or after its block's whole label, as in `Tac 3` or `Public safety Tac 3`.
3. The channel whose number you typed after its block's whole label, as in `Band 2 21` or `Band 2 ch 21`. If you typed leading zeros, that block's channels whose labels have the number just as typed come just before it.

Capitals and extra spaces don't count in an exact fit. Within one kind, those with just your capitals come first, and then the lowest in frequency. The other matches follow, and nothing is listed twice.

### Part of a label
Part of a label can't settle what you meant, so look at the list before you press Enter. Its letters have to be in the label, but its words may be in any order. Once you type a capital, capitals have to match: `marine` and `Marine` find "Marine VHF", and `MARINE` doesn't.

A number at the end of what's typed means a channel. So the channels that have that number, as their own or in their label, are listed above the blocks and the other channels that match in part.

There's one exception: if it's the only number typed, a block keeps its place when a number in its label begins with those digits. So `gsm 18` goes to the block "GSM 1800 uplink", and `gsm up 9` to the block "GSM 900 uplink". To reach channel 9 of "GSM 900 uplink", type the 900 too: `gsm 900 up 9`.

The number may have leading zeros, so `rfid 04` finds channel 4. A channel whose label has the number just as it was typed, such as "Ch 04", comes before one that only has it without the zeros.

## Splitting
`s` cuts the chosen block at the lower edge of the chosen channel, and cuts its partner at the same distance from its own lower edge. The cut has to fall between two channels in both. So you can't split at the first channel, or inside a channel of a partner that has another raster.

The lower half keeps the block's label and comments. The upper half's channels are numbered from 1 again, and each channel's label stays on its frequency.

The upper half gets the whole label and then " (part 2)", or the first number from 2 up that gives a label no block has. If the label already ends with " (part N)", where N is any digits, that ending is replaced. The partner's upper half is named in the same way from its own label. Both are checked against the labels from before the split, so partners that share a label give their upper halves the same one.

## Merging
`m` joins the chosen block with the next one up in frequency, and joins their partners too. The two have to touch and share a raster. They also need the same duplex offset, or none, and their partners have to share a raster. If several overlapping blocks begin at the chosen one's upper edge, `m` takes the narrowest that can merge with it.

The merged block has the lower one's label, and the comments of both. Channels are renumbered, and their labels stay on their frequencies.

## Moving
`v` asks for a distance, and moves the block and its partner by that much, with their labels and comments. Type an amount such as `+200 kHz` or `-1.4M`. One with no unit is in hertz. `<` and `>` move them by one of the chosen block's channels.

The distance has to be a whole number of channels in both blocks, and both have to stay in the spectrum. That runs from 0 Hz to 9,223,372,036,854,775,807 Hz, which is the most that a file can hold. A block may land on another, so that two can pass each other.

## Adding, resizing and deleting
`a` asks for the lower edge, the upper edge, the raster, the duplex offset and the label, and then for the partner's label if there's an offset. End each with Enter, and type amounts as for `v`. Enter alone takes the suggestion that's shown: the first gap from the chosen block's upper edge up, on its raster, with no partner. The new block has to be a whole number of channels wide, and clear of its own partner.

`e` asks for the lower edge and then the upper one. Enter alone keeps an edge, `451.5M` puts it there, and `-100k` or `+100k` shifts it. The partner's edges shift by the same distances, which have to be whole channels in both, and each block has to keep at least one of its channels. Channels are renumbered, and their labels stay on their frequencies. If labeled channels would be cut off, it says how many, and `y` drops them.

Both take only free spectrum, and a refusal names a block that's in the way. An overlap that's already there doesn't stop you trimming a block, growing it on a free side, or deleting it. After a refusal the answers are still there: go to one with ↑ and ↓, correct it (Ctrl-U clears it), and press Enter through the rest. Escape cancels the whole command.

`x` names the block and its partner, says how many labeled channels they have, and deletes both at `y`. It's refused if no block would be left. The comments above the blocks and their channels go with them. A comment directly above the first block belongs to that block, even on the file's first line, so `x` deletes it too. A blank line below a heading keeps it at the top of the file.

## Changing a raster
`c` shows the block's raster and asks for a new one. Type an amount as for `v`, and Enter. Enter alone, or the present raster, changes nothing and leaves nothing to undo.

The lower edge stays, and the block gets as many whole channels as fit. What's left over at the top is given up, and the message says how much. Channels are renumbered, and each labeled one keeps its lower edge, its label and its comments. The new channel that holds the chosen one's lower edge is then chosen, or else the last.

A partner keeps its own raster. It has to stay just as wide, so it gives up what's left over too, without asking.

It's refused if the raster isn't above 0 Hz or is wider than the block, if no new channel would begin where a labeled one does, or if the partner would have to give up a labeled channel or part of a channel. Correct the amount, or cancel with Escape.

## Writing and quitting
`w` writes the plan back to its file, with the blocks sorted by frequency and the columns lined up. If something else has changed or removed the file, it asks first. You can still undo after a write, back to the plan that was opened.

A plan may have overlaps when it's opened and while it's edited, so that you can mend them, but it isn't written until they're gone. `o` goes to the next one.

With changes that aren't written, `q` asks before it quits. A first Ctrl-C leads to the same question, even if that's already open, and it then says that another Ctrl-C discards the changes. Only while it says so does Ctrl-C do that, and exit with 130. After Escape, the next Ctrl-C is a first one again.

## The file

    # A line that begins with # is a comment.
    block  876100000  879900000  200000  +45000000  GSM-R uplink
      channel  19  Shunting
    block  921100000  924900000  200000  -45000000  GSM-R downlink
    block  862000000  863000000  25000   -          Wideband data

- A `block` line has the lower edge, the upper edge, the raster and the duplex offset, all in whole hertz, and then the label. The width has to be a whole number of channels.
- The offset has a sign, or is `-` for a block with no partner. The partner is the block of the same width that lies that far away and has the opposite offset.
- A `channel` line labels a channel of the block above it. Channels are numbered from 1, at the block's lower edge.
- A comment belongs to the block or channel below it, except that those which a blank line parts from the first block are the top of the file. So a write leaves out any blank line that would part the first block from its own comments.

## Limits
- A write replaces the file, so it breaks a hard link: the file's other names keep the old plan.
- When `w` asks about a file that has changed, `y` overwrites whatever the file holds by then, even if it has changed again.
- There's no way to write to another file.
- A file that was removed, and is written again with `y`, can be read only by its writer.
- The list of blocks needs a screen of at least 11 rows.

## What's proved
These are about commands that finish. One that panics is dropped, and the screen says so. They start from the plan as it was read, the chosen block and channel, and the amounts that a command is given. Getting those right from the file and the keys is only tested.

**Edits**
- A split gives two blocks whose edges are on the raster and whose widths add up to the original's, and splits the partner at the same offset. It's accepted exactly when it falls between two channels in both.
- In every plan, even one that's just been read, a paired block has its partner, exactly the duplex offset away and just as wide.
- A merge is accepted exactly when the blocks touch and share a raster and a duplex offset, and their partners share a raster. The merged block covers exactly their union, and so does its partner.
- A move shifts a block and its partner by just the distance asked for, and never off their rasters. Their labels and comments go with them.
- A split or a merge leaves each channel's label and comments on its frequency. The lower half keeps the block's label and comments, and a merged block has the lower one's label and the comments of both.
- After a split, the label of each upper half begins with the whole label of its block, less at most a " (part N)" at the end.
- Adding, resizing, deleting or changing a raster never makes an overlap, or widens one: wherever two blocks overlap afterwards, the same two did before.
- A new block is accepted exactly when it's a whole number of channels, and it and any partner lie in free spectrum, clear of each other. They get just the edges, raster, offset and labels that were asked for.
- A resize is accepted exactly when, in the block and in its partner, the edges shift by whole channels and stay in the spectrum, a channel is kept, and nothing that's gained is in another block afterwards. Both then shift by just those distances.
- A resize leaves the label and comments of each channel that's left on its frequency. It drops a label only at `y`, while the editor asks about that resize.
- Changing a raster never drops a channel's label or comments, or moves them to another frequency, in the block or in its partner.
- A new raster is accepted exactly when it's no wider than the block, a new channel would begin wherever a labeled one does, and any partner can give up what's left over as whole channels with no labels.
- With a new raster, the block keeps its lower edge and gets as many channels as fit. The partner keeps its own raster, and gives up as much at the top as the block does. The present raster leaves nothing to undo.
- A deletion is made only at `y`. It takes the block and its partner, and is accepted exactly when another block would be left.
- `m` is refused only if the chosen block can merge with no block above it.
- Every edit but adding acts on the chosen block, and a split falls at the chosen channel. No other block changes, except the one that's merged in, and the partners of those two. Adding changes no block that's already there.
- No edit changes the comments after the file's last entry, or those at its top that have a blank line below them. Any other comment belongs to the block or channel below it, and is deleted with that.
- An edit that's refused leaves the plan as it was, and so does choosing a block or a channel.

**Undo**
- Each edit is one step. Undo gives back exactly the plan from before it, all the way to the one that was opened, and redo gives back exactly the plan from after it. Redo doesn't ask again, even for a deletion or a resize that drops labels.

**Writing**
- The file is written only at `w`, or at `y` while the editor asks whether to overwrite it, and what's written is the plan that's being edited.
- `w` replaces the file only if it holds the text that was opened, or one that the editor has written or tried to. That's checked just before the write, so a change that another program makes in that instant can still be lost.
- The text that's written has every block, labeled channel and comment of that plan, and nothing else. It has every blank line too, but for those that would part the first block from its comments, so none of those comments is written as part of the top of the file. No two blocks in that text overlap. What a text means is defined in src/plan_text.stet, and not by the program's own reader.
- A plan counts as unmodified only if it's the one that was last written, or else opened. With a modified plan, `q` quits only after a write, or at `d` for discard. It doesn't check whether something else has changed the file since.

## What's only tested
- Reading: that the plan which is opened is all that the file says, and so that what's written reads back with the same blocks and channels, and each comment belonging to what it did.
- That the file is whole after a crash or a full disk, that `w` asks when someone else has changed the file and not otherwise, and that a failed write leaves nothing wrongly marked as saved.
- That each key does its job, with the labels and amounts that were typed, and that the chosen block is the highlighted one. What's chosen after a command, that a single Ctrl-C never discards changes, and that `d` quits only from the question.
- The suggestions in `a`, correcting an answer, and the reason and the block or channel that a refusal gives.
- Reading the answer to `c`, the amount that it says was given up, and that its question and the help fit 80 by 24.
- That `e` asks only when a label would be cut off, that a `y` deletes only in answer to `x`, the names and counts in those questions, and that they fit 80 by 24.
- Which block `m` takes if several suit, the " (part N)" that a split adds to a label, and that the screen shows "modified", until undo or redo reaches the saved plan.
- Finding and the order of its matches, including that Enter goes to an exact fit if there is one.
- The rulers, and the gaps and overlaps that they show.

Random edits, undos and writes on random plans are compared with a plain model, src/model.tests, both through the editor and through its keys.

## What's checked as it runs
- That the chosen block and channel exist, that a resized block is still a whole number of channels, and that the label which a split makes up is a valid one.

# Band plan editor

A full-screen terminal editor for a radio band plan that's kept in a text file. Type a few letters to jump to a block or a channel, and then split, merge, rename or move it. Duplex partners follow, a ruler highlights gaps and overlaps, and every change can be undone.

    stet build
    tmp/main example.plan

To try it, type `/shunt` and Enter to go to the Shunting channel, `s` to split the GSM-R pair there, `u` to undo that, and `q` to quit.

| Key | What it does |
|-|-|
| ↑ ↓ | Choose a block. Page Up, Page Down, Home and End work too |
| ← → | Choose a channel, ten at a time with Shift |
| `/` | Find a block or a labeled channel. End with a number to find any channel, as in `pgsm down 57` |
| `p`, `o` | Go to the duplex partner, or to the next overlap |
| `s` | Split the block and its partner at ▲, the lower edge of the chosen channel |
| `m` | Merge the block with the next one up in frequency, and their partners too |
| `r` | Rename the block |
| `v` | Move the block and its partner by a distance, such as `+200 kHz` or `-1.4M` |
| `<`, `>` | Move them by one channel |
| `u`, `U` | Undo, redo |
| `+`, `-` | Zoom the lower ruler. The upper one shows the whole plan |
| `w`, `q`, `?` | Write the file, quit, help |

On the rulers, `█` is a block, `·` a gap and `X` an overlap. `─` marks the chosen block, and `═` its partner.

## The file

    # A line that begins with # is a comment.
    block  876100000  879900000  200000  +45000000  GSM-R uplink
      channel  19  Shunting
    block  921100000  924900000  200000  -45000000  GSM-R downlink
    block  862000000  863000000  25000   -          Wideband data

- A `block` line has the lower edge, the upper edge, the raster and the duplex offset, all in whole hertz, and then the label. The width has to be a whole number of channels.
- The offset has a sign, or is `-` for a block with no partner. The partner is the block of the same width that lies that far away and has the opposite offset.
- A `channel` line labels a channel of the block above it. Channels are numbered from 1, at the block's lower edge.

## What's proved
- A split gives two blocks whose edges are on the raster and whose widths add up to the original's, and splits the partner at the same offset. It's accepted exactly when it falls between two channels in both.
- In every plan, a paired block has its partner, exactly the duplex offset away and just as wide.
- A merge is accepted exactly when the blocks touch and share a raster and a duplex offset, and their partners share a raster. The merged block covers exactly their union, and so does its partner.
- A move shifts a block and its partner by just the distance asked for, and never off their rasters.
- A split, merge, move or rename changes no other block, and one that's refused changes nothing.
- The program writes a file only when no two blocks of the plan overlap.

## What's only tested
- That the text which is written says what the plan does, and reading it back. That the file is whole after a crash or a full disk.
- Undo and redo, and that labels and comments survive a split or a merge. Random edits are compared with a plain model.
- That a key acts on the block and the channel that the screen shows. Finding, the rulers, and the gaps and overlaps that they show.

That two blocks which are read from the file as a pair really match is checked as it runs.

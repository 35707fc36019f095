// The list, the rulers and the help, and the keys that choose a block or a channel.
import system { FakeDisk }
import ./plans { sample, three_pagings }
import ./screen {
  down, end, escape, home, left, open, page_down, page_up, right, shift_left, shift_right, up,
}

with Fs, Disk, FileInfo, FileControl = FakeDisk.new()

test "the blocks are listed from the lowest frequency up" {
  var screen = open(sample)
  expect screen.shows("PMR446 446 446.2 16 × 12.5 kHz")
  expect screen.highlighted.contains("Ship")
  screen.press(down)
  expect screen.highlighted.contains("Coast")
}

test "the list shows gaps and overlaps, and o goes to the next overlap" {
  var screen = open(sample)
  screen.press("o")
  expect screen.shows("+4.6 MHz 4.5 MHz") and screen.shows("No blocks overlap.")
  screen.press("v+285.45M\ro")
  expect screen.shows("12.5 kHz OVERLAP") and screen.shows("-4.6 MHz OVERLAP")
  expect screen.highlighted.contains("PMR446") and screen.shows("Overlaps Coast")
}

test "a small screen still lists the blocks by their labels" {
  var screen = open(sample)
  screen.session.resize((50, 14))
  screen.press(down)
  expect screen.shows("Coast 160.6 160.7 285.3 MHz") and screen.highlighted.contains("Coast")
}

test "a narrow screen leaves out the Channels column first, and then Duplex" {
  (columns, has_channels, has_duplex) =
    each((76, true, true), (75, false, true), (60, false, true), (59, false, false))
  var screen = open(three_pagings)
  screen.session.resize((columns, 24))
  screen.press("")
  expect screen.shows("Channels") == has_channels and screen.shows("Duplex") == has_duplex
}

test "End and Page Down go down the list, and Home and Page Up go back" {
  var screen = open(three_pagings)
  screen.press(each(end, page_down))
  expect screen.shows("Channel 480–480.025 MHz") and screen.chosen_label() == "Paging"
  screen.press(each(home, page_up))
  expect screen.chosen_label() == "Mobile"
}

test "left and right go through the channels, and stop at the edges" {
  var screen = open(sample)
  screen.press(left)
  expect screen.shows("Channel 156–156.025 MHz 1 of 4")
  screen.press("{right}{right}")
  expect screen.shows("Channel 156.05–156.075 MHz 3 of 4 Port operations")
  screen.press("p")
  expect screen.shows("Channel 160.65–160.675 MHz 3 of 4")
  screen.press("{down}{shift_right}")
  expect screen.shows("11 of 16")
  screen.press(shift_right)
  expect screen.shows("16 of 16")
}

test "Shift and left go back ten channels, and stop at the first" {
  var screen = open(three_pagings)
  screen.press(right.repeat(14))
  expect screen.shows("MHz 15 of 40")
  screen.press(shift_left)
  expect screen.shows("MHz 5 of 40")
  screen.press(shift_left)
  expect screen.shows("MHz 1 of 40")
}

test "p goes to the partner and back" {
  var screen = open(sample)
  expect screen.shows("4 × 25 kHz +4.6 MHz") and screen.shows("Partner 160.6–160.7 MHz Coast")
  screen.press("p")
  expect screen.highlighted.contains("Coast")
  screen.press("p")
  expect screen.highlighted.contains("Ship")
  screen.press("{down}{down}p")
  expect screen.shows("PMR446 has no duplex partner.")
}

test "p goes to the channel that's the duplex offset away, even on another raster" {
  var screen = open("block 0 40 10 +100 Up\nblock 100 140 5 -100 Down")
  screen.press("{right}{right}p")
  expect screen.shows("Channel 0.00012–0.000125 MHz 5 of 8")
}

test "+ and - zoom the close-up, and each undoes the other at once" {
  var screen = open(sample)
  expect screen.shows("╵156.1") and not screen.shows("╵400")
  screen.press("-".repeat(30))
  expect screen.shows("╵400")
  screen.press("+")
  expect not screen.shows("╵400")
}

test "zooming out works at once on a block that has less room to zoom in" {
  var screen = open(sample)
  screen.press("{down}{down}{"+".repeat(10)}{up}")
  before = copy screen.text
  screen.press("-")
  expect screen.text != before
}

test "? lists the keys, which do nothing until it's closed" {
  var screen = open(sample)
  expect screen.shows("w write ? help q quit")
  screen.press("?>")
  expect screen.shows("u U undo, redo") and not screen.shows("modified")
  screen.press(escape)
  expect not screen.shows("undo, redo")
}

test "the questions and the help fit 80 by 24, even with long labels" {
  name = "Long name ".repeat(20)
  var screen = open(
    "block 0 20 5 +100 {name}up\nchannel 4 Last\nblock 100 120 10 -100 {name}down\nblock 50 60 1 - C"
  )
  (keys, first, last) = each(
    ("a0\r10\r\r+30\rNew\rnew\r", "Lower edge 0", "Partner's label new"),
    ("e\r+40\r", "Lower edge", "Upper edge +40"),
    ("e\r-10\r", "1 labeled channel", "y resize anyway"),
    ("x", "They have 1 labeled channel.", "y delete"),
    ("c", "The raster is 5 Hz.", "Enter alone keeps it."),
    ("c10\r", "The raster is 5 Hz.", "0.00002 MHz."),
    ("?", "c change the block's raster", "the selected block, its partner"),
    ("?", "a add a block", "x delete the block"),
  )
  screen.press(keys)
  expect screen.shows(first) and screen.shows(last)
  expect screen.shows(if keys == "?" { "escape close" } else { "escape cancel" })
}

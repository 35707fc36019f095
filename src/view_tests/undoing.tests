// Undo and redo.
import system { FakeDisk }
import ./plans { sample, three_pagings }
import ./screen { end, open, right, up }

with Fs, Disk, FileInfo, FileControl = FakeDisk.new()

test "u undoes each change in turn, and U redoes it" {
  var screen = open(sample)
  original = screen.app.editor.plan().blocks.values
  screen.press("{right}s{right}s")
  twice_split = screen.app.editor.plan().blocks.values
  screen.press("uu")
  expect screen.app.editor.plan().blocks.values == original and screen.shows("2 of 4")
  expect screen.shows("Undone: Split Ship and its partner at 156.025 MHz.")
  screen.press("u")
  expect screen.shows("There's nothing to undo.")
  screen.press("UU")
  expect screen.app.editor.plan().blocks.values == twice_split
}

test "a new change drops what could be redone, and a refusal doesn't" {
  var screen = open(sample)
  screen.press("{right}sumU")
  expect screen.shows("Redone: Split")
  screen.press("u{right}sU")
  expect screen.shows("There's nothing to redo.")
}

test "undo and redo follow blocks that were made after others were merged away" {
  var screen = open(sample)
  screen.press("{right}s{up}m{right}{right}s>r!\r")
  edited = screen.app.editor.plan().blocks.values
  screen.press("uuu")
  expect screen.shows("Ship 156 156.1 4 ×") and screen.app.editor.row_count() == 3
  screen.press("uuUUUUU")
  expect screen.app.editor.plan().blocks.values == edited
  expect screen.shows("Ship (part 2)! 156.075 156.125")
}

test "the same label, or a move by 0, closes its dialog and leaves nothing to undo" {
  var screen = open(three_pagings)
  screen.press(each("r\r", "v0\r"))
  expect screen.app.dialog is none and not screen.shows("modified")
  screen.press("u")
  expect screen.shows("There's nothing to undo.")
}

test "undo goes back to the channel that was chosen, and redo to the block's first" {
  var screen = open(three_pagings)
  screen.press("/Dispatch\r>")
  expect screen.shows("Can't move Mobile: that would take it or its partner off the raster.")
  screen.press("v+50k\r")
  expect screen.shows("Moved Mobile and its partner by +50 kHz.")
  screen.press("{end}u")
  expect screen.shows("Channel 450.05–450.075 MHz 3 of 40 Dispatch")
  screen.press("U")
  expect screen.shows("Channel 450.05–450.075 MHz 1 of 40")
}

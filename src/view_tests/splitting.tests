// Splitting with s, and merging with m.
import system { FakeDisk }
import ./plans { sample, with_numbers }
import ./screen { clear_line, down, has_saved, open, right, shift_right, up }

with Fs, Disk, FileInfo, FileControl = FakeDisk.new()

test "s splits a pair below the selected channel" {
  var screen = open(sample)
  screen.press("s")
  expect screen.shows("Choose the channel") and screen.app.editor.row_count() == 3
  screen.press("{right}s")
  expect screen.shows("Split Ship and its partner at 156.025 MHz.")
  expect screen.shows("Ship 156 156.025 1 ×") and screen.shows("Coast (part 2) 160.625 160.7 3 ×")
  expect screen.highlighted.contains("Ship (part 2)")
}

test "a split keeps a number in brackets" {
  run_as_written()
  var screen = open(with_numbers)
  screen.press("/dect 11\rsw")
  expect has_saved("block 1880000000 1890000000 1000000 - DECT licence (2019)")
  expect has_saved("block 1890000000 1900000000 1000000 - DECT licence (2019) (part 2)")
}

test "splitting an upper half replaces its part number with a free one" {
  run_as_written()
  var screen = open(with_numbers)
  screen.press("/region 21\rs{up}r{clear_line}Alarms\r")
  screen.press("{down}{shift_right}{shift_right}sw")
  expect has_saved("block 868000000 868500000 25000 - Alarms")
  expect has_saved("block 868500000 869000000 25000 - Region (1) (part 2)")
  expect has_saved("block 869000000 870000000 25000 - Region (1) (part 3)")
}

test "m merges a pair with the pair above it, or says why it can't" {
  var screen = open(sample)
  screen.press("{right}spm")
  expect screen.shows("Can't merge Coast (part 2) with PMR446: they don't touch.")
  screen.press("{up}m")
  expect screen.shows("Merged Coast with Coast (part 2), and their partners.")
  expect screen.shows("Ship 156 156.1 4 ×") and screen.app.editor.row_count() == 3
  screen.press("{down}m")
  expect screen.shows("There's no block above PMR446.")
}

test "m finds the block that suits, among several that overlap" {
  var screen =
    open("block 0 10 5 - A\nblock 5 8 1 - Inside\nblock 10 12 2 - Fine\nblock 10 15 5 - B")
  screen.press("m")
  expect screen.shows("Merged A with B.")
}

test "m takes the narrowest of the blocks that suit" {
  var screen =
    open("block 0 10 5 - A\nblock 10 25 5 - Wide\nblock 10 15 5 - Narrow\nblock 10 20 5 - B")
  screen.press("m")
  expect screen.shows("Merged A with Narrow.")
}

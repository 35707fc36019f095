// Moving with v, < and >.
import system { FakeDisk }
import ./plans { sample }
import ./screen { clear_line, open, right }

with Fs, Disk, FileInfo, FileControl = FakeDisk.new()

test "v moves a pair by a typed distance, and the selection follows it" {
  var screen = open(sample)
  screen.press("v+300M\r")
  expect screen.shows("Moved Ship and its partner by +300 MHz.")
    and screen.shows("Coast 460.6 460.7")
  expect screen.highlighted.contains("Ship") and screen.app.editor.row == 1
}

test "a move that's refused can be corrected" {
  var screen = open(sample)
  screen.press("vfar\r")
  expect screen.shows("Type a whole number of hertz")
  screen.press("{clear_line}-10k\r")
  expect screen.shows("Can't move Ship: that would take it or its partner off the raster.")
  screen.press("{clear_line}-100k\r")
  expect screen.shows("Ship 155.9 156 ")
}

test "< and > move a pair by one channel" {
  var screen = open(sample)
  screen.press(">><")
  expect screen.shows("Ship 156.025 156.125") and screen.shows("Coast 160.625 160.725")
}

test "the chosen channel stays chosen after a move, a rename or a merge" {
  var screen = open("block 0 20 5 - A\nblock 20 30 5 - B")
  screen.press("{right}{right}{each(">", "r!\r", "m")}")
  expect screen.shows("modified") and screen.app.editor.channel == 2
}

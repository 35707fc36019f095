// Renaming with r.
import system { FakeDisk }
import ./plans { sample }
import ./screen { clear_line, escape, open }

with Fs, Disk, FileInfo, FileControl = FakeDisk.new()

test "r renames the block, and not its partner" {
  var screen = open(sample)
  screen.press("r stations  \r")
  expect screen.shows("Renamed Ship to Ship stations.") and screen.shows("Coast 160.6")
  screen.press("u")
  expect screen.shows("Ship 156")
}

test "a blank label is refused, and Escape leaves the old one" {
  var screen = open(sample)
  screen.press("r{clear_line} \r")
  expect screen.shows("A label can't be blank") and screen.shows("Rename Ship")
  screen.press(escape)
  expect screen.shows("Ship 156") and not screen.shows("Rename Ship")
}

test "a label of nothing but zero-width spaces is refused" {
  var screen = open(sample)
  screen.press("r{clear_line}\u{200b}\r")
  expect screen.shows("A label can't be blank") and not screen.shows("modified")
}

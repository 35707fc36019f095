// Deleting with x.
import system { FakeDisk }
import ../model { single_spaced }
import ./plans { band }
import ./screen { escape, open, open_at, saved }

with Fs, Disk, FileInfo, FileControl = FakeDisk.new()

test "x deletes a pair after y, but never the last block, and u brings each back" {
  run_as_written()
  var screen = open_at("Base")
  screen.press("x")
  expect screen.shows("Delete Base 460–461 MHz") and screen.shows("its partner Mobile 450–451 MHz")
  expect screen.shows("They have 3 labeled channels.") and screen.is_as_opened()
  screen.press("y")
  expect screen.shows("Deleted Base and its partner.") and screen.chosen_label() == "Cordless"
  screen.press("x")
  expect screen.shows("It has 0 labeled channels.")
  screen.press("y")
  expect screen.chosen_label() == "Paging"
  screen.press("xyx")
  expect screen.shows("Can't delete Telemetry: a file with no blocks") and screen.app.dialog is none
  expect screen.app.editor.row_count() == 1
  screen.press("uuu")
  expect screen.is_as_opened() and screen.chosen_label() == "Base"
  screen.press("U")
  expect screen.chosen_label() == "Cordless"
}

test "only y answers x" {
  run_as_written()
  var screen = open(band)
  screen.press("x{each("", "\r", "x", "n", "Y")}")
  screen.press(escape)
  screen.press("y")
  expect screen.is_as_opened()
}

test "x is refused on the only pair" {
  var screen = open("block 0 1 1 +5 Up\nblock 5 6 1 -5 Down")
  screen.press("{each("", "p")}xy")
  expect screen.shows("and its partner: a file with no blocks") and not screen.shows("modified")
}

test "x passes over the partner as it chooses a block, and goes to that block's first channel" {
  var screen = open("block 0 1 1 - A\nblock 1 2 1 - B\nblock 2 6 1 +4 Up\nblock 6 10 1 -4 Down")
  screen.press("/{each("Up", "Down")} 3\rxy")
  expect screen.chosen_label() == "B" and screen.shows("1 of 1")
}

test "x takes a block's comments with it, and leaves those at the top and the bottom" {
  run_as_written()
  var screen = open("# Top\n\n# About Mobile\n{band}\n# Bottom")
  screen.press("xyw")
  expect single_spaced(saved()) == """
    # Top

    block 452000000 453000000 12500 - Telemetry
    channel 13 Pumps
    block 453000000 454000000 25000 - Paging
    block 461500000 462000000 25000 - Cordless
    # Bottom

    """
}

test "x deletes a comment on the file's first line, if it's directly above the block" {
  run_as_written()
  var screen = open("# About Mobile\n{band}")
  screen.press("xyw")
  expect single_spaced(saved()).starts_with("block 452000000") and not saved().contains("#")
}

// Undo and redo.
import system { FakeDisk }
import ./plans { sample }
import ./screen { open, right, up }

with Fs, Disk, FileInfo, FileControl = FakeDisk.new()

test "u undoes each change in turn, and U redoes it" {
  var screen = open(sample)
  original = screen.app.editor.plan().blocks.values
  screen.press("{right}s{right}s")
  twice_split = screen.app.editor.plan().blocks.values
  screen.press("uu")
  expect screen.app.editor.plan().blocks.values == original and screen.shows("2 of 4")
  expect screen.shows("Undone: Split Ship and its partner at 156.025 MHz.")
  screen.press("u")
  expect screen.shows("There's nothing to undo.")
  screen.press("UU")
  expect screen.app.editor.plan().blocks.values == twice_split
}

test "a new change drops what could be redone, and a refusal doesn't" {
  var screen = open(sample)
  screen.press("{right}sumU")
  expect screen.shows("Redone: Split")
  screen.press("u{right}sU")
  expect screen.shows("There's nothing to redo.")
}

test "undo and redo follow blocks that were made after others were merged away" {
  var screen = open(sample)
  screen.press("{right}s{up}m{right}{right}s>r!\r")
  edited = screen.app.editor.plan().blocks.values
  screen.press("uuu")
  expect screen.shows("Ship 156 156.1 4 ×") and screen.app.editor.row_count() == 3
  screen.press("uuUUUUU")
  expect screen.app.editor.plan().blocks.values == edited
  expect screen.shows("Ship (part 2)! 156.075 156.125")
}

// Writing the file with w.
import file_details
import system { FakeDisk }
import ../model { single_spaced }
import ./plans { sample }
import ./screen { escape, open, replace_file, right, saved }

with Fs, Disk, FileInfo, FileControl = FakeDisk.new()

test "only w changes the file" {
  run_as_written()
  var screen = open(sample)
  screen.press("{right}s")
  expect saved() == sample and screen.shows("modified 5 blocks 2 gaps")
  screen.press("w")
  expect saved().contains("block  160625000  160700000  25000  -4600000  Coast (part 2)\n")
  expect screen.shows("Written.") and not screen.shows("modified")
  screen.press("uw")
  expect screen.shows("Written.") and not saved().contains("(part 2)")
}

test "the plan is modified whenever it isn't the one that was written" {
  run_as_written()
  var screen = open(sample)
  screen.press(">wu")
  expect screen.shows("modified")
  screen.press("U")
  expect not screen.shows("modified")
  screen.press("u<")
  expect screen.shows("modified")
}

test "a label that's wider than the screen is written whole" {
  run_as_written()
  var screen = open("block 0 1 1 - A")
  typed = " Søfart # 2".repeat(10)
  screen.press("r{typed}\rw")
  expect saved() == "block  0  1  1  -  A{typed}\n"
}

test "a plan with an overlap isn't written, even on the way out" {
  run_as_written()
  var screen = open(sample)
  screen.press("v+285.45M\r{each("w", "qw")}")
  expect screen.shows("Not written: PMR446 overlaps another block.") and screen.shows("1 overlap")
  expect saved() == sample and not screen.session.has_quit()
}

test "a full disk leaves the file and the changes as they were" {
  run_as_written()
  var screen = open(sample)
  Fs.free_bytes = 0
  screen.press(">qw")
  expect screen.shows("Not written") and screen.shows("modified")
  expect saved() == sample and not screen.session.has_quit()
}

test "a file that's read-only isn't written, and w says why" {
  run_as_written()
  var screen = open(sample)
  file_details.chmod("plan.txt", 0o444)
  screen.press(">w")
  expect screen.shows("Not written") and screen.shows("denied") and saved() == sample
}

test "someone else's change is overwritten only after y" {
  run_as_written()
  var screen = open(sample)
  replace_file("theirs")
  screen.press(">w{escape}")
  screen.press("w")
  expect screen.shows("The file has changed") and saved() == "theirs"
  screen.press("y")
  expect saved().contains("156025000")
}

test "a file that was removed is written again only after y" {
  run_as_written()
  var screen = open(sample)
  Fs.files.clear()
  screen.press("w")
  expect screen.shows("The file has changed") and Fs.files.is_empty()
  screen.press("y")
  expect screen.shows("Written.") and saved().contains("PMR446")
}

test "after a y that fails, w asks again before it overwrites someone else's change" {
  run_as_written()
  var screen = open(sample)
  replace_file("theirs")
  Fs.free_bytes = 0
  screen.press(">wy")
  expect screen.shows("Not written")
  Fs.free_bytes = 1_000_000
  screen.press("w")
  expect saved() == "theirs" and screen.shows("The file has changed")
}

test "w doesn't ask once someone else's change has been taken back" {
  run_as_written()
  var screen = open(sample)
  replace_file("theirs")
  screen.press(">w{escape}")
  replace_file(sample)
  screen.press("w")
  expect screen.shows("Written.") and saved().contains("156025000")
}

test "w asks if someone has put back what the file held before it was written" {
  run_as_written()
  var screen = open(sample)
  screen.press(">w")
  replace_file(sample)
  screen.press("w")
  expect screen.shows("The file has changed") and saved() == sample
}

test "a merged block that's first still has both comments when the file is opened again" {
  run_as_written()
  var screen = open("""
    # Licence 17
    block 450000000 451000000 25000 - A

    # Licence 18
    block 451000000 452000000 25000 - B
    block 460000000 461000000 25000 - C
    """)
  screen.press("mw")
  expect saved().starts_with("# Licence 17\n# Licence 18\nblock  450000000  452000000")
  var reopened = open(saved())
  reopened.press("xyw")
  expect single_spaced(saved()) == "block 460000000 461000000 25000 - C\n"
}

test "a block that becomes the first keeps its heading, and undo brings back the blank line" {
  run_as_written()
  (a, b) = ("block 450000000 451000000 25000 - A\n", "block 452000000 453000000 25000 - B\n")
  moved_a = "block 460000000 461000000 25000 - A\n"
  original = "# Draft plan\n\n{a}# Marine band\n\n{b}"
  var screen = open(original)
  screen.press("v+10M\rw")
  expect single_spaced(saved()) == "# Draft plan\n\n# Marine band\n{b}{moved_a}"
  if each(true, false) {
    var reopened = open(saved())
    reopened.press("xyw")
    expect single_spaced(saved()) == "# Draft plan\n\n{moved_a}"
  } else {
    screen.press("uw")
    expect single_spaced(saved()) == original
  }
}

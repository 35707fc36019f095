// What README.md shows with example.plan.
import system { FakeDisk }
import ../model { single_spaced }
import ./screen { open, saved }

with Fs, Disk, FileInfo, FileControl = FakeDisk.new()

const example: Str = embed "../../example.plan"

test "the example works as README.md says, and is written back with every word" {
  run_as_written()
  var screen = open(example)
  screen.press("/shunt\rs")
  expect screen.shows("Split GSM-R uplink and its partner at 879.7 MHz.")
  screen.press("u/pgsm down 57\r")
  expect screen.highlighted.contains("P-GSM downlink") and screen.shows("57 of 124")
  screen.press("wq")
  expect screen.session.has_quit() and single_spaced(saved()) == single_spaced(example)
}

// What README.md shows with example.plan.
import system { FakeDisk }
import ../model { single_spaced }
import ./screen { open, saved }

with Fs, Disk, FileInfo, FileControl = FakeDisk.new()

const example: Str = embed "../../example.plan"
const readme: Str = embed "../../README.md"

test "the keys under Try it leave the lines that README.md shows" {
  run_as_written()
  var screen = open(example)
  screen.press("/carrier\r")
  expect screen.shows("Channel 902.3–902.5 MHz 62 of 124 Test carrier")
  screen.press("s/e-gsm uplink\rmwq")
  shown = saved().lines().last_items(6).map(line => "    {line}\n").join("")
  expect screen.session.has_quit() and readme.contains("ends with these lines:\n\n{shown}\n")
}

test "after a split that's undone, the example is written back with every word" {
  run_as_written()
  var screen = open(example)
  screen.press("/shunt\rs")
  expect screen.shows("Split GSM-R uplink and its partner at 879.7 MHz.")
  screen.press("u/pgsm down 57\r")
  expect screen.highlighted.contains("P-GSM downlink") and screen.shows("57 of 124")
  screen.press("wq")
  expect screen.session.has_quit() and single_spaced(saved()) == single_spaced(example)
}

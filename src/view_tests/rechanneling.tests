// Changing a raster with c.
import system { FakeDisk }
import ../model { Model, single_spaced }
import ../span { Span }
import ./plans { band }
import ./screen { clear_line, down, escape, has_saved, open, open_at, saved, shift_right, up }

with Fs, Disk, FileInfo, FileControl = FakeDisk.new()

test "c renumbers the channels, keeps the chosen one, and leaves the partner's raster" {
  run_as_written()
  var screen = open_at("Dispatch", each("c12.5k\r", "c +12500 \r"))
  expect screen.shows("Mobile 450 451 80 × 12.5 kHz") and screen.shows("Base 460 461 20 × 50 kHz")
  expect screen.shows("Channel 450.05–450.0625 MHz 5 of 80 Dispatch")
  expect screen.shows("Changed the raster of Mobile to 12.5 kHz.")
    and not screen.shows("given up", may_wrap: true)
  screen.press("w")
  expect single_spaced(saved()).contains("# Licensed until 2030.\nchannel 79 Harbor\n")
  expect screen.is_as_opened()
}

test "c is one step for undo and redo" {
  run_as_written()
  var screen = open_at("Repeater", "c12.5 kHz\r")
  expect screen.shows("17 of 80 Repeater")
  changed = Model.of(screen.app.editor.plan())
  screen.press("u")
  expect screen.is_as_opened() and screen.shows("5 of 20 Repeater")
  screen.press("U")
  expect Model.of(screen.app.editor.plan()) == changed and screen.shows("modified")
}

test "c gives up what's left over at the top, and says how much" {
  var screen = open_at("Pumps", "c30k\r")
  expect screen.shows("Telemetry 452 452.99 33 × 30 kHz") and screen.shows("6 of 33 Pumps")
  expect screen.shows("10 kHz was given up at the top.")
  screen.press("u")
  expect screen.shows("Telemetry 452 453 80 × 12.5 kHz")
}

test "c chooses the channel that holds the chosen one's lower edge, or else the last" {
  (was, now) = each((12, 1), (13, 2), (24, 2), (36, 3), (37, 3), (40, 3))
  screen = open_at("Paging {was}", "c300k\r")
  expect screen.shows("Paging 453 453.9 3 × 300 kHz") and screen.shows("MHz {now} of 3")
}

test "c is refused, naming the label, if no new channel would begin there" {
  run_as_written()
  screen = open_at("Mobile", "c50k\r")
  expect screen.shows(
    "Can't change the raster of Mobile: no new channel would begin",
    may_wrap: true,
  )
  expect screen.shows("at the lower edge of Harbor at 450.975–451 MHz.", may_wrap: true)
    and screen.is_as_opened()
}

test "a raster that's refused can be corrected" {
  run_as_written()
  var screen = open_at("Pumps", "c20k\r")
  expect screen.shows("lower edge of Pumps", may_wrap: true) and screen.is_as_opened()
  screen.press("{clear_line}25k\r")
  expect screen.shows("7 of 40 Pumps") and screen.app.dialog is none
}

test "c refuses what isn't a raster for the block, and one as wide as the block is a channel" {
  run_as_written()
  (typed, reason) = each(
    ("0", "A raster has to be above 0 Hz."),
    ("-25k", "A raster has to be above 0 Hz."),
    ("1.5M", "one channel would be wider than the block."),
    ("wide", "Type a whole number of hertz"),
  )
  var screen = open_at("Paging", "c{typed}\r")
  expect screen.shows(reason, may_wrap: true)
    and screen.shows("The raster is 25 kHz.")
    and screen.is_as_opened()
  screen.press("{clear_line}1M\r")
  expect screen.shows("Paging 453 454 1 × 1 MHz")
  screen.press("uu")
  expect screen.shows("There's nothing to undo.") and screen.is_as_opened()
}

test "Enter alone, the present raster and Escape leave nothing to undo, and keep what can be redone" {
  run_as_written()
  var screen = open_at("Paging", "c50k\r")
  screen.press("uc{each("\r", "25k\r", "0\r{clear_line}\r", "50k{escape}")}")
  expect screen.app.dialog is none and screen.app.editor.notice is :nothing
  screen.press("u")
  expect screen.shows("There's nothing to undo.") and screen.is_as_opened()
  screen.press("U")
  expect screen.shows("Paging 453 454 20 × 50 kHz")
}

test "blocks merge once c has given them the same raster" {
  var screen = open(band)
  screen.press("{down}m")
  expect screen.shows("their rasters differ")
  screen.press("{down}c12.5k\r{up}m")
  expect screen.shows("Telemetry 452 454 160 × 12.5 kHz")
}

test "the partner gives up what's left over too, or else c is refused" {
  run_as_written()
  var screen = open(
    "block 1000000 2000000 25000 +4000000 Up\nblock 5000000 6000000 50000 -4000000 Down\nchannel 18 Top"
  )
  screen.press("c75k\r")
  expect screen.shows("its partner would have to give up 25 kHz too", may_wrap: true)
    and screen.is_as_opened()
  screen.press("{clear_line}400k\r")
  expect screen.shows("its partner would have to give up Top", may_wrap: true)
    and screen.is_as_opened()
  screen.press("{clear_line}300k\r")
  expect screen.shows("100 kHz was given up at the top, by its partner too.", may_wrap: true)
  expect screen.shows("Up 1 1.9 3 × 300 kHz") and screen.shows("Down 5 5.9 18 × 50 kHz")
  screen.press("w")
  expect has_saved("channel 18 Top") and screen.is_as_opened()
}

test "any number can be given to c, and what it makes is written and undone" (
  span: Span,
  raster: Int,
) {
  run_as_written()
  original = "block  {span.low}  {span.high}  {span.raster}  -  A\n"
  var screen = open(original)
  screen.press("{shift_right}c{raster}\r{escape}")
  expect screen.shows("modified") == (0 < raster <= span.width() and raster != span.raster)
  screen.press("w")
  expect screen.shows("Written.") and screen.is_as_opened()
  screen.press("uw")
  expect saved() == original
}

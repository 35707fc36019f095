// Resizing with e.
import system { FakeDisk }
import ../model { single_spaced }
import ./plans { band }
import ./screen { answers, clear_line, escape, has_saved, open, open_at, saved, up }

with Fs, Disk, FileInfo, FileControl = FakeDisk.new()

test "e grows a pair with no question, and leaves the labels and the selection where they were" {
  run_as_written()
  var screen = open_at("Dispatch")
  screen.press("e")
  expect screen.shows("Lower edge 450 MHz") and screen.shows("Upper edge 451 MHz")
  expect screen.shows("The raster is 25 kHz, and the partner's is 50 kHz.")
  screen.press(answers(["-100k", each("451.5M", " +500k")]))
  expect screen.shows("Mobile 449.9 451.5") and screen.shows("Base 459.9 461.5")
  expect screen.shows("Channel 450.05–450.075 MHz 7 of 64 Dispatch")
  screen.press("w")
  expect has_saved("channel 44 Harbor") and has_saved("channel 7 Repeater")
  expect has_saved("# Licensed until 2030.")
}

test "e says why a resize is refused, and lets it be corrected" {
  run_as_written()
  (low, high, reason) = each(
    ("", "451.025M", "each edge has to shift by a whole number of its partner's channels"),
    ("", "451.55M", "its partner would overlap Cordless at 461.5–462 MHz"),
    ("449M", "450M", "it would keep none of its channels"),
    ("+10k", "", "each edge has to shift by a whole number of channels"),
    ("450.6M", "450.5M", "its upper edge has to be above its lower edge"),
    ("-451M", "", "that would take it or its partner out of the spectrum"),
    // It would cut off Dispatch too, but there's no point in asking about that.
    ("+100k", "452.5M", "it would overlap Telemetry at 452–453 MHz"),
  )
  var screen = open(band)
  screen.press("e{answers([low, high])}")
  expect screen.shows("Can't resize Mobile: {reason}.", may_wrap: true)
  expect screen.is_as_opened()
  screen.press("{clear_line}451.5M{up}{clear_line}\r\r")
  expect screen.shows("Mobile 450 451.5")
}

test "e cuts off a labeled channel of the partner only after y" {
  run_as_written()
  var screen = open_at("Base")
  shrink = "e{answers(["", "460.5M"])}"
  screen.press("{shrink}{each("", "\r", "n", "e")}")
  expect screen.shows("cut off 1 labeled channel,") and screen.is_as_opened()
  screen.press(escape)
  expect screen.app.dialog is none and screen.is_as_opened()
  screen.press("{shrink}yw")
  expect screen.shows("Base 460 460.5") and screen.shows("Mobile 450 450.5")
  expect has_saved("channel 3 Dispatch") and has_saved("channel 5 Repeater")
  expect not saved().contains("Harbor") and not saved().contains("Licensed")
  screen.press("uw")
  expect single_spaced(saved()) == single_spaced("{band}\n")
}

test "e counts the labeled channels of both blocks, and chooses the nearest channel that's left" {
  (chosen, nearest) = each(("Dispatch", "450.25–450.275 MHz 1"), ("Harbor", "450.875–450.9 MHz 26"))
  var screen = open_at(chosen)
  screen.press("e{answers(["+250k", "-100k"])}")
  expect screen.shows("cut off 3 labeled channels")
  screen.press("y")
  expect screen.shows("Channel {nearest} of 26")
  screen.press("u")
  expect screen.text.contains(chosen)
}

test "there's nothing to undo if neither edge changes, or after Escape" {
  var screen = open(band)
  screen.press("e{each("\r\r", "450M\r+0\r", escape, "-100k\r{escape}")}")
  screen.press("u")
  expect screen.shows("There's nothing to undo.") and not screen.shows("modified")
}

test "a block that overlaps can grow on its free side, or be trimmed or deleted" {
  run_as_written()
  var screen = open_at("Paging")
  screen.press("v-500k\re{answers(["", "454M"])}")
  expect screen.shows("Paging 452.5 454") and screen.shows("1 overlap")
  screen.press("e{answers(["-25k", ""])}")
  expect screen.shows("Can't resize Paging: it would overlap Telemetry")
  screen.press(escape)
  screen.press("{up}{each("e\r452.5M\r", "xy")}w")
  expect screen.shows("Written.") and has_saved("block 452500000 454000000 25000 - Paging")
}

test "a resized block can be split at a label, and merged again" {
  var screen = open(band)
  screen.press("e-100k\r\r/repeater\rs")
  expect screen.shows("Split Base and its partner at 460.2 MHz.")
  screen.press("{up}m")
  expect screen.shows("Mobile 449.9 451 44 ×")
}

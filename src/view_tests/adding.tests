// Adding a block or a pair with a.
import system { FakeDisk }
import ../model { Model }
import ./plans { band }
import ./screen { answers, clear_line, down, escape, home, open, open_at, right, saved, up }

with Fs, Disk, FileInfo, FileControl = FakeDisk.new()

test "a suggests the next gap, on the chosen block's raster" {
  (chosen, low, high, raster, count) =
    each(("Mobile", 451, 452, "25 kHz", 40), ("Telemetry", 454, 460, "12.5 kHz", 480))
  var screen = open_at(chosen)
  screen.press("{right}a")
  expect screen.shows("Lower edge {low} MHz") and screen.shows("Upper edge {high} MHz")
  expect screen.shows("Raster {raster}") and screen.shows("Duplex offset none")
  expect not screen.shows("Partner's label")
  screen.press(answers(["", "", "", "", "Guard"]))
  expect screen.shows("Guard {low} {high} {count} × {raster}") and screen.shows("Added Guard.")
  expect screen.chosen_label() == "Guard" and screen.shows("1 of {count}")
  expect screen.shows("Partner none")
}

test "the suggested upper edge follows the lower edge, and there's none above the last block" {
  var screen = open(band)
  screen.press("a461M\r")
  expect screen.shows("Upper edge 461.5 MHz")
  screen.press("{up}{clear_line}462M\r\r")
  expect screen.shows("No block begins above the lower edge")
  screen.press(answers(["463M", "", "", "Top"]))
  expect screen.shows("Top 462 463 40 × 25 kHz")
}

test "a adds a pair, which is written as one, and undone in one step" {
  run_as_written()
  var screen = open(band)
  screen.press("a{answers(["465M", "466 MHz", "12.5k", "-10M", "Rail down", " Rail up "])}")
  expect screen.shows("Rail down 465 466 80 × 12.5 kHz -10 MHz")
  expect screen.highlighted.contains("Rail down")
  screen.press("pw")
  expect screen.highlighted.contains("Rail up")
  expect screen.shows("Rail up 455 456 80 × 12.5 kHz +10 MHz")
  var reopened = open(saved())
  reopened.press("/rail down\r")
  expect reopened.shows("Partner 455–456 MHz Rail up")
  screen.press("u")
  expect Model.of(screen.app.editor.plan()) == Model.of(open(band).app.editor.plan())
}

test "a says why a block is refused, and changes nothing" {
  run_as_written()
  (low, high, offset, reason) = each(
    ("451M", "452M", "+10M", "its partner would overlap Cordless at 461.5–462 MHz"),
    ("455M", "457M", "+1M", "it would overlap its own partner, Down at 456–458 MHz"),
    ("455M", "455.03M", "10M", "its width isn't a whole number of channels"),
    ("455M", "456M", "-456M", "that would take it or its partner out of the spectrum"),
  )
  var screen = open(band)
  screen.press("a{answers([low, high, "25k", offset, "Up", "Down"])}")
  expect screen.shows("Can't add Up: {reason}.") and screen.is_as_opened()
  screen.press(escape)
  screen.press("u")
  expect screen.shows("There's nothing to undo.")
}

test "one answer can be corrected after a refusal, and the others are kept" {
  var screen = open(band)
  screen.press("a{answers(["451M", "452M", "25k", "+10M", "Up", "Down"])}")
  screen.press("{up.repeat(4)}{clear_line}451.5M{each("\r", down, "\t").repeat(4)}\r")
  expect screen.shows("Up 451 451.5 20 × 25 kHz +10 MHz") and screen.shows("Down 461 461.5")
}

test "an answer that can't be used is refused at once, and asked for again" {
  good: List<Str> = ["455M", "456M", "25k", "10M", "Up", "Down"]
  (at, bad, reason) = each(
    (0, "-1", "An edge can't be below 0 Hz."),
    (0, "low", "Type a whole number of hertz"),
    (1, "9223372036854775808", "that a file can hold"),
    (2, "0", "A raster has to be above 0 Hz."),
    (2, "-25k", "A raster has to be above 0 Hz."),
    (3, "0", "it would overlap its own partner"),
    (4, "", "A label can't be blank"),
    (5, "\u{a0}", "A label can't be blank"),
  )
  var screen = open(band)
  screen.press("a{answers(good[..at])}{bad}\r")
  expect screen.shows(reason) and not screen.shows("modified")
  screen.press("{clear_line}{answers(good[at..])}")
  expect screen.shows("Up 455 456 40 × 25 kHz +10 MHz") and screen.shows("Down 465 466")
}

test "Enter goes back to an earlier answer that's missing" {
  var screen = open(band)
  screen.press("a{down.repeat(3)}20M{down}{down}Down\rUp\r\r")
  expect screen.shows("Up 451 452") and screen.shows("Down 471 472")
}

test "a pair becomes a single block if its offset is taken away" {
  var screen = open(band)
  screen.press("a{answers(["", "", "", "+10M", "Up", "Down"])}{up}{up}{clear_line}\r\r")
  expect screen.shows("Added Up.") and screen.app.editor.row_count() == 6
}

test "Escape cancels a at any question, and the next a starts afresh" {
  run_as_written()
  typed: List<Str> = ["455M", "456M", "50k", "10M", "Up"]
  var screen = open(band)
  screen.press("a{answers(typed[..each(0..=5)])}{escape}")
  expect screen.app.dialog is none and screen.is_as_opened()
  screen.press("a{answers(["", "", "", "", "Guard"])}")
  expect screen.shows("Guard 451 452 40 × 25 kHz")
}

test "a new block can be found, split, merged and moved" {
  var screen = open(band)
  screen.press("a{answers(["455M", "456M", "", "10M", "Rail", "Return"])}{home}/return 21\rs")
  expect screen.shows("Rail (part 2) 455.5 456")
  screen.press("{up}m>")
  expect screen.shows("Rail 455.025 456.025") and screen.shows("Return 465.025 466.025")
}

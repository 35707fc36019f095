// What v, c, a and e make of a typed amount.
import system { FakeDisk }
import ./plans { three_pagings }
import ./screen { open }

with Fs, Disk, FileInfo, FileControl = FakeDisk.new()

test "each dialog refuses a fraction of a hertz in its own words, and stays open" {
  in_forms = "Type a whole number of hertz that a file can hold, such as 12.5k or 451 MHz."
  (key, title, refusal) = each(
    ("v", "Move Mobile", "Type a whole number of hertz, such as +200 kHz or -1.5M."),
    ("c", "Change the raster", "Type a whole number of hertz, such as 12.5 kHz or 200k."),
    ("a", "Add a block", in_forms),
    ("e", "Resize Mobile", in_forms),
  )
  var screen = open(three_pagings)
  screen.press("{key}0.5\r")
  expect screen.shows(refusal) and screen.shows(title) and not screen.shows("modified")
}

test "Enter alone is refused in v, though it closes c" {
  var screen = open(three_pagings)
  screen.press("c\r")
  expect screen.app.dialog is none
  screen.press("v\r")
  expect screen.shows("Type a whole number of hertz, such as +200 kHz or -1.5M.")
  expect screen.app.dialog == :move
}

// Quitting with q and Ctrl-C.
import system { FakeDisk }
import ./plans { look_alikes, sample, three_pagings }
import ./screen { ctrl_c, down, escape, home, open, replace_file, saved }

with Fs, Disk, FileInfo, FileControl = FakeDisk.new()

const ctrl_c_warning = "Another Ctrl-C discards the changes."

test "quitting with changes asks first, by q or by Ctrl-C" {
  run_as_written()
  var screen = open(sample)
  screen.press(">{each("q", ctrl_c, "r{ctrl_c}")}")
  expect screen.shows("changes that aren't written") and not screen.session.has_quit()
  key = each("d", "w")
  screen.press(key)
  expect screen.session.has_quit() and (saved() == sample) == (key == "d")
}

test "after Ctrl-C and a w that's refused, the next Ctrl-C is a first one again" {
  run_as_written()
  var screen = open(three_pagings)
  screen.press("{down}v+500k\r{home}{ctrl_c}w")
  expect screen.shows("Not written: Telemetry overlaps another block.")
  expect screen.chosen_label() == "Telemetry" and not screen.session.has_quit()
  screen.press(ctrl_c)
  expect screen.shows(ctrl_c_warning) and not screen.session.has_quit()
  screen.press(ctrl_c)
  expect screen.session.has_quit() and saved() == three_pagings
}

test "y and d do nothing unless they answer their own questions" {
  run_as_written()
  var screen = open(sample)
  replace_file("theirs")
  screen.press(">")
  screen.press(
    each("yd", "/yd", "ryd", "vyd", "ayd", "eyd", "cyd", "e\r-50k\rd", "xd", "?yd", "qy", "wd")
  )
  expect saved() == "theirs" and not screen.session.has_quit()
}

test "Ctrl-C asks first from every dialog, and Escape goes back to the changes" {
  run_as_written()
  var screen = open(sample)
  replace_file("theirs")
  screen.press(">{each("", "/", "r", "v", "a", "e", "e\r-50k\r", "c", "x", "?", "w")}{ctrl_c}")
  expect screen.shows("changes that aren't written") and not screen.session.has_quit()
  screen.press(escape)
  expect screen.app.dialog is none and screen.shows("modified") and not screen.session.has_quit()
}

test "a first Ctrl-C at q's question stays there, and says what another would do" {
  run_as_written()
  var screen = open(look_alikes)
  screen.press("<")
  for _ in 0..2 {
    screen.press("q")
    expect screen.shows("changes that aren't written") and not screen.shows("Ctrl-C")
    screen.press(ctrl_c)
    expect not screen.session.has_quit()
    expect screen.shows(ctrl_c_warning) and screen.shows("escape cancel")
    screen.press(escape)
    expect screen.shows("modified") and screen.app.dialog is none
  }

  screen.press("{each("", "q")}{ctrl_c}{ctrl_c}")
  expect screen.session.has_quit() and saved() == look_alikes
}

// Enough keys to reach every dialog, and to leave it in every way but by d.
table Stroke | keys: Str {
  interrupt  | ctrl_c
  quit       | "q"
  cancel     | escape
  enter      | "\r"
  move_down  | "<"
  undo       | "u"
  write      | "w"
  yes        | "y"
  find       | "/"
  rename     | "r"
  move       | "v"
  add        | "a"
  cut_off    | "e\r-50k\r"
  rechannel  | "c"
  delete     | "x"
  help       | "?"
}

type Strokes = List<Stroke> where it.size <= 12

test "after any keys, Ctrl-C discards changes only while the screen says so, and never the first" (
  strokes: Strokes,
  is_file_changed: Bool,
) {
  run_as_written()
  var screen = open(sample)
  if is_file_changed { replace_file("theirs") }

  // Whether Ctrl-C has been pressed, with nothing since that answers the question.
  var is_warned = false
  for stroke in [Stroke.move_down] + strokes + [Stroke.interrupt, :interrupt] {
    is_modified = screen.app.editor.has_unsaved_changes()
    screen.press(stroke.keys)
    if stroke is :interrupt {
      expect screen.session.has_quit() == (is_warned or not is_modified)
      is_warned = true
    }

    if screen.session.has_quit() { return }
    if stroke is :cancel | :write { is_warned = false }
    expect screen.shows(ctrl_c_warning) == is_warned
  }
}

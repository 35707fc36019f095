import file_details
import system { FakeDisk }
import ./model { Addition, Expected, Model, Sketches, Step, single_spaced }
import ./span { Span }
import ./view_tests/plans { look_alikes, sample }
import ./view_tests/screen {
  Screen, ctrl_c, down, escape, home, left, open, replace_file, right, saved, up,
}

with Fs, Disk, FileInfo, FileControl = FakeDisk.new()

test "only w changes the file" {
  run_as_written()
  var screen = open(sample)
  screen.press("{right}s")
  expect saved() == sample and screen.shows("modified 5 blocks 2 gaps")
  screen.press("w")
  expect saved().contains("block  160625000  160700000  25000  -4600000  Coast (part 2)\n")
  expect screen.shows("Written.") and not screen.shows("modified")
  screen.press("uw")
  expect screen.shows("Written.") and not saved().contains("(part 2)")
}

test "the plan is modified whenever it isn't the one that was written" {
  run_as_written()
  var screen = open(sample)
  screen.press(">wu")
  expect screen.shows("modified")
  screen.press("U")
  expect not screen.shows("modified")
  screen.press("u<")
  expect screen.shows("modified")
}

test "a plan with an overlap isn't written, even on the way out" {
  run_as_written()
  var screen = open(sample)
  screen.press("v+285.45M\r{each("w", "qw")}")
  expect screen.shows("Not written: PMR446 overlaps another block.") and screen.shows("1 overlap")
  expect saved() == sample and not screen.session.has_quit()
}

test "someone else's change is overwritten only after y" {
  run_as_written()
  var screen = open(sample)
  replace_file("theirs")
  screen.press(">w{escape}")
  screen.press("w")
  expect screen.shows("The file has changed") and saved() == "theirs"
  screen.press("y")
  expect saved().contains("156025000")
}

test "a full disk leaves the file and the changes as they were" {
  run_as_written()
  var screen = open(sample)
  Fs.free_bytes = 0
  screen.press(">qw")
  expect screen.shows("Not written") and screen.shows("modified")
  expect saved() == sample and not screen.session.has_quit()
}

test "quitting with changes asks first, by q or by Ctrl-C" {
  run_as_written()
  var screen = open(sample)
  screen.press(">{each("q", ctrl_c, "r{ctrl_c}")}")
  expect screen.shows("changes that aren't written") and not screen.session.has_quit()
  key = each("d", "w")
  screen.press(key)
  expect screen.session.has_quit() and (saved() == sample) == (key == "d")
}

type Columns = Int where 0 <= it <= 100
type Rows = Int where 0 <= it <= 30

test "no keys panic on a screen of any size, or save an overlap" (
  choices: List<u8>,
  columns: Columns,
  rows: Rows,
) {
  set_time_limit(5m)  // A run may type thousands of keys into one field, and draws it after each.
  run_as_written()
  keys = [
    up,
    down,
    left,
    right,
    escape,
    "\r",
    "s",
    "m",
    "r",
    "v",
    "a",
    "e",
    "c",
    "x",
    "<",
    ">",
    "u",
    "U",
    "p",
    "o",
    "w",
    "q",
    "y",
    "/",
    "?",
    "+",
    "-",
    "2",
    "é",
  ]
  var screen = open(sample)
  screen.session.resize((columns, rows))
  for choice in choices { screen.press(keys[choice % keys.size]) }
  expect Editor.new(plan_file.open("plan.txt").1).layout.overlaps.is_empty()
}

fn Screen.take_step(edit self, step: Step, label_prefix: Str) {
  count = @app.editor.selected().span.channel_count()
  @press(match step {
    :choose(choice) => "{home}{down.repeat(choice % @app.editor.row_count())}"
    :split(choice) => "{left.repeat(@app.editor.channel)}{right.repeat(choice % count)}s"
    :merge => "m"
    :move(distance) => "v{distance}\r"
    :rename => "r{home}{label_prefix}\r"
    :add(addition) => add_keys(addition, @app.editor.selected().span.high, label_prefix)
    :resize(low, high, says_yes) => {
      edge = @app.editor.selected().span.high + high
      "e{units.with_sign(low)}\r{edge}\r{if says_yes { "y" } else { "" }}"
    }
    :rechannel(raster) => "c{raster}\r"
    :delete => "xy"
    :undo => "u"
    :redo => "U"
    :write => "w"
  })

  // An edit that's refused, or that's waiting for y, leaves its dialog open.
  if @app.dialog is some(:move | :rechannel | :form | :cut_off(_, _)) { @press(escape) }
}

fn add_keys(addition: Addition, selected_high: Int, label: Str) -> Text {
  low = selected_high + addition.gap
  keys = "a{low}\r{low + addition.width}\r{addition.raster()}\r"
  match addition.offset() {
    some(offset) => "{keys}{offset}\r{label}\r{label}p\r"
    none => "{keys}\r{label}\r"
  }
}

type FewSteps = List<Step> where it.size <= 12

test "keys edit the highlighted block, and write the plan, as the model does" (
  sketches: Sketches,
  steps: FewSteps,
) {
  run_as_written()
  var expected = Expected.new(Model.sketched(sketches)), screen = open(expected.file())
  screen.session.resize((110, 20))
  screen.press("")
  for step in steps + [Step.write] {
    label = screen.chosen_label()
    screen.take_step(step, expected.label_prefix())
    outcome = Model.of(screen.app.editor.plan())
    expected.follow(step, label, outcome)
    expect outcome == expected.plan() and single_spaced(saved()) == expected.file()
    expect screen.shows("modified") == expected.is_modified()
  }
}

test "a block anywhere in the spectrum can be edited, written and undone" (
  span: Span,
  distance: Int,
) {
  run_as_written()
  original = "block  {span.low}  {span.high}  {span.raster}  -  A\n"
  var screen = open(original)
  for keys in ["{right}s", "v{distance}\r", escape, ">", "+", "<", "{home}m", "w"] {
    screen.press(keys)
  }

  screen.press("{"u".repeat(5)}w")
  expect saved() == original
}

test "a label that's wider than the screen is written whole" {
  run_as_written()
  var screen = open("block 0 1 1 - A")
  typed = " Søfart # 2".repeat(10)
  screen.press("r{typed}\rw")
  expect saved() == "block  0  1  1  -  A{typed}\n"
}

test "a file that was removed is written again only after y" {
  run_as_written()
  var screen = open(sample)
  Fs.files.clear()
  screen.press("w")
  expect screen.shows("The file has changed") and Fs.files.is_empty()
  screen.press("y")
  expect screen.shows("Written.") and saved().contains("PMR446")
}

test "after a y that fails, w asks again before it overwrites someone else's change" {
  run_as_written()
  var screen = open(sample)
  replace_file("theirs")
  Fs.free_bytes = 0
  screen.press(">wy")
  expect screen.shows("Not written")
  Fs.free_bytes = 1_000_000
  screen.press("w")
  expect saved() == "theirs" and screen.shows("The file has changed")
}

test "w doesn't ask once someone else's change has been taken back" {
  run_as_written()
  var screen = open(sample)
  replace_file("theirs")
  screen.press(">w{escape}")
  replace_file(sample)
  screen.press("w")
  expect screen.shows("Written.") and saved().contains("156025000")
}

test "y and d do nothing unless they answer their own questions" {
  run_as_written()
  var screen = open(sample)
  replace_file("theirs")
  screen.press(">")
  screen.press(
    each("yd", "/yd", "ryd", "vyd", "ayd", "eyd", "cyd", "e\r-50k\rd", "xd", "?yd", "qy", "wd")
  )
  expect saved() == "theirs" and not screen.session.has_quit()
}

test "Ctrl-C asks first from every dialog, and Escape goes back to the changes" {
  run_as_written()
  var screen = open(sample)
  replace_file("theirs")
  screen.press(">{each("", "/", "r", "v", "a", "e", "e\r-50k\r", "c", "x", "?", "w")}{ctrl_c}")
  expect screen.shows("changes that aren't written") and not screen.session.has_quit()
  screen.press(escape)
  expect screen.app.dialog is none and screen.shows("modified") and not screen.session.has_quit()
}

test "w asks if someone has put back what the file held before it was written" {
  run_as_written()
  var screen = open(sample)
  screen.press(">w")
  replace_file(sample)
  screen.press("w")
  expect screen.shows("The file has changed") and saved() == sample
}

test "a file that's read-only isn't written, and w says why" {
  run_as_written()
  var screen = open(sample)
  file_details.chmod("plan.txt", 0o444)
  screen.press(">w")
  expect screen.shows("Not written") and screen.shows("denied") and saved() == sample
}

test "any numbers can be given to a and e, and what they make is written and undone" (
  span: Span,
  first: Int,
  second: Int,
  third: Int,
) {
  run_as_written()
  original = "block  {span.low}  {span.high}  {span.raster}  -  A\n"
  var screen = open(original)
  for keys in [
    "e{first}\r{second}\ry",
    "e\r+{third}\r",
    "a{first}\r{second}\r1\r{third}\rB\rb\r",
    "a\r{second}\r1\r\rC\r",
    "xy",
  ] {
    screen.press("{keys}{escape}")
    screen.press("w")
    expect screen.shows("Written.") and screen.is_as_opened()
  }

  screen.press("{"u".repeat(5)}w")
  expect saved() == original
}

const ctrl_c_warning = "Another Ctrl-C discards the changes."

test "a first Ctrl-C at q's question stays there, and says what another would do" {
  run_as_written()
  var screen = open(look_alikes)
  screen.press("<")
  for _ in 0..2 {
    screen.press("q")
    expect screen.shows("changes that aren't written") and not screen.shows("Ctrl-C")
    screen.press(ctrl_c)
    expect not screen.session.has_quit()
    expect screen.shows(ctrl_c_warning) and screen.shows("escape cancel")
    screen.press(escape)
    expect screen.shows("modified") and screen.app.dialog is none
  }

  screen.press("{each("", "q")}{ctrl_c}{ctrl_c}")
  expect screen.session.has_quit() and saved() == look_alikes
}

// Enough keys to reach every dialog, and to leave it in every way but by d.
table Stroke | keys: Str {
  interrupt  | ctrl_c
  quit       | "q"
  cancel     | escape
  enter      | "\r"
  move_down  | "<"
  undo       | "u"
  write      | "w"
  yes        | "y"
  find       | "/"
  rename     | "r"
  move       | "v"
  add        | "a"
  cut_off    | "e\r-50k\r"
  rechannel  | "c"
  delete     | "x"
  help       | "?"
}

type Strokes = List<Stroke> where it.size <= 12

test "after any keys, Ctrl-C discards changes only while the screen says so, and never the first" (
  strokes: Strokes,
  is_file_changed: Bool,
) {
  run_as_written()
  var screen = open(sample)
  if is_file_changed { replace_file("theirs") }

  // Whether Ctrl-C has been pressed, with nothing since that answers the question.
  var is_warned = false
  for stroke in [Stroke.move_down] + strokes + [Stroke.interrupt, :interrupt] {
    is_modified = screen.app.editor.has_unsaved_changes()
    screen.press(stroke.keys)
    if stroke is :interrupt {
      expect screen.session.has_quit() == (is_warned or not is_modified)
      is_warned = true
    }

    if screen.session.has_quit() { return }
    if stroke is :cancel | :write { is_warned = false }
    expect screen.shows(ctrl_c_warning) == is_warned
  }
}

test "a merged block that's first still has both comments when the file is opened again" {
  run_as_written()
  var screen = open("""
    # Licence 17
    block 450000000 451000000 25000 - A

    # Licence 18
    block 451000000 452000000 25000 - B
    block 460000000 461000000 25000 - C
    """)
  screen.press("mw")
  expect saved().starts_with("# Licence 17\n# Licence 18\nblock  450000000  452000000")
  var reopened = open(saved())
  reopened.press("xyw")
  expect single_spaced(saved()) == "block 460000000 461000000 25000 - C\n"
}

test "a block that becomes the first keeps its heading, and undo brings back the blank line" {
  run_as_written()
  (a, b) = ("block 450000000 451000000 25000 - A\n", "block 452000000 453000000 25000 - B\n")
  moved_a = "block 460000000 461000000 25000 - A\n"
  original = "# Draft plan\n\n{a}# Marine band\n\n{b}"
  var screen = open(original)
  screen.press("v+10M\rw")
  expect single_spaced(saved()) == "# Draft plan\n\n# Marine band\n{b}{moved_a}"
  if each(true, false) {
    var reopened = open(saved())
    reopened.press("xyw")
    expect single_spaced(saved()) == "# Draft plan\n\n{moved_a}"
  } else {
    screen.press("uw")
    expect single_spaced(saved()) == original
  }
}

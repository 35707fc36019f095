// Generated keys, plans and numbers, across the commands.
import system { FakeDisk }
import ../editor { Editor }
import ../model { Addition, Expected, Model, Sketches, Step, single_spaced }
import ../plan_file
import ../span { Span }
import ../units
import ./plans { sample }
import ./screen { Screen, down, escape, home, left, open, right, saved, up }

with Fs, Disk, FileInfo, FileControl = FakeDisk.new()

type Columns = Int where 0 <= it <= 100
type Rows = Int where 0 <= it <= 30

test "no keys panic on a screen of any size, or save an overlap" (
  choices: List<u8>,
  columns: Columns,
  rows: Rows,
) {
  set_time_limit(5m)  // A run may type thousands of keys into one field, and draws it after each.
  run_as_written()
  keys = [
    up,
    down,
    left,
    right,
    escape,
    "\r",
    "s",
    "m",
    "r",
    "v",
    "a",
    "e",
    "c",
    "x",
    "<",
    ">",
    "u",
    "U",
    "p",
    "o",
    "w",
    "q",
    "y",
    "/",
    "?",
    "+",
    "-",
    "2",
    "é",
  ]
  var screen = open(sample)
  screen.session.resize((columns, rows))
  for choice in choices { screen.press(keys[choice % keys.size]) }
  expect Editor.new(plan_file.open("plan.txt").1).layout.overlaps.is_empty()
}

fn Screen.take_step(edit self, step: Step, label_prefix: Str) {
  count = @app.editor.selected().span.channel_count()
  @press(match step {
    :choose(choice) => "{home}{down.repeat(choice % @app.editor.row_count())}"
    :split(choice) => "{left.repeat(@app.editor.channel)}{right.repeat(choice % count)}s"
    :merge => "m"
    :move(distance) => "v{distance}\r"
    :rename => "r{home}{label_prefix}\r"
    :add(addition) => add_keys(addition, @app.editor.selected().span.high, label_prefix)
    :resize(low, high, says_yes) => {
      edge = @app.editor.selected().span.high + high
      "e{units.with_sign(low)}\r{edge}\r{if says_yes { "y" } else { "" }}"
    }
    :rechannel(raster) => "c{raster}\r"
    :delete => "xy"
    :undo => "u"
    :redo => "U"
    :write => "w"
  })

  // An edit that's refused, or that's waiting for y, leaves its dialog open.
  if @app.dialog is some(:move | :rechannel | :form | :cut_off(_, _)) { @press(escape) }
}

fn add_keys(addition: Addition, selected_high: Int, label: Str) -> Text {
  low = selected_high + addition.gap
  keys = "a{low}\r{low + addition.width}\r{addition.raster()}\r"
  match addition.offset() {
    some(offset) => "{keys}{offset}\r{label}\r{label}p\r"
    none => "{keys}\r{label}\r"
  }
}

type FewSteps = List<Step> where it.size <= 12

test "keys edit the highlighted block, and write the plan, as the model does" (
  sketches: Sketches,
  steps: FewSteps,
) {
  run_as_written()
  var expected = Expected.new(Model.sketched(sketches)), screen = open(expected.file())
  screen.session.resize((110, 20))
  screen.press("")
  for step in steps + [Step.write] {
    label = screen.chosen_label()
    screen.take_step(step, expected.label_prefix())
    outcome = Model.of(screen.app.editor.plan())
    expected.follow(step, label, outcome)
    expect outcome == expected.plan() and single_spaced(saved()) == expected.file()
    expect screen.shows("modified") == expected.is_modified()
  }
}

test "a block anywhere in the spectrum can be edited, written and undone" (
  span: Span,
  distance: Int,
) {
  run_as_written()
  original = "block  {span.low}  {span.high}  {span.raster}  -  A\n"
  var screen = open(original)
  for keys in ["{right}s", "v{distance}\r", escape, ">", "+", "<", "{home}m", "w"] {
    screen.press(keys)
  }

  screen.press("{"u".repeat(5)}w")
  expect saved() == original
}

test "any numbers can be given to a and e, and what they make is written and undone" (
  span: Span,
  first: Int,
  second: Int,
  third: Int,
) {
  run_as_written()
  original = "block  {span.low}  {span.high}  {span.raster}  -  A\n"
  var screen = open(original)
  for keys in [
    "e{first}\r{second}\ry",
    "e\r+{third}\r",
    "a{first}\r{second}\r1\r{third}\rB\rb\r",
    "a\r{second}\r1\r\rC\r",
    "xy",
  ] {
    screen.press("{keys}{escape}")
    screen.press("w")
    expect screen.shows("Written.") and screen.is_as_opened()
  }

  screen.press("{"u".repeat(5)}w")
  expect saved() == original
}

// Checks the editor and its file against the plain model in model.tests.
import sim
import system { FakeDisk }
import ./block { Shifts }
import ./model { Addition, Expected, Model, Sketches, Step, single_spaced }
import ./plan { NewBlock, NewPartner }
import ./plan_file
import ./reading
import ./span { Hertz }

with Fs, Disk = FakeDisk.new()

fn take_step(edit app: App, step: Step, label_prefix: Str) {
  edit editor = app.editor
  match step {
    :choose(choice) => editor.select_row(choice % editor.row_count())
    :split(choice) => {
      editor.go_to(editor.row, choice % editor.selected().span.channel_count())
      editor.split()
    }
    :merge => editor.merge()
    :move(distance) => _ = editor.move(distance)
    :rename => _ = editor.rename("{label_prefix}{editor.selected().label}")
    :add(addition) => {
      // The form refuses an edge that's below 0 Hz.
      low = Hertz.of(editor.selected().span.high + addition.gap) else return
      partner = addition.offset().map(offset => NewPartner { offset, label: "{label_prefix}p" })
      (high, raster) = (low + addition.width, addition.raster())
      _ = editor.add(NewBlock { low, high, raster, label: label_prefix, partner })
    }
    :resize(low, high, says_yes) => _ = editor.resize(Shifts { low, high }, drops_labels: says_yes)
    :rechannel(raster) => _ = editor.rechannel(raster)
    :delete => editor.delete()
    :undo => editor.undo()
    :redo => editor.redo()
    :write => _ = app.write()
  }
}

// Takes the steps, and then undoes them all.
fn check_steps(start: Model, steps: [Step]) {
  run_as_written()
  Fs.files["plan.txt"] = start.text().into_bytes()
  (file, plan) = plan_file.open("plan.txt")
  var app = App { editor: Editor.new(plan), file }, expected = Expected.new(start)
  expect Model.of(plan) == start
  for step in steps + List.filled(steps.size, Step.undo) {
    label = copy app.editor.selected().label
    take_step(edit app, step, expected.label_prefix())
    outcome = Model.of(app.editor.plan())
    expected.follow(step, label, outcome)
    expect outcome == expected.plan()
    expect app.editor.has_unsaved_changes() == expected.is_modified()
    expect single_spaced(Fs.files["plan.txt"].utf8_lossy()) == expected.file()
    if outcome.has_overlap() {
      expect writing.to_text(app.editor.plan()) fails writing.Overlapping {}
    } else {
      expect Model.of(reading.parse(writing.to_text(app.editor.plan()))) == outcome.reopened()
    }
  }

  expect app.editor.plan().blocks.values == plan.blocks.values
}

test "any plan is edited and written as the model is" (sketches: Sketches, steps: List<Step>) {
  check_steps(Model.sketched(sketches), steps)
}

// Two pairs that can merge, a pair whose rasters differ, and blocks with no partner.
const crowded = """
  # The header

  block 3 11 2 +40 A
  # About one
  channel 2 one
  # About B
  block 11 15 2 +40 B
  # About two
  channel 2 two
  block 15 19 2 +40 C
  block 19 25 2 - D
  block 27 30 1 - E
  block 43 51 2 -40 a
  channel 4 three
  # About b
  block 51 55 2 -40 b
  block 55 59 1 -40 c
  # The footer
  """

test "a crowded plan is edited and written as the model is" (steps: List<Step>) {
  check_steps(Model.of(reading.parse(crowded)), steps)
}

test "undo keeps each kind of edit that came before, and the comments" {
  addition = Addition { gap: 20, width: 4, is_fine: false, duplex: :above }
  edits: List<Step> = [
    :split(1),
    :merge,
    :move(-2),
    :rename,
    :add(addition),
    :resize(2, 0, true),
    :rechannel(1),
    :delete,
    :write,
  ]
  (first, second) = (edits[each(0..edits.size)], edits[each(0..edits.size)])
  check_steps(Model.of(reading.parse(crowded)), [first, second, :undo, :write, :redo, :write])
}

// Random steps seldom hit on a resize that's allowed, so this tries them all.
test "each small resize of each block is made or refused as the model says" {
  resize = Step.resize(each(-4..=4), each(-4..=4), each(false, true))
  check_steps(Model.of(reading.parse(crowded)), [:choose(u8(each(0..8))), resize])
}

test "each small raster for each block is taken or refused as the model says" {
  steps: List<Step> = [:choose(u8(each(0..8))), :rechannel(each(1..=9)), :write]
  check_steps(Model.of(reading.parse(crowded)), steps)
}

fn open_moved() -> App {
  Fs.files["plan.txt"] = copy "block  0  1  1  -  A\n".bytes
  (file, plan) = plan_file.open("plan.txt")
  var app = App { editor: Editor.new(plan), file }
  _ = app.editor.move(1)
  app
}

test "whatever fails in a write, a plan that isn't marked as modified is the one in the file" {
  var app = open_moved()
  _ = simulate(() => app.write())
  for step in [Step.undo, :redo] {
    take_step(edit app, step, "")
    expect app.editor.has_unsaved_changes()
      or Fs.files["plan.txt"] == writing.to_text(app.editor.plan())
  }
}

const fault_after_replacing =
  "lost_request(Disk.sync_yielding, 2), errors(Disk.sync, 1, failed(full))"

test "undo doesn't count as saved after a write that failed once it had replaced the file" {
  var app = open_moved()
  expect not simulate(replay: fault_after_replacing, () => app.write())
  expect Fs.files["plan.txt"] == "block  1  2  1  -  A\n"
  app.editor.undo()
  expect app.editor.has_unsaved_changes()
}

test "a write that failed once it had replaced the file isn't taken for someone else's change" {
  var app = open_moved()
  expect not simulate(replay: fault_after_replacing, () => app.write())
  expect Fs.files["plan.txt"] == "block  1  2  1  -  A\n"
  _ = app.editor.move(1)
  expect app.write() and Fs.files["plan.txt"] == "block  2  3  1  -  A\n"
}

test "whatever fails in earlier writes, w works at once if nobody else has changed the file" {
  var app = open_moved()
  simulate(() => {
    for _ in 0..2 {
      _ = app.write()
      expect app.dialog is none
      _ = app.editor.move(1)
    }
  })

  expect app.write() and Fs.files["plan.txt"] == "block  3  4  1  -  A\n"
}

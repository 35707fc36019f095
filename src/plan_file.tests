import sim
import system { FakeDisk }
import tasks

const original = "block  100  140  10  -  A\n"
const renamed = "block  100  140  10  -  Renamed\n"

fn disk_with_plan() -> FakeDisk {
  var disk = FakeDisk.new()
  disk.files["plan.txt"] = copy original.bytes
  disk
}

with Fs, Disk = disk_with_plan()

fn open_renamed(label: Str) -> (PlanFile, Plan) {
  (file, opened) = open("plan.txt")
  var plan = opened
  plan.rename(plan.in_order()[0], label)
  (file, plan)
}

fn save_renamed() -> Bool {
  (opened, plan) = open_renamed("Renamed")
  var file = opened
  file.save(plan, overwrites: false)
  true
}

test "whatever fails, the file holds the old plan or the new, and the new once it's written" {
  is_written = simulate(() => sim.with_crashes(() => save_renamed() catch _ { false }))
  Disk.restart(Sim.below(9))
  saved = Fs.files["plan.txt"]
  expect saved == renamed or (saved == original and not is_written)
}

test "of two editors that write at once, one is told that the file has changed" {
  editors = [open_renamed("One"), open_renamed("Two")]
  outcomes = simulate(except: sim.FaultKind.all, () => tasks.map(editors, ((opened, plan)) => {
    var file = opened
    file.save(plan, overwrites: false) catch io.Error { reason: :changed, .. } { return none }
    some(writing.to_text(plan))
  }))

  expect outcomes.filter_map(text => text) == [Fs.files["plan.txt"].utf8_lossy()]
}

test "a file that isn't UTF-8 isn't opened" {
  Fs.files["plan.txt"] = [0xff]
  expect open("plan.txt") fails io.Error { reason: :not_utf8, .. }
}

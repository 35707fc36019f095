// These tests run the real main on a fake terminal. Time is simulated, so waiting takes no time.
import sockets { FakeSignals }
import system { FakeDisk, FakeEnv, FakeLog, FakeStdin, FakeStdout }
import unix { FakeTerminal }
import ./view_tests/plans { three_pagings }
import ./view_tests/screen { ctrl_c, down, end, escape, home }

const sample = "block 446000000 446200000 12500 - PMR446\n"

fn disk_with_sample() -> FakeDisk {
  var disk = FakeDisk.new()
  disk.files["plan.txt"] = copy sample.bytes
  disk
}

with Env = FakeEnv { vars: Map(), arguments: ["plan.txt"] },
  Fs, Disk = disk_with_sample(),
  Log = FakeLog.new(),
  Signals = FakeSignals.new(),
  Stdin = FakeStdin { input: [], stays_open: true },
  Stdout, Console = FakeStdout.new(),
  Terminal = FakeTerminal.new()

test "q quits, and the terminal is put back" {
  // If the q were lost, the program would rightly keep running.
  run_as_written()
  Stdin.after(2s, "q")
  expect main() == 0 and Terminal.mode is :normal
  expect Stdout.out.contains("PMR446")
}

test "Ctrl-C isn't a success" {
  run_as_written()
  Stdin.after(1s, ctrl_c)
  expect main() == 130
}

test "the terminal is put back after SIGTERM" {
  run_as_written()  // If the signal were lost, the program would rightly keep running.
  Signals.after(1s, :term)
  _ = main()
  expect Terminal.mode is :normal and Signals.exit_signal == :term
}

test "it says so if there's no terminal" {
  Terminal.attached = false
  expect main() == 1 and Log.lines.any(line => line.contains("can't use the terminal"))
}

test "a mistake in the file is reported with its line" {
  run_as_written()
  Fs.files["plan.txt"] = copy "# Plan\nblock 100 130 0 - A\n".bytes
  expect main() == 1
  expect Log.lines == ["bandplan: line 2: expected a raster, as a whole number of hertz above 0"]
}

test "a missing file is reported" {
  run_as_written()
  Fs.files.clear()
  expect main() == 1 and Log.lines.any(line => line.contains("no such file"))
}

test "a file with no blocks is reported" {
  run_as_written()
  Fs.files["plan.txt"] = copy "# To do\n".bytes
  expect main() == 1 and Log.lines == ["bandplan: the file has no blocks to edit"]
}

test "a second Ctrl-C discards the changes, and leaves the file alone" {
  run_as_written()
  Stdin.after(1s, ">{ctrl_c}")
  Stdin.after(2s, ctrl_c)
  expect main() == 130 and Fs.files["plan.txt"] == sample
  expect Stdout.out.contains("discard")
}

// Presses the keys a second apart, and returns the exit code. The program has to wait for the last.
fn run_with(keys: [Str]) -> u8 {
  start = Clock.monotonic()
  for at, key in keys { Stdin.after(1s * (at + 1), key) }
  code = main()
  expect Clock.monotonic() - start >= 1s * keys.size
  code
}

test "Ctrl-C at q's question discards the changes only the second time, even after Escape" {
  run_as_written()
  expect run_with(["<", "q", ctrl_c, escape, "q", ctrl_c, ctrl_c]) == 130
  expect Fs.files["plan.txt"] == sample
}

test "after Ctrl-C and a w that's refused, it takes two more to exit with 130" {
  run_as_written()
  Fs.files["plan.txt"] = copy three_pagings.bytes
  expect run_with([down, "v+500k\r", home, ctrl_c, "w", ctrl_c, ctrl_c]) == 130
  expect Fs.files["plan.txt"] == three_pagings
}

test "w after Ctrl-C writes the changes, and exits with 0" {
  run_as_written()
  Fs.files["plan.txt"] = copy three_pagings.bytes
  expect run_with([end, ">", ctrl_c, "w"]) == 0
  expect Fs.files["plan.txt"].ends_with("block  480025000  481025000  25000  -          Paging\n")
}

// Types into the built program, PROGRAM, on a terminal of its own, and checks what it draws.
import exec
import io
import net
import settings
import tasks
import extra/tui

// Plays the program's output on `screen`, which is a terminal emulator, until that shows `text`.
fn wait_for(terminal: net.Conn, edit screen: tui.Pane, text: Str) {
  while not screen.frame(0).text().contains(text) {
    output = tasks.limit_waits(60s, () => terminal.next()) catch _ { none }
    _ = screen.push(output else panic("it didn't show {text}, but {screen.frame(0).text()}"))
  }
}

// Opens the plan, types each group of keys and waits for its text, and then quits. Returns the
// file.
fn edit_plan(plan: Str, steps: [(Str, Str)]) -> Text {
  program = settings.program("PROGRAM") else panic("PROGRAM isn't set")
  options = exec.Start {
    input: :terminal,
    output: :terminal,
    rows: 24,
    columns: 80,
    input_permit: exec.any_input(),
  }

  io.save("plan.txt", plan)
  :started(child) = exec.start("{program} plan.txt", options) else panic("it didn't start")
  terminal = Exec.stream(child, :input) else panic("it has no terminal")
  var screen = tui.Pane.new(80, 24, 0)
  for (keys, expected) in steps {
    terminal.add(keys.bytes)
    wait_for(terminal, edit screen, expected)
  }

  terminal.add("q".bytes)

  // Read to the end, since it can't end while the terminal's buffer is full.
  while tasks.limit_waits(60s, () => terminal.next()) is not none {}
  if not exec.wait_for_end(child) is :exited(0) { panic("it didn't end cleanly") }
  io.read_text("plan.txt")
}

fn check_small_plan() {
  saved =
    edit_plan("block 446000000 446200000 12500 - PMR446\n", [("", "PMR446"), (">w", "Written.")])
  if saved != "block  446012500  446212500  12500  -  PMR446\n" { panic("it wrote {saved}") }
}

// This is more than a national plan has. The build that scripts get checks the whole IdMap at each
// block that's added, so a much larger plan would be slow to open here, and only here.
fn check_large_plan() {
  var plan = ""
  for pair in 0..10_000 {
    (up, down) = (pair * 100_000, pair * 100_000 + 10_000_000_000)
    plan.add("block {up} {up + 100_000} 12500 +10000000000 Up {pair}\nchannel 3 Call{pair}\n")
    plan.add("block {down} {down + 100_000} 12500 -10000000000 Down {pair}\n")
  }

  saved = edit_plan(plan, [
    ("", "20,000 blocks"),
    ("/Call9998\rs", "Split Up 9998 and its partner at 999.825 MHz."),
    (">w", "Not written"),
    ("um", "Merged Up 9998 (part 2) with Up 9999"),
    ("r!\rw", "Written."),
    ("a\r1001M\r\r+10G\rNew up\rNew down\r", "Added New up and its partner."),
    ("e-12.5k\r\r", "it would overlap Up 9998 (part 2)!"),
    ("\x1b[A\x15\r+1M\r", "Resized New up and its partner."),
    ("/Call5000\re+50k\r\r", "cut off 1 labeled channel"),
    ("yx", "They have 0 labeled channels."),
    ("yuU", "Redone: Deleted Up 5000 and its partner."),
    ("/Call7000\rc10k\r", "of Call7000 at 700.025"),
    ("\x156.25k\r", "5 of 16"),
    ("pc37.5k\r", "25 kHz was given up at the top"),
    ("/UP 12 ch 2\r", "1.2125–1.225 MHz"),
    ("w", "Written."),
  ])
  if not saved.contains("700075000    6250   +10000000000  Up 7000\n  channel  5") {
    panic("it didn't write the new raster")
  }

  if not saved.contains("11000000000  11002000000  12500  -10000000000  New down\n") {
    panic("it didn't write the new partner")
  }

  if saved.lines().size != 29_999 { panic("it wrote {saved.lines().size} lines") }
  if not saved.contains("10999825000  11000000000  12500  -10000000000  Down 9998 (part 2)\n") {
    panic("it didn't write the merged partner")
  }
}

fn main() {
  check_small_plan()
  check_large_plan()
}

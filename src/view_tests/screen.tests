// Helpers for the tests in this folder, which press keys and read back the screen and the file. A
// Session runs the view with no terminal.
import system { FakeDisk }
import extra/term_ui as ui
import ../app { App }
import ../editor { Editor }
import ../model { Model, single_spaced }
import ../plan_file
import ../view
import ./plans { band }

with Fs, Disk, FileInfo, FileControl = FakeDisk.new()

pub const up = "\x1b[A"
pub const down = "\x1b[B"
pub const right = "\x1b[C"
pub const left = "\x1b[D"
pub const home = "\x1b[H"
pub const end = "\x1b[F"
pub const page_up = "\x1b[5~"
pub const page_down = "\x1b[6~"
pub const escape = "\x1b"
pub const ctrl_c = "\x03"
pub const clear_line = "\x15"
pub const shift_left = "\x1b[1;2D"
pub const shift_right = "\x1b[1;2C"

// Returns the keys that give these answers in turn.
pub fn answers(all: [Str]) -> Text { all.map(answer => "{answer}\r").join("") }

pub data Screen { app: App, session: ui.Session, text: Text = "", highlighted: Text = "" }

pub fn open(plan_text: Str) -> Screen {
  replace_file(plan_text)
  (file, plan) = plan_file.open("plan.txt")
  var screen = Screen {
    app: App { editor: Editor.new(plan), file },
    session: ui.Session.new((80, 24)),
  }

  screen.press("")
  screen
}

// Opens `band`, goes to a block or a channel, and presses any keys there.
pub fn open_at(label: Str, keys: Str = "") -> Screen {
  var screen = open(band)
  screen.press("/{label}\r{keys}")
  screen
}

pub fn Screen.press(edit self, keys: Str) {
  @session.send_keys(keys)
  frame = @session.render((edit provider) => with ui.View = edit provider { view.show(edit @app) })
  @text = frame.text()
  @highlighted = ui.highlighted_text(frame)
}

// Returns true if a line of the screen has these words, however they're spaced. A message that
// `may_wrap` can go on to the next line.
pub fn Screen.shows(self, words: Str, may_wrap: Bool = false) -> Bool {
  single_spaced(if may_wrap { @text.replace("\n", " ") } else { @text }).contains(words)
}

// Returns the label in the list's highlighted row, which is a word and perhaps a part number.
pub fn Screen.chosen_label(self) -> Text {
  words = @highlighted.words().list()
  if words[1] == "(part" { words[..3].join(" ") } else { words[0] }
}

// Returns true if the plan is the one in the file, and isn't shown as modified.
pub fn Screen.is_as_opened(self) -> Bool {
  Model.of(@app.editor.plan()) == Model.of(plan_file.open("plan.txt").1) and not @shows("modified")
}

pub fn replace_file(text: Str) { Fs.files["plan.txt"] = copy text.bytes }

pub fn saved() -> Text { Fs.files["plan.txt"].utf8_lossy() }

// Returns true if the file has this line, however it's spaced.
pub fn has_saved(line: Str) -> Bool { single_spaced(saved()).lines().has(line) }

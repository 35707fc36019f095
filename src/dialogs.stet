// The dialogs that open over the plan.
import extra/term_ui as ui
import extra/tui { Run, Style }
import ./app { App }
import ./block { Block, Shifts }
import ./finder { Place }
import ./units

pub fn show(edit app: App) {
  match app.dialog {
    none => {}
    some(:find) => find_dialog(edit app)
    some(:rename) => rename_dialog(edit app)
    some(:move) => move_dialog(edit app)
    some(:rechannel) => rechannel_dialog(edit app)
    some(:form) => match app.form.purpose {
      :add => add_dialog(edit app)
      :resize => resize_dialog(edit app)
    }
    some(:cut_off(shifts, count)) => cut_off_dialog(edit app, shifts, count)
    some(:delete) => delete_dialog(edit app)
    some(:overwrite) => overwrite_dialog(edit app)
    some(:quit(after_ctrl_c)) => quit_dialog(edit app, after_ctrl_c)
    some(:help) => help_dialog(edit app)
  }
}

fn find_dialog(edit app: App) {
  ui.dialog("find", "Find a block or a channel", width: :percent(80), height: :percent(60), () => {
    before = copy app.typed
    if ui.text_input(
      "query",
      edit app.typed,
      placeholder: "letters of a label, then any channel number",
    ) {
      app.go_to_match()
    }

    if app.typed != before { app.search() }

    ui.separator()
    matches = app.matches.value
    if matches.is_empty() { ui.label("Nothing matches.") }
    app.selected_match = ui.list(
      "matches",
      matches.size,
      app.selected_match,
      takes_focus: false,
      at => { match_line(app, matches[at]) },
    )
    cancel_key(edit app)
  })
}

// Shows the letters that matched, and the frequency, since labels needn't be unique.
fn match_line(app: App, place: Place) {
  name = place.name(app.editor)
  offsets = finder.matched_offsets(app.typed, name)
  var runs = List<Run>(), offset = 0
  for char in name.chars {
    style = if offsets.has(offset) { Style { color: :cyan, bold: true } } else { Style {} }
    runs.push(Run { text: "{char}", style })
    offset += char.utf8_size()
  }

  ui.row(gap: 2, () => {
    ui.styled_text(runs, wraps: false, width: :fill)
    ui.label(units.in_megahertz(place.lower_edge(app.editor)))
  })
}

fn rename_dialog(edit app: App) {
  ui.dialog("rename", "Rename {app.editor.selected().label}", () => {
    if ui.text_input("label", edit app.typed) and app.editor.rename(app.typed) { app.dialog = none }
    cancel_key(edit app)
  })
}

fn move_dialog(edit app: App) {
  ui.dialog("move", "Move {app.editor.subject()}", () => {
    ui.label("By how much? The raster is {units.with_unit(app.editor.selected().span.raster)}.")
    if ui.text_input("distance", edit app.typed, placeholder: "+200 kHz, -1.5M") {
      app.take_distance()
    }

    cancel_key(edit app)
  })
}

fn rechannel_dialog(edit app: App) {
  ui.dialog(
    "rechannel",
    "Change the raster of {app.editor.selected().label}",
    width: :fixed(60),
    () => {
      raster = units.with_unit(app.editor.selected().span.raster)
      ui.text("The raster is {raster}. Enter alone keeps it.")
      if ui.text_input("raster", edit app.typed, placeholder: raster) { app.take_raster() }
      cancel_key(edit app)
    },
  )
}

fn add_dialog(edit app: App) {
  ui.dialog("add", "Add a block", width: :fixed(60), () => {
    ui.label("Enter alone takes the suggestion.")
    form_fields(edit app)
  })
}

fn resize_dialog(edit app: App) {
  ui.dialog("resize", "Resize {app.editor.subject()}", width: :fixed(60), () => {
    raster = app.editor.selected().span.raster
    var rasters = "The raster is {units.with_unit(raster)}"
    if app.editor.partner() is some(partner) and partner.span.raster != raster {
      rasters.add(", and the partner's is {units.with_unit(partner.span.raster)}")
    }

    ui.text("Enter alone keeps an edge, and + or - shifts it.\n{rasters}.")
    form_fields(edit app)
  })
}

fn form_fields(edit app: App) {
  for question in app.form.questions() {
    suggestion = app.form.suggestion(question, app.editor)
    ui.row(() => {
      ui.label(question.title, style: Style { bold: true }, width: :fixed(17))
      if ui.text_input(question.name, edit app.form.answer(question), placeholder: suggestion) {
        ui.focus(app.take_answer(question).name)
      }
    })
  }

  ui.label("Use ↑ and ↓ to correct an answer.")
  cancel_key(edit app)
}

fn cut_off_dialog(edit app: App, shifts: Shifts, count: Int) {
  ui.dialog("cut off", "Resize {app.editor.subject()}", width: :fixed(60), () => {
    ui.text("That would cut off {labeled_channels(count)}, with any comments.")
    if ui.is_pressed(:char('y'), help: "resize anyway") { app.resize(shifts, drops_labels: true) }
    cancel_key(edit app)
  })
}

// Each label has a row of its own, so that a long one can't push the rest off the screen.
fn delete_dialog(edit app: App) {
  ui.dialog("delete", "Delete", width: :fixed(72), () => {
    (block, partner) = (app.editor.selected(), app.editor.partner())
    count = labeled_channels(block.labeled.size + (partner?.labeled.size else 0))
    deletion_row("Delete", block)
    if partner is some(other) { deletion_row("and its partner", other) }
    ui.text(if partner is none { "It has {count}." } else { "They have {count}." })
    if ui.is_pressed(:char('y'), help: "delete") {
      app.editor.delete()
      app.dialog = none
    }

    cancel_key(edit app)
  })
}

fn deletion_row(before: Str, block: Block) {
  ui.row(gap: 2, () => {
    ui.label("{before} {block.label}", width: :fill)
    ui.label(units.range(block.span))
  })
}

fn labeled_channels(count: Int) -> Text { count.with_noun("labeled channel", "labeled channels") }

fn overwrite_dialog(edit app: App) {
  ui.dialog("overwrite", "The file has changed", () => {
    ui.text("Something else has changed or removed the file. Writing this plan will undo that.")
    if ui.is_pressed(:char('y'), help: "write anyway") { _ = app.write(overwrites: true) }
    cancel_key(edit app)
  })
}

fn quit_dialog(edit app: App, after_ctrl_c: Bool) {
  ui.dialog("quit", "Quit", () => {
    ui.text("The plan has changes that aren't written.")
    if after_ctrl_c { ui.text("Another Ctrl-C discards the changes.") }
    if ui.is_pressed(:char('w'), help: "write and quit") and app.write() { ui.quit() }
    if ui.is_pressed(:char('d'), help: "discard") { ui.quit() }
    cancel_key(edit app)
  })
}

const help_rows: List<(Text, Text)> = [
  ("↑ ↓", "choose a block"),
  ("← →", "choose a channel, ten at a time with Shift"),
  ("/", "find a block or a channel"),
  ("p  o", "go to the partner, or to the next overlap"),
  ("s", "split at ▲, the channel's lower edge"),
  ("m", "merge with the next block up in frequency"),
  ("r", "rename"),
  ("v  < >", "move by a distance, or by one channel"),
  ("a", "add a block or a pair, in free spectrum"),
  ("e", "resize, by its lower and upper edges"),
  ("c", "change the block's raster"),
  ("x", "delete the block and its partner"),
  ("u  U", "undo, redo"),
  ("+ -", "zoom the lower ruler"),
  ("w  q", "write the file, quit"),
  ("", ""),
  ("█  ·  X", "a block, a gap, an overlap"),
  ("─  ═", "the selected block, its partner"),
]

fn help_dialog(edit app: App) {
  ui.dialog("help", "Help", width: :fixed(58), () => {
    for (keys, meaning) in help_rows {
      ui.row(() => {
        ui.label(keys, style: Style { bold: true }, width: :fixed(9))
        ui.label(meaning)
      })
    }

    if ui.is_pressed(:escape, help: "close") or ui.is_pressed(:char('?')) { app.dialog = none }
    ui.key_help()
  })
}

fn cancel_key(edit app: App) {
  if ui.is_pressed(:escape, help: "cancel") { app.dialog = none }
  ui.key_help()
}

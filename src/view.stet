// What the screen shows, and what each key does.
import extra/term_ui as ui
import extra/tui { Style }
import ./editor { Editor }
import ./layout { Row }
import ./ruler
import ./units

table Column | title: Str  | align: ui.Align {
  label      | "Block"     | :left
  low        | "From MHz"  | :right
  high       | "To MHz"    | :right
  channels   | "Channels"  | :right
  duplex     | "Duplex"    | :right
  fit        | "Gap above" | :right
}

type Dialog = rename | move

pub type App { pub editor: Editor, dialog: Dialog? = none, typed: Text = "", zoom: Int = 0 }

pub fn App.new(take editor: Editor) -> App { App { editor } }

fn App.open(edit self, dialog: Dialog, typed: Str = "") {
  (@dialog, @typed) = (dialog, typed)
  @editor.clear_notice()
}

// Steps that wouldn't change the picture aren't counted, so that the opposite key works at once.
fn App.change_zoom(edit self, step: Int) {
  shown = ruler.window(@editor, @zoom)
  var zoom = @zoom + step

  // The zoom may have been set on a block that had further to go.
  while zoom * step <= 0 and ruler.window(@editor, zoom) == shown { zoom += step }
  if ruler.window(@editor, zoom) != shown { @zoom = zoom }
}

// This runs again after every key, so the app is changed only inside a handler.
pub fn show(edit app: App) {
  rulers(edit app)
  ui.separator()
  block_table(edit app.editor)
  ui.separator()
  selection_details(app.editor)
  notice_line(app.editor)
  channel_keys(edit app.editor)
  command_keys(edit app)
  ui.key_help()

  match app.dialog {
    none => {}
    some(:rename) => rename_dialog(edit app)
    some(:move) => move_dialog(edit app)
  }
}

fn rulers(edit app: App) {
  ui.canvas(
    height: :fixed(ruler.overview_rows),
    (edit frame) => ruler.draw_overview(edit frame, app.editor),
  )
  ui.canvas(
    height: :fixed(ruler.close_up_rows),
    (edit frame) => ruler.draw_close_up(edit frame, app.editor, app.zoom),
  )
  if ui.is_pressed(:char('+')) { app.change_zoom(1) }
  if ui.is_pressed(:char('-')) { app.change_zoom(-1) }
}

fn command_keys(edit app: App) {
  if ui.is_pressed(:char('s'), help: "split") { app.editor.split() }
  if ui.is_pressed(:char('m'), help: "merge") { app.editor.merge() }
  if ui.is_pressed(:char('r'), help: "rename") { app.open(:rename, app.editor.selected().label) }
  if ui.is_pressed(:char('v'), help: "move") { app.open(:move) }
  if ui.is_pressed(:char('<')) { _ = app.editor.move(-app.editor.selected().span.raster) }
  if ui.is_pressed(:char('>')) { _ = app.editor.move(app.editor.selected().span.raster) }
  if ui.is_pressed(:char('u'), help: "undo") { app.editor.undo() }
  if ui.is_pressed(:char('U')) { app.editor.redo() }
  if ui.is_pressed(:char('p')) { app.editor.go_to_partner() }
  if ui.is_pressed(:char('o')) { app.editor.go_to_overlap() }
  if ui.is_pressed(:char('q'), help: "quit") { ui.quit() }
}

fn channel_keys(edit editor: Editor) {
  if ui.is_pressed(:left) { editor.step_channel(-1) }
  if ui.is_pressed(:right) { editor.step_channel(1) }
  if ui.is_pressed(:left, mods: :shift) { editor.step_channel(-10) }
  if ui.is_pressed(:right, mods: :shift) { editor.step_channel(10) }
}

fn block_table(edit editor: Editor) {
  headings = Column.all.map(column => ui.TableColumn {
    title: column.title,
    width: if column is :label { :fill } else { :fit },
    align: column.align,
  })

  selected = ui.table_list("blocks", headings, editor.row_count(), editor.row, (row, index) => {
    column = Column.all[index]
    ui.label(
      cell_text(editor, row, column),
      style: cell_style(editor.layout.rows[row], column),
      align: column.align,
    )
  })

  editor.select_row(selected)
}

fn cell_text(editor: Editor, row: Size, column: Column) -> Text {
  block = editor.block_at(row)
  match column {
    :label => block.label
    :low => units.megahertz(block.span.low)
    :high => units.megahertz(block.span.high)
    :channels => "{block.span.channel_count()} × {units.with_unit(block.span.raster)}"
    :duplex => if block.duplex is some(offset) { units.with_sign(offset) } else { "" }
    :fit => fit_text(editor.layout.rows[row])
  }
}

fn fit_text(row: Row) -> Text {
  if row.overlaps is not none { return "OVERLAP" }
  if row.gap_above > 0 { units.with_unit(row.gap_above) } else { "" }
}

fn cell_style(row: Row, column: Column) -> Style {
  if row.overlaps is not none { return Style { color: :red } }
  if column is :fit and row.gap_above > 0 { Style { color: :yellow } } else { Style {} }
}

fn selection_details(editor: Editor) {
  block = editor.selected()
  position = "{editor.channel + 1} of {block.span.channel_count()}"
  label = if block.labeled.get(editor.channel) is some(channel) { channel.label[..] } else { "" }
  ui.label("Channel  {units.range(editor.selected_channel())}  {position}  {label}")
  ui.label(match editor.partner() {
    some(partner) => "Partner  {units.range(partner.span)}  {partner.label}"
    none => "Partner  none"
  })
}

fn notice_line(editor: Editor) {
  match editor.notice {
    :nothing => match editor.layout.rows[editor.row].overlaps {
      some(other) =>
        ui.label("Overlaps {editor.block_at(other).label}", style: Style { color: :red })
      none => ui.label("")
    }
    :done(message) => ui.text(message, style: Style { color: :green })
    :refused(message) => ui.text(message, style: Style { color: :red, bold: true })
  }
}

fn rename_dialog(edit app: App) {
  ui.dialog("rename", "Rename {app.editor.selected().label}", () => {
    if ui.text_input("label", edit app.typed) and app.editor.rename(app.typed) { app.dialog = none }
    cancel_key(edit app)
  })
}

fn move_dialog(edit app: App) {
  ui.dialog("move", "Move {app.editor.subject()}", () => {
    ui.label("By how much? The raster is {units.with_unit(app.editor.selected().span.raster)}.")
    if ui.text_input("distance", edit app.typed, placeholder: "+200 kHz, -1.5M") {
      match units.parse_distance(app.typed.trim()) {
        some(distance) => if app.editor.move(distance) { app.dialog = none }
        none => app.editor.refuse("Type a whole number of hertz, such as +200 kHz or -1.5M.")
      }
    }

    cancel_key(edit app)
  })
}

fn cancel_key(edit app: App) {
  if ui.is_pressed(:escape, help: "cancel") { app.dialog = none }
  ui.key_help()
}

// What the screen shows, and what each key does.
import extra/term_ui as ui
import extra/tui { Style }
import ./app { App }
import ./dialogs
import ./editor { Editor }
import ./layout { Row }
import ./plan_file
import ./ruler
import ./units

// A column is left out of a screen that's narrower than its `min_screen_width`.
table Column | title: Str  | align: ui.Align | min_screen_width: Size {
  label      | "Block"     | :left           | 0
  low        | "From MHz"  | :right          | 0
  high       | "To MHz"    | :right          | 0
  channels   | "Channels"  | :right          | 76
  duplex     | "Duplex"    | :right          | 60
  fit        | "Gap above" | :right          | 0
}

// With fewer rows than this for the rulers and the list, the close-up would crowd out the list.
const min_rows_for_close_up = 12

// This runs again after every key, so the app is changed only inside a handler.
pub fn show(edit app: App) {
  // The file is written only at w, and someone else's change is overwritten only at y.
  claim before App.write(_, overwrites) {
    last ui.is_pressed(key, _, _) returned true
      and key == if overwrites { :char('y') } else { :char('w') }
  }

  // And y only does that in answer to the question.
  claim before App.write(writer, overwrites) { not overwrites or writer.dialog == :overwrite }

  // A resize drops labels only at y, in answer to the question about that resize.
  claim before Editor.resize(_, _, drops_labels) {
    not drops_labels or last ui.is_pressed(:char('y'), _, _) returned true
  }

  claim before App.resize(asker, shifts, drops_labels) {
    not drops_labels or (asker.dialog is some(:cut_off(asked, _)) and asked == shifts)
  }

  // It calls quit only if there was nothing to write, after a write, or at d. A second Ctrl-C ends
  // the program too, but without that call, so `ask_at_first_ctrl_c` is only tested.
  claim before ui.quit() {
    last Editor.has_unsaved_changes(_) returned false
      or last App.write(_, _) returned true
      or last ui.is_pressed(:char('d'), _, _) returned true
  }

  // Each of these keys is the only way to its command.
  claim before Editor.split(_) { last ui.is_pressed(:char('s'), _, _) returned true }
  claim before Editor.merge(_) { last ui.is_pressed(:char('m'), _, _) returned true }
  claim before Editor.delete(_) { last ui.is_pressed(:char('y'), _, _) returned true }
  claim before Editor.undo(_) { last ui.is_pressed(:char('u'), _, _) returned true }
  claim before Editor.redo(_) { last ui.is_pressed(:char('U'), _, _) returned true }
  claim never uses Editor.new
  claim never uses plan_file.open

  title_bar(app)
  ui.with_size((width, height) => {
    overview(app.editor)
    if height >= min_rows_for_close_up { close_up(edit app) }
    ui.separator()
    block_table(edit app.editor, width)
  })

  ui.separator()
  selection_details(app.editor)
  notice_line(app.editor)
  channel_keys(edit app.editor)
  command_keys(edit app)
  ask_at_first_ctrl_c(edit app)
  ui.key_help()
  dialogs.show(edit app)
}

fn title_bar(app: App) {
  layout = app.editor.layout
  ui.row(gap: 2, () => {
    ui.label(app.file.name(), style: Style { bold: true }, width: :fill)
    if app.editor.has_unsaved_changes() { ui.label("modified", style: Style { bold: true }) }
    ui.label(layout.rows.size.with_noun("block", "blocks"))
    ui.label(layout.gaps.size.with_noun("gap", "gaps"), style: Style { color: :yellow })
    if not layout.overlaps.is_empty() {
      ui.label(layout.overlaps.size.with_noun("overlap", "overlaps"), style: Style { color: :red })
    }
  })
}

fn overview(editor: Editor) {
  ui.canvas(
    height: :fixed(ruler.overview_rows),
    (edit frame) => ruler.draw_overview(edit frame, editor),
  )
}

fn close_up(edit app: App) {
  ui.canvas(
    height: :fixed(ruler.close_up_rows),
    (edit frame) => ruler.draw_close_up(edit frame, app.editor, app.zoom),
  )
  if ui.is_pressed(:char('+')) { app.change_zoom(1) }
  if ui.is_pressed(:char('-')) { app.change_zoom(-1) }
}

fn command_keys(edit app: App) {
  if ui.is_pressed(:char('/'), help: "find") {
    app.open(:find)
    app.search()
  }

  if ui.is_pressed(:char('s'), help: "split") { app.editor.split() }
  if ui.is_pressed(:char('m'), help: "merge") { app.editor.merge() }
  if ui.is_pressed(:char('r'), help: "rename") { app.open(:rename, app.editor.selected().label) }
  if ui.is_pressed(:char('v'), help: "move") { app.open(:move) }
  if ui.is_pressed(:char('<')) { _ = app.editor.move(-app.editor.selected().span.raster) }
  if ui.is_pressed(:char('>')) { _ = app.editor.move(app.editor.selected().span.raster) }
  if ui.is_pressed(:char('a')) { app.open_form(:add) }
  if ui.is_pressed(:char('e')) { app.open_form(:resize) }
  if ui.is_pressed(:char('c')) { app.open(:rechannel) }
  if ui.is_pressed(:char('x')) { app.ask_to_delete() }
  if ui.is_pressed(:char('u'), help: "undo") { app.editor.undo() }
  if ui.is_pressed(:char('U')) { app.editor.redo() }
  if ui.is_pressed(:char('p')) { app.editor.go_to_partner() }
  if ui.is_pressed(:char('o')) { app.editor.go_to_overlap() }
  if ui.is_pressed(:char('w'), help: "write") { _ = app.write() }
  if ui.is_pressed(:char('?'), help: "help") { app.open(:help) }
  if ui.is_pressed(:char('q'), help: "quit") {
    if app.editor.has_unsaved_changes() { app.open(:quit(after_ctrl_c: false)) } else { ui.quit() }
  }
}

// term_ui ends the program at any Ctrl-C that isn't intercepted, even in a dialog. That would throw
// the changes away, so the first one asks, and only a second one is let through.
fn ask_at_first_ctrl_c(edit app: App) {
  ui.intercept_keys(event => {
    asks = event is :key(:char('c'), :ctrl)
      and app.editor.has_unsaved_changes()
      and app.dialog != :quit(after_ctrl_c: true)
    if asks { app.open(:quit(after_ctrl_c: true)) }
    asks
  })
}

fn channel_keys(edit editor: Editor) {
  if ui.is_pressed(:left) { editor.step_channel(-1) }
  if ui.is_pressed(:right) { editor.step_channel(1) }
  if ui.is_pressed(:left, mods: :shift) { editor.step_channel(-10) }
  if ui.is_pressed(:right, mods: :shift) { editor.step_channel(10) }
}

fn block_table(edit editor: Editor, screen_width: Size) {
  columns = Column.all.filter(column => screen_width >= column.min_screen_width)
  headings = columns.map(column => ui.TableColumn {
    title: column.title,
    width: if column is :label { :fill } else { :fit },
    align: column.align,
  })

  selected = ui.table_list("blocks", headings, editor.row_count(), editor.row, (row, index) => {
    column = columns[index]
    ui.label(
      cell_text(editor, row, column),
      style: cell_style(editor.layout.rows[row], column),
      align: column.align,
    )
  })

  editor.select_row(selected)
}

fn cell_text(editor: Editor, row: Size, column: Column) -> Text {
  block = editor.block_at(row)
  match column {
    :label => block.label
    :low => units.megahertz(block.span.low)
    :high => units.megahertz(block.span.high)
    :channels => "{block.span.channel_count()} × {units.with_unit(block.span.raster)}"
    :duplex => if block.duplex is some(offset) { units.with_sign(offset) } else { "" }
    :fit => fit_text(editor.layout.rows[row])
  }
}

fn fit_text(row: Row) -> Text {
  if row.overlaps is not none { return "OVERLAP" }
  if row.gap_above > 0 { units.with_unit(row.gap_above) } else { "" }
}

fn cell_style(row: Row, column: Column) -> Style {
  if row.overlaps is not none { return Style { color: :red } }
  if column is :fit and row.gap_above > 0 { Style { color: :yellow } } else { Style {} }
}

fn selection_details(editor: Editor) {
  block = editor.selected()
  position = "{editor.channel + 1} of {block.span.channel_count()}"
  label = if block.labeled.get(editor.channel) is some(channel) { channel.label[..] } else { "" }
  ui.label("Channel  {units.range(editor.selected_channel())}  {position}  {label}")
  ui.label(match editor.partner() {
    some(partner) => "Partner  {units.range(partner.span)}  {partner.label}"
    none => "Partner  none"
  })
}

fn notice_line(editor: Editor) {
  match editor.notice {
    :nothing => match editor.layout.rows[editor.row].overlaps {
      some(other) =>
        ui.label("Overlaps {editor.block_at(other).label}", style: Style { color: :red })
      none => ui.label("")
    }
    :done(message) => ui.text(message, style: Style { color: :green })
    :refused(message) => ui.text(message, style: Style { color: :red, bold: true })
  }
}

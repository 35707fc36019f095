// What the screen shows, and what each key does.
import extra/term_ui as ui
import extra/tui { Style }
import ./editor { Editor }
import ./units

table Column | title: Str | align: ui.Align {
  label      | "Block"    | :left
  low        | "From MHz" | :right
  high       | "To MHz"   | :right
  channels   | "Channels" | :right
  duplex     | "Duplex"   | :right
}

// This runs again after every key, so the editor is changed only inside a handler.
pub fn show(edit editor: Editor) {
  block_table(edit editor)
  ui.separator()
  selection_details(editor)
  notice_line(editor)
  channel_keys(edit editor)
  if ui.is_pressed(:char('s'), help: "split") { editor.split() }
  if ui.is_pressed(:char('m'), help: "merge") { editor.merge() }
  if ui.is_pressed(:char('u'), help: "undo") { editor.undo() }
  if ui.is_pressed(:char('U')) { editor.redo() }
  if ui.is_pressed(:char('p'), help: "partner") { editor.go_to_partner() }
  if ui.is_pressed(:char('q'), help: "quit") { ui.quit() }
  ui.key_help()
}

fn channel_keys(edit editor: Editor) {
  if ui.is_pressed(:left) { editor.step_channel(-1) }
  if ui.is_pressed(:right) { editor.step_channel(1) }
  if ui.is_pressed(:left, mods: :shift) { editor.step_channel(-10) }
  if ui.is_pressed(:right, mods: :shift) { editor.step_channel(10) }
}

fn block_table(edit editor: Editor) {
  headings = Column.all.map(column => ui.TableColumn {
    title: column.title,
    width: if column is :label { :fill } else { :fit },
    align: column.align,
  })

  selected = ui.table_list("blocks", headings, editor.row_count(), editor.row, (row, index) => {
    column = Column.all[index]
    ui.label(cell_text(editor, row, column), align: column.align)
  })

  editor.select_row(selected)
}

fn cell_text(editor: Editor, row: Size, column: Column) -> Text {
  block = editor.block_at(row)
  match column {
    :label => block.label
    :low => units.megahertz(block.span.low)
    :high => units.megahertz(block.span.high)
    :channels => "{block.span.channel_count()} × {units.with_unit(block.span.raster)}"
    :duplex => if block.duplex is some(offset) { units.with_sign(offset) } else { "" }
  }
}

fn selection_details(editor: Editor) {
  block = editor.selected()
  position = "{editor.channel + 1} of {block.span.channel_count()}"
  label = if block.labeled.get(editor.channel) is some(channel) { channel.label[..] } else { "" }
  ui.label("Channel  {units.range(editor.selected_channel())}  {position}  {label}")
  ui.label(match editor.partner() {
    some(partner) => "Partner  {units.range(partner.span)}  {partner.label}"
    none => "Partner  none"
  })
}

fn notice_line(editor: Editor) {
  match editor.notice {
    :nothing => ui.label("")
    :done(message) => ui.text(message, style: Style { color: :green })
    :refused(message) => ui.text(message, style: Style { color: :red, bold: true })
  }
}

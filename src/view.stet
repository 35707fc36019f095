// What the screen shows, and what each key does.
import extra/term_ui as ui
import ./editor { Editor }
import ./units

table Column | title: Str | align: ui.Align {
  label      | "Block"    | :left
  low        | "From MHz" | :right
  high       | "To MHz"   | :right
  channels   | "Channels" | :right
}

// This runs again after every key, so the editor is changed only inside a handler.
pub fn show(edit editor: Editor) {
  block_table(edit editor)
  if ui.is_pressed(:char('q'), help: "quit") { ui.quit() }
  ui.key_help()
}

fn block_table(edit editor: Editor) {
  headings = Column.all.map(column => ui.TableColumn {
    title: column.title,
    width: if column is :label { :fill } else { :fit },
    align: column.align,
  })

  selected = ui.table_list("blocks", headings, editor.row_count(), editor.row, (row, index) => {
    column = Column.all[index]
    ui.label(cell_text(editor, row, column), align: column.align)
  })

  editor.select_row(selected)
}

fn cell_text(editor: Editor, row: Size, column: Column) -> Text {
  block = editor.block_at(row)
  match column {
    :label => block.label
    :low => units.megahertz(block.span.low)
    :high => units.megahertz(block.span.high)
    :channels => "{block.span.channel_count()} × {units.with_unit(block.span.raster)}"
  }
}

// Draws a stretch of the spectrum as a bar, with its gaps and overlaps highlighted.
import extra/tui { Color, Frame, Style }
import ./editor { Editor }
import ./layout { Range }
import ./span { Hertz, Span }
import ./units

pub const overview_rows = 2
pub const close_up_rows = 4

const muted = Style { dim: true }
const selected_color: Color = :cyan
const partner_color: Color = :magenta
const gap_background: Color = :numbered(58)

// A range of frequencies, spread over some columns of the screen.
type Scale { window: Range, left: Int, columns: Int } where columns > 0

fn Scale.edge(self, column: Int) -> Hertz {
  @window.low + (@window.width().mul_div(column, @columns, :floor) else panic("it's in the window"))
}

// Returns what a column stands for, which is at least one hertz.
fn Scale.range_at(self, column: Int) -> Range {
  low = @edge(column)
  Range { low, high: max(@edge(column + 1), low + 1) }
}

// Returns the columns that a span touches, as the first and the one after the last.
fn Scale.columns_of(self, span: Span) -> (Int, Int)? {
  (low, high) = (max(span.low, @window.low), min(span.high, @window.high))
  if low >= high { return none }
  (@column_of(low, :floor), @column_of(high, :ceiling))
}

fn Scale.column_of(self, hertz: Hertz, rounding: Round) -> Int {
  (hertz - @window.low).mul_div(@columns, @window.width(), rounding)
    else panic("it's in the window")
}

// Draws the whole plan, between its lowest and highest frequencies.
pub fn draw_overview(edit frame: Frame, editor: Editor) {
  extent = editor.layout.extent
  (before, after) = ("{units.megahertz(extent.low)} ", " {units.in_megahertz(extent.high)}")
  columns = frame.columns - before.size - after.size
  if columns <= 0 { return }

  scale = Scale { window: extent, left: before.size, columns }
  frame.put(0, 0, before, muted)
  frame.put(before.size + columns, 0, after, muted)
  draw_bar(edit frame, 0, scale, editor)
  draw_markers(edit frame, 1, scale, editor)
}

// Draws the part of the plan that's around the selection, with labels and an axis.
pub fn draw_close_up(edit frame: Frame, editor: Editor, zoom: Int) {
  if frame.columns == 0 { return }

  scale = Scale { window: window(editor, zoom), left: 0, columns: frame.columns }
  draw_labels(edit frame, 0, scale, editor)
  draw_bar(edit frame, 1, scale, editor)
  draw_markers(edit frame, 2, scale, editor)
  draw_axis(edit frame, 3, scale)
}

// Returns what the close-up shows. That's three times the selected block at a zoom of 0, and each
// step halves or doubles it, from one channel up to the whole plan.
pub fn window(editor: Editor, zoom: Int) -> Range {
  (span, extent) = (editor.selected().span, editor.layout.extent)
  var width = scaled(span.width(), 3, extent.width())
  for _ in 0..zoom.abs() {
    width = if zoom > 0 { max(width / 2, span.raster) } else { scaled(width, 2, extent.width()) }
  }

  focus = if width >= span.width() { span } else { editor.selected_channel() }
  low = (focus.low - (width - focus.width()) / 2).clamp(extent.low, extent.high - width)
  Range { low, high: low + width }
}

fn scaled(width: Int, factor: Int, limit: Int) -> Int {
  if width > limit / factor { limit } else { width * factor }
}

fn draw_bar(edit frame: Frame, row: Int, scale: Scale, editor: Editor) {
  for column in 0..scale.columns {
    (glyph, style) = cell(editor, scale.range_at(column))
    frame.put(scale.left + column, row, glyph, style)
  }
}

// An overlap or a gap always shows, even if it's a tiny part of its column.
fn cell(editor: Editor, range: Range) -> (Text, Style) {
  if first_touching(editor.layout.overlaps, range) is not none {
    return ("X", Style { color: :white, background: :red, bold: true })
  }

  color = block_color(editor, range)
  if first_touching(editor.layout.gaps, range) is some(gap) {
    style = Style { color, background: gap_background }
    if gap.low > range.low { return ("▌", style) }
    if gap.high < range.high { return ("▐", style) }
    return ("·", Style { ..style, color: :yellow })
  }

  // The narrower glyph leaves a thin line before the next block.
  rows = editor.layout.rows
  next = rows.get(rows.partition_point(row => row.span.low <= range.low))
  (if next is some(row) and row.span.low <= range.high { "▊" } else { "█" }, Style { color })
}

fn first_touching(ranges: [Range], range: Range) -> Range? {
  found = try ranges.get(ranges.partition_point(other => other.high <= range.low))
  if found.low < range.high { found } else { none }
}

fn block_color(editor: Editor, range: Range) -> Color {
  if touches(editor.selected().span, range) { return selected_color }
  if editor.partner() is some(partner) and touches(partner.span, range) {
    partner_color
  } else {
    :blue
  }
}

fn touches(span: Span, range: Range) -> Bool { span.low < range.high and range.low < span.high }

// Underlines the selected block and its partner, and points to where a split would fall.
fn draw_markers(edit frame: Frame, row: Int, scale: Scale, editor: Editor) {
  if editor.partner() is some(partner) and scale.columns_of(partner.span) is some((first, end)) {
    frame.put(scale.left + first, row, "═".repeat(end - first), Style { color: partner_color })
  }

  style = Style { color: selected_color }
  if scale.columns_of(editor.selected().span) is some((first, end)) {
    frame.put(scale.left + first, row, "─".repeat(end - first), style)
  }

  if scale.columns_of(editor.selected_channel()) is some((first, end)) {
    frame.put(scale.left + first, row, "▲" + "━".repeat(end - first - 1), style)
  }
}

// Labels the blocks that have room for a few letters.
fn draw_labels(edit frame: Frame, row: Int, scale: Scale, editor: Editor) {
  var free_from = 0
  for at, entry in editor.layout.rows {
    if entry.span.low >= scale.window.high { break }
    (first, end) = scale.columns_of(entry.span) else continue
    start = max(first, free_from)
    if end - start < 5 { continue }

    text = tui.truncate(editor.block_at(at).label, end - start - 1)
    frame.put(
      start,
      row,
      text,
      if at == editor.row { Style { color: selected_color } } else { Style {} },
    )
    free_from = start + tui.display_width(text) + 1
  }
}

// Marks round frequencies, as closely as their numbers fit.
fn draw_axis(edit frame: Frame, row: Int, scale: Scale) {
  window = scale.window
  step = round_step(window.width().ceil_div(max(scale.columns / 12, 1)))
  var free_from = 0
  for count in window.low.ceil_div(step)..window.high.ceil_div(step) {
    column = scale.column_of(count * step, :floor)
    number = units.megahertz(count * step)
    if column < free_from or column + number.size >= scale.columns { continue }
    frame.put(column, row, "╵{number}", muted)
    free_from = column + number.size + 2
  }
}

// Returns the first of 1, 2, 5, 10, 20, 50 and so on that's at least `least`, or else the largest.
fn round_step(least: Int) -> Int {
  var power = 1
  while power < least.ceil_div(5) and power <= Int.max_value() / 50 { power *= 10 }
  if power >= least { power } else if power * 2 >= least { power * 2 } else { power * 5 }
}

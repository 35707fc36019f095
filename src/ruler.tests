import ./reading

fn close_up(plan_text: Str, columns: Int, zoom: Int) -> List<Text> {
  var frame = Frame.new((columns, close_up_rows))
  draw_close_up(edit frame, Editor.new(reading.parse(plan_text)), zoom)
  frame.text().lines().map(line => copy line.trim_end())
}

test "the close-up shows labels, blocks, gaps, overlaps, the pair and an axis" {
  plan_text = """
    block 1000000 1800000 200000 +2200000 Uplink
    block 1800000 2400000 200000 - Telemetry
    block 2200000 2600000 200000 - B
    block 3200000 4000000 200000 -2200000 Down
    """
  expect close_up(plan_text, 30, -1) == [
    "Uplink  Tele…         Down",
    "███████▊███▊XX██······████████",
    "▲━──────              ════════",
    "          ╵2",
  ]
}

test "a gap or an overlap of one hertz shows among gigahertz" {
  first = "block 0 1050000000 1 - A\n"
  expect close_up("{first}block 1050000001 2000000000 1 - B", 10, 0)[1] == "█████▌████"
  expect close_up("{first}block 1049999999 2000000000 1 - B", 10, 0)[1] == "█████X████"
}

test "the close-up follows the selected channel once the block doesn't fit" {
  var editor = Editor.new(reading.parse("block 0 1600 10 - A"))
  editor.step_channel(100)
  expect window(editor, 0) == Range { low: 0, high: 1600 }
  expect window(editor, 4) == Range { low: 955, high: 1055 }
  expect window(editor, 60) == Range { low: 1000, high: 1010 }
}

test "any plan can be drawn at any width" (a: Span, b: Span, columns: u8, zoom: i8) {
  text = [a, b].map(span => "block {span.low} {span.high} {span.raster} - B").join("\n")
  _ = close_up(text, columns, zoom)
  var frame = Frame.new((columns, overview_rows))
  draw_overview(edit frame, Editor.new(reading.parse(text)))
}

test "the widest plan can be drawn" {
  _ = close_up("block 0 9223372036854775807 1 - All", each(1, 12, 80), each(-1, 0, 1, 70))
}

fn problem_in(text: Str) -> (Size, Problem)? {
  _ = parse(text) catch e { return (e.number, e.problem) }
  none
}

test "a block has two edges, a raster, an offset and a label" {
  plan = parse("\u{feff}# A comment\r\n\r\n  block\t100  130 10 - Sea  rescue \r\n")
  [block] = plan.blocks.values else panic("expected one block")
  expect block.label == "Sea  rescue" and block.span == Span.of(100, 130, 10)
}

test "a mistake is reported with its line" {
  expect problem_in("# fine\n\nblok 100 130 10 - A") == (3, :unknown_line)
  expect problem_in("block {each("-1", "1.5", "9223372036854775808")} 130 10 - A")
    == (1, :bad_frequency)
  expect problem_in("block 100 130 0 - A") == (1, :bad_raster)
  expect problem_in("block 100 {each(90, 100, 135)} 10 - A") == (1, :bad_span)
  expect problem_in("block 100 130 10 -") == (1, :bad_label)
  expect problem_in("block 100 130 10 {each("+0", "500", "A", "-9223372036854775808")} A")
    == (1, :bad_offset)
}

test "a channel line labels a channel of the block above it" {
  plan = parse("block 0 5 1 - A\nblock 100 130 10 - B\n  channel 3 Distress call")
  expect plan.blocks.values[0].labeled.is_empty()
  expect plan.blocks.values[1].labeled.get(2)?.label == "Distress call"
}

test "a labeled channel has to be in its block, once" {
  expect problem_in("channel 1 X") == (1, :no_block)
  expect problem_in("block 100 130 10 - A\nchannel {each("0", "4", "x")} X") == (2, :bad_channel)
  expect problem_in("block 100 130 10 - A\nchannel 1 X\nchannel 1 Y") == (3, :labeled_twice)
}

test "a no-break space is no label" {
  expect problem_in("block 100 130 10 - \u{a0}") == (1, :bad_label)
  expect problem_in("block 100 130 10 - A\nchannel 1 \u{a0}") == (2, :bad_label)
}

fn partner_labels(plan: Plan) -> List<Text> {
  plan.in_order().map(id => if plan.partner_of(id) is some(partner) {
    copy plan.block(partner).label
  } else {
    ""
  })
}

test "partners find each other in any order, and may have different rasters" {
  plan = parse("block 600 630 5 -500 Down\nblock 200 210 10 - Alone\nblock 100 130 10 +500 Up")
  expect partner_labels(plan) == ["Down", "", "Up"]
}

test "pairs on the same frequencies are matched in the order of the file" {
  plan = parse("block 0 1 1 +5 A\nblock 0 1 1 +5 B\nblock 5 6 1 -5 a\nblock 5 6 1 -5 b")
  expect partner_labels(plan) == ["a", "b", "A", "B"]
}

test "a partner has to be there, as wide as its block, and point back at it" {
  second = each("", "block 610 640 10 -500 B", "block 600 640 10 -500 B", "block 600 630 10 - B")
  expect problem_in("block 100 130 10 +500 A\n{second}") == (1, :no_partner)
  expect problem_in("block 100 130 10 +9223372036854775807 A") == (1, :no_partner)
  expect problem_in("block 0 1 1 +5 A\nblock 5 6 1 -5 B\nblock 5 6 1 -5 C") == (3, :no_partner)
}

test "no text makes the reader panic" (text: Text) { _ = problem_in("block {text}") }

fn problem_in(text: Str) -> (Size, Problem)? {
  _ = parse(text) catch e { return (e.number, e.problem) }
  none
}

test "a block has two edges, a raster and a label" {
  plan = parse("\u{feff}# A comment\r\n\r\n  block\t100  130 10  Sea  rescue \r\n")
  [block] = plan.blocks.values else panic("expected one block")
  expect block.label == "Sea  rescue" and block.span == Span.of(100, 130, 10)
}

test "a mistake is reported with its line" {
  expect problem_in("# fine\n\nblok 100 130 10 A") == (3, :unknown_line)
  expect problem_in("block {each("-1", "1.5", "9223372036854775808")} 130 10 A")
    == (1, :bad_frequency)
  expect problem_in("block 100 130 0 A") == (1, :bad_raster)
  expect problem_in("block 100 {each(90, 100, 135)} 10 A") == (1, :bad_span)
  expect problem_in("block 100 130 10") == (1, :bad_label)
}

test "no text makes the reader panic" (text: Text) { _ = problem_in("block {text}") }

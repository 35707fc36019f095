// Lemmas for writing.stet.
part of writing

// True if this is one line, and stays the same when its line ending is added and taken off again.
spec fn is_one_line(text: [u8]) -> Bool {
  (every byte in text { byte != '\n' }) and (text.size == 0 or text[text.size - 1] != '\r')
}

// True if the text doesn't stop partway through a line.
spec fn is_whole(text: [u8]) -> Bool { text.size == 0 or text[text.size - 1] == '\n' }

spec fn has_appended(text: [u8], before: [u8], lines: [Line]) -> Bool {
  is_whole(text) and read_lines(text) == read_lines(before) + lines
}

proof fn one_more_line(text: [u8], line: [u8]) {
  require is_whole(text) and is_one_line(line)
  decreases text.size
  claim (text + line + "\n").line_list() == text.line_list() + [line]

  if text.size > 0 {
    end = text.find_or_end('\n')
    one_more_line(text[end + 1..], line)
  }
}

spec fn is_word(text: [u8]) -> Bool {
  text.size > 0 and every byte in text { byte > ' ' }
}

// True if this can be the rest of a line, after a word and some spaces.
spec fn is_rest(text: [u8]) -> Bool { text.size > 0 and text[0] >= '!' and is_one_line(text) }

spec fn in_column(field: [u8], width: Int, rest: [u8]) -> [u8] {
  field.pad_end(width, ' ') + "  " + rest
}

proof fn column_reads_back(field: [u8], width: Int, rest: [u8]) {
  require is_word(field) and is_rest(rest)

  spec text = in_column(field, width, rest)
  claim word(text) == field and after_word(text) == rest and is_rest(text)
}

proof fn ascii_byte_is_a_char(text: [u8], at: Int) {
  require is_utf8(text) and 0 <= at < text.size and text[at] < 128
  claim utf8_chars(text).has(Int(text[at]))

  utf8_chars_cut(text, at)
}

proof fn label_is_rest(label: Label) {
  claim is_rest(label.bytes)

  prove every at in 0..label.size { label[at] >= ' ' } by {
    if label[at] < ' ' { ascii_byte_is_a_char(label.bytes, at) }
  }
}

proof fn comment_is_no_entry(comment: Comment) {
  claim is_one_line(comment.bytes) and read_line(comment.bytes) == :other(comment.bytes)

  at = comment.bytes.skip(0, plan_text.spaces)
  if at < comment.size and comment[at] < 128 { ascii_byte_is_a_char(comment.bytes, at) }
}

proof fn block_line_reads_back(block: Block, duplex: [u8], widths: [Int; 4]) {
  require is_word(duplex) and is_duplex(duplex) and parsed_int(duplex) == block.duplex

  spec from_duplex = in_column(duplex, widths[3], block.label.bytes)
  spec from_raster = in_column(signed_decimal(block.span.raster), widths[2], from_duplex)
  spec from_high = in_column(signed_decimal(block.span.high), widths[1], from_raster)
  spec from_low = in_column(signed_decimal(block.span.low), widths[0], from_high)
  spec line = in_column("block", 0, from_low)
  claim is_one_line(line) and read_line(line) == line_for(block)

  // From the label back to the first word, each column reads as itself and leaves the rest.
  label_is_rest(block.label)
  column_reads_back(duplex, widths[3], block.label.bytes)  // The duplex offset's column.
  number_column_reads_back(block.span.raster, widths[2], from_duplex)
  number_column_reads_back(block.span.high, widths[1], from_raster)
  number_column_reads_back(block.span.low, widths[0], from_high)
  column_reads_back("block", 0, from_low)
}

proof fn channel_line_reads_back(number: Int, width: Int, label: Label) {
  spec from_number = in_column(signed_decimal(number), width, label.bytes)
  spec fields = in_column("channel", 0, from_number)
  claim is_one_line("  " + fields) and read_line("  " + fields) == :channel(number, label.bytes)

  label_is_rest(label)
  number_column_reads_back(number, width, label.bytes)
  column_reads_back("channel", 0, from_number)
  prove unindented("  " + fields) == fields
}

proof fn number_column_reads_back(number: Int, width: Int, rest: [u8]) {
  require is_rest(rest)

  spec text = in_column(signed_decimal(number), width, rest)
  claim parsed_int(word(text)) == number and after_word(text) == rest and is_rest(text)

  column_reads_back(signed_decimal(number), width, rest)
}

// True if every block in these lines lies from `low` up to `high`.
spec fn lie_within(lines: [Line], low: Int, high: Int) -> Bool {
  every line in lines {
    if line is :block(from, to, _, _, _) { low <= from and to <= high }
  }
}

proof fn block_has_one_line(block: Block, is_first: Bool) {
  claim are_apart(block_lines(block, is_first))
    and lie_within(block_lines(block, is_first), block.span.low, block.span.high)
}

proof fn first_blocks_are_apart(plan: Plan, ids: [BlockId], count: Int) {
  require plan.is_order(ids) and no_overlaps(plan.blocks.values) and 0 <= count <= ids.size
  decreases count

  spec lines = ids[..count].flat_map(id => block_lines(plan.block(id), id == ids[0]))
  claim are_apart(lines)
  claim if count > 0 { lie_within(lines, 0, plan.span(ids[count - 1]).high) }

  if count > 0 {
    block = plan.block(ids[count - 1])
    first_blocks_are_apart(plan, ids, count - 1)
    block_has_one_line(block, count == 1)
  }
}

proof fn plan_lines_are_apart(plan: Plan) {
  require no_overlaps(plan.blocks.values)
  claim are_apart(plan_lines(plan))

  first_blocks_are_apart(plan, plan.in_order(), plan.in_order().size)
}

proof fn top_is_the_header(plan: Plan) {
  claim if plan.blocks.size() > 0 { has_top_within(plan_lines(plan), plan.header.size) }

  if plan.blocks.size() == 0 { return }

  // The header is followed by the first block's comments, and then by its own line.
  spec ids = plan.in_order()
  spec first = plan.block(ids[0])
  spec comments = unparted(first.comments)
  spec lines = plan_lines(plan)
  spec start = plan.header.size
  prove ids == [ids[0]] + ids[1..]
  prove lines[start + comments.size] == line_for(first)
  prove every at in start..start + comments.size {
    is_blank_line(lines[at]) == comments[at - start].is_blank()
  }
}

// Writes a plan as the text that reading.stet reads.
part proofs/writing

import ./block { Block, Comment, Comments, Label }
import ./plan { BlockId, Plan }
import ./plan_text {
  Line, after_word, are_apart, block_lines, channel_lines, comment_lines, has_top_within,
  is_blank_line, is_duplex, line_for, plan_lines, read_line, read_lines, unindented, unparted, word,
}

pub data Overlapping {}

// Returns the text of the plan's file. A plan in which blocks overlap has none.
pub fn to_text(plan: Plan) -> Text {
  claim succeeds == no_overlaps(plan.blocks.values)
  claim if succeeds { read_lines(result.bytes) == plan_lines(plan) }
  claim if succeeds { are_apart(read_lines(result.bytes)) }

  // No comment but the header's reads back as the top of the file.
  claim if succeeds and plan.blocks.size() > 0 {
    has_top_within(read_lines(result.bytes), plan.header.size)
  }

  if has_overlap(plan.blocks.values) { fail Overlapping {} }
  proof plan_lines_are_apart(plan)
  proof top_is_the_header(plan)
  render(plan)
}

pub spec fn no_overlaps(blocks: [Block]) -> Bool {
  every j in 0..blocks.size {
    every i in 0..j {
      blocks[i].span.high <= blocks[j].span.low or blocks[j].span.high <= blocks[i].span.low
    }
  }
}

fn has_overlap(blocks: [Block]) -> Bool {
  claim result == not no_overlaps(blocks)

  spans = blocks.map(block => block.span).sorted_by(span => span.low)
  for at in 1..spans.size {
    invariant every j in 0..min(at, spans.size) {
      every i in 0..j { spans[i].high <= spans[j].low }
    }

    if spans[at].low < spans[at - 1].high { return true }
  }

  false
}

fn render(plan: Plan) -> Text {
  claim read_lines(result.bytes) == plan_lines(plan)

  var widths = [0; 4]
  for block in plan.blocks.values {
    for at, field in number_fields(block) { widths[at] = max(widths[at], field.size) }
  }

  var text = ""
  add_comments(edit text, plan.header)
  ids = plan.in_order()
  for at, id in ids {
    invariant read_lines(text.bytes)
      == comment_lines(plan.header)
        + ids[..at].flat_map(done => block_lines(plan.block(done), done == ids[0]))

    add_block(edit text, plan.block(id), at == 0, widths)
  }

  add_comments(edit text, plan.footer)
  text
}

fn add_block(edit text: Text, block: Block, is_first: Bool, widths: [Int; 4]) {
  proved require is_whole(text.bytes)
  claim has_appended(text.bytes, (old text).bytes, block_lines(block, is_first))

  add_comments(edit text, if is_first { attached(block.comments) } else { block.comments })
  add_line(edit text, block_line(block, widths))
  add_channels(edit text, block)
}

// Above the first block, a comment with a blank line below it would read back as the file's header.
fn attached(comments: [Comment]) -> Comments {
  claim result == unparted(comments)

  var kept = Comments(), has_comment = false
  for at, line in comments {
    invariant has_comment == any above in comments[..at] { not above.is_blank() }

    if not line.is_blank() { has_comment = true }
    if not (line.is_blank() and has_comment) { kept.push(line) }
  }

  kept
}

fn add_comments(edit text: Text, comments: [Comment]) {
  proved require is_whole(text.bytes)
  claim has_appended(text.bytes, (old text).bytes, comment_lines(comments))

  for comment in comments {
    proof comment_is_no_entry(comment)
    add_line(edit text, comment)
  }
}

fn add_line(edit text: Text, line: Str) {
  proved require is_whole(text.bytes) and is_one_line(line.bytes)
  claim has_appended(text.bytes, (old text).bytes, [read_line(line.bytes)])

  proof one_more_line(text.bytes, line.bytes)
  text.add("{line}\n")
}

fn block_line(block: Block, widths: [Int; 4]) -> Text {
  claim is_one_line(result.bytes) and read_line(result.bytes) == line_for(block)

  [low, high, raster, duplex] = number_fields(block)
  proof block_line_reads_back(block, duplex.bytes, widths)
  "block  {low.pad_end(widths[0])}  {high.pad_end(widths[1])}  {raster.pad_end(widths[2])}  "
    + "{duplex.pad_end(widths[3])}  {block.label}"
}

fn number_fields(block: Block) -> [Text; 4] {
  ["{block.span.low}", "{block.span.high}", "{block.span.raster}", duplex_field(block.duplex)]
}

fn duplex_field(duplex: Int?) -> Text {
  claim is_word(result.bytes) and is_duplex(result.bytes) and parsed_int(result.bytes) == duplex

  offset = duplex else return "-"
  if offset >= 0 { "+{offset}" } else { "{offset}" }
}

fn channel_line(number: Int, width: Int, label: Label) -> Text {
  claim is_one_line(result.bytes) and read_line(result.bytes) == :channel(number, label.bytes)

  proof channel_line_reads_back(number, width, label)
  "  channel  {"{number}".pad_end(width)}  {label}"
}

fn add_channels(edit text: Text, block: Block) {
  proved require is_whole(text.bytes)
  claim has_appended(
    text.bytes,
    (old text).bytes,
    channel_lines(block, block.labeled.keys().sorted()),
  )

  indexes = block.labeled.keys().sorted()
  last = indexes.last() else return
  width = "{last + 1}".size
  for at, index in indexes {
    invariant has_appended(text.bytes, (old text).bytes, channel_lines(block, indexes[..at]))

    channel = block.labeled[index]
    add_comments(edit text, channel.comments)
    add_line(edit text, channel_line(index + 1, width, channel.label))
  }
}

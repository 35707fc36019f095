// What the text of a plan's file says, as README.md describes it. Only claims use this, and it
// shares no code with writing.stet.
import ./block { Block, Comment }
import ./plan { Plan }

pub spec type Line =
  | block(low: Int, high: Int, raster: Int, duplex: Int?, label: [u8])
  | channel(number: Int, label: [u8])
  | malformed
  // Any line that doesn't begin with one of the words above.
  | other(text: [u8])

pub spec fn read_lines(text: [u8]) -> [Line] { text.line_list().map(line => read_line(line)) }

// True if each block in these lines ends before any later one begins.
pub spec fn are_apart(lines: [Line]) -> Bool {
  every j in 0..lines.size {
    every i in 0..j {
      if lines[i] is :block(_, high, _, _, _) and lines[j] is :block(low, _, _, _, _) {
        high <= low
      }
    }
  }
}

// True if the top of the file, which is whatever a blank line parts from the first block, has no
// comment after its first `count` lines.
pub spec fn has_top_within(lines: [Line], count: Int) -> Bool {
  every blank in count..lines.size {
    if is_blank_line(lines[blank]) and (every above in count..blank { lines[above] is :other(_) }) {
      every above in count..blank { is_blank_line(lines[above]) }
    }
  }
}

pub spec fn is_blank_line(line: Line) -> Bool {
  line is :other(text) and every char in utf8_chars(text) { is_blank_char(char) }
}

pub spec fn read_line(text: [u8]) -> Line {
  opaque
  fields = unindented(text)
  if word(fields) == "block" { return read_block(after_word(fields)) }
  if word(fields) == "channel" { return read_channel(after_word(fields)) }
  :other(text)
}

spec fn read_block(from_low: [u8]) -> Line {
  from_high = after_word(from_low)
  from_raster = after_word(from_high)
  from_duplex = after_word(from_raster)
  low = parsed_int(word(from_low)) else return :malformed
  high = parsed_int(word(from_high)) else return :malformed
  raster = parsed_int(word(from_raster)) else return :malformed
  if not is_duplex(word(from_duplex)) { return :malformed }
  :block(low, high, raster, parsed_int(word(from_duplex)), after_word(from_duplex))
}

pub spec fn is_duplex(field: [u8]) -> Bool {
  field == "-" or (parsed_int(field) is not none and (field[0] == '+' or field[0] == '-'))
}

spec fn read_channel(from_number: [u8]) -> Line {
  number = parsed_int(word(from_number)) else return :malformed
  :channel(number, after_word(from_number))
}

pub const spaces = ascii_set(" \t")

pub spec fn unindented(text: [u8]) -> [u8] { text[text.skip(0, spaces)..] }

pub spec fn word(text: [u8]) -> [u8] { text[..text.find_in(spaces) else text.size] }

pub spec fn after_word(text: [u8]) -> [u8] { unindented(text[word(text).size..]) }

// What the file of a plan has to say: all of the plan but the blank lines that would part its first
// block from its comments, and nothing else.
pub spec fn plan_lines(plan: Plan) -> [Line] {
  comment_lines(plan.header)
    + plan.in_order().flat_map(id => block_lines(plan.block(id), id == plan.in_order()[0]))
    + comment_lines(plan.footer)
}

pub spec fn block_lines(block: Block, is_first: Bool) -> [Line] {
  comment_lines(if is_first { unparted(block.comments) } else { block.comments })
    + [line_for(block)]
    + channel_lines(block, block.labeled.keys().sorted())
}

// Leaves out each blank line that has a comment above it, since it would part that from its block.
pub spec fn unparted(comments: [Comment]) -> [Comment] {
  claim every j in 0..result.size {
    every i in 0..j { result[i].is_blank() or not result[j].is_blank() }
  }

  claim every line in result { comments.has(line) }

  last = comments.last() else return []
  above = comments[..comments.size - 1]
  is_parting = last.is_blank() and any line in above { not line.is_blank() }
  if is_parting { unparted(above) } else { unparted(above) + [last] }
}

pub spec fn channel_lines(block: Block, indexes: [Int]) -> [Line] {
  indexes.flat_map(index => match block.labeled.get(index) {
    some(channel) =>
      comment_lines(channel.comments) + [Line.channel(index + 1, channel.label.bytes)]
    none => []
  })
}

pub spec fn comment_lines(comments: [Comment]) -> [Line] {
  comments.map(comment => Line.other(comment.bytes))
}

pub spec fn line_for(block: Block) -> Line {
  :block(block.span.low, block.span.high, block.span.raster, block.duplex, block.label.bytes)
}

// Writes a plan as the text that reading.stet reads.
import ./block { Block, Comment }
import ./plan { Plan }

pub data Overlapping {}

// Returns the text of the plan's file. A plan in which blocks overlap has none.
pub fn to_text(plan: Plan) -> Text {
  claim succeeds == no_overlaps(plan.blocks.values)

  if has_overlap(plan.blocks.values) { fail Overlapping {} }
  render(plan)
}

pub spec fn no_overlaps(blocks: [Block]) -> Bool {
  every j in 0..blocks.size {
    every i in 0..j {
      blocks[i].span.high <= blocks[j].span.low or blocks[j].span.high <= blocks[i].span.low
    }
  }
}

fn has_overlap(blocks: [Block]) -> Bool {
  claim result == not no_overlaps(blocks)

  spans = blocks.map(block => block.span).sorted_by(span => span.low)
  for at in 1..spans.size {
    invariant every j in 0..min(at, spans.size) {
      every i in 0..j { spans[i].high <= spans[j].low }
    }

    if spans[at].low < spans[at - 1].high { return true }
  }

  false
}

fn render(plan: Plan) -> Text {
  var widths = [0; 4]
  for block in plan.blocks.values {
    for at, field in number_fields(block) { widths[at] = max(widths[at], field.size) }
  }

  var text = ""
  add_comments(edit text, plan.header)
  for id in plan.in_order() {
    block = plan.block(id)
    add_comments(edit text, block.comments)
    text.add("block")
    for at, field in number_fields(block) { text.add("  {field.pad_end(widths[at])}") }
    text.add("  {block.label}\n")
    add_channels(edit text, block)
  }

  add_comments(edit text, plan.footer)
  text
}

fn add_comments(edit text: Text, comments: [Comment]) {
  for comment in comments { text.add("{comment}\n") }
}

fn number_fields(block: Block) -> [Text; 4] {
  duplex = match block.duplex {
    none => "-"
    some(offset) => if offset > 0 { "+{offset}" } else { "{offset}" }
  }

  ["{block.span.low}", "{block.span.high}", "{block.span.raster}", duplex]
}

fn add_channels(edit text: Text, block: Block) {
  indexes = block.labeled.keys().sorted()
  last = indexes.last() else return
  width = "{last + 1}".size
  for index in indexes {
    channel = block.labeled[index]
    add_comments(edit text, channel.comments)
    text.add("  channel  {"{index + 1}".pad_end(width)}  {channel.label}\n")
  }
}

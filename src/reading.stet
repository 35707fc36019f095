// Reads a plan from its text, which README.md describes.
import ./block { Block, Comment, Comments, Label, LabeledChannel, Offset }
import ./plan { Plan }
import ./span { Hertz, Raster, Span }

pub table Problem | message: Str {
  unknown_line    | "expected a line that begins with block, channel or #"
  bad_frequency   | "expected a frequency, as a whole number of hertz"
  bad_raster      | "expected a raster, as a whole number of hertz above 0"
  bad_span        | "the upper edge has to be a whole number of channels above the lower edge"
  bad_offset      | "expected a duplex offset in hertz, such as +600000 or -600000, or - for none"
  no_partner      | "no block of the same width lies the duplex offset away, with the opposite offset"
  no_block        | "a channel has to come after its block"
  bad_channel     | "expected the number of one of the block's channels, which start at 1"
  labeled_twice   | "that channel already has a label"
  bad_label       | "expected a label, with no control characters"
}

pub data BadLine { number: Size, problem: Problem }

// The part of a line that hasn't been read yet.
type Fields { rest: Str }

const spaces = ascii_set(" \t")

fn Fields.word(edit self) -> Text {
  end = @rest.find_in(spaces) else @rest.size
  word: Text = @rest[..end]
  @rest = @rest[end..].trim_start()
  word
}

fn Fields.frequency(edit self) -> Hertz {
  Hertz.of(@word().parse_digits(10) else fail Problem.bad_frequency) else fail Problem.bad_frequency
}

fn Fields.raster(edit self) -> Raster {
  Raster.of(@word().parse_digits(10) else fail Problem.bad_raster) else fail Problem.bad_raster
}

// The sign is required, so that a label that begins with a number can't pass for an offset.
fn Fields.duplex(edit self) -> Offset? {
  word = @word()
  if word == "-" { return none }
  if not (word.starts_with("+") or word.starts_with("-")) { fail Problem.bad_offset }
  offset = Offset.of(word.to_int() else fail Problem.bad_offset) else fail Problem.bad_offset
  offset
}

fn Fields.label(self) -> Label { Label.of(@rest) else fail Problem.bad_label }

fn Fields.block(edit self) -> Block {
  low = @frequency()
  high = @frequency()
  span = Span.of(low, high, @raster()) else fail Problem.bad_span
  duplex = @duplex()
  Block(@label(), span, duplex)
}

// A block, and the number of the line that it's on.
type Entry { line: Size, block: Block }

fn add_entry(edit entries: List<Entry>, number: Size, line: Str, take comments: Comments) {
  var fields = Fields { rest: line }
  match fields.word() {
    "block" => {
      var block = fields.block()
      block.comments = comments
      entries.push(Entry { line: number, block })
    }
    "channel" => {
      edit entry = entries.last() else fail Problem.no_block
      add_channel(edit entry.block, edit fields, comments)
    }
    else => fail Problem.unknown_line
  }
}

fn add_channel(edit block: Block, edit fields: Fields, take comments: Comments) {
  number = fields.word().parse_digits(10) else fail Problem.bad_channel
  if not 1 <= number <= block.span.channel_count() { fail Problem.bad_channel }
  if block.labeled.has(number - 1) { fail Problem.labeled_twice }
  block.label_channel(number - 1, LabeledChannel { label: fields.label(), comments })
}

// Pairs each block that has a duplex offset with the block that points back at it. If several do,
// they're paired in the order of the file.
fn pair_up(edit plan: Plan, take entries: List<Entry>) {
  // The blocks whose partners haven't come yet, by lower edge, width and offset.
  var waiting = Map<(Int, Int, Int), Deque<Entry>>()
  for entry in take entries {
    invariant every key, queue in waiting {
      every other in queue { waits_under(other.block, key) }
    }

    some(offset) = entry.block.duplex else {
      plan.add_unpaired(entry.block)
      continue
    }

    (low, width) = (entry.block.span.low, entry.block.span.width())
    partner_low = low.checked_add(offset)
      else fail BadLine { number: entry.line, problem: :no_partner }
    if edit waiting.get((partner_low, width, -offset)) is some(queue)
        and queue.pop_front() is some(earlier) {
      plan.add_pair(earlier.block, entry.block)
    } else {
      waiting.get_or_insert((low, width, offset), Deque()).push_back(entry)
    }
  }

  if waiting.filter_map((_, queue) => queue.first()?.line).min() is some(number) {
    fail BadLine { number, problem: :no_partner }
  }
}

spec fn waits_under(block: Block, key: (Int, Int, Int)) -> Bool {
  block.span.low == key.0 and block.span.width() == key.1 and block.duplex == key.2
}

// Comments belong to the entry below them. But at the top of the file, those that a blank line
// parts from the first block are its header.
pub fn parse(text: Str) -> Plan {
  var entries = List<Entry>(), header = Comments(), comments = Comments()
  for index, line in text.trim_prefix("\u{feff}").lines() {
    if Comment.of(line.trim_end()) is some(comment) {
      comments.push(comment)
      if line.is_blank() and entries.is_empty() { header.append(replace(edit comments, [])) }
      continue
    }

    number = index + 1
    add_entry(edit entries, number, line.trim(), replace(edit comments, [])) catch problem {
      fail BadLine { number, problem }
    }
  }

  var plan = Plan.new(header, footer: comments)
  pair_up(edit plan, entries)
  plan
}

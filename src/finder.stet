// Finds blocks and channels by a few letters of their labels.
import extra/fuzzy
import ./block { Block }
import ./editor { Editor }

// A block, or one of its channels.
pub data Place { row: Size, channel: Int }

pub data Match { name: Text, place: Place }

const digits = ascii_set("0123456789")

// The number at the end of a query, and what's typed before it.
data TypedNumber { before: Str, text: Str, value: Int }

fn TypedNumber.has_zeros(self) -> Bool { @text.size > 1 and @text.starts_with("0") }

fn TypedNumber.query_without_zeros(self) -> fuzzy.Query { fuzzy.query("{@before}{@value}") }

// What a typed number does to a match's place in the list. Channel 19 matches a typed 1 as well as
// channel 1 does, and so does the block "GSM 1800", but they're seldom what was meant.
type Standing =
  | unaffected
  | numbered       // a channel that has the number
  | without_zeros  // one that has it, but not with the zeros that were typed
  | other_block    // goes below those channels
  | other_channel  // goes last

// Returns the matches, with the best first. A block may have billions of channels, so one with no
// label is offered only when the query ends with its number.
pub fn search(editor: Editor, query: Str) -> List<Match> {
  typed = trailing_number(query)
  var names = List<Text>(), places = List<Place>(), standings = List<Standing>()
  for row in 0..editor.row_count() {
    block = editor.block_at(row)
    names.push(block.label)
    places.push(Place { row, channel: 0 })
    standings.push(block_standing(block, typed))

    var channels = block.labeled.keys()
    if typed is some(number) and 1 <= number.value <= block.span.channel_count() {
      channels.push_unique(number.value - 1)
    }

    for channel in channels.sorted() {
      names.push(channel_name(block, channel))
      places.push(Place { row, channel })
      standings.push(channel_standing(block, channel, typed))
    }
  }

  var found = fuzzy.query(query).best_match_indexes(names, names.size)
  if typed is some(number) and number.has_zeros() {
    // A typed zero may match one in a block's label by chance, which mustn't decide the order.
    found.retain(at => standings[at] is not :without_zeros)
    bare = number.query_without_zeros().best_match_indexes(names, names.size)
    found.append(bare.filter(at => standings[at] is :without_zeros))
  }

  found.sort_by(at => standings[at] is :other_channel)
  if found.find_last_where(at => standings[at] is :numbered | :without_zeros) is some(last) {
    found[..=last].sort_by(at => standings[at] is :other_block)
  }

  found.map(at => Match { name: names[at], place: places[at] })
}

// Returns the byte offsets of the characters that the query matched in a Match's name.
pub fn matched_offsets(query: Str, name: Str) -> List<Size> {
  offsets = fuzzy.query(query).match_offsets(name)
  if offsets.is_empty() and trailing_number(query) is some(number) {
    return number.query_without_zeros().match_offsets(name)
  }

  offsets
}

fn trailing_number(query: Str) -> TypedNumber? {
  trimmed = query.trim_end()
  before = trimmed.trim_end_chars(digits)
  text = trimmed[before.size..]
  TypedNumber { before, text, value: try text.parse_digits(10) }
}

fn block_standing(block: Block, typed: TypedNumber?) -> Standing {
  number = typed else return :unaffected
  is_only_number = number.before.find_in(digits) is none
  is_begun = is_only_number and has_number(block.label, run => run.starts_with(number.text))
  if is_begun { :unaffected } else { :other_block }
}

fn channel_standing(block: Block, index: Int, typed: TypedNumber?) -> Standing {
  number = typed else return :unaffected
  label = if block.labeled.get(index) is some(channel) { channel.label[..] } else { "" }
  if index + 1 != number.value
      and not has_number(label, run => run.parse_digits(10) == number.value) {
    return :other_channel
  }

  lacks_zeros = number.has_zeros() and not has_number(label, run => run == number.text.bytes)
  if lacks_zeros { :without_zeros } else { :numbered }
}

// True if one of the label's whole runs of digits suits.
fn has_number(label: Str, suits: fn([u8]) -> Bool) -> Bool {
  label.bytes.split_where(byte => not digits.has(byte)).any(suits)
}

fn channel_name(block: Block, index: Int) -> Text {
  name = "{block.label} / ch {index + 1}"
  if block.labeled.get(index) is some(channel) { "{name} {channel.label}" } else { name }
}

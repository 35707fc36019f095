// Finds blocks and channels by a few letters of their labels.
import extra/fuzzy
import ./block { Block }
import ./editor { Editor }

// A block, or one of its channels.
pub data Place { row: Size, channel: Int }

pub data Match { name: Text, place: Place }

const digits = ascii_set("0123456789")

// Returns the matches, with the best first. A block may have billions of channels, so one with no
// label is offered only when the query ends with its number.
pub fn search(editor: Editor, query: Str) -> List<Match> {
  typed = trailing_number(query)
  var names = List<Text>(), places = List<Place>(), comes_last = List<Bool>()
  for row in 0..editor.row_count() {
    block = editor.block_at(row)
    names.push(block.label)
    places.push(Place { row, channel: 0 })
    comes_last.push(false)

    var channels = block.labeled.keys()
    if typed is some(number) and 1 <= number <= block.span.channel_count() {
      channels.push_unique(number - 1)
    }

    for channel in channels.sorted() {
      names.push(channel_name(block, channel))
      places.push(Place { row, channel })

      // Channel 19 matches a typed 1 as well as channel 1 does, but it's seldom what was meant.
      comes_last.push(typed is some(number) and not has_number(block, channel, number))
    }
  }

  fuzzy.query(query)
    .best_match_indexes(names, names.size)
    .sorted_by(at => comes_last[at])
    .map(at => Match { name: names[at], place: places[at] })
}

fn trailing_number(query: Str) -> Int? {
  bytes = query.trim_end().bytes
  start = if bytes.find_last_where(byte => not digits.has(byte)) is some(at) { at + 1 } else { 0 }
  bytes[start..].parse_digits(10)
}

// True if this is the channel's number, or a whole number in its label.
fn has_number(block: Block, index: Int, number: Int) -> Bool {
  if index + 1 == number { return true }
  channel = block.labeled.get(index) else return false
  runs = channel.label.bytes.split_where(byte => not digits.has(byte))
  runs.any(run => run.parse_digits(10) == number)
}

fn channel_name(block: Block, index: Int) -> Text {
  name = "{block.label} / ch {index + 1}"
  if block.labeled.get(index) is some(channel) { "{name} {channel.label}" } else { name }
}

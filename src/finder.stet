// Finds blocks and channels by a few letters of their labels.
import extra/fuzzy
import ./block { Block }
import ./editor { Editor }

// A block, or one of its channels.
pub data Place { row: Size, channel: Int }

pub data Match { name: Text, place: Place }

const digits = ascii_set("0123456789")

// Returns the matches, with the best first. A block may have billions of channels, so one with no
// label is offered only when the query ends with its number.
pub fn search(editor: Editor, query: Str) -> List<Match> {
  numbered = trailing_number(query).map(number => number - 1)
  var names = List<Text>(), places = List<Place>()
  for row in 0..editor.row_count() {
    block = editor.block_at(row)
    names.push(block.label)
    places.push(Place { row, channel: 0 })

    var channels = block.labeled.keys()
    if numbered is some(index) and 0 <= index < block.span.channel_count() {
      channels.push_unique(index)
    }

    for channel in channels.sorted() {
      names.push(channel_name(block, channel))
      places.push(Place { row, channel })
    }
  }

  fuzzy.query(query)
    .best_match_indexes(names, names.size)
    .map(at => Match { name: names[at], place: places[at] })
}

fn trailing_number(query: Str) -> Int? {
  bytes = query.trim_end().bytes
  start = if bytes.find_last_where(byte => not digits.has(byte)) is some(at) { at + 1 } else { 0 }
  bytes[start..].parse_digits(10)
}

fn channel_name(block: Block, index: Int) -> Text {
  name = "{block.label} / ch {index + 1}"
  if block.labeled.get(index) is some(channel) { "{name} {channel.label}" } else { name }
}

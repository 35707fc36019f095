// Finds blocks and channels by their whole labels, or by a few letters of them.
import unicode
import extra/fuzzy
import ./block { Block }
import ./editor { Editor }

// A block, or one of its channels.
pub data Place { row: Size, channel: Int }

pub data Match { name: Text, place: Place }

const digits = ascii_set("0123456789")

// The number at the end of a query, and what's typed before it.
data TypedNumber { before: Str, text: Str, value: Int }

fn TypedNumber.has_zeros(self) -> Bool { @text.size > 1 and @text.starts_with("0") }

// True if the label has this number just as it was typed.
fn TypedNumber.is_in(self, label: Str) -> Bool { has_number(label, run => run == @text.bytes) }

fn TypedNumber.query_without_zeros(self) -> fuzzy.Query { fuzzy.query("{@before}{@value}") }

// What a typed number does to a match's place in the list. Channel 19 matches a typed 1 as well as
// channel 1 does, and so does the block "GSM 1800", but they're seldom what was meant.
type Standing =
  | unaffected
  | numbered       // a channel that has the number
  | without_zeros  // one that has it, but not with the zeros that were typed
  | other_block    // goes below those channels
  | other_channel  // goes last

// The ways to fit a query exactly, in the order that they're listed.
type FitKind = block_label | channel_label | channel_number

// `label` is the whole label that the query begins with, and `low` is the frequency to sort by.
data Fit { found: Match, kind: FitKind, label: Text, low: Int }

// Returns the matches, each once, with the best first.
pub fn search(editor: Editor, query: Str) -> List<Match> {
  exact = Set.of(exact_matches(editor, query))
  var others = fuzzy_matches(editor, query)
  if exact.is_empty() { return others }

  others.retain(found => not exact.has(found))
  exact.keys() + others
}

// A channel that fits in two ways is in the result twice.
fn exact_matches(editor: Editor, query: Str) -> List<Match> {
  key = fit_key(query)
  var fits = List<Fit>()
  for row in 0..editor.row_count() { add_fits(edit fits, editor.block_at(row), row, key) }

  typed = with_capitals(query)
  ranks = fits.map(fit => (Int(fit.kind), not typed.starts_with(with_capitals(fit.label)), fit.low))
  List.filled_by(fits.size, at => at).sorted_by(at => ranks[at]).map(at => fits[at].found)
}

fn add_fits(edit fits: List<Fit>, block: Block, row: Size, key: Str) {
  after_block = after_label(key, block.label)
  if after_block == "" {
    found = Match { name: block.label, place: Place { row, channel: 0 } }
    fits.push(Fit { found, kind: :block_label, label: block.label, low: block.span.low })
  }

  for index, channel in block.labeled {
    is_alone = after_label(key, channel.label) == ""
    is_after_block = after_block is some(rest) and after_label(rest, channel.label) == ""
    if not is_alone and not is_after_block { continue }

    label = if is_alone { "{channel.label}" } else { "{block.label} {channel.label}" }
    low = block.span.channel(index).low
    fits.push(Fit { found: channel_match(block, row, index), kind: :channel_label, label, low })
  }

  number = trailing_number(after_block else return) else return
  if number.before.trim() is not "" | "ch" { return }
  if not 1 <= number.value <= block.span.channel_count() { return }

  // They all sort by the numbered channel's frequency, so that they stay together.
  numbered = number.value - 1
  low = block.span.channel(numbered).low
  with_zeros = block.labeled.keys().filter(
    index => number.has_zeros() and index != numbered and number.is_in(block.labeled[index].label)
  )
  for index in with_zeros.sorted() + [numbered] {
    found = channel_match(block, row, index)
    fits.push(Fit { found, kind: :channel_number, label: block.label, low })
  }
}

// Two texts fit each other exactly if they have the same key.
fn fit_key(text: Str) -> Text { unicode.name_key(unicode.words(text).join(" ")) }

// If the key begins with the whole of this label, returns the words that follow it.
fn after_label(key: Str, label: Str) -> Str? {
  from key

  // This rules out most labels, and is much quicker than making their keys.
  if label.is_ascii() and not begins_with_words(key, label) { return none }

  rest = try key.strip_prefix(fit_key(label))
  if rest.is_empty() { rest } else { rest.strip_prefix(" ") }
}

fn begins_with_words(key: Str, label: Str) -> Bool {
  var typed = key.words()
  label.words().all(word => typed.next() is some(other) and other.equals_no_case_ascii(word))
}

// Like a key, but capitals count.
fn with_capitals(text: Str) -> Text { unicode.nfc(unicode.words(text).join(" ")) }

fn channel_match(block: Block, row: Size, channel: Int) -> Match {
  Match { name: channel_name(block, channel), place: Place { row, channel } }
}

// Returns what has the query's letters, with the best first. A block may have billions of channels,
// so one with no label is offered only when the query ends with its number.
fn fuzzy_matches(editor: Editor, query: Str) -> List<Match> {
  typed = trailing_number(query)
  var names = List<Text>(), places = List<Place>(), standings = List<Standing>()
  for row in 0..editor.row_count() {
    block = editor.block_at(row)
    names.push(block.label)
    places.push(Place { row, channel: 0 })
    standings.push(block_standing(block, typed))

    var channels = block.labeled.keys()
    if typed is some(number) and 1 <= number.value <= block.span.channel_count() {
      channels.push_unique(number.value - 1)
    }

    for channel in channels.sorted() {
      names.push(channel_name(block, channel))
      places.push(Place { row, channel })
      standings.push(channel_standing(block, channel, typed))
    }
  }

  var found = fuzzy.query(query).best_match_indexes(names, names.size)
  if typed is some(number) and number.has_zeros() {
    // A typed zero may match one in a block's label by chance, which mustn't decide the order.
    found.retain(at => standings[at] is not :without_zeros)
    bare = number.query_without_zeros().best_match_indexes(names, names.size)
    found.append(bare.filter(at => standings[at] is :without_zeros))
  }

  found.sort_by(at => standings[at] is :other_channel)
  if found.find_last_where(at => standings[at] is :numbered | :without_zeros) is some(last) {
    found[..=last].sort_by(at => standings[at] is :other_block)
  }

  found.map(at => Match { name: names[at], place: places[at] })
}

// Returns the byte offsets of the characters that the query matched in a Match's name.
pub fn matched_offsets(query: Str, name: Str) -> List<Size> {
  // An exact fit may have other capitals, which a query in lower case ignores.
  for typed in [query, unicode.lower(query)[..]] {
    var offsets = fuzzy.query(typed).match_offsets(name)
    if offsets.is_empty() and trailing_number(typed) is some(number) {
      offsets = number.query_without_zeros().match_offsets(name)
    }

    if not offsets.is_empty() { return offsets }
  }

  []
}

fn trailing_number(query: Str) -> TypedNumber? {
  trimmed = query.trim_end()
  before = trimmed.trim_end_chars(digits)
  text = trimmed[before.size..]
  TypedNumber { before, text, value: try text.parse_digits(10) }
}

fn block_standing(block: Block, typed: TypedNumber?) -> Standing {
  number = typed else return :unaffected
  is_only_number = number.before.find_in(digits) is none
  is_begun = is_only_number and has_number(block.label, run => run.starts_with(number.text))
  if is_begun { :unaffected } else { :other_block }
}

fn channel_standing(block: Block, index: Int, typed: TypedNumber?) -> Standing {
  number = typed else return :unaffected
  label = if block.labeled.get(index) is some(channel) { channel.label[..] } else { "" }
  if index + 1 != number.value
      and not has_number(label, run => run.parse_digits(10) == number.value) {
    return :other_channel
  }

  lacks_zeros = number.has_zeros() and not number.is_in(label)
  if lacks_zeros { :without_zeros } else { :numbered }
}

// True if one of the label's whole runs of digits suits.
fn has_number(label: Str, suits: fn([u8]) -> Bool) -> Bool {
  label.bytes.split_where(byte => not digits.has(byte)).any(suits)
}

fn channel_name(block: Block, index: Int) -> Text {
  name = "{block.label} / ch {index + 1}"
  if block.labeled.get(index) is some(channel) { "{name} {channel.label}" } else { name }
}

// Finds blocks and channels by their whole labels, or by a few letters of them, in the order that
// "Finding" in README.md gives.
import unicode
import extra/fuzzy
import ./block { Block }
import ./editor { Editor }
import ./span { Hertz }

// The block in a row, or the channel that has this index in it.
pub data Place { row: Size, channel: Int? = none }

// The channel that's chosen on going to this place.
pub fn Place.chosen_channel(self) -> Int { @channel else 0 }

pub fn Place.lower_edge(self, editor: Editor) -> Hertz {
  editor.block_at(@row).span.channel(@chosen_channel()).low
}

// The text that's listed for this place. Part of a label is matched against this too.
pub fn Place.name(self, editor: Editor) -> Text { @name_in(editor.block_at(@row)) }

fn Place.name_in(self, block: Block) -> Text {
  index = @channel else return block.label
  match block.labeled.get(index) {
    some(channel) => "{block.label} / ch {index + 1} {channel.label}"
    none => "{block.label} / ch {index + 1}"
  }
}

// Returns the matches, each once, with the best first.
pub fn search(editor: Editor, query: Str) -> List<Place> {
  exact = Set.of(exact_fits(editor, query))
  var others = partial_matches(editor, query)
  if exact.is_empty() { return others }

  others.retain(place => not exact.has(place))
  exact.keys() + others
}

// Returns the byte offsets of the characters that the query matched in a place's name.
pub fn matched_offsets(query: Str, name: Str) -> List<Size> {
  // An exact fit may have other capitals, which a query in lower case ignores.
  for typed in [query, unicode.lower(query)[..]] {
    var offsets = fuzzy.query(typed).match_offsets(name)
    if offsets.is_empty() and trailing_number(typed) is some(number) {
      offsets = number.query_without_zeros().match_offsets(name)
    }

    if not offsets.is_empty() { return offsets }
  }

  []
}

// Exact fits.

// A query, in the two forms that whole labels are compared with.
data Typed { key: Text, with_capitals: Text }

// True if these labels, which the query begins with, were typed with just their own capitals.
fn Typed.has_capitals_of(self, labels: Str) -> Bool {
  @with_capitals.starts_with(with_capitals(labels))
}

// A place that fits exactly, and any others that are listed just before it.
data Fit { place: Place, has_typed_capitals: Bool, preceded_by: List<Place> = [] }

// Returns the three kinds of exact fit in turn. A channel that fits in two ways is there twice.
fn exact_fits(editor: Editor, query: Str) -> List<Place> {
  typed = Typed { key: fit_key(query), with_capitals: with_capitals(query) }
  var blocks = List<Fit>(), labeled = List<Fit>(), numbered = List<Fit>()
  for row in 0..editor.row_count() {
    block = editor.block_at(row)
    after_block = after_label(typed.key, block.label)
    if block_fit(block, row, typed, after_block) is some(fit) { blocks.push(fit) }
    labeled.append(labeled_channel_fits(block, row, typed, after_block))
    if numbered_channel_fit(block, row, typed, after_block) is some(fit) { numbered.push(fit) }
  }

  in_order(editor, blocks) + in_order(editor, labeled) + in_order(editor, numbered)
}

// Within one kind, those with just the typed capitals come first, and then the lowest in frequency.
fn in_order(editor: Editor, fits: [Fit]) -> List<Place> {
  fits
    .sorted_by(fit => (not fit.has_typed_capitals, fit.place.lower_edge(editor)))
    .flat_map(fit => fit.preceded_by + [fit.place])
}

// Each of the next three finds one kind in a block. `after_block` is what's typed after the block's
// whole label, or none if the query doesn't begin with that.

// 1. A block whose whole label is the query.
fn block_fit(block: Block, row: Size, typed: Typed, after_block: Str?) -> Fit? {
  if after_block != "" { return none }
  Fit { place: Place { row }, has_typed_capitals: typed.has_capitals_of(block.label) }
}

// 2. A channel whose whole label is the query, alone or after its block's.
fn labeled_channel_fits(block: Block, row: Size, typed: Typed, after_block: Str?) -> List<Fit> {
  block.labeled.filter_map((index, channel) => {
    is_alone = after_label(typed.key, channel.label) == ""
    is_after_block = after_block is some(rest) and after_label(rest, channel.label) == ""
    if not is_alone and not is_after_block { return none }

    labels = if is_alone { "{channel.label}" } else { "{block.label} {channel.label}" }
    Fit { place: Place { row, channel: index }, has_typed_capitals: typed.has_capitals_of(labels) }
  })
}

// 3. The channel whose number is typed after its block's whole label. With leading zeros, the
//    channels whose labels have the number just as it was typed come just before it.
fn numbered_channel_fit(block: Block, row: Size, typed: Typed, after_block: Str?) -> Fit? {
  number = try trailing_number(try after_block)
  if number.before.trim() is not "" | "ch" { return none }

  numbered = try number.channel_in(block)
  with_zeros = block.labeled.keys().filter(
    index => number.has_zeros() and index != numbered and number.is_in(block.labeled[index].label)
  )
  Fit {
    place: Place { row, channel: numbered },
    has_typed_capitals: typed.has_capitals_of(block.label),
    preceded_by: with_zeros.sorted().map(index => Place { row, channel: index }),
  }
}

// Two texts fit each other exactly if they have the same key.
fn fit_key(text: Str) -> Text { unicode.name_key(unicode.words(text).join(" ")) }

// If the key begins with the whole of this label, returns the words that follow it.
fn after_label(key: Str, label: Str) -> Str? {
  from key

  // This rules out most labels, and is much quicker than making their keys.
  if label.is_ascii() and not begins_with_words(key, label) { return none }

  rest = try key.strip_prefix(fit_key(label))
  if rest.is_empty() { rest } else { rest.strip_prefix(" ") }
}

fn begins_with_words(key: Str, label: Str) -> Bool {
  var typed = key.words()
  label.words().all(word => typed.next() is some(other) and other.equals_no_case_ascii(word))
}

// Like a key, but capitals count.
fn with_capitals(text: Str) -> Text { unicode.nfc(unicode.words(text).join(" ")) }

// Part of a label.

// Returns the places whose names have the query's letters, with the best first.
fn partial_matches(editor: Editor, query: Str) -> List<Place> {
  typed = trailing_number(query)
  all = Candidates.of(editor, typed)
  var found = all.matching(fuzzy.query(query))
  number = typed else return found.map(candidate => candidate.place)

  if number.has_zeros() {
    // A channel that lacks the typed zeros is matched by the bare number instead, and follows the
    // others. If it matched at all as typed, that was by a chance zero in its block's label.
    by_bare = all.matching(number.query_without_zeros())
    found.retain(candidate => candidate.standing is not :without_zeros)
    found.append(by_bare.filter(candidate => candidate.standing is :without_zeros))
  }

  // This comes last, since the channels that were just added have the number too.
  with_numbered_first(found)
}

data Candidate { place: Place, standing: Standing }

// All that a query could find. fuzzy needs the names in a list of their own, in the same order.
type Candidates { items: List<Candidate> = [], names: List<Text> = [] }

// Returns every block and labeled channel, in the order of the plan. A block may have billions of
// channels, so one with no label is among them only when the query ends with its number.
fn Candidates.of(editor: Editor, typed: TypedNumber?) -> Candidates {
  var all = Candidates {}
  for row in 0..editor.row_count() {
    block = editor.block_at(row)
    all.add(block, Place { row }, block_standing(block, typed))

    var channels = block.labeled.keys()
    if typed?.channel_in(block) is some(numbered) { channels.push_unique(numbered) }
    for channel in channels.sorted() {
      all.add(block, Place { row, channel }, channel_standing(block, channel, typed))
    }
  }

  all
}

fn Candidates.add(edit self, block: Block, place: Place, standing: Standing) {
  @items.push(Candidate { place, standing })
  @names.push(place.name_in(block))
}

// Returns those whose names match, with the best first.
fn Candidates.matching(self, query: fuzzy.Query) -> List<Candidate> {
  query.best_match_indexes(@names, @names.size).map(at => @items[at])
}

// What a typed number makes of a match. Channel 19 matches a typed 1 as well as channel 1 does, and
// so does the block "GSM 1800", but they're seldom what was meant.
type Standing =
  | no_number      // the query doesn't end with one
  | numbered       // a channel that has the number, as its own or in its label
  | without_zeros  // one that has it, but not with the zeros that were typed
  | other_channel  // one that doesn't have it
  | begun_block    // the only number that's typed begins one in this block's label
  | other_block

fn block_standing(block: Block, typed: TypedNumber?) -> Standing {
  number = typed else return :no_number
  is_only_number = number.before.find_in(digits) is none
  is_begun = is_only_number and has_number(block.label, run => run.starts_with(number.text))
  if is_begun { :begun_block } else { :other_block }
}

fn channel_standing(block: Block, index: Int, typed: TypedNumber?) -> Standing {
  number = typed else return :no_number
  label = if block.labeled.get(index) is some(channel) { channel.label[..] } else { "" }
  if index + 1 != number.value
      and not has_number(label, run => run.parse_digits(10) == number.value) {
    return :other_channel
  }

  lacks_zeros = number.has_zeros() and not number.is_in(label)
  if lacks_zeros { :without_zeros } else { :numbered }
}

// A block drops to just below the last channel that has the number, unless the number begins one in
// its label. The other channels go last. Otherwise, the candidates stay in their order.
fn with_numbered_first(candidates: [Candidate]) -> List<Place> {
  last = candidates.find_last_where(candidate => candidate.standing is :numbered | :without_zeros)
  var first = List<Place>(), blocks = List<Place>(), channels = List<Place>()
  for at, candidate in candidates {
    match candidate.standing {
      :no_number | :numbered | :without_zeros => first.push(candidate.place)
      :begun_block if last is some(end) and at < end => first.push(candidate.place)
      :begun_block | :other_block => blocks.push(candidate.place)
      :other_channel => channels.push(candidate.place)
    }
  }

  first + blocks + channels
}

// A typed number, which both rankings use.

const digits = ascii_set("0123456789")

// The number at the end of a query, and what's typed before it.
data TypedNumber { before: Str, text: Str, value: Int }

fn trailing_number(query: Str) -> TypedNumber? {
  trimmed = query.trim_end()
  before = trimmed.trim_end_chars(digits)
  text = trimmed[before.size..]
  TypedNumber { before, text, value: try text.parse_digits(10) }
}

fn TypedNumber.has_zeros(self) -> Bool { @text.size > 1 and @text.starts_with("0") }

// True if the label has this number just as it was typed.
fn TypedNumber.is_in(self, label: Str) -> Bool { has_number(label, run => run == @text.bytes) }

// Returns the index of the block's channel that has this number, if there is one.
fn TypedNumber.channel_in(self, block: Block) -> Int? {
  if 1 <= @value <= block.span.channel_count() { @value - 1 } else { none }
}

fn TypedNumber.query_without_zeros(self) -> fuzzy.Query { fuzzy.query("{@before}{@value}") }

// True if one of the label's whole runs of digits suits.
fn has_number(label: Str, suits: fn([u8]) -> Bool) -> Bool {
  var rest = label.bytes
  while rest.find_in(digits) is some(start) {
    end = rest.skip(start, digits)
    if suits(rest[start..end]) { return true }
    rest = rest[end..]
  }

  false
}

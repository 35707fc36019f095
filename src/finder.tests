import unicode
import ./block { Label }
import ./reading

const sample = """
  block 0 1000 10 +5000 GSM uplink
  channel 19 Shunting
  block 5000 6000 10 -5000 GSM downlink
  block 7000 9000000007000 1 - Søfart
  """

// A line in the list of matches.
data Match { name: Text, place: Place }

fn named(editor: Editor, places: [Place]) -> List<Match> {
  places.map(place => Match { name: place.name(editor), place })
}

fn matches(editor: Editor, query: Str) -> List<Match> { named(editor, search(editor, query)) }

fn found(query: Str, plan_text: Str = sample) -> List<Text> {
  matches(Editor.new(reading.parse(plan_text)), query).map(each_match => each_match.name)
}

test "a few letters find a block or a labeled channel" {
  expect found("gsdn") == ["GSM downlink"]
  expect found("shnt") == ["GSM uplink / ch 19 Shunting"]
  expect found("upl") == ["GSM uplink", "GSM uplink / ch 19 Shunting"]
  expect found("zz").is_empty()
}

test "with nothing typed, every label is listed in the order of the plan" {
  expect found("") == ["GSM uplink", "GSM uplink / ch 19 Shunting", "GSM downlink", "Søfart"]
}

test "a number at the end finds any channel that a block has" {
  expect found(each("down 57", "down57", "down ch 57 ")) == ["GSM downlink / ch 57"]
  expect found("upl 19") == ["GSM uplink / ch 19 Shunting"]
  expect found("9000000000000") == ["Søfart / ch 9000000000000"]
  expect found("down {each("0", "101", "99999999999999999999")}").is_empty()
}

type Number = Int where 1 <= it <= 120
type LabelSize = Int where 1 <= it <= 30

test "the channel whose number is typed comes before the block's others, whatever their labels" (
  labeled: Map<Number, LabelSize>,
  unlabeled: Number,
) {
  label = each("Ship", "GSM 900 uplink", "Band 12")
  lines = labeled.map((number, size) => "channel {number} {"x".repeat(size)}\n")
  editor = Editor.new(reading.parse("block 0 120 1 - {label}\n{lines.join("")}"))
  for number in labeled.keys() + [unlabeled] {
    channels = matches(editor, "{label} {number}").filter(each_match => each_match.name != label)
    expect channels[0].place.channel == number - 1
  }
}

test "a number in a label still finds its block or its channel first" {
  editor = Editor.new(reading.parse("""
    block 0 9 1 - Band 8
    channel 7 Track 2 north
    channel 9 Track 21
    block 9 20 1 - Band 3
    """))
  expect matches(editor, "band 3")[0].name == "Band 3"
  expect matches(editor, "track 2").map(each_match => each_match.place.chosen_channel()) == [6, 8]
}

test "a block's whole label and a number list that channel, and never the block above it" (
  name: Label,
  other: Number,
  number: Number,
) {
  label = each("{name}", "{name} {other}", "{name} {number}", "{number}0{name}", "{number}")
  editor = Editor.new(reading.parse("block 0 120 1 - {label}"))
  expect matches(editor, "{label} {number}").first()?.name == "{label} / ch {number}"
}

test "a zero in a block's label doesn't favor its channels, but a typed 04 may mean the block" {
  plan = "block 0 9 1 - RFID 2400\nblock 9 20 1 - RFID\nblock 20 30 1 - Zone 04"
  expect found("rfid 04", plan) == ["RFID / ch 4", "RFID 2400 / ch 4"]
  expect found("zone 04", plan) == ["Zone 04", "Zone 04 / ch 4"]
}

test "the letters that matched are known, with or without the zeros and the capitals" {
  expect matched_offsets("rf 04", "RFID / ch 4") == [0, 1, 10]
  expect matched_offsets("Rfid 04", "RFID / ch 4") == [0, 1, 2, 3, 10]
  expect matched_offsets("rf 04", "RFID / ch 9 Gate 04") == [0, 1, 17, 18]
}

test "any whole label goes to a block that has it" (labels: List<Label>) {
  lines = labels.map(label => "block 0 1 1 - {label}\n")
  editor = Editor.new(reading.parse("block 0 1 1 - A\n{lines.join("")}"))
  for label in labels {
    expect matches(editor, label).first() is some(found)
      and unicode.words(unicode.nfc(found.name)) == unicode.words(unicode.nfc(label))
  }
}

test "an exact fit needs its spaces and its accents, however those are encoded" {
  plan = "block 0 9 1 - Band\nblock 9 18 1 - Band 2\nblock 20 21 1 - Cafe\u{301} Straße"
  expect found("Band2", plan).first() == "Band 2"
  expect found(each("BAND 2 ch3", "BAND 2 CH 003"), plan).first() == "Band 2 / ch 3"
  expect found("CAFÉ STRASSE", plan).first() == "Cafe\u{301} Straße"
  expect found(each("CAFE STRASSE", "BAND2", "BAND 2ch 3"), plan).is_empty()
}

test "a number that the block has no channel for is no exact fit" {
  plan = "block 0 5 1 - Band\nchannel 2 Ch 06"
  expect found("BAND {each("0", "00", "6", "06", "+1", "99999999999999999999")}", plan).is_empty()
  expect found("Band 06", plan).first() == "Band / ch 2 Ch 06"
}

// Drawn plans and a model for the matches of part of a label.

// Labels and queries are made of these few words, so that they often share digits.
table PartialWord | text: Str | digits: Str {
  gsm             | "gsm"     | ""
  up              | "up"      | ""
  one             | "1"       | "1"
  two             | "2"       | "2"
  twelve          | "12"      | "12"
  long            | "120"     | "120"
  padded          | "02"      | "02"
  glued           | "g21"     | "21"
}

type PartialLabel = List<PartialWord> where 1 <= it.size <= 3
type Channel = Int where 1 <= it <= 21
data PartialBlock { label: PartialLabel, labeled: Map<Channel, PartialLabel> }
type PartialPlan = List<PartialBlock> where 1 <= it.size <= 4

fn spelled(words: [PartialWord]) -> Text { words.map(word => word.text).join(" ") }

fn editor_for_partial(plan: PartialPlan) -> Editor {
  var text = ""
  for row, block in plan {
    text.add("block {row * 21} {row * 21 + 21} 1 - {spelled(block.label)}\n")
    for number, label in block.labeled { text.add("channel {number} {spelled(label)}\n") }
  }

  Editor.new(reading.parse(text))
}

// What README.md makes of a block or a channel, when the query ends with a number.
type Role = wanted_channel | other_channel | wanted_block | other_block

data Offer { found: Match, role: Role }

// Returns all that the query could find, in the order of the plan.
fn offers(plan: PartialPlan, query: PartialLabel) -> List<Offer> {
  typed = query[query.size - 1].digits
  is_only_number = query.count(word => word.digits != "") == 1
  var all = List<Offer>()
  for row, block in plan {
    is_wanted = is_only_number and block.label.any(word => word.digits.starts_with(typed))
    all.push(Offer {
      found: Match { name: spelled(block.label), place: Place { row } },
      role: if is_wanted { :wanted_block } else { :other_block },
    })

    for number in 1..=21 {
      var name = "{spelled(block.label)} / ch {number}", has_it = typed.to_int() == number
      if block.labeled.get(number) is some(label) {
        name.add(" {spelled(label)}")
        has_it = has_it or label.any(word => word.digits.to_int() == typed.to_int())
      } else if not has_it {
        continue
      }

      all.push(Offer {
        found: Match { name, place: Place { row, channel: number - 1 } },
        role: if has_it { :wanted_channel } else { :other_channel },
      })
    }
  }

  all
}

table has_to_precede(a: Role, b: Role) -> Bool {
  :other_channel  | _              => false
  _               | :other_channel => true
  :wanted_channel | :other_block   => true
  _               | _              => false
}

// Returns the offers that match, with the best match first.
fn ranked(all: [Offer], query: Str) -> List<Offer> {
  names = all.map(offer => offer.found.name)
  fuzzy.query(query).best_match_indexes(names, names.size).map(at => all[at])
}

test "a number puts its channels first, loses no match, and reorders no more than it has to" (
  plan: PartialPlan,
  start: List<PartialWord>,
) {
  query: PartialLabel =
    copy start.first_items(each(0, 1, 2)) + [each(PartialWord.one, :two, :twelve, :glued)]
  by_match = ranked(offers(plan, query), spelled(query))
  editor = editor_for_partial(plan)
  listed = named(editor, partial_matches(editor, spelled(query))).map(found => {
    by_match.find_where(offer => offer.found == found) else panic("{found.name} doesn't match")
  })

  expect listed.sorted() == List.filled_by(by_match.size, at => at)
  roles = listed.map(at => by_match[at].role)
  for below in 0..listed.size {
    for above in 0..below {
      expect not has_to_precede(roles[below], roles[above])

      // A block that drops below a channel also passes whatever is above that channel.
      expect listed[above] < listed[below]
        or roles[above..below].any(role => has_to_precede(role, roles[below]))
    }
  }
}

fn has_in_label(plan: PartialPlan, place: Place, typed: Str) -> Bool {
  plan[place.row].labeled.get(place.chosen_channel() + 1) is some(label)
    and label.any(word => word.digits == typed)
}

test "leading zeros find the channels that the bare number does, below labels that have them too" (
  plan: PartialPlan,
  start: List<PartialWord>,
) {
  words = start.first_items(each(0, 1, 2))
  (word, typed) =
    each((PartialWord.two, "02"), (PartialWord.two, "002"), (PartialWord.twelve, "012"))
  bare: PartialLabel = copy words + [word]
  query = "{spelled(words)} {typed}"
  all = offers(plan, bare)
  channels = ranked(all, spelled(bare)).filter(offer => offer.role is :wanted_channel)
  as_typed = channels.filter(offer => has_in_label(plan, offer.found.place, typed))
  without_zeros = channels.filter(offer => not as_typed.has(offer))
  editor = editor_for_partial(plan)
  listed = named(editor, partial_matches(editor, query)).map(found => {
    all.first_where(offer => offer.found == found) else panic("{found.name} isn't on offer")
  })

  matching = ranked(all, query)
  expect all.all(
    offer => listed.count(other => other == offer)
      == Int(channels.has(offer) or matching.has(offer))
  )
  expect listed.filter(offer => offer.role is :wanted_channel)
    == matching.filter(offer => as_typed.has(offer)) + without_zeros

  // Only a block that has the zeros too may be above any of those channels.
  above = listed[..listed.find_last_where(offer => offer.role is :wanted_channel) else 0]
  for offer in above.filter(offer => offer.role != :wanted_channel) {
    expect offer.role != :other_channel and words.all(other => other.digits == "")
    expect plan[offer.found.place.row].label.any(other => other.digits.starts_with(typed))
  }
}

// Drawn plans and a model for the exact fits.

// These labels often differ only in their capitals, their spaces or the order of their words, and
// one often begins with another.
table ExactWord | text: Str | folded: Str {
  lower         | "sø"      | "sø"
  upper         | "SØ"      | "sø"
  ch            | "ch"      | "ch"
  one           | "1"       | "1"
  two           | "2"       | "2"
  padded        | "02"      | "02"
}

type ExactLabel = List<ExactWord> where 1 <= it.size <= 3
type Small = Int where 1 <= it <= 3

// These blocks overlap, so their channels' frequencies needn't be in the order of the rows.
data ExactBlock {
  label: ExactLabel,
  raster: Small,
  count: Small,
  labeled: Map<Small, ExactLabel>,
  is_wide: Bool,
}

type ExactPlan = List<ExactBlock> where 1 <= it.size <= 5

fn spaced(words: [ExactWord], is_wide: Bool) -> Text {
  words.map(word => word.text).join(if is_wide { " \u{a0}" } else { " " })
}

fn editor_for_exact(plan: ExactPlan) -> Editor {
  var text = ""
  for row, block in plan {
    (high, label) = (row + block.count * block.raster, spaced(block.label, block.is_wide))
    text.add("block {row} {high} {block.raster} - {label}\n")
    for number, words in block.labeled {
      if number <= block.count {
        text.add("channel {number} {spaced(words, block.is_wide)}\n")
      }
    }
  }

  Editor.new(reading.parse(text))
}

// One way to type a block or a channel exactly, as README.md gives them, and what it has to list.
data Spelling { kind: Int, words: List<ExactWord>, low: Int, listed: List<Match> }

fn spellings(plan: ExactPlan) -> List<Spelling> {
  var all = List<Spelling>()
  for row, block in plan {
    name = spaced(block.label, block.is_wide)
    whole = Match { name, place: Place { row } }
    all.push(Spelling { kind: 1, words: block.label, low: row, listed: [whole] })

    channels = List.filled_by(block.count, channel => Match {
      name: match block.labeled.get(channel + 1) {
        some(words) => "{name} / ch {channel + 1} {spaced(words, block.is_wide)}"
        none => "{name} / ch {channel + 1}"
      },
      place: Place { row, channel },
    })

    for channel, found in channels {
      low = row + channel * block.raster
      if block.labeled.get(channel + 1) is some(label) {
        all.push(Spelling { kind: 2, words: label, low, listed: [found] })
        all.push(Spelling { kind: 2, words: block.label + label, low, listed: [found] })
      }

      for number in [ExactWord.one, :two, :padded].filter(
        word => word.text.to_int() == channel + 1
      ) {
        var listed = channels.filter(
          other => number is :padded
            and other != found
            and block.labeled.get(other.place.chosen_channel() + 1) is some(label)
            and label.has(number)
        )
        listed.push(found)
        all.push(Spelling { kind: 3, words: block.label + [number], low, listed })
        all.push(Spelling { kind: 3, words: block.label + [ExactWord.ch, number], low, listed })
      }
    }
  }

  all
}

fn expected_fits(plan: ExactPlan, typed: [ExactWord]) -> List<Match> {
  fitting = spellings(plan)
    .filter(spelling => spelling.words.map(word => word.folded) == typed.map(word => word.folded))

  var listed = List<Match>()
  for spelling in fitting.sorted_by(
    each_one => (each_one.kind, each_one.words != typed, each_one.low)
  ) {
    for found in spelling.listed { listed.push_unique(found) }
  }

  listed
}

test "whatever fits exactly is listed first, in order, and nothing is listed twice" (
  plan: ExactPlan,
  is_wide: Bool,
) {
  editor = editor_for_exact(plan)
  for spelling in spellings(plan) {
    shouted = spelling.words.map(word => if word is :lower { ExactWord.upper } else { word })
    for typed in [spelling.words, shouted] {
      query = if is_wide { " {spaced(typed, is_wide)} " } else { spaced(typed, is_wide) }
      (listed, exact) = (matches(editor, query), expected_fits(plan, typed))
      expect listed.first_items(exact.size) == exact
      expect Set.of(listed).size == listed.size
    }
  }
}

test "the other matches follow the exact ones in their own order, whatever is typed" (
  plan: ExactPlan,
  rest: List<ExactWord>,
) {
  editor = editor_for_exact(plan)
  typed = copy plan[0].label.first_items(each(0..=3)) + rest.first_items(each(0..=2))
  (query, exact) = (spaced(typed, false), expected_fits(plan, typed))
  expect matches(editor, query)
    == exact + named(editor, partial_matches(editor, query)).filter(found => not exact.has(found))
}

import ./block { Label, LabeledChannel }
import ./model { Model, single_spaced }
import ./span { Span }
import ./reading

const commented = """
  # The header

  # About Up
  block  100  140   10  +900  Up
    channel  1  First
    # About Last
    channel  4  Last

  # About Alone
  block  140  160   10  -     Alone # 2
  block  1000  1040  10  -900  Down
  # The footer

  """

test "a plan is written in order and in columns" {
  text = to_text(
    reading.parse("block 1000 1040 5 -900 Down\nblock 100 140 10 +900 Up\nchannel 2 B\nchannel 1 A")
  )
  expect text == """
    block  100   140   10  +900  Up
      channel  1  A
      channel  2  B
    block  1000  1040  5   -900  Down

    """
}

test "writing a plan back changes only its spacing" {
  expect single_spaced(to_text(reading.parse(commented))) == single_spaced(commented)
}

test "comments stay with their blocks and channels, and the header stays on top" {
  var plan = reading.parse(commented)
  [up, alone, _] = plan.in_order() else panic("expected three blocks")
  _ = plan.split(up, 20)
  plan.move(alone, -100)
  expect single_spaced(to_text(plan)).lines().join("|")
    == "# The header|||# About Alone|block 40 60 10 - Alone # 2|# About Up|block 100 120 10 +900 Up|"
      + "channel 1 First|block 120 140 10 +900 Up (part 2)|# About Last|channel 2 Last|"
      + "block 1000 1020 10 -900 Down|block 1020 1040 10 -900 Down (part 2)|# The footer"
}

test "a merged block keeps the comments of both" {
  var plan = reading.parse("# a\nblock 0 1 1 - A\n# b\nblock 1 2 1 - B")
  plan.merge(plan.in_order()[0], plan.in_order()[1])
  expect to_text(plan) == "# a\n# b\nblock  0  2  1  -  A\n"
}

test "a plan has no text while blocks overlap" {
  plan = reading.parse(
    "block 10 20 1 - A\nblock 30 31 1 - B\nblock {each("19 21", "0 11", "12 13", "10 20")} 1 - C"
  )
  expect to_text(plan) fails Overlapping {}
}

test "any block reads back as it was written" (span: Span, label: Label, channel: Label) {
  var plan = Plan.new()
  var block = Block(label, span)
  block.label_channel(span.channel_count() - 1, LabeledChannel { label: channel })
  plan.add_unpaired(block)
  expect reading.parse(to_text(plan)).blocks.values == plan.blocks.values
}

test "any comment is written back where it was read" (typed: List<Text>) {
  lines = typed.flat_map(text => text.split('\n').map(part => "#{part}".trim_end() + "\n")).join("")
  text = "{lines}\n{lines}block  0  1  1  -  A\n{lines}  channel  1  B\n{lines}"
  expect to_text(reading.parse(text)) == text
}

test "any pair reads back as it was written" (span: Span, distance: Int, labels: (Label, Label)) {
  other = span.shifted(distance) else return
  if distance.abs() < span.width() { return }

  var plan = Plan.new()
  (block, partner) = (Block(labels.0, span, distance), Block(labels.1, other, -distance))
  plan.add_pair(block, partner)
  back = reading.parse(to_text(plan))
  [lower, upper] = back.in_order() else panic("expected two blocks")
  expect [back.block(lower), back.block(upper)] == [block, partner].sorted_by(b => b.span.low)
  expect back.partner_of(lower) == upper
}

type LineKind = blank | comment | block | channel

test "a file that's in order loses no line, however its lines are mixed" (kinds: List<LineKind>) {
  var text = "", has_block = false
  for at, kind in kinds {
    match kind {
      :blank => text.add("\n")
      :comment => text.add("# {at}\n")
      :block => {
        text.add("block {at * kinds.size} {(at + 1) * kinds.size} 1 - B{at}\n")
        has_block = true
      }
      :channel => if has_block { text.add("channel {at + 1} C{at}\n") }
    }
  }

  expect single_spaced(to_text(reading.parse(text))) == single_spaced(text)
}

table Remark | text: Str {
  comment    | "# A comment"
  empty      | ""
  no_break   | "\u{a0}"
}

// The lines above the first block, above its channel, above the second and below that.
test "whichever block becomes the first, every comment belongs to the same when it's read back" (
  remarks: [List<Remark>; 4],
) {
  texts = remarks.map(lines => lines.map(line => "{line.text}\n").join(""))
  [top, channel, second, bottom] = texts else panic("expected four places")
  var plan =
    reading.parse("{top}block 5 6 1 - A\n{channel}channel 1 a\n{second}block 6 7 1 - B\n{bottom}")
  [a, b] = plan.in_order() else panic("expected two blocks")
  match each(0..4) {
    0 => plan.merge(a, b)
    1 => plan.move(a, 2)
    2 => plan.delete(a)
    else => {}
  }

  expect Model.of(reading.parse(to_text(plan))).without_blank_lines()
    == Model.of(plan).without_blank_lines()
}

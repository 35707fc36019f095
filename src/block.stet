// One block of a band plan.
part proofs/block

import ./refusal { Obstacle, Refusal }
import ./span { Hertz, Raster, Span, covers }

pub type Label = Text where is_label(it)

// Whether it was read, typed or made up by a split, a label has something in it besides spaces.
claim every label: Label { not label.is_blank() }

pub const label_rule = "A label can't be blank, or have control characters."

// A label is the rest of a line in the file, so it has to read back as it was written.
fn is_label(text: Str) -> Bool {
  not text.is_blank()
    and text == text.trim()
    and not text.char_list().any(c => c.is_unsafe_to_print())
}

// How far above a block its duplex partner is, in hertz. It's negative if the partner is below.
pub type Offset = Int where it != 0 and it >= -Int.max_value()

// A comment or a blank line, without its line ending. No such line can be taken for a block.
pub type Comment = Text where is_comment(it)

fn is_comment(text: Str) -> Bool {
  (text.is_blank() or text.trim_start().starts_with("#"))
    and text == text.trim_end()
    and not text.has('\n')
}

// The lines above an entry in the file.
pub type Comments = List<Comment>

pub data LabeledChannel { label: Label, comments: Comments = [] }

pub type Block {
  pub label: Label,
  pub readonly span: Span,
  pub readonly duplex: Offset?,
  // The channels that have labels, by their indexes in this block.
  pub readonly labeled: Map<Int, LabeledChannel> = Map(),
  pub comments: Comments = [],
}
  claim every index, _ in @labeled { 0 <= index < @span.channel_count() }

pub fn Block.new(take label: Label, span: Span, duplex: Offset? = none) -> Block {
  Block { label, span, duplex }
}

pub fn Block.label_channel(edit self, index: Int, take channel: LabeledChannel) {
  proved require 0 <= index < @span.channel_count()

  @labeled[index] = channel
}

// The label and comments of the channel that begins at this frequency, if there is one.
pub spec fn Block.labeled_at(self, hertz: Int) -> LabeledChannel? {
  offset = hertz - @span.low
  if not (covers(@span, hertz) and offset % @span.raster == 0) { return none }
  @labeled.get(offset / @span.raster)
}

// True if a block still has all that's neither its span nor its channels.
pub spec fn keeps_details(now: Block, was: Block) -> Bool {
  now.label == was.label and now.duplex == was.duplex and now.comments == was.comments
}

// True if a block has this label, and nothing else has changed.
pub spec fn is_renamed(now: Block, was: Block, label: Label) -> Bool {
  identical(now, Block { ..was, label })
}

// True if `whole` has just the labeled channels of the two parts, each on the same frequency.
pub spec fn has_channels_of(whole: Block, lower: Block, upper: Block) -> Bool {
  opaque
  every hertz: Int {
    whole.labeled_at(hertz) == (lower.labeled_at(hertz) else upper.labeled_at(hertz))
  }
}

// Returns the two halves. Each channel's label stays on its frequency.
pub fn Block.split(self, offset: Int, upper_label: Label) -> (Block, Block)? {
  claim (result is none) == (@span.split(offset) is none)
  claim if result is some((a, b)) {
    has_channels_of(self, a, b)
      and @span.split(offset) == (a.span, b.span)
      and keeps_details(a, self)
      and b.duplex == @duplex
      and b.label == upper_label
      and b.comments.is_empty()
  }

  (lower, upper) = try @span.split(offset)
  count = lower.channel_count()
  halves = (
    Block { ..self, span: lower, labeled: renumbered(@labeled, 0, count, 0) },
    Block {
      label: upper_label,
      span: upper,
      duplex: @duplex,
      labeled: renumbered(@labeled, count, @span.channel_count(), -count),
    },
  )

  proof numbering_keeps_frequencies(self, halves.0, halves.1)
  halves
}

// Returns one block in place of this one and the one above it. It has this one's label.
pub fn Block.merge(self, upper: Block) -> Block {
  claim succeeds
    == (@span.high == upper.span.low
      and @span.raster == upper.span.raster
      and @duplex == upper.duplex)
  claim if succeeds { has_channels_of(result, self, upper) }
  claim if succeeds {
    result.span.low == @span.low
      and result.span.high == upper.span.high
      and result.span.raster == @span.raster
      and result.duplex == @duplex
      and result.label == @label
      and result.comments == @comments + upper.comments
  }

  if @span.high != upper.span.low { fail Refusal.not_touching }
  if @span.raster != upper.span.raster { fail Refusal.different_rasters }
  if (@duplex is none) != (upper.duplex is none) { fail Refusal.only_one_paired }
  if @duplex != upper.duplex { fail Refusal.different_offsets }

  var labeled = copy @labeled
  count = @span.channel_count()
  for index, channel in upper.labeled {
    invariant every at: Int {
      labeled.get(at)
        == if at < count {
          @labeled.get(at)
        } else if _rest.has(at - count) {
          none
        } else {
          upper.labeled.get(at - count)
        }
    }

    labeled[count + index] = channel
  }

  whole = Block {
    ..self,
    span: @span.join(upper.span),
    labeled,
    comments: @comments + upper.comments,
  }

  proof numbering_keeps_frequencies(whole, self, upper)
  whole
}

pub fn Block.moved(self, distance: Int) -> Block {
  if distance % @span.raster != 0 { fail Refusal.off_raster }
  Block { ..self, span: @span.shifted(distance) else fail Refusal.out_of_range }
}

// How far a resize takes each edge up. It's negative for down.
pub data Shifts { low: Int, high: Int }

pub fn Shifts.is_zero(self) -> Bool { @low == 0 and @high == 0 }

pub fn Shifts.suit(self, raster: Raster) -> Bool { @low % raster == 0 and @high % raster == 0 }

// Returns the block with its edges shifted, and without the channels that are then outside it.
pub fn Block.resized(self, shifts: Shifts) -> Block {
  claim succeeds == can_resize_span(@span, shifts)
  claim if succeeds { is_resized(result, self, shifts) }

  (low, high) = (shifted_edge(@span.low, shifts.low), shifted_edge(@span.high, shifts.high))
  if high <= low { fail Refusal.no_width }
  if not shifts.suit(@span.raster) { fail Refusal.partial_shift }
  if high <= @span.low or @span.high <= low { fail Refusal.keeps_no_channel }

  span = Span.of(low, high, @span.raster) else panic("both edges are still on the raster")
  first = shifts.low / span.raster
  Block { ..self, span, labeled: renumbered(@labeled, first, first + span.channel_count(), -first) }
}

fn shifted_edge(edge: Hertz, shift: Int) -> Hertz {
  Hertz.of(edge.checked_add(shift) else fail Refusal.out_of_range) else fail Refusal.out_of_range
}

pub spec fn can_resize_span(span: Span, shifts: Shifts) -> Bool {
  (low, high) = (span.low + shifts.low, span.high + shifts.high)
  shifts.low % span.raster == 0
    and shifts.high % span.raster == 0
    and low >= 0
    and high <= Int.max_value()
    and max(low, span.low) < min(high, span.high)
}

// True if only the edges have changed, and the channels that are left are labeled as they were.
pub spec fn is_resized(now: Block, was: Block, shifts: Shifts) -> Bool {
  now.span.low == was.span.low + shifts.low
    and now.span.high == was.span.high + shifts.high
    and now.span.raster == was.span.raster
    and keeps_details(now, was)
    and has_channels_within(now, was)
}

spec fn has_channels_within(now: Block, was: Block) -> Bool {
  every hertz: Int {
    now.labeled_at(hertz) == if covers(now.span, hertz) { was.labeled_at(hertz) } else { none }
  }
}

// Returns how many of the labeled channels begin outside the span.
pub fn Block.count_labeled_outside(self, span: Span) -> Size {
  claim if result == 0 {
    every hertz: Int { @labeled_at(hertz) is none or covers(span, hertz) }
  }

  @labeled.count((index, _) => not span.low <= @span.channel(index).low < span.high)
}

// Returns the block with a new raster, a new upper edge or both. Each label goes to the channel
// that begins where its own did. If there's none, it fails with that label as an Obstacle.
pub fn Block.with_span(self, span: Span) -> Block {
  proved require span.low == @span.low
  claim succeeds == @labels_fit(span.high, span.raster)
  claim if succeeds { result.span == span and differs_only_in_span(result, self) }

  var labeled = Map<Int, LabeledChannel>()
  for index, channel in @labeled {
    invariant every done, _ in @labeled {
      _rest.has(done)
        or ((done * @span.raster) % span.raster == 0 and done * @span.raster < span.width())
    }

    invariant every at: Int {
      labeled.get(at)
        == if _rest.has(at * span.raster / @span.raster) {
          none
        } else {
          @labeled_at(span.low + at * span.raster)
        }
    }

    offset = index * @span.raster
    prove @labeled_at(span.low + offset) == channel
    if offset % span.raster != 0 or offset >= span.width() {
      fail Obstacle { label: channel.label, span: @span.channel(index) }
    }

    labeled[offset / span.raster] = channel
  }

  Block { ..self, span, labeled }
}

// True if, with this upper edge and this raster, a channel would begin wherever a labeled one does.
pub spec fn Block.labels_fit(self, high: Int, raster: Raster) -> Bool {
  every hertz: Int {
    if @labeled_at(hertz) is not none { hertz < high and (hertz - @span.low) % raster == 0 }
  }
}

// True if two blocks are alike but for their spans, with the same labels on the same frequencies.
pub spec fn differs_only_in_span(now: Block, was: Block) -> Bool {
  keeps_details(now, was) and every hertz: Int { now.labeled_at(hertz) == was.labeled_at(hertz) }
}

// Returns the channels whose indexes are in `first..end`, with `shift` added to those indexes.
fn renumbered(
  labeled: Map<Int, LabeledChannel>,
  first: Int,
  end: Int,
  shift: Int,
) -> Map<Int, LabeledChannel> {
  claim every index: Int {
    result.get(index)
      == if first <= index - shift < end { labeled.get(index - shift) } else { none }
  }

  var kept = Map<Int, LabeledChannel>()
  for index, channel in labeled {
    invariant every at: Int {
      kept.get(at)
        == if first <= at - shift < end and not _rest.has(at - shift) {
          labeled.get(at - shift)
        } else {
          none
        }
    }

    if first <= index < end { kept[index + shift] = channel }
  }

  kept
}

// True if `upper` begins with all of `label`, or with all but a " (part N)" at its end.
pub spec fn keeps_label(label: [u8], upper: [u8]) -> Bool {
  upper.starts_with(label) or any at in 0..label.size {
    upper.starts_with(label[..at]) and is_part_ending(label[at..])
  }
}

spec fn is_part_ending(text: [u8]) -> Bool {
  (start, end) = (" (part ".size, text.size - 1)
  start < end
    and text[..start] == " (part ".bytes
    and (every byte in text[start..end] { '0' <= byte <= '9' })
    and text[end] == ')'
}

// Returns a label like this one that none of the blocks has: "Ship (part 2)", "Ship (part 3)" and
// so on.
pub fn numbered_label(label: Label, blocks: [Block]) -> Label {
  claim keeps_label(label, result)
  claim every block in blocks { block.label != result }

  stem = without_part(label)
  taken = Set.of(blocks.filter_map(block => if block.label.starts_with(stem) {
    block.label[..]
  } else {
    none
  }))

  var number = 2
  while taken.has("{stem} (part {number})") { number += 1 }
  "{stem} (part {number})"
}

fn without_part(label: Str) -> Str {
  (stem, some(rest)) = label.cut_last_text(" (part ") else return label
  number = rest.strip_suffix(")") else return label
  if number.size > 0 and number.bytes.all(byte => byte.is_digit()) { stem } else { label }
}

test "a label is one line, with no space around it" {
  expect Label.of("Søfart #2") is not none
  expect Label.of(each("", " a", "a ", "a\nb", "a\x1b[2J")) is none
}

test "a comment is one line, which is blank or begins with #" {
  expect Comment.of(each("", "\u{a0}", "#", " \t# block 0 1 1 - A")) is not none
  expect Comment.of(each("block 0 1 1 - A", "# a\nblock 0 1 1 - A", "\n", "# a\r")) is none
}

test "any label can be numbered, again and again" (label: Label) {
  span = Span.of(0, 1, 1) else panic("that's one channel")
  var blocks: List<Block> = [Block(label, span)]
  for at in 0..3 {
    numbered = numbered_label(blocks[at].label, blocks)
    expect not blocks.any(block => block.label == numbered)
    blocks.push(Block(numbered, span))
  }
}

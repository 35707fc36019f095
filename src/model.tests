// A plain model of a plan and its edits, for other tests to compare with. It's written from SPEC.md
// and NOTES.md, and shares no code with the program. Its blocks are known by their labels.
import ./block { Comment }
import ./plan { Plan }

data ModelChannel { low: Int, label: Text, comments: List<Text> }

data ModelBlock {
  label: Text,
  low: Int,
  high: Int,
  raster: Int,
  partner: Text?,
  // From the lowest up.
  channels: List<ModelChannel>,
  comments: List<Text>,
}

type Blocks = List<ModelBlock>

pub type Model { header: List<Text>, blocks: Blocks, footer: List<Text> }

pub fn Model.of(plan: Plan) -> Model {
  blocks = plan.blocks.ids().map(id => {
    block = plan.block(id)
    channels = block.labeled.map((index, channel) => ModelChannel {
      low: block.span.low + index * block.span.raster,
      label: channel.label,
      comments: lines_of(channel.comments),
    })

    ModelBlock {
      label: block.label,
      low: block.span.low,
      high: block.span.high,
      raster: block.span.raster,
      partner: plan.partner_of(id).map(partner => "{plan.block(partner).label}"),
      channels: channels.sorted_by(channel => channel.low),
      comments: lines_of(block.comments),
    }
  })

  Model { header: lines_of(plan.header), blocks: by_label(blocks), footer: lines_of(plan.footer) }
}

fn lines_of(comments: [Comment]) -> List<Text> { comments.map(line => "{line}") }

fn by_label(blocks: Blocks) -> Blocks { blocks.sorted_by(block => block.label[..]) }

// Leaves out the blank lines at the top and above each block.
pub fn Model.without_blank_lines(self) -> Model {
  Model {
    ..self,
    header: not_blank(@header),
    blocks: @blocks.map(block => ModelBlock { ..block, comments: not_blank(block.comments) }),
  }
}

fn not_blank(lines: [Text]) -> List<Text> { lines.filter(line => not line.is_blank()) }

pub fn Model.has_overlap(self) -> Bool {
  @blocks.any(a => @blocks.any(b => a != b and a.low < b.high and b.low < a.high))
}

// Returns the plan as it's written and read back. Blank lines above the first block's comments are
// then the header's, and those among or below them are gone.
pub fn Model.reopened(self) -> Model {
  var model = copy self
  edit first = model.blocks.min_by(block => block.low) else return model
  while first.comments.first() == "" { model.header.push(first.comments.remove(0)) }
  first.comments = not_blank(first.comments)
  model
}

// Returns the plan's file, with one space between the words of a line.
pub fn Model.text(self) -> Text {
  written = @reopened()
  var lines = copy written.header
  for block in written.blocks.sorted_by(block => block.low) {
    var duplex = "-"
    if block.partner is some(partner) {
      offset = @blocks[position(@blocks, partner)].low - block.low
      duplex = if offset > 0 { "+{offset}" } else { "{offset}" }
    }

    lines.extend(block.comments)
    lines.push("block {block.low} {block.high} {block.raster} {duplex} {block.label}")
    for channel in block.channels {
      lines.extend(channel.comments)
      lines.push("channel {(channel.low - block.low) / block.raster + 1} {channel.label}")
    }
  }

  (lines + @footer).map(line => "{line}\n").join("")
}

pub fn single_spaced(text: Str) -> Text {
  text.split('\n').map(line => line.words().list().join(" ")).join("\n")
}

// Where a generated block lies, against the one before it.
table Placing | gap: Int {
  touching    | 0
  apart       | 2
  overlapping | -2
}

// The nearest partner may overlap its own block.
pub table Duplex | offset: Int {
  above          | 100
  unpaired       | 0
  below          | -50
  nearest        | 6
}

type ChannelCount = Int where 1 <= it <= 4

// What's generated for a block and its partner. A bit of `marks` gives one of their parts a label
// or a comment, and the blocks that `repeat` are alike enough to merge.
pub data Sketch {
  placing: Placing,
  duplex: Duplex,
  count: ChannelCount,
  is_fine: Bool,
  has_fine_partner: Bool,
  repeats: Bool,
  marks: u8,
}

pub type Sketches = List<Sketch> where 1 <= it.size <= 5

pub fn Model.sketched(sketches: Sketches) -> Model {
  var blocks = Blocks(), low = 61
  for sketch in sketches {
    low += sketch.placing.gap
    for marks in [sketch.marks, ~sketch.marks].first_items(1 + Int(sketch.repeats)) {
      (label, partner) = ("A{blocks.size}", "a{blocks.size}")
      block = marked_block(label, low, sketch.count * 2, sketch.is_fine, marks)
      if sketch.duplex is :unpaired {
        blocks.push(block)
      } else {
        other_low = low + sketch.duplex.offset
        other = marked_block(partner, other_low, sketch.count * 2, sketch.has_fine_partner, ~marks)
        blocks.extend([ModelBlock { ..block, partner }, ModelBlock { ..other, partner: label }])
      }

      low += sketch.count * 2
    }
  }

  Model {
    header: ["# The header", ""],
    blocks: by_label(blocks),
    footer: ["", "# The footer"],
  }.reopened()
}

fn marked_block(label: Str, low: Int, width: Int, is_fine: Bool, marks: u8) -> ModelBlock {
  raster = if is_fine { 1 } else { 2 }
  var channels = List<ModelChannel>()
  for index in 0..width / raster {
    if (marks >> index) & 1 == 0 { continue }
    name = "{label}/{index}"
    comments: List<Text> = if index % 3 == 2 { [] } else { ["# About {name}", ""] }
    channels.push(ModelChannel { low: low + index * raster, label: name, comments })
  }

  var comments: List<Text> = if marks & 0x40 == 0 { ["# About {label}"] } else { [] }
  if marks & 0x20 != 0 { comments.insert(0, "") }
  if marks & 0x10 != 0 { comments.push("") }
  ModelBlock { label, low, high: low + width, raster, partner: none, channels, comments }
}

fn position(blocks: Blocks, label: Str) -> Size {
  blocks.find_where(block => block.label == label) else panic("no block is called {label}")
}

// Returns the positions of a block and of its partner, if it has one.
fn group(blocks: Blocks, label: Str) -> List<Size> {
  at = position(blocks, label)
  if blocks[at].partner is some(partner) { [at, position(blocks, partner)] } else { [at] }
}

fn free_label(blocks: Blocks, label: Str) -> Text {
  var number = 2
  while blocks.any(block => block.label == "{label.cut(' ').0} (part {number})") { number += 1 }
  "{label.cut(' ').0} (part {number})"
}

// Each of these edits returns none if it changes nothing.

fn after_split(take blocks: Blocks, label: Str, channel: Int) -> Blocks? {
  members = group(blocks, label)
  offset = channel * blocks[members[0]].raster
  if offset == 0 or members.any(at => offset % blocks[at].raster != 0) { return none }

  labels = members.map(at => free_label(blocks, blocks[at].label))
  for side, at in members {
    whole = copy blocks[at]
    cut = whole.low + offset
    blocks[at] = ModelBlock {
      ..whole,
      high: cut,
      channels: whole.channels.filter(c => c.low < cut),
    }

    blocks.push(ModelBlock {
      ..whole,
      label: labels[side],
      low: cut,
      partner: labels.get(1 - side),
      channels: whole.channels.filter(c => c.low >= cut),
      comments: [],
    })
  }

  blocks
}

fn after_merge(take blocks: Blocks, lower: Str, upper: Str) -> Blocks? {
  (lowers, uppers) = (group(blocks, lower), group(blocks, upper))
  if lowers.size != uppers.size { return none }
  for side, at in lowers {
    (a, b) = (blocks[at], blocks[uppers[side]])
    if a.high != b.low or a.raster != b.raster { return none }
  }

  gone = uppers.map(at => copy blocks[at])
  for side, at in lowers {
    blocks[at].high = gone[side].high
    blocks[at].channels.extend(gone[side].channels)
    blocks[at].comments.extend(gone[side].comments)
  }

  blocks.filter(block => not gone.has(block))
}

fn after_move(take blocks: Blocks, label: Str, distance: Int) -> Blocks? {
  if distance == 0 { return none }
  for at in group(blocks, label) {
    edit block = blocks[at]
    if distance % block.raster != 0 or block.low + distance < 0 { return none }
    block.low += distance
    block.high += distance
    for edit channel in block.channels { channel.low += distance }
  }

  blocks
}

fn after_rename(take blocks: Blocks, label: Str, new_label: Str) -> Blocks? {
  for edit block in blocks {
    if block.label == label { block.label = new_label }
    if block.partner == label { block.partner = new_label }
  }

  blocks
}

// True if a frequency that a block has gained is in another block too.
fn takes_used_spectrum(before: Blocks, after: Blocks) -> Bool {
  for block in after {
    was = before.first_where(other => other.label == block.label)
    for hertz in block.low..block.high {
      if was is some(earlier) and earlier.low <= hertz < earlier.high { continue }
      if after.count(other => other.low <= hertz < other.high) > 1 { return true }
    }
  }

  false
}

// A block to add, `gap` above the selected one.
pub data Addition { gap: Gap, width: Width, is_fine: Bool, duplex: Duplex }

type Gap = Int where -4 <= it <= 20
type Width = Int where 0 <= it <= 8

pub fn Addition.raster(self) -> Int {
  if @is_fine { 1 } else { 2 }
}

pub fn Addition.offset(self) -> Int? {
  if @duplex is :unpaired { none } else { @duplex.offset }
}

fn after_add(blocks: Blocks, low: Int, addition: Addition, label: Str) -> Blocks? {
  (high, raster) = (low + addition.width, addition.raster())
  block = ModelBlock { label, low, high, raster, partner: none, channels: [], comments: [] }
  var added: Blocks = [block]
  if addition.offset() is some(offset) {
    added[0].partner = "{label}p"
    added.push(ModelBlock {
      ..block,
      label: "{label}p",
      low: low + offset,
      high: high + offset,
      partner: label,
    })
  }

  if addition.width == 0 or addition.width % raster != 0 { return none }
  if added.any(new => new.low < 0) or takes_used_spectrum(blocks, blocks + added) { return none }
  blocks + added
}

fn after_resize(blocks: Blocks, label: Str, low: Int, high: Int, says_yes: Bool) -> Blocks? {
  if low == 0 and high == 0 { return none }

  var after = copy blocks
  for at in group(blocks, label) {
    was = blocks[at]
    edit block = after[at]
    block.low += low
    block.high += high
    block.channels.retain(channel => was.low + low <= channel.low < was.high + high)
    if low % was.raster != 0 or high % was.raster != 0 or block.low < 0 { return none }
    if min(block.high, was.high) - max(block.low, was.low) < was.raster { return none }
    if block.channels != was.channels and not says_yes { return none }
  }

  if takes_used_spectrum(blocks, after) { none } else { after }
}

fn after_rechannel(take blocks: Blocks, label: Str, raster: Int) -> Blocks? {
  edit chosen = blocks[position(blocks, label)]
  count = (chosen.high - chosen.low) / raster
  if count == 0 or raster == chosen.raster { return none }

  chosen.raster = raster
  for at in group(blocks, label) {
    edit block = blocks[at]
    block.high = block.low + count * raster
    var edges = List<Int>()
    for edge in block.low..block.high by block.raster { edges.push(edge) }
    if edges[edges.size - 1] + block.raster != block.high { return none }
    if not block.channels.all(channel => edges.has(channel.low)) { return none }
  }

  blocks
}

fn after_delete(blocks: Blocks, label: Str) -> Blocks? {
  left = blocks.filter(block => block.label != label and block.partner != label)
  if left.is_empty() { none } else { left }
}

type Distance = Int where -8 <= it <= 8
type Shift = Int where -4 <= it <= 4
type NewRaster = Int where 1 <= it <= 9

// A split is at a channel of the selected block, counted round, and a rename adds "R" and the
// number of the step in front of the label. That prefix is also the label of a block that's added,
// whose partner has a "p" after it.
pub type Step =
  | choose(u8)
  | split(u8)
  | merge
  | move(Distance)
  | rename
  | add(Addition)
  | resize(low: Shift, high: Shift, says_yes: Bool)
  | rechannel(NewRaster)
  | delete
  | undo
  | redo
  | write

// What should have come of the steps so far.
pub type Expected {
  // Each plan that undo or redo can reach, with the number of the step that made it.
  versions: List<(Int, Model)>,
  now: Size = 0,
  step_count: Int = 0,
  written: (Int, Model),
}

pub fn Expected.new(start: Model) -> Expected {
  Expected { versions: [(0, start)], written: (0, start) }
}

pub fn Expected.plan(self) -> read Model { @versions[@now].1 }

pub fn Expected.file(self) -> Text { @written.1.text() }

pub fn Expected.is_modified(self) -> Bool { @versions[@now].0 != @written.0 }

pub fn Expected.label_prefix(self) -> Text { "R{@step_count}" }

// Takes a step on the block with this label. If overlapping blocks leave a choice of merges, it
// follows the program's `outcome`, provided that's one of them.
pub fn Expected.follow(edit self, step: Step, label: Str, outcome: Model) {
  blocks = copy @plan().blocks
  block = blocks[position(blocks, label)]
  var edits = List<Blocks?>()
  match step {
    :choose(_) => {}
    :undo => @now = max(@now - 1, 0)
    :redo => @now = min(@now + 1, @versions.size - 1)
    :write => if not @plan().has_overlap() { @written = @versions[@now] }
    :split(choice) =>
      edits.push(after_split(blocks, label, choice % ((block.high - block.low) / block.raster)))
    :merge => edits = blocks.map(upper => after_merge(blocks, label, upper.label))
    :move(distance) => edits.push(after_move(blocks, label, distance))
    :rename => edits.push(after_rename(blocks, label, "{@label_prefix()}{label}"))
    :add(addition) =>
      edits.push(after_add(blocks, block.high + addition.gap, addition, @label_prefix()))
    :resize(low, high, says_yes) => edits.push(after_resize(blocks, label, low, high, says_yes))
    :rechannel(raster) => edits.push(after_rechannel(blocks, label, raster))
    :delete => edits.push(after_delete(blocks, label))
  }

  @step_count += 1
  allowed =
    edits.filter_map(edited => edited.map(all => Model { ..@plan(), blocks: by_label(all) }))
  if allowed.is_empty() { return }

  @now += 1
  @versions.truncate(@now)
  @versions.push((@step_count, allowed[allowed.find(outcome) else 0]))
}

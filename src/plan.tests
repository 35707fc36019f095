import ./reading

const pair = """
  block 105 145 10 +500 Up
  channel 1 First
  channel 4 Last
  block 605 645 10 -500 Down
  """

fn Plan.id_of(self, label: Str) -> BlockId {
  @blocks.ids().first_where(id => @block(id).label == label)
    else panic("no block is called {label}")
}

// Lists the blocks, each with its partner and the lower edges of its labeled channels.
fn Plan.summary(self) -> List<Text> {
  @in_order().map(id => {
    block = @block(id)
    var line = "{block.label} {block.span.low}-{block.span.high}"
    if @partner_of(id) is some(partner) { line.add(" with {@block(partner).label}") }
    for index, channel in block.labeled {
      line.add(", {channel.label}@{block.span.channel(index).low}")
    }

    line
  })
}

test "a split from either side cuts both blocks, and leaves each label on its frequency" {
  var plan = reading.parse(pair)
  _ = plan.split(plan.id_of(each("Up", "Down")), 30)
  expect plan.summary() == [
    "Up 105-135 with Down, First@105",
    "Up (part 2) 135-145 with Down (part 2), Last@135",
    "Down 605-635 with Up",
    "Down (part 2) 635-645 with Up (part 2)",
  ]
}

test "a split has to be between two channels" {
  var plan = reading.parse(pair)
  expect plan.split(plan.id_of("Up"), each(-10, 0, 15, 40, 50)) fails :not_a_boundary
}

test "a split has to be on the partner's raster too" {
  var plan = reading.parse("block 0 40 10 +500 Up\nblock 500 540 20 -500 Down")
  expect plan.split(plan.id_of("Up"), 10) fails :not_a_partner_boundary
  _ = plan.split(plan.id_of("Up"), 20)
  expect plan.blocks.size() == 4
}

test "each new half gets the first number that's free" {
  var plan = reading.parse("block 0 40 10 - Band (x)")
  upper = plan.split(plan.id_of("Band (x)"), 20)
  _ = plan.split(upper, 10)
  _ = plan.split(plan.id_of("Band (x)"), 10)
  expect plan.summary() == [
    "Band (x) 0-10",
    "Band (x) (part 4) 10-20",
    "Band (x) (part 2) 20-30",
    "Band (x) (part 3) 30-40",
  ]
}

// Splits a block that has this label, and returns the label of its upper half.
fn upper_label(label: Str) -> Text {
  var plan = reading.parse("block 0 2 1 - {label}")
  upper = plan.split(plan.id_of(label), 1)
  plan.block(upper).label
}

test upper_label {
  "A (part 1)"                    => "A (part 2)"
  "A (part 2)"                    => "A (part 3)"
  "A (part 7)"                    => "A (part 2)"
  "A (part 99999999999999999999)" => "A (part 2)"
  "A (part 4) (part 5)"           => "A (part 4) (part 2)"
  "A (2)"                         => "A (2) (part 2)"
  "A (part 2) north"              => "A (part 2) north (part 2)"
  "A (part 2b)"                   => "A (part 2b) (part 2)"
  "A (part )"                     => "A (part ) (part 2)"
  "A (Part 2)"                    => "A (Part 2) (part 2)"
  "A(part 2)"                     => "A(part 2) (part 2)"
  "(part 2)"                      => "(part 2) (part 2)"
}

test "the partner's upper half is named from its own label" {
  var plan = reading.parse("block 0 2 1 +5 Up (1)\nblock 5 7 1 -5 Down (part 2)")
  _ = plan.split(plan.id_of(each("Up (1)", "Down (part 2)")), 1)
  expect plan.in_order().map(id => "{plan.block(id).label}")
    == ["Up (1)", "Up (1) (part 2)", "Down (part 2)", "Down (part 3)"]
}

test "partners that share a label give their upper halves the same one" {
  var plan = reading.parse("block 0 2 1 +5 Link\nblock 5 7 1 -5 Link")
  _ = plan.split(plan.id_of("Link"), 1)
  expect plan.in_order().map(id => "{plan.block(id).label}")
    == ["Link", "Link (part 2)", "Link", "Link (part 2)"]
}

test "a merge from either side puts back what a split cut" {
  var plan = reading.parse(pair)
  id = plan.id_of(each("Up", "Down"))
  upper = plan.split(id, each(10, 30))
  plan.merge(id, upper)
  expect plan.summary() == ["Up 105-145 with Down, First@105, Last@135", "Down 605-645 with Up"]
}

fn merge_refusal(text: Str) -> Refusal? {
  var plan = reading.parse(text)
  plan.merge(plan.id_of("A"), plan.id_of("B")) catch refusal { return refusal }
  none
}

test "blocks that merge have to touch and share a raster" {
  expect merge_refusal("block 0 20 10 - A\nblock 20 30 10 - B") is none
  expect merge_refusal("block 0 20 10 - A\nblock {each("21 31", "10 30", "0 20")} 10 - B")
    == :not_touching
  expect merge_refusal("block 0 20 10 - A\nblock 20 30 5 - B") == :different_rasters
}

test "a merge never leaves a block without its partner" {
  paired = "block 0 20 10 +100 A\nblock 100 120 10 -100 a\n"
  expect merge_refusal("{paired}block 20 30 10 - B") == :only_one_paired
  expect merge_refusal("{paired}block 20 30 10 +200 B\nblock 220 230 10 -200 b")
    == :different_offsets
  expect merge_refusal("{paired}block 20 30 10 +100 B\nblock 120 130 5 -100 b")
    == :different_partner_rasters
  expect merge_refusal("block 0 20 10 +20 A\nblock 20 40 10 -20 B") == :different_offsets
}

test "a move takes the partner and the labeled channels along" {
  var plan = reading.parse(pair)
  plan.move(plan.id_of(each("Up", "Down")), -100)
  expect plan.summary() == ["Up 5-45 with Down, First@5, Last@35", "Down 505-545 with Up"]
}

test "a move keeps both blocks on the raster and in the spectrum" {
  var plan = reading.parse("block 100 140 20 +500 Up\nblock 600 640 10 -500 Down")
  expect plan.move(plan.id_of("Down"), each(5, 10)) fails :off_raster
  expect plan.move(plan.id_of("Down"), each(-120, 9_223_372_036_854_775_800)) fails :out_of_range
}

fn wanted(low: Hertz, high: Hertz, offset: Offset? = none) -> NewBlock {
  partner = offset.map(distance => NewPartner { offset: distance, label: "new" })
  NewBlock { low, high, raster: 5, label: "New", partner }
}

test "a new pair may touch other blocks, and each other" {
  var plan = reading.parse("block 0 10 1 - A\nblock 30 40 1 - B")
  id = plan.add(wanted(20, 30, -10))
  expect plan.block(id).label == "New"
  expect plan.summary() == ["A 0-10", "new 10-20 with New", "New 20-30 with new", "B 30-40"]
}

fn add_refusal(block: NewBlock) -> Text? {
  var plan = reading.parse("block 100000000 101000000 1 - A")
  _ = plan.add(block) catch refusal { return refusal.reason() }
  none
}

const top = Int.max_value()

test add_refusal {
  wanted(0, 100_000_000)          => none
  wanted(top - 5, top, 5 - top)   => none
  wanted(0, 5, top - 5)           => none
  wanted(0, 5, top - 4)           => "that would take it or its partner out of the spectrum"
  wanted(5, 10, -6)               => "that would take it or its partner out of the spectrum"
  wanted(5, 5)                    => "its upper edge has to be above its lower edge"
  wanted(10, 5)                   => "its upper edge has to be above its lower edge"
  wanted(5, 9)                    => "its width isn't a whole number of channels"
  wanted(1, 100_000_001)          => "it would overlap A at 100–101 MHz"
  wanted(0, 200_000_000)          => "it would overlap A at 100–101 MHz"
  wanted(0, 5, 100_999_999)       => "its partner would overlap A at 100–101 MHz"
  wanted(0, 2_000_000, 1_000_000) => "it would overlap its own partner, new at 1–3 MHz"
}

// Resizes A, and returns the plan's blocks, or else the reason that it's refused.
fn resizing(text: Str, low: Int, high: Int) -> Text {
  var plan = reading.parse(text)
  plan.resize(plan.id_of("A"), Shifts { low, high }) catch refusal { return refusal.reason() }
  plan.summary().join("; ")
}

test "a block may take what its partner gives up, but not what it keeps or gains" {
  touching = "block 10 20 1 +10 A\nblock 20 30 1 -10 a"
  expect resizing(touching, 3, 3) == "A 13-23 with a; a 23-33 with A"
  expect resizing(touching, -3, -3) == "A 7-17 with a; a 17-27 with A"
  (low, high) = each((2, 3), (0, 1), (-1, 0))
  expect resizing(touching, low, high).contains("its own partner, a")
  expect resizing("block 10 20 1 +11 A\nblock 21 31 1 -11 a", -1, 1).contains("its own partner")
}

test "an overlap that's already there may stay or shrink, but not grow" {
  inside = "block 10 20 1 - A\nblock 12 14 1 - B\nblock 18 25 1 - C"
  expect resizing(inside, -5, 0) == "A 5-20; B 12-14; C 18-25"
  expect resizing(inside, 3, -1) == "B 12-14; A 13-19; C 18-25"
  expect resizing(inside, -5, 1).starts_with("it would overlap C")

  crossed = "block 10 20 1 +5 A\nblock 15 25 1 -5 a"
  expect resizing(crossed, 0, -2) == "A 10-18 with a; a 15-23 with A"
  expect resizing(crossed, -1, 0).contains("its own partner")
}

test "a resize can't reach over another block" {
  expect resizing("block 10 20 1 - A\nblock 22 23 1 - B", 0, 9).starts_with("it would overlap B")
}

test "a resize keeps both blocks in the spectrum" {
  text = "block 110 120 1 -100 A\nblock 10 20 1 +100 a"
  expect resizing(text, -10, 0) == "a 0-20 with A; A 100-120 with a"
  (low, high) = each((-11, 0), (Int.min_value(), 0), (0, top - 119), (top, top))
  expect resizing(text, low, high).ends_with("out of the spectrum")
  expect resizing("block 10 20 1 - A\nchannel 2 B", -10, top - 20) == "A 0-{top}, B@11"
}

// Changes the raster of A, and returns the plan's blocks, or else the reason that it's refused.
fn rechanneling(text: Str, raster: Raster) -> Text {
  var plan = reading.parse(text)
  plan.rechannel(plan.id_of("A"), raster) catch refusal { return refusal.reason() }
  plan.summary().join("; ")
}

test "a new raster starts at the lower edge, and needs a channel at each label" {
  text = "block 105 205 10 - A\nchannel 1 First\nchannel 7 Seventh"
  expect rechanneling(text, each(1, 5, 20)) == "A 105-205, First@105, Seventh@165"
  expect rechanneling(text, 30) == "A 105-195, First@105, Seventh@165"
  expect rechanneling(text, each(25, 100)).contains("at the lower edge of Seventh")
  expect rechanneling(text, each(101, top)) == "one channel would be wider than the block"
}

test "a label that's on the new raster, but in what's left over, stops the change" {
  expect rechanneling("block 0 100 10 - A\nchannel 10 Last", 30).contains("lower edge of Last")
}

test "the partner gives up what's left over too, if that's whole channels with no label" {
  text = "block 0 100 5 +500 A\nblock 500 600 10 -500 a\nchannel 9 Ninth"
  expect rechanneling(text, 25) == "A 0-100 with a; a 500-600 with A, Ninth@580"
  expect rechanneling(text, 30) == "A 0-90 with a; a 500-590 with A, Ninth@580"
  expect rechanneling(text, 40).starts_with("its partner would have to give up Ninth")
  expect rechanneling(text, 19)
    == "its partner would have to give up 5 Hz too, which splits a channel"
}

test "a block as wide as the spectrum can change its raster" {
  text = "block 0 {top} 1 - A\nchannel {top - 2} High"
  expect rechanneling(text, 2) == "A 0-{top - 1}, High@{top - 3}"
  expect rechanneling(text, top).contains("lower edge of High")
  expect rechanneling("block 0 {top} {top} - A\nchannel 1 Low", 1) == "A 0-{top}, Low@0"
}

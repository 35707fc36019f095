import ./reading

const sample = """
  block 0 1000 10 +5000 GSM uplink
  channel 19 Shunting
  block 5000 6000 10 -5000 GSM downlink
  block 7000 9000000007000 1 - Søfart
  """

fn found(query: Str) -> List<Text> {
  search(Editor.new(reading.parse(sample)), query).map(each_match => each_match.name)
}

test "a few letters find a block or a labeled channel" {
  expect found("gsdn") == ["GSM downlink"]
  expect found("shnt") == ["GSM uplink / ch 19 Shunting"]
  expect found("upl") == ["GSM uplink", "GSM uplink / ch 19 Shunting"]
  expect found("zz").is_empty()
}

test "with nothing typed, every label is listed in the order of the plan" {
  expect found("") == ["GSM uplink", "GSM uplink / ch 19 Shunting", "GSM downlink", "Søfart"]
}

test "a number at the end finds any channel that a block has" {
  expect found(each("down 57", "down57", "down ch 57 ")) == ["GSM downlink / ch 57"]
  expect found("upl 19") == ["GSM uplink / ch 19 Shunting"]
  expect found("9000000000000") == ["Søfart / ch 9000000000000"]
  expect found("down {each("0", "101", "99999999999999999999")}").is_empty()
}

type Number = Int where 1 <= it <= 120
type LabelSize = Int where 1 <= it <= 30

test "the channel whose number is typed comes before the block's others, whatever their labels" (
  labeled: Map<Number, LabelSize>,
  unlabeled: Number,
) {
  label = each("Ship", "GSM 900 uplink", "Band 12")
  lines = labeled.map((number, size) => "channel {number} {"x".repeat(size)}\n")
  editor = Editor.new(reading.parse("block 0 120 1 - {label}\n{lines.join("")}"))
  for number in labeled.keys() + [unlabeled] {
    channels = search(editor, "{label} {number}").filter(each_match => each_match.name != label)
    expect channels[0].place.channel == number - 1
  }
}

test "a number in a label still finds its block or its channel first" {
  editor = Editor.new(reading.parse("""
    block 0 9 1 - Band 8
    channel 7 Track 2 north
    channel 9 Track 21
    block 9 20 1 - Band 3
    """))
  expect search(editor, "band 3")[0].name == "Band 3"
  expect search(editor, "track 2").map(each_match => each_match.place.channel) == [6, 8]
}

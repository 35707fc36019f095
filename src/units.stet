// Frequencies as people read them. Nothing here rounds.
import ./span { Hertz, Span }

table Unit  | symbol: Str | places: Size {
  gigahertz | "GHz"       | 9
  megahertz | "MHz"       | 6
  kilohertz | "kHz"       | 3
  hertz     | "Hz"        | 0
}

fn Unit.size(self) -> Int { 10.pow(@places) }

fn number_in(unit: Unit, amount: Hertz) -> Text {
  whole = amount / unit.size()
  fraction = amount % unit.size()
  if fraction == 0 { return "{whole}" }

  var text = "{whole}.{fraction.zero_pad(unit.places)}"
  while text.ends_with("0") { _ = text.pop() }
  text
}

// Returns the number of megahertz, without the unit.
pub fn megahertz(amount: Hertz) -> Text { number_in(:megahertz, amount) }

pub fn in_megahertz(amount: Hertz) -> Text { "{megahertz(amount)} MHz" }

pub fn range(span: Span) -> Text { "{megahertz(span.low)}–{in_megahertz(span.high)}" }

// Returns the amount in the largest unit that it has at least one of.
pub fn with_unit(amount: Hertz) -> Text {
  unit = Unit.all.first_where(each_unit => amount >= each_unit.size()) else Unit.hertz
  "{number_in(unit, amount)} {unit.symbol}"
}

pub fn with_sign(distance: Int) -> Text {
  require distance > Int.min_value()

  if distance < 0 { "-{with_unit(-distance)}" } else { "+{with_unit(distance)}" }
}

// What was typed for a distance, a raster, an edge or an offset. Each dialog decides what a blank
// means, and has its own words for an amount that isn't a whole number of hertz.
pub type TypedAmount = hertz(Int) | blank | unreadable

// Reads an amount such as "12.5 kHz", "-1.2M" or "600", which is in hertz.
pub fn read_amount(typed: Str) -> TypedAmount {
  text = typed.trim()
  if text.is_empty() { return :blank }

  amount = parse_unsigned(text.strip_prefix("-") else text.trim_prefix("+")) else return :unreadable
  :hertz(if text.starts_with("-") { -amount } else { amount })
}

fn parse_unsigned(text: Str) -> Hertz? {
  number_end = text.bytes.skip(0, number_characters)
  unit = try unit_named(text[number_end..].trim())
  (whole, after_point) = text[..number_end].cut('.')
  fraction = after_point else ""
  if whole.is_empty() and fraction.is_empty() { return none }

  digits = fraction.pad_end(unit.places, '0')
  if not digits[unit.places..].bytes.all(digit => digit == '0') { return none }
  Hertz.of(try "0{whole}{digits[..unit.places]}".parse_digits(10))
}

const number_characters = ascii_set("0123456789.")

fn unit_named(name: Str) -> Unit? {
  if name.is_empty() { return Unit.hertz }
  Unit.all.first_where(
    unit => name.equals_no_case_ascii(unit.symbol) or name.equals_no_case_ascii(unit.symbol[..1])
  )
}

test "an amount can be typed in any unit" {
  expect read_amount(each("12500", " +12.5k ", "12.5 kHz", ".0125mhz", "12.50000 K"))
    == :hertz(12_500)
  expect read_amount("-1.2G") == :hertz(-1_200_000_000)
  expect read_amount(each("", " ")) is :blank
  expect read_amount(each(".", "k", "+", "0.5", "1.2.3M", "1 mile", "--1", "1e3", "9999999999G"))
    is :unreadable
}

test "an amount reads back as it's shown" (amount: Int) {
  if amount > Int.min_value() { expect read_amount(with_sign(amount)) == :hertz(amount) }
}

test "a frequency is shown exactly, with no trailing zeros" {
  expect megahertz(890_000_000) == "890" and megahertz(446_006_250) == "446.00625"
  expect megahertz(1) == "0.000001"
  expect with_unit(12_500) == "12.5 kHz" and with_unit(1_000_000_001) == "1.000000001 GHz"
  expect with_unit(999) == "999 Hz" and with_unit(0) == "0 Hz"
  expect with_sign(-45_000_000) == "-45 MHz" and with_sign(600_000) == "+600 kHz"
}

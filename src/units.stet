// Frequencies as people read them. Nothing here rounds.
import ./span { Hertz, Span }

table Unit  | symbol: Str | places: Size {
  gigahertz | "GHz"       | 9
  megahertz | "MHz"       | 6
  kilohertz | "kHz"       | 3
  hertz     | "Hz"        | 0
}

fn Unit.size(self) -> Int { 10.pow(@places) }

fn number_in(unit: Unit, amount: Hertz) -> Text {
  whole = amount / unit.size()
  fraction = amount % unit.size()
  if fraction == 0 { return "{whole}" }

  var text = "{whole}.{fraction.zero_pad(unit.places)}"
  while text.ends_with("0") { _ = text.pop() }
  text
}

// Returns the number of megahertz, without the unit.
pub fn megahertz(amount: Hertz) -> Text { number_in(:megahertz, amount) }

pub fn range(span: Span) -> Text { "{megahertz(span.low)}–{megahertz(span.high)} MHz" }

// Returns the amount in the largest unit that it has at least one of.
pub fn with_unit(amount: Hertz) -> Text {
  unit = Unit.all.first_where(each_unit => amount >= each_unit.size()) else Unit.hertz
  "{number_in(unit, amount)} {unit.symbol}"
}

pub fn with_sign(distance: Int) -> Text {
  require distance > Int.min_value()

  if distance < 0 { "-{with_unit(-distance)}" } else { "+{with_unit(distance)}" }
}

test "a frequency is shown exactly, with no trailing zeros" {
  expect megahertz(890_000_000) == "890" and megahertz(446_006_250) == "446.00625"
  expect megahertz(1) == "0.000001"
  expect with_unit(12_500) == "12.5 kHz" and with_unit(1_000_000_001) == "1.000000001 GHz"
  expect with_unit(999) == "999 Hz" and with_unit(0) == "0 Hz"
  expect with_sign(-45_000_000) == "-45 MHz" and with_sign(600_000) == "+600 kHz"
}

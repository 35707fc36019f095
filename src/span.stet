// The arithmetic of a frequency range on a raster.

pub type Hertz = Int where it >= 0
pub type Raster = Int where it >= 1

pub const raster_rule = "A raster has to be above 0 Hz."

// The frequencies from `low` up to, but not including, `high`. The raster starts at `low`.
pub type Span { pub readonly low: Hertz, pub readonly high: Hertz, pub readonly raster: Raster }
  // A span is a whole number of channels, so both of its edges are on the raster.
  claim @low < @high and (@high - @low) % @raster == 0

pub spec fn covers(span: Span, hertz: Int) -> Bool { span.low <= hertz < span.high }

pub fn Span.of(low: Hertz, high: Hertz, raster: Raster) -> Span? {
  if low < high and (high - low) % raster == 0 { Span { low, high, raster } } else { none }
}

pub fn Span.width(self) -> Hertz { @high - @low }

pub fn Span.channel_count(self) -> Int { @width() / @raster }

// Returns the span of one channel. Channels are counted from 0 here, and from 1 for people.
pub fn Span.channel(self, index: Int) -> Span {
  require 0 <= index < @channel_count()

  low = @low + index * @raster
  Span { low, high: low + @raster, raster: @raster }
}

// Cuts the span `offset` above its lower edge, if there's a boundary between two channels there.
pub fn Span.split(self, offset: Int) -> (Span, Span)? {
  if not (0 < offset < @width() and offset % @raster == 0) { return none }
  cut = @low + offset
  (Span { ..self, high: cut }, Span { ..self, low: cut })
}

// Returns the span that covers this one and the one just above it.
pub fn Span.join(self, upper: Span) -> Span {
  proved require @high == upper.low and @raster == upper.raster

  Span { ..self, high: upper.high }
}

// Returns none if an edge would be below 0 Hz, or too high to store.
pub fn Span.shifted(self, distance: Int) -> Span? {
  if distance < -@low or distance > Int.max_value() - @high { return none }
  Span { ..self, low: @low + distance, high: @high + distance }
}

// Returns how much is left at the top, once as many channels as fit have been taken on this raster.
pub fn Span.left_over(self, raster: Raster) -> Hertz { @width() % raster }

// Returns the lowest frequency that's in both spans, leaving out those in `except`.
pub fn Span.first_shared(self, other: Span, except: Span?) -> Hertz? {
  claim match result {
    some(hertz) => covers(self, hertz) and covers(other, hertz) and not is_in(except, hertz)
    none => every hertz: Int {
      if covers(self, hertz) and covers(other, hertz) { is_in(except, hertz) }
    }
  }

  var first = max(@low, other.low)
  if except is some(skipped) and skipped.low <= first < skipped.high { first = skipped.high }
  if first < min(@high, other.high) { first } else { none }
}

pub spec fn is_in(span: Span?, hertz: Int) -> Bool { span is some(known) and covers(known, hertz) }

test "a span is one or more whole channels, counted from its lower edge" {
  expect Span.of(105, 135, 10)?.channel_count() == 3
  expect Span.of(105, 130, 10) is none
  expect Span.of(105, 105, 10) is none and Span.of(135, 105, 10) is none
}

test "the channels fill the span" {
  span = Span { low: 105, high: 135, raster: 10 }
  expect span.channel(0) == Span.of(105, 115, 10) and span.channel(2) == Span.of(125, 135, 10)
}

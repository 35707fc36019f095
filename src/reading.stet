// Reads a plan from its text, which README.md describes.
import ./block { Block, Label }
import ./plan { Plan }
import ./span { Hertz, Raster, Span }

pub table Problem | message: Str {
  unknown_line    | "expected a line that begins with block or #"
  bad_frequency   | "expected a frequency, as a whole number of hertz"
  bad_raster      | "expected a raster, as a whole number of hertz above 0"
  bad_span        | "the upper edge has to be a whole number of channels above the lower edge"
  bad_label       | "expected a label, with no control characters"
}

pub data BadLine { number: Size, problem: Problem }

// The part of a line that hasn't been read yet.
type Fields { rest: Str }

const spaces = ascii_set(" \t")

fn Fields.word(edit self) -> Text {
  end = @rest.find_in(spaces) else @rest.size
  word: Text = @rest[..end]
  @rest = @rest[end..].trim_start()
  word
}

fn Fields.frequency(edit self) -> Hertz {
  Hertz.of(@word().parse_digits(10) else fail Problem.bad_frequency) else fail Problem.bad_frequency
}

fn Fields.raster(edit self) -> Raster {
  Raster.of(@word().parse_digits(10) else fail Problem.bad_raster) else fail Problem.bad_raster
}

fn Fields.label(self) -> Label { Label.of(@rest) else fail Problem.bad_label }

fn Fields.block(edit self) -> Block {
  low = @frequency()
  high = @frequency()
  span = Span.of(low, high, @raster()) else fail Problem.bad_span
  Block { span, label: @label() }
}

fn add_line(edit plan: Plan, line: Str) {
  if line.is_empty() or line.starts_with("#") { return }
  var fields = Fields { rest: line }
  if fields.word() != "block" { fail Problem.unknown_line }
  plan.add(fields.block())
}

pub fn parse(text: Str) -> Plan {
  var plan = Plan.new()
  for index, line in text.trim_prefix("\u{feff}").lines() {
    add_line(edit plan, line.trim()) catch problem { fail BadLine { number: index + 1, problem } }
  }

  plan
}

// One block of a band plan.
import ./span { Span }

pub type Label = Text where is_label(it)

// A label is the rest of a line in the file, so only these read back as they were written.
fn is_label(text: Str) -> Bool {
  not text.is_empty()
    and text == text.trim()
    and not text.char_list().any(c => c.is_unsafe_to_print())
}

// How far above a block its duplex partner is, in hertz. It's negative if the partner is below.
pub type Offset = Int where it != 0 and it >= -Int.max_value()

pub data LabeledChannel { label: Label }

pub data Block {
  label: Label,
  span: Span,
  duplex: Offset? = none,
  // The channels that have labels, by their indexes in this block.
  labeled: Map<Int, LabeledChannel> = Map(),
}

test "a label is one line, with no space around it" {
  expect Label.of("Søfart #2") is not none
  expect Label.of(each("", " a", "a ", "a\nb", "a\x1b[2J")) is none
}

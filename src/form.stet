// The questions that `a` and `e` ask, and what the answers mean. This knows nothing of the screen.
import unicode
import ./block { Label, Offset, Shifts, label_rule }
import ./editor { Editor }
import ./plan { NewBlock, NewPartner }
import ./span { Hertz, Raster, raster_rule }
import ./units { in_megahertz }

// In the order that they're asked.
pub table Question | title: Str {
  low              | "Lower edge"
  high             | "Upper edge"
  raster           | "Raster"
  offset           | "Duplex offset"
  label            | "Label"
  partner_label    | "Partner's label"
}

pub data BadAnswer { question: Question, reason: Text }

pub type Purpose = add | resize

// What the answers ask for.
pub type Request = add(NewBlock) | resize(Shifts)

// What has been typed. It's read afresh at each Enter, so any answer can be corrected.
pub data Form { purpose: Purpose, typed: [Text; 6] = ["", "", "", "", "", ""] }

pub fn Form.answer(self, question: Question) -> edit Text { @typed[Int(question)] }

pub fn Form.questions(self) -> List<Question> {
  match @purpose {
    :add =>
      Question.all.filter(question => question is not :partner_label or not @is_blank(:offset))
    :resize => [:low, :high]
  }
}

fn Form.is_blank(self, question: Question) -> Bool { @answer(question).trim().is_empty() }

// Returns what Enter alone would answer, as it's shown.
pub fn Form.suggestion(self, question: Question, editor: Editor) -> Text {
  span = editor.selected().span
  match question {
    :low if @purpose is :resize => in_megahertz(span.low)
    :high if @purpose is :resize => in_megahertz(span.high)
    :low => in_megahertz(suggested_low(editor))
    :high => {
      low = @low(editor) catch _ { return "" }
      editor.layout.next_start(low).map(in_megahertz) else ""
    }
    :raster => units.with_unit(span.raster)
    :offset => "none"
    :label | :partner_label => ""
  }
}

fn suggested_low(editor: Editor) -> Hertz { editor.layout.first_free(editor.selected().span.high) }

// Fails at the first answer that's bad.
pub fn Form.request(self, editor: Editor) -> Request {
  span = editor.selected().span
  match @purpose {
    :add => :add(@new_block(editor))
    :resize => :resize(Shifts { low: @shift(:low, span.low), high: @shift(:high, span.high) })
  }
}

// An amount with a sign is how far the edge goes, and one without is where it goes.
fn Form.shift(self, question: Question, edge: Hertz) -> Int {
  amount = @amount(question) else return 0
  if @answer(question).trim()[0] is '+' | '-' { amount } else { amount - edge }
}

fn Form.new_block(self, editor: Editor) -> NewBlock {
  low = @low(editor)
  high = @edge(:high) else editor.layout.next_start(low) else fail BadAnswer {
    question: :high,
    reason: "No block begins above the lower edge, so type an upper one.",
  }

  raster = Raster.of(@amount(:raster) else editor.selected().span.raster)
    else fail BadAnswer { question: :raster, reason: raster_rule }
  offset = @offset()
  label = @label(:label)
  partner = offset.map(distance => NewPartner { offset: distance, label: @label(:partner_label) })
  NewBlock { low, high, raster, label, partner }
}

fn Form.low(self, editor: Editor) -> Hertz { @edge(:low) else suggested_low(editor) }

// Each of these returns none if nothing is typed.

fn Form.amount(self, question: Question) -> Int? {
  match units.read_amount(@answer(question)) {
    :hertz(amount) => amount
    :blank => none
    :unreadable => fail BadAnswer {
      question,
      reason: "Type a whole number of hertz that a file can hold, such as 12.5k or 451 MHz.",
    }
  }
}

fn Form.edge(self, question: Question) -> Hertz? {
  edge = Hertz.of(try @amount(question))
    else fail BadAnswer { question, reason: "An edge can't be below 0 Hz." }
  edge
}

fn Form.offset(self) -> Offset? {
  offset = Offset.of(try @amount(:offset)) else fail BadAnswer {
    question: :offset,
    reason: "At an offset of 0 it would overlap its own partner. Leave it empty for none.",
  }

  offset
}

fn Form.label(self, question: Question) -> Label {
  Label.of(unicode.trim(@answer(question))) else fail BadAnswer { question, reason: label_rule }
}

// Checks the editor against a plain model, which is written from SPEC.md and shares no code with
// it.
import ./reading
import ./writing

// Two pairs that can merge, a pair whose rasters differ, and blocks with no partner.
const start = """
  block 3 11 2 +40 A
  channel 2 one
  block 11 15 2 +40 B
  channel 2 two
  block 15 19 2 +40 C
  block 19 25 2 - D
  block 27 30 1 - E
  block 43 51 2 -40 a
  channel 4 three
  block 51 55 2 -40 b
  block 55 59 1 -40 c
  """

data ModelBlock {
  label: Text,
  low: Int,
  high: Int,
  raster: Int,
  partner: Text?,
  // Each labeled channel's lower edge, and its label.
  channels: List<(Int, Text)>,
}

type Model = List<ModelBlock>

fn model_of(plan: Plan) -> Model {
  plan.blocks.ids()
    .map(id => {
      block = plan.block(id)
      ModelBlock {
        label: block.label,
        low: block.span.low,
        high: block.span.high,
        raster: block.span.raster,
        partner: plan.partner_of(id).map(partner => "{plan.block(partner).label}"),
        channels: block.labeled
          .map((index, channel) => (block.span.low + index * block.span.raster, "{channel.label}"))
          .sorted(),
      }
    })
    .sorted_by(block => block.label[..])
}

fn position(model: Model, label: Str) -> Size {
  model.find_where(block => block.label == label) else panic("no block is called {label}")
}

// Returns the positions of a block and of its partner, if it has one.
fn group(model: Model, label: Str) -> List<Size> {
  at = position(model, label)
  if model[at].partner is some(partner) { [at, position(model, partner)] } else { [at] }
}

fn free_label(model: Model, label: Str) -> Text {
  var number = 2
  while model.any(block => block.label == "{label[..1]} ({number})") { number += 1 }
  "{label[..1]} ({number})"
}

fn after_split(take model: Model, label: Str, offset: Int) -> Model? {
  members = group(model, label)
  if offset == 0 or members.any(at => offset % model[at].raster != 0) { return none }

  labels = members.map(at => free_label(model, model[at].label))
  for side, at in members {
    whole = copy model[at]
    cut = whole.low + offset
    model[at] = ModelBlock {
      ..whole,
      high: cut,
      channels: whole.channels.filter(((low, _)) => low < cut),
    }

    model.push(ModelBlock {
      ..whole,
      label: labels[side],
      low: cut,
      partner: labels.get(1 - side),
      channels: whole.channels.filter(((low, _)) => low >= cut),
    })
  }

  model
}

fn after_merge(take model: Model, lower: Str, upper: Str) -> Model? {
  (lowers, uppers) = (group(model, lower), group(model, upper))
  if lowers.size != uppers.size { return none }
  for side, at in lowers {
    (a, b) = (model[at], model[uppers[side]])
    if a.high != b.low or a.raster != b.raster { return none }
  }

  gone = uppers.map(at => copy model[at])
  for side, at in lowers {
    model[at].high = gone[side].high
    model[at].channels.extend(gone[side].channels)
  }

  model.filter(block => not gone.has(block))
}

fn after_move(take model: Model, label: Str, distance: Int) -> Model? {
  if distance == 0 { return none }
  for at in group(model, label) {
    edit block = model[at]
    if distance % block.raster != 0 or block.low + distance < 0 { return none }
    block.low += distance
    block.high += distance
    for edit channel in block.channels { channel.0 += distance }
  }

  model
}

type Distance = Int where -8 <= it <= 8
type Step = choose(u8) | split(u8) | merge | move(Distance) | undo | redo

// Takes an editing step, and returns each plan that would be right after it. None means a refusal.
fn take_edit(edit editor: Editor, model: Model, step: Step) -> List<Model> {
  block = model[position(model, editor.selected().label)]
  match step {
    :split(choice) => {
      channel = choice % ((block.high - block.low) / block.raster)
      editor.go_to(editor.row, channel)
      editor.split()
      [after_split(model, block.label, channel * block.raster)].filter_map(outcome => outcome)
    }
    :move(distance) => {
      _ = editor.move(distance)
      [after_move(model, block.label, distance)].filter_map(outcome => outcome)
    }
    else => {
      editor.merge()
      model.filter_map(upper => after_merge(model, block.label, upper.label))
    }
  }
}

test "the editor agrees with the model, and what it saves reads back" (steps: List<Step>) {
  var editor = Editor.new(reading.parse(start))
  var versions: List<Model> = [model_of(editor.plan())], now = 0
  for step in steps {
    match step {
      :choose(choice) => editor.select_row(choice % editor.row_count())
      :undo => {
        editor.undo()
        now = max(now - 1, 0)
      }
      :redo => {
        editor.redo()
        now = min(now + 1, versions.size - 1)
      }
      :split(_) | :merge | :move(_) => {
        allowed = take_edit(edit editor, versions[now], step)
          .map(model => model.sorted_by(block => block.label[..]))
        if not allowed.is_empty() {
          outcome = model_of(editor.plan())
          expect allowed.has(outcome)
          now += 1
          versions.truncate(now)
          versions.push(outcome)
        }
      }
    }

    model = versions[now]
    expect model_of(editor.plan()) == model and editor.has_unsaved_changes() == (now > 0)
    if model.any(a => model.any(b => a != b and a.low < b.high and b.low < a.high)) {
      expect writing.to_text(editor.plan()) fails writing.Overlapping {}
    } else {
      expect model_of(reading.parse(writing.to_text(editor.plan()))) == model
    }
  }
}

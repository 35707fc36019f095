// The state of the interface: the editor, its file, and the dialog that's open.
import io
import ./block { Shifts }
import ./editor { Editor }
import ./finder { Place }
import ./form { Form, Purpose, Question }
import ./plan_file { PlanFile }
import ./ruler
import ./span { Raster, raster_rule }
import ./units
import ./writing

pub type Dialog =
  | find
  | rename
  | move
  | rechannel
  | form
  | cut_off(shifts: Shifts, count: Int)  // asks before a resize drops labeled channels
  | delete
  | overwrite
  | quit(after_ctrl_c: Bool)  // after one Ctrl-C, another discards the changes
  | help

pub data App {
  editor: Editor,
  file: PlanFile,
  dialog: Dialog? = none,
  typed: Text = "",
  form: Form = Form { purpose: :add },
  zoom: Int = 0,
  matches: Frozen<List<Place>> = Frozen.of([]),
  selected_match: Size = 0,
}

pub fn App.open(edit self, dialog: Dialog, typed: Str = "") {
  (@dialog, @typed) = (dialog, typed)
  @editor.clear_notice()
}

pub fn App.open_form(edit self, purpose: Purpose) {
  @form = Form { purpose }
  @open(:form)
}

pub fn App.search(edit self) {
  @matches = Frozen.of(finder.search(@editor, @typed))
  @selected_match = 0
}

pub fn App.go_to_match(edit self) {
  place = @matches.value.get(@selected_match) else return
  @editor.go_to(place.row, place.chosen_channel())
  @dialog = none
}

// Takes an answer in the form, and makes the edit if it's the last. Returns the question to go to.
pub fn App.take_answer(edit self, question: Question) -> Question {
  @editor.clear_notice()
  next = @form.questions().first_where(other => Int(other) > Int(question))
  request = @form.request(@editor) catch bad {
    // A later question hasn't had its turn yet.
    if next is some(later) and Int(bad.question) > Int(question) { return later }
    @editor.refuse(bad.reason)
    return bad.question
  }

  if next is some(later) { return later }
  match request {
    :add(wanted) => if @editor.add(wanted) { @dialog = none }
    :resize(shifts) => @resize(shifts)
  }

  question
}

pub fn App.resize(edit self, shifts: Shifts, drops_labels: Bool = false) {
  match @editor.resize(shifts, drops_labels) {
    :done => @dialog = none
    :refused => {}
    :would_cut_off(count) => @open(:cut_off(shifts, count))
  }
}

// Takes the distance that's typed for a move. The question stays open if it's refused.
pub fn App.take_distance(edit self) {
  match units.read_amount(@typed) {
    :hertz(distance) => if @editor.move(distance) { @dialog = none }
    :blank | :unreadable =>
      @editor.refuse("Type a whole number of hertz, such as +200 kHz or -1.5M.")
  }
}

// Takes the raster that's typed. The question stays open if it's refused.
pub fn App.take_raster(edit self) {
  @editor.clear_notice()
  match units.read_amount(@typed) {
    :hertz(amount) => {
      raster = Raster.of(amount) else return @editor.refuse(raster_rule)
      if @editor.rechannel(raster) { @dialog = none }
    }
    :blank => @dialog = none
    :unreadable => @editor.refuse("Type a whole number of hertz, such as 12.5 kHz or 200k.")
  }
}

pub fn App.ask_to_delete(edit self) {
  if @editor.can_delete() { @open(:delete) } else { @editor.refuse_deletion() }
}

// Steps that wouldn't change the picture aren't counted, so that the opposite key works at once.
pub fn App.change_zoom(edit self, step: Int) {
  shown = ruler.window(@editor, @zoom)
  var zoom = @zoom + step

  // The zoom may have been set on a block that had further to go.
  while zoom * step <= 0 and ruler.window(@editor, zoom) == shown { zoom += step }
  if ruler.window(@editor, zoom) != shown { @zoom = zoom }
}

// Returns true if the plan was written. If not, the screen says why or asks what to do.
pub fn App.write(edit self, overwrites: Bool = false) -> Bool {
  claim before PlanFile.save(_, plan, forced) {
    identical(plan, (old self).editor.plan()) and forced == overwrites
  }

  // The plan counts as saved just if it was, and stays as it is either way.
  claim result == PlanFile.save returned _
  claim identical(@editor.plan(), (old self).editor.plan())
  claim if result {
    identical(@editor.history.saved, @editor.plan())
  } else {
    @editor.history.has_stepped(old @editor.history, 0)
      and @editor.has_unsaved_changes() == (old self).editor.has_unsaved_changes()
  }

  @dialog = none
  @file.save(@editor.plan(), overwrites) catch e {
    match e {
      writing.Overlapping(_) => {
        if @editor.layout.rows[@editor.row].overlaps is none { @editor.go_to_overlap() }
        @editor.refuse("Not written: {@editor.selected().label} overlaps another block.")
      }
      io.Error(error) if error.reason is :changed => @open(:overwrite)
      io.Error(error) => @editor.mark_write_failed("{error}")
    }

    return false
  }

  @editor.mark_saved()
  true
}

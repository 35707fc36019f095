// The plan that's being edited, and where the engineer is in it. This knows nothing of the screen.
import unicode
import ./block { Block, Label }
import ./layout { Layout }
import ./plan { BlockId, Plan }
import ./span { Hertz, Span }
import ./units

// What came of the engineer's last command.
pub type Notice = nothing | done(Text) | refused(Text)

// The plan and the selection on the far side of a change, and the words for that change.
type Version { plan: Frozen<Plan>, row: Size, channel: Int, change: Text }

// The editor is copied at every key, so whatever grows with the plan is Frozen.
pub type Editor {
  pub readonly plan: Frozen<Plan>,
  pub readonly layout: Frozen<Layout>,
  pub readonly row: Size = 0,
  // The index of the selected channel in the selected block.
  pub readonly channel: Int = 0,
  pub readonly notice: Notice = :nothing,
  past: List<Version> = [],
  future: List<Version> = [],
  // How long `past` is when the plan is the one in the file, or none if undo can't get back there.
  saved_depth: Size? = 0,
}

// There's always a selected block, since no edit can empty a plan.
pub fn Editor.new(take plan: Plan) -> Editor {
  require plan.blocks.size() > 0

  Editor { layout: Frozen.of(Layout.of(plan)), plan: Frozen.of(plan) }
}

pub fn Editor.row_count(self) -> Size { @layout.rows.size }

pub fn Editor.block_at(self, row: Size) -> read Block { @plan.block(@layout.rows[row].id) }

pub fn Editor.selected(self) -> read Block { @block_at(@row) }

fn Editor.selected_id(self) -> BlockId { @layout.rows[@row].id }

pub fn Editor.partner(self) -> read Block? { @plan.block(try @plan.partner_of(@selected_id())) }

pub fn Editor.select_row(edit self, row: Size) {
  if row == @row { return }
  @row = row
  @channel = 0
  @notice = :nothing
}

pub fn Editor.selected_channel(self) -> Span { @selected().span.channel(@channel) }

// How far the selected channel is above its block's lower edge.
fn Editor.channel_offset(self) -> Hertz { @selected_channel().low - @selected().span.low }

// Selects a block, and its channel that's `offset` above its lower edge.
fn Editor.select(edit self, id: BlockId, offset: Hertz) {
  @row =
    @layout.rows.find_where(row => row.id == id) else panic("every block of the plan has a row")
  @channel = offset / @selected().span.raster
  @notice = :nothing
}

pub fn Editor.go_to(edit self, row: Size, channel: Int) {
  require row < @row_count() and 0 <= channel < @block_at(row).span.channel_count()

  (@row, @channel, @notice) = (row, channel, :nothing)
}

// Moves by some channels, and stops at the block's edges.
pub fn Editor.step_channel(edit self, steps: Int) {
  @channel += steps.clamp(-@channel, @selected().span.channel_count() - 1 - @channel)
  @notice = :nothing
}

pub fn Editor.go_to_partner(edit self) {
  match @plan.partner_of(@selected_id()) {
    some(partner) => @select(partner, @channel_offset())
    none => @refuse("{@selected().label} has no duplex partner.")
  }
}

pub fn Editor.go_to_overlap(edit self) {
  @select_row(@layout.next_overlap(@row) else return @refuse("No blocks overlap."))
}

// Makes an edited plan the current one, and selects a place in it.
fn Editor.commit(edit self, take plan: Plan, id: BlockId, offset: Hertz, change: Str) {
  if @saved_depth is some(depth) and depth > @past.size { @saved_depth = none }
  @past.push(@version(change))
  @future.clear()
  @show(Frozen.of(plan))
  @select(id, offset)
  @notice = :done(change)
}

fn Editor.version(self, change: Str) -> Version {
  Version { plan: @plan, row: @row, channel: @channel, change }
}

fn Editor.show(edit self, take plan: Frozen<Plan>) {
  @layout = Frozen.of(Layout.of(plan.value))
  @plan = plan
}

pub fn Editor.undo(edit self) {
  version = @past.pop() else return @refuse("There's nothing to undo.")
  @future.push(@version(version.change))
  @restore(version)
  @notice = :done("Undone: {version.change}")
}

pub fn Editor.redo(edit self) {
  version = @future.pop() else return @refuse("There's nothing to redo.")
  @past.push(@version(version.change))
  @restore(version)
  @notice = :done("Redone: {version.change}")
}

fn Editor.restore(edit self, version: Version) {
  @show(version.plan)
  (@row, @channel) = (version.row, version.channel)
}

pub fn Editor.has_unsaved_changes(self) -> Bool { @saved_depth != @past.size }

pub fn Editor.mark_saved(edit self) {
  @saved_depth = @past.size
  @notice = :done("Written.")
}

pub fn Editor.clear_notice(edit self) { @notice = :nothing }

pub fn Editor.refuse(edit self, reason: Str) { @notice = :refused(reason) }

// Splits the selected block at the lower edge of the selected channel.
pub fn Editor.split(edit self) {
  if @channel == 0 {
    return @refuse("Choose the channel that's to begin the upper half, with → or /.")
  }

  var plan = copy @plan.value
  upper = plan.split(@selected_id(), @channel_offset()) catch refusal {
    return @refuse("Can't split {@selected().label}: {refusal.reason}.")
  }

  @commit(plan, upper, 0, "Split {@subject()} at {units.megahertz(@selected_channel().low)} MHz.")
}

// Merges the selected block with the one above it. Where blocks overlap, several may begin at its
// upper edge, and the first that suits it is taken.
pub fn Editor.merge(edit self) {
  (id, block) = (@selected_id(), @selected())
  later = @layout.rows[@row + 1..]
  touching = later.filter(other => other.span.low == block.span.high)
  candidates = if touching.is_empty() { later.first_items(1) } else { touching[..] }

  var plan = copy @plan.value, problem = "There's no block above {block.label}."
  for upper in candidates {
    names = "{block.label} with {@plan.block(upper.id).label}"
    plan.merge(id, upper.id) catch refusal {
      problem = "Can't merge {names}: {refusal.reason}."
      continue
    }

    partners = if block.duplex is none { "" } else { ", and their partners" }
    return @commit(plan, id, @channel_offset(), "Merged {names}{partners}.")
  }

  @refuse(problem)
}

// Returns false if the label is refused.
pub fn Editor.rename(edit self, typed: Str) -> Bool {
  label = Label.of(unicode.trim(typed)) else {
    @refuse("A label can't be blank, or have control characters.")
    return false
  }

  old_label = @selected().label
  if label == old_label { return true }

  var plan = copy @plan.value
  plan.rename(@selected_id(), label)
  @commit(plan, @selected_id(), @channel_offset(), "Renamed {old_label} to {label}.")
  true
}

// Returns false if the move is refused.
pub fn Editor.move(edit self, distance: Int) -> Bool {
  if distance == 0 { return true }

  var plan = copy @plan.value
  plan.move(@selected_id(), distance) catch refusal {
    @refuse("Can't move {@selected().label}: {refusal.reason}.")
    return false
  }

  @commit(
    plan,
    @selected_id(),
    @channel_offset(),
    "Moved {@subject()} by {units.with_sign(distance)}.",
  )
  true
}

// Names the blocks that an edit of the selected one changes.
pub fn Editor.subject(self) -> Text {
  if @partner() is none { @selected().label } else { "{@selected().label} and its partner" }
}

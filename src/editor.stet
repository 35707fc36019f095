// The plan that's being edited, and where the engineer is in it. This knows nothing of the screen.
import unicode
import ./block { Block, Label, Shifts, label_rule }
import ./history { Change, Edit, History, allows, is_edit_of }
import ./layout { Layout }
import ./plan { BlockId, NewBlock, Plan }
import ./span { Hertz, Raster, Span }
import ./units

// What came of the engineer's last command.
pub type Notice = nothing | done(Text) | refused(Text)

// The editor is copied at every key, so whatever grows with the plan is Frozen.
pub type Editor {
  pub readonly history: History,
  pub readonly layout: Frozen<Layout>,
  pub readonly row: Size = 0,
  // The index of the selected channel in the selected block.
  pub readonly channel: Int = 0,
  pub readonly notice: Notice = :nothing,
}
  // The rows on the screen are never those of an earlier plan.
  claim @layout.value == Layout.of(@history.plan.value)
  // Nothing else changes the plan, or what can be undone.
  claim every method except [
    make,
    undo,
    redo,
    split,
    merge,
    rename,
    move,
    add,
    resize,
    rechannel,
    delete,
    mark_saved,
    mark_write_failed,
  ] { identical(@history, old @history) }

// There's always a selected block, since no edit can empty a plan.
pub fn Editor.new(take plan: Plan) -> Editor {
  require plan.blocks.size() > 0
  claim identical(result.plan(), old plan) and identical(result.history.saved, old plan)

  Editor { layout: Frozen.of(Layout.of(plan)), history: History.new(plan) }
}

pub fn Editor.plan(self) -> read Plan { @history.plan.value }

pub fn Editor.row_count(self) -> Size { @layout.rows.size }

pub fn Editor.block_at(self, row: Size) -> read Block { @plan().block(@layout.rows[row].id) }

pub fn Editor.selected(self) -> read Block { @block_at(@row) }

fn Editor.selected_id(self) -> BlockId { @layout.rows[@row].id }

pub fn Editor.partner(self) -> read Block? { @plan().block(try @plan().partner_of(@selected_id())) }

pub fn Editor.select_row(edit self, row: Size) {
  if row == @row { return }
  @row = row
  @channel = 0
  @notice = :nothing
}

pub fn Editor.selected_channel(self) -> Span { @selected().span.channel(@channel) }

// How far the selected channel is above its block's lower edge.
fn Editor.channel_offset(self) -> Hertz { @selected_channel().low - @selected().span.low }

// Selects a block, and its channel that's `offset` above its lower edge.
fn Editor.select(edit self, id: BlockId, offset: Hertz) {
  claim @row < @row_count() and @selected_id() == id

  @row =
    @layout.rows.find_where(row => row.id == id) else panic("every block of the plan has a row")
  @channel = offset / @selected().span.raster
  @notice = :nothing
}

pub fn Editor.go_to(edit self, row: Size, channel: Int) {
  require row < @row_count() and 0 <= channel < @block_at(row).span.channel_count()

  (@row, @channel, @notice) = (row, channel, :nothing)
}

// Moves by some channels, and stops at the block's edges.
pub fn Editor.step_channel(edit self, steps: Int) {
  @channel += steps.clamp(-@channel, @selected().span.channel_count() - 1 - @channel)
  @notice = :nothing
}

pub fn Editor.go_to_partner(edit self) {
  match @plan().partner_of(@selected_id()) {
    some(partner) => @select(partner, @channel_offset())
    none => @refuse("{@selected().label} has no duplex partner.")
  }
}

pub fn Editor.go_to_overlap(edit self) {
  @select_row(@layout.next_overlap(@row) else return @refuse("No blocks overlap."))
}

// True if this is `before` with just this edit, which is one step for undo.
spec fn Editor.has_made(self, before: Editor, action: Edit) -> Bool {
  is_edit_of(@plan(), before.plan(), action, @selected_id())
    and @history.has_added_version(before.history)
}

// True if this edit was made, or else it isn't allowed, and the plan and its history are as they
// were.
spec fn Editor.has_tried(self, before: Editor, action: Edit) -> Bool {
  if allows(before.plan(), action) {
    @has_made(before, action)
  } else {
    identical(@history, before.history)
  }
}

// Makes an edit, or fails with the reason that it's refused.
fn Editor.make(edit self, take action: Edit, description: Str) {
  claim succeeds == allows((old self).plan(), old action)
  claim if fails { identical(self, old self) }
  claim if succeeds { @has_made(old self, old action) }

  offset = @channel_offset()
  id = @history.make(Change { action, description, row: @row, channel: @channel })
  @layout = Frozen.of(Layout.of(@history.plan.value))
  @select(id, match action {
    :split(_, _) | :add(_) | :delete(_, _) => 0
    :merge(_, _) | :move(_, _) | :rename(_, _) => offset
    :resize(_, shifts) => (offset - shifts.low).clamp(0, @plan().span(id).width() - 1)
    :rechannel(_, _) => min(offset, @plan().span(id).width() - 1)
  })

  @notice = :done(description)
}

pub fn Editor.undo(edit self) {
  claim @history.has_stepped(old @history, -1)

  change = @history.undo() else return @refuse("There's nothing to undo.")
  @layout = Frozen.of(Layout.of(@history.plan.value))
  @go_to(change.row, change.channel)
  @notice = :done("Undone: {change.description}")
}

pub fn Editor.redo(edit self) {
  claim @history.has_stepped(old @history, 1)

  (change, id) = @history.redo() else return @refuse("There's nothing to redo.")
  @layout = Frozen.of(Layout.of(@history.plan.value))
  @select(id, 0)
  @notice = :done("Redone: {change.description}")
}

pub fn Editor.has_unsaved_changes(self) -> Bool {
  claim result or identical(@plan(), @history.saved)

  @history.has_unsaved_changes()
}

pub fn Editor.mark_saved(edit self) {
  claim identical(@plan(), (old self).plan()) and identical(@history.saved, @plan())
  claim identical(@history.versions, old @history.versions)
  claim @history.position() == (old @history).position()

  @history.mark_saved()
  @notice = :done("Written.")
}

pub fn Editor.mark_write_failed(edit self, reason: Str) {
  claim @history.has_stepped(old @history, 0)
  claim @has_unsaved_changes() == (old self).has_unsaved_changes()

  @history.mark_write_failed()
  @refuse("Not written: {reason}")
}

pub fn Editor.clear_notice(edit self) { @notice = :nothing }

pub fn Editor.refuse(edit self, reason: Str) { @notice = :refused(reason) }

// Splits the selected block at the lower edge of the selected channel.
pub fn Editor.split(edit self) {
  spec before = old self
  claim if before.channel == 0 {
    identical(@history, before.history)
  } else {
    @has_tried(before, :split(before.selected_id(), before.channel * before.selected().span.raster))
  }

  if @channel == 0 {
    return @refuse("Choose the channel that's to begin the upper half, with → or /.")
  }

  description = "Split {@subject()} at {units.in_megahertz(@selected_channel().low)}."
  @make(:split(@selected_id(), @channel_offset()), description) catch refusal {
    @refuse("Can't split {@selected().label}: {refusal.reason()}.")
  }
}

// Merges the selected block with the one above it. Where blocks overlap, several may begin at its
// upper edge, and the first that suits it is taken.
pub fn Editor.merge(edit self) {
  spec before = old self
  spec lower = before.selected_id()
  claim identical(@history, before.history)
    or any upper: BlockId { @has_made(before, :merge(lower, upper)) }

  // It's refused only if the block can merge with none above it.
  claim every upper: BlockId {
    if before.plan().can_merge(lower, upper) { @history.has_added_version(before.history) }
  }

  (id, block) = (@selected_id(), copy @selected())
  later = @layout.rows[@row + 1..]
  touching = later.filter(other => other.span.low == block.span.high)
  candidates = if touching.is_empty() { copy later.first_items(1) } else { touching }
  partners = if block.duplex is none { "" } else { ", and their partners" }

  var problem = "There's no block above {block.label}."
  for at, upper in candidates {
    invariant identical(self, before)
    invariant every tried in candidates[..at] { not before.plan().can_merge(lower, tried.id) }

    names = "{block.label} with {@plan().block(upper.id).label}"
    @make(:merge(id, upper.id), "Merged {names}{partners}.") catch refusal {
      problem = "Can't merge {names}: {refusal.reason()}."
      continue
    }

    return
  }

  @refuse(problem)
}

// Returns false if the label is refused.
pub fn Editor.rename(edit self, typed: Str) -> Bool {
  spec before = old self
  spec wanted = Label.of(unicode.trim(typed))
  claim result == (wanted is not none)
  claim if wanted is some(label) and label != before.selected().label {
    @has_made(before, :rename(before.selected_id(), label))
  } else {
    identical(@history, before.history)
  }

  label = Label.of(unicode.trim(typed)) else {
    @refuse(label_rule)
    return false
  }

  old_label = @selected().label
  if label == old_label { return true }

  @make(:rename(@selected_id(), label), "Renamed {old_label} to {label}.") catch _ {
    panic("a block can be given any Label")
  }

  true
}

// Returns false if the move is refused.
pub fn Editor.move(edit self, distance: Int) -> Bool {
  spec before = old self
  claim if distance == 0 {
    identical(@history, before.history)
  } else {
    @has_tried(before, :move(before.selected_id(), distance))
  }

  if distance == 0 { return true }

  description = "Moved {@subject()} by {units.with_sign(distance)}."
  @make(:move(@selected_id(), distance), description) catch refusal {
    @refuse("Can't move {@selected().label}: {refusal.reason()}.")
    return false
  }

  true
}

// Returns false if the block is refused.
pub fn Editor.add(edit self, wanted: NewBlock) -> Bool {
  claim @has_tried(old self, :add(wanted))

  partner = if wanted.partner is none { "" } else { " and its partner" }
  @make(:add(wanted), "Added {wanted.label}{partner}.") catch refusal {
    @refuse("Can't add {wanted.label}: {refusal.reason()}.")
    return false
  }

  true
}

pub type Resizing = done | refused | would_cut_off(count: Int)

// Shifts the selected block's edges. It cuts off labeled channels only if `drops_labels` is true.
pub fn Editor.resize(edit self, shifts: Shifts, drops_labels: Bool = false) -> Resizing {
  spec before = old self
  claim if shifts.is_zero() or result is :would_cut_off(_) {
    identical(@history, before.history)
  } else {
    @has_tried(before, :resize(before.selected_id(), shifts))
  }

  claim if drops_labels {
    result is not :would_cut_off(_)
  } else {
    @plan().has_every_label_of(before.plan())
  }

  if shifts.is_zero() { return :done }

  id = @selected_id()
  {
    count = @plan().count_cut_off(id, shifts)
    if count > 0 and not drops_labels { return :would_cut_off(count) }

    @make(:resize(id, shifts), "Resized {@subject()}.")
  } catch refusal {
    @refuse("Can't resize {@selected().label}: {refusal.reason()}.")
    return :refused
  }

  :done
}

// Changes the selected block's raster. Returns false if that's refused.
pub fn Editor.rechannel(edit self, raster: Raster) -> Bool {
  spec before = old self
  claim if raster == before.selected().span.raster {
    identical(@history, before.history)
  } else {
    @has_tried(before, :rechannel(before.selected_id(), raster))
  }

  // It never drops a channel's label, or moves one to another frequency.
  claim @plan().has_every_label_of(before.plan())

  if raster == @selected().span.raster { return true }

  var description = "Changed the raster of {@selected().label} to {units.with_unit(raster)}."
  left_over = @selected().span.left_over(raster)
  if left_over > 0 {
    partner = if @partner() is none { "" } else { ", by its partner too" }
    description.add(" {units.with_unit(left_over)} was given up at the top{partner}.")
  }

  @make(:rechannel(@selected_id(), raster), description) catch refusal {
    @refuse("Can't change the raster of {@selected().label}: {refusal.reason()}.")
    return false
  }

  true
}

// Returns the block to select once the selected one and its partner have gone, if any is left.
fn Editor.successor(self) -> BlockId? {
  id = @selected_id()
  next = @layout.rows[@row + 1..].first_where(row => not @plan().goes_with(id, row.id))
  next?.id else @layout.rows[..@row].last_where(row => not @plan().goes_with(id, row.id))?.id
}

pub fn Editor.can_delete(self) -> Bool { @successor() is not none }

pub fn Editor.refuse_deletion(edit self) {
  @refuse("Can't delete {@subject()}: a file with no blocks couldn't be opened again.")
}

pub fn Editor.delete(edit self) {
  spec before = old self
  spec id = before.selected_id()
  spec leaves_a_block = any other: BlockId {
    before.plan().blocks.has(other) and other != id and other != before.plan().partner_of(id)
  }

  claim if leaves_a_block {
    @has_made(before, :delete(id, @selected_id()))
  } else {
    identical(@history, before.history)
  }

  next = @successor() else return @refuse_deletion()
  @make(:delete(@selected_id(), next), "Deleted {@subject()}.") catch _ {
    panic("any block can be deleted")
  }
}

// Names the blocks that an edit of the selected one changes.
pub fn Editor.subject(self) -> Text {
  if @partner() is none { @selected().label } else { "{@selected().label} and its partner" }
}

// A plan, and the changes that led to it. Only the changes are kept, since a copy of a large plan
// for each would soon fill the memory. Undo makes all but the last again, from the original.
import ./block { Label, Shifts }
import ./plan { BlockId, NewBlock, Plan }
import ./span { Raster }

pub type Edit =
  | split(id: BlockId, offset: Int)
  | merge(lower: BlockId, upper: BlockId)
  | move(id: BlockId, distance: Int)
  | rename(id: BlockId, label: Label)
  | add(NewBlock)
  | resize(id: BlockId, shifts: Shifts)
  | rechannel(id: BlockId, raster: Raster)
  | delete(id: BlockId, next: BlockId)  // `next` is the block to select in its place.

// An edit, the words for it, and what was selected when it was made.
pub data Change { action: Edit, description: Text, row: Size, channel: Int }

pub type History {
  pub readonly plan: Frozen<Plan>,
  original: Frozen<Plan>,
  past: List<Frozen<Change>> = [],
  future: List<Frozen<Change>> = [],
  // How long `past` is when the plan is the one in the file, or none if undo may not get there.
  saved_depth: Size? = 0,
  // Each plan that undo and redo can reach, from the original on, just as it was when it was made.
  pub readonly versions: ProofOnly<List<Plan>>,
  // The plan that was last written, or else the one that was opened.
  pub readonly saved: ProofOnly<Plan>,
}
  claim @versions.size == @past.size + 1 + @future.size
  claim identical(@versions[0], @original.value) and identical(@versions[@past.size], @plan.value)
  // Making a change again leads from one version to the next.
  claim every at in 0..@past.size { leads_to(@versions[at], @past[at].action, @versions[at + 1]) }
  claim every at in @past.size..@versions.size - 1 {
    leads_to(@versions[at], @future[@versions.size - 2 - at].action, @versions[at + 1])
  }

  claim if @saved_depth is some(depth) {
    depth < @versions.size and identical(@versions[depth], @saved)
  }

// Which of the versions the plan is.
pub spec fn History.position(self) -> Int { @past.size }

pub spec fn allows(plan: Plan, action: Edit) -> Bool {
  match action {
    :split(id, offset) => plan.can_split(id, offset)
    :merge(lower, upper) => plan.can_merge(lower, upper)
    :move(id, distance) => plan.can_move(id, distance)
    :add(wanted) => plan.can_add(wanted)
    :resize(id, shifts) => plan.can_resize(id, shifts)
    :rechannel(id, raster) => plan.can_rechannel(id, raster)
    :rename(id, _) | :delete(id, _) => plan.blocks.has(id)
  }
}

// True if `after` is `before` with this edit and no other, and `selected` is the block to select.
pub spec fn is_edit_of(after: Plan, before: Plan, action: Edit, selected: BlockId) -> Bool {
  after.header == before.header and after.footer == before.footer and match action {
    :split(id, offset) => after.is_split_of(before, id, offset, selected)
    :merge(lower, upper) => after.is_merge_of(before, lower, upper) and selected == lower
    :move(id, distance) => after.is_move_of(before, id, distance) and selected == id
    :rename(id, label) => after.is_rename_of(before, id, label) and selected == id
    :add(wanted) => after.is_addition_to(before, wanted, selected)
    :resize(id, shifts) => after.is_resize_of(before, id, shifts) and selected == id
    :rechannel(id, raster) => after.is_rechanneling_of(before, id, raster) and selected == id
    :delete(id, next) => after.is_deletion_of(before, id) and selected == next
  }
}

spec fn leads_to(before: Plan, action: Edit, after: Plan) -> Bool {
  edited(before, action) is some(plan) and identical(plan, after)
}

// Only claims call this, since they can't call a function that edits its argument.
fn edited(plan: Plan, action: Edit) -> Plan? {
  var after = copy plan
  _ = apply(edit after, action) catch _ { return none }
  after
}

pub fn History.new(take plan: Plan) -> History {
  claim identical(result.plan.value, old plan) and identical(result.saved, old plan)
  claim result.versions.size == 1

  original = Frozen.of(plan)
  History {
    plan: original,
    original,
    versions: proof_only([original.value]),
    saved: proof_only(original.value),
  }
}

// Returns the block to select afterwards. A copy of a plan gives out the same ids as the plan
// would, so the ids in later edits are still right when this one is made again.
fn apply(edit plan: Plan, action: Edit) -> BlockId {
  claim succeeds == allows(old plan, action)
  claim if succeeds { is_edit_of(plan, old plan, action, result) }

  match action {
    :split(id, offset) => plan.split(id, offset)
    :merge(lower, upper) => {
      plan.merge(lower, upper)
      lower
    }
    :move(id, distance) => {
      plan.move(id, distance)
      id
    }
    :rename(id, label) => {
      plan.rename(id, label)
      id
    }
    :add(wanted) => plan.add(wanted)
    :resize(id, shifts) => {
      plan.resize(id, shifts)
      id
    }
    :rechannel(id, raster) => {
      plan.rechannel(id, raster)
      id
    }
    :delete(id, next) => {
      plan.delete(id)
      next
    }
  }
}

fn apply_again(edit plan: Plan, action: Edit) -> BlockId {
  proved require edited(plan, action) is not none
  claim leads_to(old plan, action, plan)

  apply(edit plan, action) catch _ { panic("this edit has been made to the same plan before") }
}

// Returns the block to select. If the change is refused, nothing happens.
pub fn History.make(edit self, take change: Change) -> BlockId {
  claim succeeds == allows(old @plan.value, old change.action)
  claim if fails { identical(self, old self) }
  claim if succeeds {
    is_edit_of(@plan.value, old @plan.value, old change.action, result)
  }

  claim if succeeds { @has_added_version(old self) }

  var plan = copy @plan.value
  id = apply(edit plan, change.action)
  if @saved_depth is some(depth) and depth > @past.size { @saved_depth = none }
  @versions = proof_only(@versions[..@past.size + 1] + [plan])
  @plan = Frozen.of(plan)
  @past.push(Frozen.of(change))
  @future.clear()
  id
}

// True if the plan is a new version, which undo would take back to the plan of `before`.
pub spec fn History.has_added_version(self, before: History) -> Bool {
  @position() == before.position() + 1
    and identical(@versions, before.versions[..before.position() + 1] + [@plan.value])
    and identical(@saved, before.saved)
}

// True if the plan is just the one that was `steps` versions on from that of `before`, or else the
// same one if there's no such version. No version has been lost.
pub spec fn History.has_stepped(self, before: History, steps: Int) -> Bool {
  @position() == (before.position() + steps).clamp(0, before.versions.size - 1)
    and identical(@plan.value, before.versions[@position()])
    and identical(@versions, before.versions)
    and identical(@saved, before.saved)
}

pub fn History.undo(edit self) -> Change? {
  claim @has_stepped(old self, -1)
  claim if result is none { identical(self, old self) }

  undone = try @past.pop()
  var plan = copy @original.value
  for at, change in @past {
    invariant identical(plan, @versions[at])

    _ = apply_again(edit plan, change.action)
  }

  @plan = Frozen.of(plan)
  @future.push(undone)
  undone.value
}

// Returns the change, and the block to select.
pub fn History.redo(edit self) -> (Change, BlockId)? {
  claim @has_stepped(old self, 1)
  claim if result is none { identical(self, old self) }

  change = try @future.pop()
  var plan = copy @plan.value
  id = apply_again(edit plan, change.action)
  @plan = Frozen.of(plan)
  @past.push(change)
  (change.value, id)
}

pub fn History.has_unsaved_changes(self) -> Bool {
  claim result or identical(@plan.value, @saved)

  @saved_depth != @past.size
}

pub fn History.mark_saved(edit self) {
  claim identical(@saved, @plan.value) and not @has_unsaved_changes()
  claim identical(@versions, old @versions) and @position() == (old self).position()

  @saved_depth = @past.size
  @saved = proof_only(@plan.value)
}

// A write that fails may still have replaced the file. Unless the file had this plan anyway, no
// version is then known to be the one in it.
pub fn History.mark_write_failed(edit self) {
  claim @has_stepped(old self, 0) and @has_unsaved_changes() == (old self).has_unsaved_changes()

  if @has_unsaved_changes() { @saved_depth = none }
}

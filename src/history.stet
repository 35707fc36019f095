// A plan, and the changes that led to it. Only the changes are kept, since a copy of a large plan
// for each would soon fill the memory. Undo makes all but the last again, from the original.
import ./block { Label }
import ./plan { BlockId, Plan }

pub type Edit =
  | split(id: BlockId, offset: Int)
  | merge(lower: BlockId, upper: BlockId)
  | move(id: BlockId, distance: Int)
  | rename(id: BlockId, label: Label)

// An edit, the words for it, and what was selected when it was made.
pub data Change { action: Edit, description: Text, row: Size, channel: Int }

pub type History {
  pub readonly plan: Frozen<Plan>,
  original: Frozen<Plan>,
  past: List<Frozen<Change>> = [],
  future: List<Frozen<Change>> = [],
  // How long `past` is when the plan is the one in the file, or none if undo can't get back there.
  saved_depth: Size? = 0,
}

pub fn History.new(take plan: Plan) -> History {
  original = Frozen.of(plan)
  History { plan: original, original }
}

// Returns the block to select afterwards. A copy of a plan gives out the same ids as the plan
// would, so the ids in later edits are still right when this one is made again.
fn apply(edit plan: Plan, action: Edit) -> BlockId {
  match action {
    :split(id, offset) => plan.split(id, offset)
    :merge(lower, upper) => {
      plan.merge(lower, upper)
      lower
    }
    :move(id, distance) => {
      plan.move(id, distance)
      id
    }
    :rename(id, label) => {
      plan.rename(id, label)
      id
    }
  }
}

fn apply_again(edit plan: Plan, action: Edit) -> BlockId {
  apply(edit plan, action) catch _ { panic("this edit has been made to the same plan before") }
}

// Returns the block to select. If the change is refused, nothing happens.
pub fn History.make(edit self, take change: Change) -> BlockId {
  var plan = copy @plan.value
  id = apply(edit plan, change.action)
  if @saved_depth is some(depth) and depth > @past.size { @saved_depth = none }
  @plan = Frozen.of(plan)
  @past.push(Frozen.of(change))
  @future.clear()
  id
}

pub fn History.undo(edit self) -> Change? {
  undone = try @past.pop()
  var plan = copy @original.value
  for change in @past { _ = apply_again(edit plan, change.action) }
  @plan = Frozen.of(plan)
  @future.push(undone)
  undone.value
}

// Returns the change, and the block to select.
pub fn History.redo(edit self) -> (Change, BlockId)? {
  change = try @future.pop()
  var plan = copy @plan.value
  id = apply_again(edit plan, change.action)
  @plan = Frozen.of(plan)
  @past.push(change)
  (change.value, id)
}

pub fn History.has_unsaved_changes(self) -> Bool { @saved_depth != @past.size }

pub fn History.mark_saved(edit self) { @saved_depth = @past.size }

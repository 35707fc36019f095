// The plan that's being edited, and where the engineer is in it. This knows nothing of the screen.
import ./block { Block }
import ./plan { BlockId, Plan }

// The editor is copied at every key, so whatever grows with the plan is Frozen.
pub type Editor {
  pub readonly plan: Frozen<Plan>,
  pub readonly order: Frozen<List<BlockId>>,
  pub readonly row: Size = 0,
}

pub fn Editor.new(take plan: Plan) -> Editor {
  Editor { order: Frozen.of(plan.in_order()), plan: Frozen.of(plan) }
}

pub fn Editor.row_count(self) -> Size { @order.value.size }

pub fn Editor.block_at(self, row: Size) -> read Block { @plan.block(@order.value[row]) }

pub fn Editor.select_row(edit self, row: Size) { @row = row }

// A band plan: its blocks, and the edits that can be made to them.
import idmap { Id, IdMap }
import ./block { Block }

pub type BlockId = Id<Block>

pub type Plan { pub readonly blocks: IdMap<Block> = IdMap.new() }

pub fn Plan.new() -> Plan { Plan {} }

pub fn Plan.block(self, id: BlockId) -> read Block {
  require @blocks.has(id)

  @blocks.at(id)
}

pub fn Plan.add(edit self, take block: Block) { _ = @blocks.add(block) }

// Returns the blocks' ids from the lowest frequency to the highest.
pub fn Plan.in_order(self) -> List<BlockId> {
  @blocks.ids().sorted_by(id => (@block(id).span.low, @block(id).span.high))
}

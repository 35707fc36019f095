// A band plan: its blocks, and the edits that can be made to them.
import idmap { Id, IdMap, Pairs }
import ./block { Block }

pub type BlockId = Id<Block>

pub type Plan {
  pub readonly blocks: IdMap<Block> = IdMap.new(),
  // Each pair is in here both ways round, so that no edit has to know which side it's on.
  partners: Pairs<Block, Block> = Pairs.new(),
}
  claim @partners.joins(@blocks, @blocks)
  // A block that has a duplex offset has a partner, which is that far away and just as wide.
  claim every id: BlockId {
    if @blocks.has(id) {
      match @partners.right_of(id) {
        none => @blocks.at(id).duplex is none
        some(partner) => @partners.right_of(partner) == id
          and @blocks.has(partner)
          and is_duplex_pair(@blocks.at(id), @blocks.at(partner))
      }
    }
  }

spec fn is_duplex_pair(block: Block, partner: Block) -> Bool {
  block.duplex is some(offset)
    and partner.duplex is some(back)
    and back == -offset
    and partner.span.low == block.span.low + offset
    and partner.span.high - partner.span.low == block.span.high - block.span.low
}

pub fn Plan.new() -> Plan { Plan {} }

pub fn Plan.block(self, id: BlockId) -> read Block {
  require @blocks.has(id)

  @blocks.at(id)
}

pub fn Plan.partner_of(self, id: BlockId) -> BlockId? { @partners.right_of(id) }

pub fn Plan.add_unpaired(edit self, take block: Block) {
  require block.duplex is none

  _ = @blocks.add(block)
}

pub fn Plan.add_pair(edit self, take block: Block, take partner: Block) {
  require block.duplex == partner.span.low - block.span.low
  require partner.duplex == block.span.low - partner.span.low
  require block.span.width() == partner.span.width()

  block_id = @blocks.add(block)
  partner_id = @blocks.add(partner)
  link(edit @partners, block_id, partner_id)
}

fn link(edit partners: Pairs<Block, Block>, a: BlockId, b: BlockId) {
  partners.put(a, b)
  partners.put(b, a)
}

// Returns the blocks' ids from the lowest frequency to the highest.
pub fn Plan.in_order(self) -> List<BlockId> {
  @blocks.ids().sorted_by(id => (@block(id).span.low, @block(id).span.high))
}

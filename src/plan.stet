// A band plan: its blocks, and the edits that can be made to them.
part replanning

import idmap { Id, IdMap, Pairs }
import ./block {
  Block, Comments, Label, Offset, Shifts, can_resize_span, differs_only_in_span, has_channels_of,
  is_renamed, is_resized, keeps_details, keeps_label, numbered_label,
}
import ./refusal { Obstacle, Refusal }
import ./span { Hertz, Raster, Span, covers, is_in }

pub type BlockId = Id<Block>

pub type Plan {
  pub readonly blocks: IdMap<Block> = IdMap.new(),
  // Each pair is in here both ways round, so that no edit has to know which side it's on.
  partners: Pairs<Block, Block> = Pairs.new(),
  // The comments at the top and the bottom of the file.
  pub readonly header: Comments = [],
  pub readonly footer: Comments = [],
}
  claim @partners.joins(@blocks, @blocks)
  // No method changes the comments at the top or the bottom.
  claim every method { @header == old @header and @footer == old @footer }
  // A block that has a duplex offset has a partner, which is that far away and just as wide.
  claim every id: BlockId {
    if @blocks.has(id) {
      match @partners.right_of(id) {
        none => @blocks.at(id).duplex is none
        some(partner) => @partners.right_of(partner) == id
          and @blocks.has(partner)
          and is_duplex_pair(@blocks.at(id), @blocks.at(partner))
      }
    }
  }

spec fn is_duplex_pair(block: Block, partner: Block) -> Bool {
  block.duplex is some(offset)
    and partner.duplex is some(back)
    and back == -offset
    and partner.span.low == block.span.low + offset
    and partner.span.high - partner.span.low == block.span.high - block.span.low
}

pub fn Plan.new(take header: Comments = [], take footer: Comments = []) -> Plan {
  Plan { header, footer }
}

pub fn Plan.block(self, id: BlockId) -> read Block {
  require @blocks.has(id)

  @blocks.at(id)
}

pub fn Plan.span(self, id: BlockId) -> Span {
  require @blocks.has(id)

  @blocks.at(id).span
}

pub fn Plan.partner_of(self, id: BlockId) -> BlockId? { @partners.right_of(id) }

// True if `other` is this block or its partner.
pub fn Plan.goes_with(self, id: BlockId, other: BlockId) -> Bool {
  other == id or other == @partner_of(id)
}

// Returns the blocks' ids from the lowest frequency to the highest.
pub fn Plan.in_order(self) -> List<BlockId> {
  claim @is_order(result)

  @blocks.ids().sorted_by(id => (@span(id).low, @span(id).high))
}

// True if these are the ids of all the blocks, each once, from the lowest frequency up.
pub spec fn Plan.is_order(self, ids: [BlockId]) -> Bool {
  (every id in ids { @blocks.has(id) })
    and (every id: BlockId {
      if @blocks.has(id) { ids.has(id) }
    })
    and every j in 0..ids.size {
      every i in 0..j { ids[i] != ids[j] and @span(ids[i]).low <= @span(ids[j]).low }
    }
}

pub fn Plan.add_unpaired(edit self, take block: Block) {
  proved require block.duplex is none

  _ = @insert(block, none)
}

pub fn Plan.add_pair(edit self, take block: Block, take partner: Block) {
  proved require is_duplex_pair(block, partner)

  _ = @insert(block, partner)
}

// Splits a block `offset` above its lower edge, and its partner likewise. The lower halves keep the
// ids and the labels. Returns the id of the block's upper half.
pub fn Plan.split(edit self, id: BlockId, offset: Int) -> BlockId {
  require @blocks.has(id)
  claim succeeds == (old self).can_split(id, offset)
  claim if fails { identical(self, old self) }
  claim if succeeds { @is_split_of(old self, id, offset, result) }

  (lower, upper) = @halves(id, offset) else fail Refusal.not_a_boundary
  some(partner_id) = @partner_of(id) else {
    @overwrite(id, lower, none)
    return @insert(upper, none)
  }

  (partner_lower, partner_upper) =
    @halves(partner_id, offset) else fail Refusal.not_a_partner_boundary
  @overwrite(id, lower, partner_lower)
  @insert(upper, partner_upper)
}

fn Plan.halves(self, id: BlockId, offset: Int) -> (Block, Block)? {
  require @blocks.has(id)

  @block(id).split(offset, numbered_label(@block(id).label, @blocks.values))
}

pub spec fn Plan.can_split(self, id: BlockId, offset: Int) -> Bool {
  @blocks.has(id)
    and is_boundary(@span(id), offset)
    and (if @partner_of(id) is some(other) { is_boundary(@span(other), offset) })
}

// True if this is `before` with one block and its partner split, and nothing else changed.
pub spec fn Plan.is_split_of(self, before: Plan, id: BlockId, offset: Int, upper: BlockId) -> Bool {
  partner = before.partner_of(id)
  @has_split(before, id, upper, offset)
    and @partner_of(id) == partner
    and (if partner is some(a) {
      @partner_of(upper) is some(b) and @has_split(before, a, b, offset)
    })
    and @blocks.size() == before.blocks.size() + before.group_size(id)
    and @keeps_all_but(before, id)
}

spec fn is_boundary(span: Span, offset: Int) -> Bool {
  0 < offset < span.high - span.low and offset % span.raster == 0
}

// True if the block that had the id `lower` has become these two, which meet on its raster.
spec fn Plan.has_split(self, before: Plan, lower: BlockId, upper: BlockId, offset: Int) -> Bool {
  if not (before.blocks.has(lower) and @blocks.has(lower) and @blocks.has(upper)) { return false }

  (whole, a, b) = (before.blocks.at(lower), @blocks.at(lower), @blocks.at(upper))
  not before.blocks.has(upper)
    and a.span.low == whole.span.low
    and a.span.high == whole.span.low + offset
    and b.span.low == a.span.high
    and b.span.high == whole.span.high
    and a.span.raster == whole.span.raster
    and b.span.raster == whole.span.raster
    and keeps_details(a, whole)
    and b.duplex == whole.duplex
    and keeps_label(whole.label, b.label)
    and b.comments.is_empty()
    and has_channels_of(whole, a, b)
}

// Merges a block with the one above it, and their partners likewise. The lower ones keep their ids.
pub fn Plan.merge(edit self, lower: BlockId, upper: BlockId) {
  require @blocks.has(lower) and @blocks.has(upper)
  claim succeeds == (old self).can_merge(lower, upper)
  claim if fails { identical(self, old self) }
  claim if succeeds { @is_merge_of(old self, lower, upper) }

  merged = @block(lower).merge(@block(upper))
  var merged_partner: Block? = none
  if @partner_of(lower) is some(a) and @partner_of(upper) is some(b) {
    // The partners are as far from these blocks as each other, so they touch too.
    if @span(a).raster != @span(b).raster { fail Refusal.different_partner_rasters }
    merged_partner = @block(a).merge(@block(b))
  }

  @overwrite(lower, merged, merged_partner)
  @remove(upper)
}

pub spec fn Plan.can_merge(self, lower: BlockId, upper: BlockId) -> Bool {
  @line_up(lower, upper)
    and @block(lower).duplex == @block(upper).duplex
    and (if @partner_of(lower) is some(a) and @partner_of(upper) is some(b) { @line_up(a, b) })
}

// True if this is `before` with two blocks and their partners merged, and nothing else changed.
pub spec fn Plan.is_merge_of(self, before: Plan, lower: BlockId, upper: BlockId) -> Bool {
  (lower_partner, upper_partner) = (before.partner_of(lower), before.partner_of(upper))
  @has_merged(before, lower, upper)
    and @partner_of(lower) == lower_partner
    and (if lower_partner is some(a) { upper_partner is some(b) and @has_merged(before, a, b) })
    and @blocks.size() == before.blocks.size() - before.group_size(upper)
    and every other: BlockId {
      other == lower
        or other == upper
        or other == lower_partner
        or other == upper_partner
        or @keeps(before, other)
    }
}

// True if the two blocks touch and share a raster.
spec fn Plan.line_up(self, lower: BlockId, upper: BlockId) -> Bool {
  @blocks.has(lower)
    and @blocks.has(upper)
    and @blocks.at(lower).span.high == @blocks.at(upper).span.low
    and @blocks.at(lower).span.raster == @blocks.at(upper).span.raster
}

// True if `upper` has gone, and `lower` covers just the frequencies that the two did.
spec fn Plan.has_merged(self, before: Plan, lower: BlockId, upper: BlockId) -> Bool {
  if not (before.blocks.has(lower) and before.blocks.has(upper) and @blocks.has(lower)) {
    return false
  }

  (a, b, whole) = (before.blocks.at(lower), before.blocks.at(upper), @blocks.at(lower))
  not @blocks.has(upper)
    and whole.span.raster == a.span.raster
    and whole.duplex == a.duplex
    and whole.label == a.label
    and whole.comments == a.comments + b.comments
    and has_channels_of(whole, a, b)
    and every hertz: Int {
      covers(whole.span, hertz) == (covers(a.span, hertz) or covers(b.span, hertz))
    }
}

// Moves a block and its partner by the same distance. They may land on other blocks, so that two
// can change places, but such a plan can't be saved.
pub fn Plan.move(edit self, id: BlockId, distance: Int) {
  require @blocks.has(id)
  claim succeeds == (old self).can_move(id, distance)
  claim if fails { identical(self, old self) }
  claim if succeeds { @is_move_of(old self, id, distance) }

  moved = @block(id).moved(distance)
  var moved_partner: Block? = none
  if @partner_of(id) is some(other) { moved_partner = @block(other).moved(distance) }
  @overwrite(id, moved, moved_partner)
}

pub spec fn Plan.can_move(self, id: BlockId, distance: Int) -> Bool {
  @blocks.has(id)
    and can_shift(@span(id), distance)
    and (if @partner_of(id) is some(other) { can_shift(@span(other), distance) })
}

// True if this is `before` with one block and its partner moved, and nothing else changed.
pub spec fn Plan.is_move_of(self, before: Plan, id: BlockId, distance: Int) -> Bool {
  partner = before.partner_of(id)
  @has_moved(before, id, distance)
    and @partner_of(id) == partner
    and (if partner is some(other) { @has_moved(before, other, distance) })
    and @blocks.size() == before.blocks.size()
    and @keeps_all_but(before, id)
}

spec fn can_shift(span: Span, distance: Int) -> Bool {
  distance % span.raster == 0
    and span.low + distance >= 0
    and span.high + distance <= Int.max_value()
}

spec fn Plan.has_moved(self, before: Plan, id: BlockId, distance: Int) -> Bool {
  if not (before.blocks.has(id) and @blocks.has(id)) { return false }

  (was, now) = (before.blocks.at(id), @blocks.at(id))
  now.span.low == was.span.low + distance
    and now.span.high == was.span.high + distance
    and now.span.raster == was.span.raster
    and keeps_details(now, was)
    and identical(now.labeled, was.labeled)
}

pub fn Plan.rename(edit self, id: BlockId, label: Label) {
  require @blocks.has(id)
  claim @is_rename_of(old self, id, label)

  @blocks.at(id).label = label
}

// True if this is `before` with one block renamed, and nothing else changed.
pub spec fn Plan.is_rename_of(self, before: Plan, id: BlockId, label: Label) -> Bool {
  if not (before.blocks.has(id) and @blocks.has(id)) { return false }

  is_renamed(@blocks.at(id), before.blocks.at(id), label)
    and @partner_of(id) == before.partner_of(id)
    and @blocks.size() == before.blocks.size()
    and every other: BlockId { other == id or @keeps(before, other) }
}

// Edits that change a span are made of the steps below, which take a block and its partner
// together.

fn Plan.insert(edit self, take block: Block, take partner: Block?) -> BlockId {
  proved require belong_together(block, partner)
  spec before = old self
  claim not before.blocks.has(result) and @holds(result, old block, old partner)
  claim if @partner_of(result) is some(other) { not before.blocks.has(other) }
  claim @blocks.size() == before.blocks.size() + @group_size(result)
  claim every other: BlockId { @keeps(before, other) }

  id = @blocks.add(block)
  if take partner is some(other) {
    partner_id = @blocks.add(other)
    @partners.put(id, partner_id)
    @partners.put(partner_id, id)
  }

  id
}

fn Plan.overwrite(edit self, id: BlockId, take block: Block, take partner: Block?) {
  proved require @blocks.has(id) and (partner is none) == (@partner_of(id) is none)
  proved require belong_together(block, partner)
  spec before = old self
  claim @holds(id, old block, old partner) and identical(@partners, before.partners)
  claim @blocks.size() == before.blocks.size()
  claim every other: BlockId { @blocks.has(other) == before.blocks.has(other) }
  claim @keeps_all_but(before, id)

  @blocks.at(id) = block
  if @partners.right_of(id) is some(partner_id) and take partner is some(other) {
    @blocks.at(partner_id) = other
  }
}

fn Plan.remove(edit self, id: BlockId) {
  proved require @blocks.has(id)
  spec before = old self
  spec partner = before.partner_of(id)
  claim not @blocks.has(id) and (if partner is some(other) { not @blocks.has(other) })
  claim @blocks.size() == before.blocks.size() - before.group_size(id)
  claim @keeps_all_but(before, id)

  if @partners.remove_left(id) is some(partner_id) {
    _ = @partners.remove_left(partner_id)
    _ = @blocks.remove(partner_id)
  }

  _ = @blocks.remove(id)
}

spec fn belong_together(block: Block, partner: Block?) -> Bool {
  if partner is some(other) { is_duplex_pair(block, other) } else { block.duplex is none }
}

// True if this id has this block, with this partner.
spec fn Plan.holds(self, id: BlockId, block: Block, partner: Block?) -> Bool {
  @blocks.has(id) and identical(@blocks.at(id), block) and match @partner_of(id) {
    none => partner is none
    some(other) =>
      @blocks.has(other) and partner is some(expected) and identical(@blocks.at(other), expected)
  }
}

// True if a block that was in `before` is still just as it was, with the same partner.
spec fn Plan.keeps(self, before: Plan, id: BlockId) -> Bool {
  if before.blocks.has(id) {
    @blocks.has(id)
      and identical(@blocks.at(id), before.blocks.at(id))
      and @partner_of(id) == before.partner_of(id)
  }
}

// True if every block of `before` is kept, except perhaps this one and its partner.
spec fn Plan.keeps_all_but(self, before: Plan, id: BlockId) -> Bool {
  every other: BlockId {
    other == id or other == before.partner_of(id) or @keeps(before, other)
  }
}

spec fn Plan.group_size(self, id: BlockId) -> Int {
  if @partner_of(id) is none { 1 } else { 2 }
}

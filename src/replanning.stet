// The edits that take spectrum or give it up. Unlike a move, none of them makes an overlap.
part of plan

// True if wherever two blocks overlap, the same two did in `before`.
pub spec fn Plan.has_no_new_overlap(self, before: Plan) -> Bool {
  every a: BlockId, b: BlockId, hertz: Int {
    if a != b and @occupies(a, hertz) and @occupies(b, hertz) {
      before.occupies(a, hertz) and before.occupies(b, hertz)
    }
  }
}

// True if every labeled channel of `before` is still in its block, on the same frequency.
pub spec fn Plan.has_every_label_of(self, before: Plan) -> Bool {
  every id: BlockId, hertz: Int {
    if before.blocks.has(id) and before.block(id).labeled_at(hertz) is some(channel) {
      @blocks.has(id) and @block(id).labeled_at(hertz) == channel
    }
  }
}

spec fn Plan.occupies(self, id: BlockId, hertz: Int) -> Bool {
  @blocks.has(id) and covers(@blocks.at(id).span, hertz)
}

// What an edit would give the block with this label: the frequencies of its new span that aren't in
// its old one. A block that's being added has no old span.
data Gain { label: Str, new_span: Span, old_span: Span? = none }

fn Gain.reaches_into(self, other: Span) -> Bool {
  @new_span.first_shared(other, except: @old_span) is not none
}

// Fails if a block, or its partner, would gain a frequency that another block has afterwards. The
// blocks that they replace aren't in the way.
fn Plan.check_free(self, own: Gain, partner_gain: Gain?, replaced: [BlockId]) {
  if @in_the_way(own, replaced) is some(other) { fail Refusal.overlaps(other) }

  partner = partner_gain else return
  if @in_the_way(partner, replaced) is some(other) { fail Refusal.partner_overlaps(other) }
  if own.reaches_into(partner.new_span) or partner.reaches_into(own.new_span) {
    fail Refusal.overlaps_partner(Obstacle { label: partner.label, span: partner.new_span })
  }
}

// Returns a block that has one of the frequencies that would be gained, and isn't being replaced.
fn Plan.in_the_way(self, gain: Gain, replaced: [BlockId]) -> Obstacle? {
  claim (result is none) == every other: BlockId, hertz: Int {
    if @occupies(other, hertz) and covers(gain.new_span, hertz) {
      is_in(gain.old_span, hertz) or replaced.has(other)
    }
  }

  claim if replaced.is_empty() and gain.old_span is none {
    (result is none) == @is_free(gain.new_span.low, gain.new_span.high)
  }

  for other in @blocks.ids() {
    block = @block(other)
    if gain.reaches_into(block.span) and not replaced.has(other) {
      return Obstacle { label: block.label, span: block.span }
    }
  }

  none
}

// A block that has been asked for. Its numbers may not make one.
pub data NewBlock { low: Hertz, high: Hertz, raster: Raster, label: Label, partner: NewPartner? }

pub data NewPartner { offset: Offset, label: Label }

// Adds a block in free spectrum, and any partner on the same raster. Returns the block's id.
pub fn Plan.add(edit self, wanted: NewBlock) -> BlockId {
  claim succeeds == (old self).can_add(wanted)
  claim if fails { identical(self, old self) }
  claim if succeeds { @is_addition_to(old self, wanted, result) }

  if wanted.high <= wanted.low { fail Refusal.no_width }
  span = Span.of(wanted.low, wanted.high, wanted.raster) else fail Refusal.partial_channel
  block = Block(wanted.label, span, wanted.partner?.offset)
  gain = Gain { label: wanted.label, new_span: span }
  some(other) = wanted.partner else {
    @check_free(gain, none, replaced: [])
    return @insert(block, none)
  }

  partner_span = span.shifted(other.offset) else fail Refusal.out_of_range
  @check_free(gain, Gain { label: other.label, new_span: partner_span }, replaced: [])
  @insert(block, Block(other.label, partner_span, -other.offset))
}

pub spec fn Plan.can_add(self, wanted: NewBlock) -> Bool {
  (low, high) = (wanted.low, wanted.high)
  low < high
    and (high - low) % wanted.raster == 0
    and @is_free(low, high)
    and (if wanted.partner?.offset is some(offset) {
      low + offset >= 0
        and high + offset <= Int.max_value()
        and (low + offset >= high or high + offset <= low)
        and @is_free(low + offset, high + offset)
    })
}

spec fn Plan.is_free(self, low: Int, high: Int) -> Bool {
  every id: BlockId {
    if @blocks.has(id) { @span(id).high <= low or high <= @span(id).low }
  }
}

// True if this is `before` with just the block and the partner that were asked for.
pub spec fn Plan.is_addition_to(self, before: Plan, wanted: NewBlock, id: BlockId) -> Bool {
  @has_new_block(before, id, wanted, 0, wanted.label)
    and @block(id).duplex == wanted.partner?.offset
    and (if wanted.partner is some(partner) {
      @partner_of(id) is some(other)
        and @has_new_block(before, other, wanted, partner.offset, partner.label)
    })
    and @blocks.size() == before.blocks.size() + @group_size(id)
    and @has_no_new_overlap(before)
    and every other: BlockId { @keeps(before, other) }
}

// True if there's a new block with this id and this label, `offset` above the one that's wanted.
spec fn Plan.has_new_block(
  self,
  before: Plan,
  id: BlockId,
  wanted: NewBlock,
  offset: Int,
  label: Label,
) -> Bool {
  if before.blocks.has(id) or not @blocks.has(id) { return false }

  block = @blocks.at(id)
  block.span.low == wanted.low + offset
    and block.span.high == wanted.high + offset
    and block.span.raster == wanted.raster
    and block.label == label
    and block.labeled.is_empty()
    and block.comments.is_empty()
}

// Shifts a block's edges, and its partner's by the same distances. Channels that are cut off go,
// with their labels and comments.
pub fn Plan.resize(edit self, id: BlockId, shifts: Shifts) {
  require @blocks.has(id)
  claim succeeds == (old self).can_resize(id, shifts)
  claim if fails { identical(self, old self) }
  claim if succeeds { @is_resize_of(old self, id, shifts) }

  (block, partner) = @resized(id, shifts)
  @overwrite(id, block, partner)
}

// Returns how many labeled channels a resize would cut off, or fails as the resize would.
pub fn Plan.count_cut_off(self, id: BlockId, shifts: Shifts) -> Int {
  require @blocks.has(id)

  (block, partner) = @resized(id, shifts)
  var count: Int = @block(id).count_labeled_outside(block.span)
  if @partner_of(id) is some(other) and partner is some(resized) {
    count += @block(other).count_labeled_outside(resized.span)
  }

  count
}

// Returns what a resize would make of a block and its partner.
fn Plan.resized(self, id: BlockId, shifts: Shifts) -> (Block, Block?) {
  require @blocks.has(id)
  claim succeeds == @can_resize(id, shifts)
  claim if succeeds {
    is_resized(result.0, @block(id), shifts) and match @partner_of(id) {
      none => result.1 is none
      some(other) => result.1 is some(partner) and is_resized(partner, @block(other), shifts)
    }
  }

  block = @block(id).resized(shifts)
  some(other) = @partner_of(id) else {
    @check_free(@gain(id, block.span), none, replaced: [id])
    return (block, none)
  }

  if not shifts.suit(@span(other).raster) { fail Refusal.partial_partner_shift }
  partner = @block(other).resized(shifts)
  @check_free(@gain(id, block.span), @gain(other, partner.span), replaced: [id, other])
  (block, partner)
}

fn Plan.gain(self, id: BlockId, new_span: Span) -> Gain {
  Gain { label: @block(id).label, new_span, old_span: @span(id) }
}

pub spec fn Plan.can_resize(self, id: BlockId, shifts: Shifts) -> Bool {
  @blocks.has(id)
    and can_resize_span(@span(id), shifts)
    and (if @partner_of(id) is some(other) { can_resize_span(@span(other), shifts) })
    and every a: BlockId, b: BlockId, hertz: Int {
      if a != b and @would_occupy(id, shifts, a, hertz) and @would_occupy(id, shifts, b, hertz) {
        @occupies(a, hertz)
      }
    }
}

// True if the block `other` would have this frequency once the block `id` was resized.
spec fn Plan.would_occupy(self, id: BlockId, shifts: Shifts, other: BlockId, hertz: Int) -> Bool {
  if other != id and other != @partner_of(id) { return @occupies(other, hertz) }

  @blocks.has(other) and @span(other).low + shifts.low <= hertz < @span(other).high + shifts.high
}

// True if this is `before` with one block and its partner resized, and nothing else changed.
pub spec fn Plan.is_resize_of(self, before: Plan, id: BlockId, shifts: Shifts) -> Bool {
  partner = before.partner_of(id)
  @has_resized(before, id, shifts)
    and @partner_of(id) == partner
    and (if partner is some(other) { @has_resized(before, other, shifts) })
    and @blocks.size() == before.blocks.size()
    and @has_no_new_overlap(before)
    and @keeps_all_but(before, id)
}

spec fn Plan.has_resized(self, before: Plan, id: BlockId, shifts: Shifts) -> Bool {
  before.blocks.has(id) and @blocks.has(id) and is_resized(@block(id), before.block(id), shifts)
}

// Gives a block a new raster, and gives up what's then left over at its top. Partners have to be
// just as wide, so the partner gives up as much, though it keeps its own raster.
pub fn Plan.rechannel(edit self, id: BlockId, raster: Raster) {
  require @blocks.has(id)
  claim succeeds == (old self).can_rechannel(id, raster)
  claim if fails { identical(self, old self) }
  claim if succeeds { @is_rechanneling_of(old self, id, raster) }

  left_over = @span(id).left_over(raster)
  span =
    Span.of(@span(id).low, @span(id).high - left_over, raster) else fail Refusal.raster_too_wide
  block = @block(id).with_span(span) catch channel { fail Refusal.loses_label(channel) }
  var partner: Block? = none
  if @partner_of(id) is some(other) {
    had = @span(other)
    trimmed = Span.of(had.low, had.high - left_over, had.raster)
      else fail Refusal.partial_partner_trim(left_over)
    partner = @block(other).with_span(trimmed) catch channel {
      fail Refusal.loses_partner_label(channel)
    }
  }

  @overwrite(id, block, partner)
}

pub spec fn Plan.can_rechannel(self, id: BlockId, raster: Raster) -> Bool {
  if not @blocks.has(id) { return false }

  width = @span(id).high - @span(id).low
  left_over = width % raster
  raster <= width
    and @block(id).labels_fit(@span(id).high - left_over, raster)
    and (if @partner_of(id) is some(other) {
      left_over % @span(other).raster == 0
        and @block(other).labels_fit(@span(other).high - left_over, @span(other).raster)
    })
}

// True if this is `before` with one block on a new raster, its partner on the one that it had, and
// nothing else changed. Both have given up less than one new channel, at the top.
pub spec fn Plan.is_rechanneling_of(self, before: Plan, id: BlockId, raster: Raster) -> Bool {
  partner = before.partner_of(id)
  @has_trimmed(before, id, raster)
    and @span(id).raster == raster
    and @partner_of(id) == partner
    and (if partner is some(other) {
      @has_trimmed(before, other, raster) and @span(other).raster == before.span(other).raster
    })
    and @blocks.size() == before.blocks.size()
    and @has_no_new_overlap(before)
    and @keeps_all_but(before, id)
}

// True if the block has lost less than `limit` from its top, and has all else but maybe its raster.
spec fn Plan.has_trimmed(self, before: Plan, id: BlockId, limit: Int) -> Bool {
  if not (before.blocks.has(id) and @blocks.has(id)) { return false }

  (was, now) = (before.blocks.at(id), @blocks.at(id))
  now.span.low == was.span.low
    and 0 <= was.span.high - now.span.high < limit
    and differs_only_in_span(now, was)
}

// Deletes a block and its partner, with their channels and comments.
pub fn Plan.delete(edit self, id: BlockId) {
  require @blocks.has(id)
  claim @is_deletion_of(old self, id)

  @remove(id)
}

// True if this is `before` without one block and its partner, and with nothing else changed.
pub spec fn Plan.is_deletion_of(self, before: Plan, id: BlockId) -> Bool {
  partner = before.partner_of(id)
  not @blocks.has(id)
    and (if partner is some(other) { not @blocks.has(other) })
    and @blocks.size() == before.blocks.size() - before.group_size(id)
    and @has_no_new_overlap(before)
    and @keeps_all_but(before, id)
}

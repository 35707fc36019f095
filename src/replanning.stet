// The edits that take spectrum or give it up. Unlike a move, none of them makes an overlap.
part of plan

// True if wherever two blocks overlap, the same two did in `before`.
pub spec fn Plan.has_no_new_overlap(self, before: Plan) -> Bool {
  every a: BlockId, b: BlockId, hertz: Int {
    if a != b and @occupies(a, hertz) and @occupies(b, hertz) {
      before.occupies(a, hertz) and before.occupies(b, hertz)
    }
  }
}

spec fn Plan.occupies(self, id: BlockId, hertz: Int) -> Bool {
  @blocks.has(id) and covers(@blocks.at(id).span, hertz)
}

// Deletes a block and its partner, with their channels and comments.
pub fn Plan.delete(edit self, id: BlockId) {
  require @blocks.has(id)
  claim @is_deletion_of(old self, id)

  @remove(id)
}

// True if this is `before` without one block and its partner, and with nothing else changed.
pub spec fn Plan.is_deletion_of(self, before: Plan, id: BlockId) -> Bool {
  partner = before.partner_of(id)
  not @blocks.has(id)
    and (if partner is some(other) { not @blocks.has(other) })
    and @blocks.size() == before.blocks.size() - before.group_size(id)
    and @has_no_new_overlap(before)
    and every other: BlockId { other == id or other == partner or @keeps(before, other) }
}

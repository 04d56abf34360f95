// The order of a run's segments, as a doubly linked list. A lopsided tree can have a segment for
// each heartbeat, so no call here may take time that grows with their number.

// Ids are never reused, so one that has been removed can always be told from one that hasn't.
pub type SegmentId = Int

pub const first_segment: SegmentId = 0

type Link { before: SegmentId?, after: SegmentId? }

pub type Sequence {
  links: Map<SegmentId, Link>,
  next_id: SegmentId,
  // The order that the links stand for.
  pub readonly ids: ProofOnly<List<SegmentId>>,
}
  // No id is there twice, or will be given out again.
  claim every j in 0..@ids.size {
    every i in 0..j { @ids[i] != @ids[j] }
  }
  claim every id in @ids { id < @next_id }
  // The links have just those ids, each with its neighbors.
  claim every id, _ in @links { @ids.has(id) }
  claim every at in 0..@ids.size {
    @links.get(@ids[at]) is some(link)
      and link.before == @ids.get(at - 1)
      and link.after == @ids.get(at + 1)
  }

// Returns a sequence that has just `first_segment`.
pub fn Sequence.new() -> Sequence {
  claim result.ids == [first_segment]

  links = Map.of_pairs([(first_segment, Link { before: none, after: none })])
  Sequence { links, next_id: first_segment + 1, ids: proof_only([first_segment]) }
}

// Where `id` is in the order.
pub spec fn Sequence.place(self, id: SegmentId) -> Int {
  opaque

  claim 0 <= result <= @ids.size and (result < @ids.size) == @ids.has(id)
  claim result == @ids.size or @ids[result] == id

  @ids.find(id) else @ids.size
}

// The segment straight after `id`, if both are there.
pub spec fn Sequence.next(self, id: SegmentId) -> SegmentId? {
  opaque

  claim if result is some(next) { @ids.has(id) and @ids.has(next) and next != id }

  @links.get(id)?.after
}

// Whether `id` has ever been in the order.
pub spec fn Sequence.has_used(self, id: SegmentId) -> Bool { id < @next_id }

pub spec fn Sequence.has_dropped(self, id: SegmentId) -> Bool { @has_used(id) and not @ids.has(id) }

pub fn Sequence.has(self, id: SegmentId) -> Bool {
  claim result == @ids.has(id)

  @links.has(id)
}

pub fn Sequence.before(self, id: SegmentId) -> SegmentId? {
  claim @ids.has(id) and result == @ids.get(@place(id) - 1)
  claim every other: SegmentId { (@next(other) == id) == (result == other) }

  @links[id].before
}

pub fn Sequence.after(self, id: SegmentId) -> SegmentId? {
  claim @ids.has(id) and result == @ids.get(@place(id) + 1) and result == @next(id)

  @links[id].after
}

// Puts a new segment straight after `id`, and returns it.
pub fn Sequence.insert_after(edit self, id: SegmentId) -> SegmentId {
  spec was = old @ids
  spec at = (old self).place(id)

  claim at < was.size and @ids == was[..at + 1] + [result] + was[at + 1..]
  claim not (old self).has_used(result)
  claim every other: SegmentId { @ids.has(other) == (other == result or was.has(other)) }
  claim every other: SegmentId {
    @next(other)
      == if other == id {
        result
      } else {
        (old self).next(if other == result { id } else { other })
      }
  }

  claim every other: SegmentId {
    @has_used(other) == (other == result or (old self).has_used(other))
  }

  after = @after(id)
  added = @next_id
  @next_id += 1
  @links[added] = Link { before: id, after }
  @links[id].after = added
  if after is some(later) { @links[later].before = added }
  @ids = proof_only(was[..at + 1] + [added] + was[at + 1..])
  added
}

pub fn Sequence.remove(edit self, id: SegmentId) {
  spec was = old @ids
  spec at = (old self).place(id)

  claim at < was.size and @ids == was.without(at)
  claim every other: SegmentId { @ids.has(other) == (other != id and was.has(other)) }
  claim every other: SegmentId {
    other == id
      or @next(other) == (old self).next(if (old self).next(other) == id { id } else { other })
  }

  claim every other: SegmentId { @has_used(other) == (old self).has_used(other) }

  link = @links.swap_remove(id) else panic("a segment is removed only once")
  if link.before is some(earlier) { @links[earlier].after = link.after }
  if link.after is some(later) { @links[later].before = link.before }
  @ids = proof_only(was.without(at))

  prove link.before == was.get(at - 1) and link.after == was.get(at + 1)
  prove every i in 0..was.size {
    if i < at - 1 or i > at + 1 { @links.get(was[i]) == (old @links).get(was[i]) }
  }

  prove every i in 0..at {
    @links.get(was[i]) is some(kept)
      and kept.before == was.get(i - 1)
      and kept.after == was.get(if i == at - 1 { i + 2 } else { i + 1 })
  }

  prove every i in at + 1..was.size {
    @links.get(was[i]) is some(kept)
      and kept.after == was.get(i + 1)
      and kept.before == was.get(if i == at + 1 { i - 2 } else { i - 1 })
  }

  prove every i in -1..was.size {
    @ids.get(i) == was.get(if i < at { i } else { i + 1 })
  }
}

// The order of a run's segments, as a doubly linked list. A lopsided tree can have a segment for
// each heartbeat, so no call here may take time that grows with their number.

// Ids are never reused, so one that has been removed can always be told from one that hasn't.
pub type SegmentId = Int

pub const first_segment: SegmentId = 0

type Link { before: SegmentId?, after: SegmentId? }

pub type Sequence { links: Map<SegmentId, Link>, next_id: SegmentId }

// Returns a sequence that has just `first_segment`.
pub fn Sequence.new() -> Sequence {
  links = Map.of_pairs([(first_segment, Link { before: none, after: none })])
  Sequence { links, next_id: first_segment + 1 }
}

pub fn Sequence.has(self, id: SegmentId) -> Bool { @links.has(id) }

pub fn Sequence.before(self, id: SegmentId) -> SegmentId? { @links[id].before }

pub fn Sequence.after(self, id: SegmentId) -> SegmentId? { @links[id].after }

// Puts a new segment straight after `id`, and returns it.
pub fn Sequence.insert_after(edit self, id: SegmentId) -> SegmentId {
  added = @next_id
  @next_id += 1
  after = @after(id)
  @links[added] = Link { before: id, after }
  @links[id].after = added
  if after is some(later) { @links[later].before = added }
  added
}

pub fn Sequence.remove(edit self, id: SegmentId) {
  link = @links.swap_remove(id) else panic("a segment is removed only once")
  if link.before is some(earlier) { @links[earlier].after = link.after }
  if link.after is some(later) { @links[later].before = link.before }
}

// Drops the segments that come after a failure, or beyond the limit.

part of agenda

// The run will give up, unless an earlier segment fails within the limit.
fn Agenda.give_up_from(edit self, segment: SegmentId) {
  spec was = (old self).books()
  spec at = was.order.place(segment)

  proved require @has_limit()

  // What it drops still counts for proofs, so an earlier failure is still known to be the first.
  claim identical(@script(), (old self).script())
  claim if was.is_sound() { @books().has_taken_back(was, segment) }
  claim @offers.size <= was.offers.size and @sharing == old @sharing
  claim @started() <= (old self).started() and @has_limit()

  proof ledger.splits_anywhere(@ledger, @order.ids, at)
  @skipped = proof_only(@ledger.script(@order.ids[at..]) + @skipped)
  @has_given_up = true
  @abandon_from(segment)
}

// Drops a segment and all later ones. Earlier ones carry on, since one of them may yet fail.
fn Agenda.abandon_from(edit self, first: SegmentId) {
  spec was = (old self).books()
  spec kept = was.order.ids[..was.order.place(first)]

  claim @order.ids == kept and identical(@ledger, was.ledger) and identical(@failure, old @failure)
  claim if was.is_sound() { @books().has_taken_back(was, first) }
  claim @offers.size <= was.offers.size and @sharing == old @sharing
  claim @started() <= (old self).started() and @has_limit() == (old self).has_limit()

  spec at = @order.place(first)
  spec var dropped = 0
  var next: SegmentId? = first
  while next is some(segment) {
    invariant 0 <= dropped <= was.order.ids.size - at
    invariant @order.ids == kept + was.order.ids[at + dropped..]
    invariant next == @order.ids.get(at) or (dropped == 0 and next == first)
    invariant @books().is_swept(was)
    invariant @parked.size <= was.parked.size and @paused.size <= was.paused.size
    invariant @offers.size <= was.offers.size and @has_limit() == (old self).has_limit()

    spec dropped += 1
    next = @order.after(segment)
    @order.remove(segment)
    _ = @parked.swap_remove(segment)
    _ = @paused.swap_remove(segment)
    _ = @offers.swap_remove(segment)
    if edit @tempo is :paced(pacer) { pacer.forget(segment) }
    if edit @meter is some(counts) { counts.forget(segment) }
  }

  @ready.retain(job => @order.has(job.segment))
  proof if was.is_sound() { abandoning_is_sound(was, @books(), first) }
}

// Whether the segments that have left the order since `was` are gone from the offers, the parked
// parts and the paused workers, and all of the others are still there.
spec fn Books.is_swept(self, was: Books<P, R, A, F>) -> Bool {
  (every id: SegmentId { @order.has_used(id) == was.order.has_used(id) })
    and is_shelf_swept(@offers, was.offers, @order.ids, was.order.ids)
    and is_shelf_swept(@parked, was.parked, @order.ids, was.order.ids)
    and is_shelf_swept(@paused, was.paused, @order.ids, was.order.ids)
}

spec fn is_shelf_swept<T>(
  now: Map<SegmentId, T>,
  was: Map<SegmentId, T>,
  ids: [SegmentId],
  old_ids: [SegmentId],
) -> Bool {
  every id: SegmentId {
    identical(now.get(id), if old_ids.has(id) and not ids.has(id) { none } else { was.get(id) })
  }
}

proof fn abandoning_is_sound<P: Owned, R: Owned, A: Accumulator, F>(
  was: Books<P, R, A, F>,
  now: Books<P, R, A, F>,
  first: SegmentId,
) {
  require was.is_sound(), identical(now.ledger, was.ledger)
  require now.order.ids == was.order.ids[..was.order.place(first)]
  require now.is_swept(was)
  require identical(now.ready, was.ready.filter(job => now.order.has(job.segment)))
  claim now.has_taken_back(was, first)

  prove every id: SegmentId {
    now.holders(id) == if now.order.ids.has(id) { was.holders(id) } else { 0 }
  }

  prove every id: SegmentId { now.is_out(id) == (now.order.ids.has(id) and was.is_out(id)) }
  prove every id: SegmentId {
    if now.order.next(id) is some(next) { was.order.next(id) == next }
  }

  prove now.matches_ledger()
  prove now.keeps_going()
}

// The small moves that the agenda's decisions are made of. Each claims that it keeps the books.

part of agenda

fn Agenda.enqueue(edit self, take job: Job<P, R, A>) {
  spec was = (old self).books()

  claim identical(self, Agenda { ..old self, ready: @ready })
  claim identical(@ready.items(), was.ready + [job])
  claim if was.has_lent(job.segment, job.script<F>()) { @books().has_moved(was, job.segment) }

  @ready.push_back(job)
}

fn Agenda.dequeue(edit self) -> Job<P, R, A>? {
  spec was = (old self).books()

  claim identical(self, Agenda { ..old self, ready: @ready })
  claim if result is none { identical(@books(), was) and @ready.size == 0 }
  claim @ready.size == was.ready.size - Int(result is not none)
  claim if was.is_sound() and result is some(job) {
    @books().has_moved(was, job.segment) and @books().has_lent(job.segment, job.script<F>())
  }

  @ready.pop_front()
}

fn Agenda.take_offer(edit self, segment: SegmentId) -> Branch<P> {
  spec was = (old self).books()

  claim identical(self, Agenda { ..old self, offers: @offers })
  claim identical(was.offers.get(segment), result) and @offers.size == was.offers.size - 1
  claim if was.is_sound() {
    @books().has_moved(was, segment) and @books().has_lent(segment, result.script<R, A, F>())
  }

  @offers.swap_remove(segment) else panic("an offer is taken only once")
}

fn Agenda.park(edit self, segment: SegmentId, take part: Part<R, A>) {
  spec was = (old self).books()
  spec can_meet_next = was.order.next(segment) is some(next)
    and was.parked.get(next) is some(later)
    and can_meet(segment, old part, later)
  spec can_meet_previous = any id: SegmentId {
    was.order.next(id) == segment
      and was.parked.get(id) is some(earlier)
      and can_meet(id, earlier, old part)
  }

  spec strands_next = segment == first_segment
    and (old part).joins_owed == 0
    and was.order.next(segment) is some(next)
    and was.is_held_back(next)

  claim identical(self, Agenda { ..old self, parked: @parked })
  claim @parked.size <= was.parked.size + 1
  claim if was.has_lent(segment, part.script<P, F>())
      and not strands_next
      and not can_meet_next
      and not can_meet_previous {
    @books().has_moved(was, segment)
  }

  @parked[segment] = part
}

fn Agenda.unpark(edit self, segment: SegmentId) -> Part<R, A>? {
  spec was = (old self).books()

  claim identical(self, Agenda { ..old self, parked: @parked })
  claim identical(result, was.parked.get(segment))
  claim @parked.size == was.parked.size - Int(result is not none)
  claim if result is none { identical(self, old self) }
  claim if was.is_sound() and result is some(part) {
    @books().has_moved(was, segment) and @books().has_lent(segment, part.script<P, F>())
  }

  @parked.swap_remove(segment)
}

fn Agenda.pause(edit self, segment: SegmentId, take worker: Box<Worker<P, R, A>>) {
  spec was = (old self).books()

  claim identical(self, Agenda { ..old self, paused: @paused })
  claim @paused.size <= was.paused.size + 1
  claim if was.has_lent(segment, worker.script<F>()) and was.is_ahead(segment) {
    @books().has_moved(was, segment)
  }

  @paused[segment] = worker
}

fn Agenda.unpause(edit self, segment: SegmentId) -> Box<Worker<P, R, A>>? {
  spec was = (old self).books()

  claim identical(self, Agenda { ..old self, paused: @paused })
  claim identical(result, was.paused.get(segment)) and not @paused.has(segment)
  claim @paused.size == was.paused.size - Int(result is not none)
  claim if result is none { identical(self, old self) }
  claim if was.is_sound() and result is some(worker) {
    @books().has_moved(was, segment) and @books().has_lent(segment, worker.script<F>())
  }

  @paused.swap_remove(segment)
}

fn Agenda.offer(edit self, segment: SegmentId, take branch: Branch<P>) {
  proved require @sharing.offered < @sharing.heartbeats
  proved require @offers_from <= segment, @order.has_used(segment)
  spec was = (old self).books()

  claim identical(self, Agenda { ..old self, offers: @offers, sharing: @sharing })
  claim identical(@offers.get(segment), branch) and @offers.size <= was.offers.size + 1
  claim every id: SegmentId {
    id == segment or identical(@offers.get(id), was.offers.get(id))
  }

  claim @sharing.heartbeats == old @sharing.heartbeats
  claim if was.has_lent(segment, branch.script<R, A, F>()) and was.is_ahead(segment) {
    @books().has_moved(was, segment)
  }

  @offers[segment] = branch
  @sharing.offered += 1
}

// Notes what a segment that's out now stands for. This is only for proofs.
fn Agenda.rewrite(edit self, segment: SegmentId, script: ProofOnly<List<Task<P, R, A, F>>>) {
  spec was = (old self).books()

  claim identical(self, Agenda {
    ..old self,
    ledger: proof_only(was.ledger.with_script(segment, script)),
  })

  claim if was.is_sound() and was.is_out(segment) { @books().has_lent(segment, script) }
  claim every id: SegmentId { @books().is_out(id) == was.is_out(id) }
  claim if was.is_out(segment) {
    identical(
      @script(),
      (old self).script_before(segment) + script + (old self).script_after(segment),
    ) and identical(@script_before(segment), (old self).script_before(segment))
  }

  proof if was.is_out(segment) {
    ledger.change_is_local(@ledger, @order.ids, @order.place(segment), script)
  }

  @ledger = proof_only(@ledger.with_script(segment, script))
}

// Cuts a segment that's out in two, and returns the later one, which is out too.
fn Agenda.cut(
  edit self,
  segment: SegmentId,
  earlier: ProofOnly<List<Task<P, R, A, F>>>,
  later: ProofOnly<List<Task<P, R, A, F>>>,
) -> SegmentId {
  spec was = (old self).books()

  claim identical(self, Agenda { ..old self, order: @order, ledger: @ledger })
  claim not was.order.has_used(result) and not was.order.ids.has(result) and result != segment
  claim @order.has_used(result) and @order.next(segment) == result
  claim every id: SegmentId {
    (if was.has_dropped(id) { @books().has_dropped(id) })
      and (id == segment
        or id == result
        or identical(@ledger.script_of(id), was.ledger.script_of(id)))
  }

  claim if was.has_lent(segment, earlier + later) {
    @books().has_lent(segment, earlier)
      and @books().has_lent(result, later)
      and @books().is_ahead(result)
  }

  claim if was.is_sound() {
    every id: SegmentId { @books().is_out(id) == (id == result or was.is_out(id)) }
  }

  claim if was.has_lent(segment, earlier + later) { identical(@script(), (old self).script()) }

  added = @order.insert_after(segment)
  @ledger = proof_only(@ledger.with_script(segment, earlier).with_script(added, later))
  proof if identical(was.ledger.script_of(segment), earlier + later) {
    ledger.cut_is_seamless(was.ledger, @ledger, @order.ids, was.order.place(segment))
    prove @order.ids.without(was.order.place(segment) + 1) == was.order.ids
  }

  prove every id: SegmentId { @books().holders(id) == was.holders(id) }
  proof if was.is_sound() {
    unfold was.is_sound()
    prove was.holders(added) == 0
    prove every id: SegmentId { @books().is_out(id) == (id == added or was.is_out(id)) }
    if was.is_out(segment) {
      prove was.holders(segment) == 0
      prove @books().matches_ledger()
      prove @books().rejoins_promptly()
      prove @books().keeps_going()
    }
  }

  added
}

// Makes one segment of two neighbors that are out.
fn Agenda.mend(edit self, earlier: SegmentId, later: SegmentId) {
  spec was = (old self).books()
  spec are_neighbors = was.order.next(earlier) == later
  spec whole = was.ledger.script_of(earlier) + was.ledger.script_of(later)

  claim identical(self, Agenda { ..old self, order: @order, ledger: @ledger })
  claim @books().has_dropped(later)
  claim every id: SegmentId {
    (if was.has_dropped(id) { @books().has_dropped(id) })
      and (id == earlier or identical(@ledger.script_of(id), was.ledger.script_of(id)))
  }

  claim every id: SegmentId { @books().is_out(id) == (id != later and was.is_out(id)) }
  claim if are_neighbors and was.is_sound() and was.is_out(earlier) and was.is_out(later) {
    @books().has_lent(earlier, whole)
  }

  claim if are_neighbors { identical(@script(), (old self).script()) }

  @ledger = proof_only(@ledger.with_script(earlier, whole))
  proof if are_neighbors {
    at = was.order.place(earlier)
    prove was.order.ids.get(at + 1) == later and was.order.place(later) == at + 1
    ledger.cut_is_seamless(@ledger, was.ledger, was.order.ids, at)
  }

  @order.remove(later)
  prove every id: SegmentId { @books().holders(id) == was.holders(id) }
  proof if are_neighbors and was.is_sound() and was.is_out(earlier) and was.is_out(later) {
    prove was.holders(earlier) == 0 and was.holders(later) == 0
    prove @books().matches_ledger()
    prove every id: SegmentId {
      if was.order.next(id) == later { id == earlier }
    }

    prove @books().rejoins_promptly()
    prove @books().keeps_going()
  }
}

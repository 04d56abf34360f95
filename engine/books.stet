// The terms in which the agenda's claims say that it never loses, repeats or reorders work.

part of agenda

// Where an agenda keeps each segment.
pub spec data Books<P: Owned, R: Owned, A: Accumulator, F> {
  order: Sequence,
  ready: List<Job<P, R, A>>,
  offers: Map<SegmentId, Branch<P>>,
  parked: Map<SegmentId, Part<R, A>>,
  ledger: Ledger<P, R, A, F>,
}

pub spec fn Agenda.books(self) -> Books<P, R, A, F> {
  Books { order: @order, ready: @ready.items(), offers: @offers, parked: @parked, ledger: @ledger }
}

// The whole run: each segment in order, and then the failure that comes after them all, if any.
pub spec fn Agenda.script(self) -> [Task<P, R, A, F>] { @ledger.script(@order.ids) + @ending() }

pub spec fn Agenda.script_before(self, id: SegmentId) -> [Task<P, R, A, F>] {
  @ledger.script(@order.ids[..@order.place(id)])
}

pub spec fn Agenda.script_after(self, id: SegmentId) -> [Task<P, R, A, F>] {
  @ledger.script(@order.ids[min(@order.place(id) + 1, @order.ids.size)..]) + @ending()
}

// The run with `outcome` in its segment's place. A failure ends it there.
pub spec fn Agenda.script_with(self, outcome: Outcome<P, R, A, F>) -> [Task<P, R, A, F>] {
  so_far = @script_before(outcome.id()) + outcome.script()
  if outcome is :failed(_, _) { so_far } else { so_far + @script_after(outcome.id()) }
}

spec fn Agenda.ending(self) -> [Task<P, R, A, F>] {
  if @failure is some(failure) { [:ends(:failed(failure), 0)] } else { [] }
}

// Every call keeps this, as long as each job that's handed out is recorded just once.
pub spec fn Books.is_sound(self) -> Bool {
  opaque

  @holds_each_once() and @matches_ledger() and @rejoins_promptly()
}

spec fn Books.holds_each_once(self) -> Bool {
  every id: SegmentId { @holders(id) <= Int(@order.ids.has(id)) }
}

spec fn Books.holders(self, id: SegmentId) -> Int {
  @ready.count(job => job.segment == id) + Int(@offers.has(id)) + Int(@parked.has(id))
}

spec fn Books.matches_ledger(self) -> Bool {
  (every job in @ready { identical(@ledger.script_of(job.segment), job.script<F>()) })
    and (every id: SegmentId {
      if @offers.get(id) is some(branch) {
        identical(@ledger.script_of(id), branch.script<R, A, F>())
      }
    })
    and (every id: SegmentId {
      if @parked.get(id) is some(part) { identical(@ledger.script_of(id), part.script<P, F>()) }
    })
}

// Two neighbors that could be rejoined are never both left parked.
spec fn Books.rejoins_promptly(self) -> Bool {
  every id: SegmentId {
    if @is_open(id) and @order.next(id) is some(next) { not @parked.has(next) }
  }
}

spec fn Books.is_open(self, id: SegmentId) -> Bool { @parked.get(id)?.joins_owed == 0 }

// Whether the segment is in the run, but the agenda doesn't have it. So its job is running.
pub spec fn Books.is_out(self, id: SegmentId) -> Bool {
  opaque

  claim if result { @order.ids.has(id) }

  @order.ids.has(id) and @holders(id) == 0
}

pub spec fn Books.has_no_job(self) -> Bool { @ready.size == 0 and @offers.size == 0 }

// Whether the books are sound, and this segment is out, and stands for `script`.
pub spec fn Books.has_lent(self, id: SegmentId, script: [Task<P, R, A, F>]) -> Bool {
  @is_sound() and @is_out(id) and identical(@ledger.script_of(id), script)
}

// Whether the segment was in the run once, and never will be again.
pub spec fn Books.has_dropped(self, id: SegmentId) -> Bool { @order.has_dropped(id) }

// Whether all that has happened since `was` is that this segment has gone out, or come back.
pub spec fn Books.has_moved(self, was: Books<P, R, A, F>, id: SegmentId) -> Bool {
  @is_sound()
    and identical(@order, was.order)
    and identical(@ledger, was.ledger)
    and @order.ids.has(id)
    and every other: SegmentId { @is_out(other) == (was.is_out(other) != (other == id)) }
}

// Whether these two segments are no longer out, and each other job that was is untouched.
spec fn Books.has_merged(
  self,
  was: Books<P, R, A, F>,
  earlier: SegmentId,
  later: SegmentId,
) -> Bool {
  @is_sound() and every other: SegmentId {
    (if was.has_dropped(other) { @has_dropped(other) })
      and @is_out(other) == (other != earlier and other != later and was.is_out(other))
      and (other == earlier or identical(@ledger.script_of(other), was.ledger.script_of(other)))
  }
}

// Whether this segment is no longer out, and each other job that was is untouched or dropped.
pub spec fn Books.has_taken_back(self, was: Books<P, R, A, F>, id: SegmentId) -> Bool {
  @is_sound() and every other: SegmentId {
    (if was.has_dropped(other) { @has_dropped(other) })
      and (if @is_out(other) { other != id and was.is_out(other) })
      and (if other != id and was.is_out(other) {
        @has_dropped(other)
          or (@is_out(other) and identical(@ledger.script_of(other), was.ledger.script_of(other)))
      })
  }
}

// The terms in which the agenda's claims say that it never loses, repeats or reorders work.

part of agenda

// Where an agenda keeps each segment.
pub spec data Books<P: Owned, R: Owned, A: Accumulator, F> {
  order: Sequence,
  ready: List<Job<P, R, A>>,
  offers: Map<SegmentId, Branch<P>>,
  parked: Map<SegmentId, Part<R, A>>,
  paused: Map<SegmentId, Box<Worker<P, R, A>>>,
  ledger: Ledger<P, R, A, F>,
}

pub spec fn Agenda.books(self) -> Books<P, R, A, F> {
  Books {
    order: @order,
    ready: @ready.items(),
    offers: @offers,
    parked: @parked,
    paused: @paused,
    ledger: @ledger,
  }
}

// How many segments have been started, and not yet rejoined. Each has an accumulator.
pub spec fn Agenda.started(self) -> Int { @running + @ready.size + @parked.size + @paused.size }

// The whole run: each segment in order, any that were given up on, and then any failure.
pub spec fn Agenda.script(self) -> [Task<P, R, A, F>] { @ledger.script(@order.ids) + @ending() }

pub spec fn Agenda.script_before(self, id: SegmentId) -> [Task<P, R, A, F>] {
  @ledger.script(@order.ids[..@order.place(id)])
}

pub spec fn Agenda.script_after(self, id: SegmentId) -> [Task<P, R, A, F>] {
  @ledger.script(@order.ids[min(@order.place(id) + 1, @order.ids.size)..]) + @ending()
}

// The run with `outcome` in its segment's place. A failure ends it there.
pub spec fn Agenda.script_with(self, outcome: Outcome<P, R, A, F>) -> [Task<P, R, A, F>] {
  so_far = @script_before(outcome.segment) + outcome.script()
  if outcome.ending is :failed(_) { so_far } else { so_far + @script_after(outcome.segment) }
}

spec fn Agenda.ending(self) -> [Task<P, R, A, F>] {
  if @failure is some(failure) { @skipped + [:ends(:failed(failure), 0)] } else { @skipped }
}

pub spec fn Agenda.has_limit(self) -> Bool { @meter is not none }

// Every call keeps this, as long as each job that's handed out is recorded just once.
pub spec fn Books.is_sound(self) -> Bool {
  opaque

  @holds_each_once() and @matches_ledger() and @rejoins_promptly() and @keeps_going()
}

spec fn Books.holds_each_once(self) -> Bool {
  every id: SegmentId { @holders(id) <= Int(@order.ids.has(id)) }
}

spec fn Books.holders(self, id: SegmentId) -> Int {
  @ready.count(job => job.segment == id)
    + Int(@offers.has(id))
    + Int(@parked.has(id))
    + Int(@paused.has(id))
}

spec fn Books.matches_ledger(self) -> Bool {
  (every job in @ready { identical(@ledger.script_of(job.segment), job.script<F>()) })
    and (every id: SegmentId {
      if @offers.get(id) is some(branch) {
        identical(@ledger.script_of(id), branch.script<R, A, F>())
      }
    })
    and (every id: SegmentId {
      if @parked.get(id) is some(part) { identical(@ledger.script_of(id), part.script<P, F>()) }
    })
    and (every id: SegmentId {
      if @paused.get(id) is some(worker) { identical(@ledger.script_of(id), worker.script<F>()) }
    })
}

// Two neighbors that could be rejoined are never both left parked.
spec fn Books.rejoins_promptly(self) -> Bool {
  every id: SegmentId {
    if @parked.get(id) is some(part)
        and @order.next(id) is some(next)
        and @parked.get(next) is some(later) {
      not can_meet(id, part, later)
    }
  }
}

// Holding back never stops the work that a sequential run would do next. That's the first
// segment's, or once that's done, the second's.
spec fn Books.keeps_going(self) -> Bool {
  (@order.ids.size == 0 or @order.ids[0] == first_segment)
    and not @is_held_back(first_segment)
    and (if @is_open(first_segment) and @order.next(first_segment) is some(second) {
      not @is_held_back(second)
    })
}

// Whether the segment may have to wait, even though a thread is idle.
spec fn Books.is_held_back(self, id: SegmentId) -> Bool { @offers.has(id) or @paused.has(id) }

spec fn Books.is_ahead(self, id: SegmentId) -> Bool {
  id != first_segment and not (@parked.has(first_segment) and @order.next(first_segment) == id)
}

spec fn Books.is_open(self, id: SegmentId) -> Bool { @parked.get(id)?.joins_owed == 0 }

// Whether the segment is in the run, but the agenda doesn't have it. So its job is running.
pub spec fn Books.is_out(self, id: SegmentId) -> Bool {
  opaque

  claim if result { @order.ids.has(id) }

  @order.ids.has(id) and @holders(id) == 0
}

// Whether all that's left of the run is its first segment's finished part, if even that.
pub spec fn Books.is_finished(self) -> Bool {
  every id in @order.ids { id == first_segment and @parked.has(id) }
}

// Whether the books are sound, and this segment is out, and stands for `script`.
pub spec fn Books.has_lent(self, id: SegmentId, script: [Task<P, R, A, F>]) -> Bool {
  @is_sound() and @is_out(id) and identical(@ledger.script_of(id), script)
}

// Whether the segment was in the run once, and never will be again.
pub spec fn Books.has_dropped(self, id: SegmentId) -> Bool { @order.has_dropped(id) }

// Whether all that has happened since `was` is that this segment has gone out, or come back.
pub spec fn Books.has_moved(self, was: Books<P, R, A, F>, id: SegmentId) -> Bool {
  @is_sound()
    and identical(@order, was.order)
    and identical(@ledger, was.ledger)
    and @order.ids.has(id)
    and every other: SegmentId { @is_out(other) == (was.is_out(other) != (other == id)) }
}

// Whether these two segments are no longer out, and each other job that was is untouched.
spec fn Books.has_merged(
  self,
  was: Books<P, R, A, F>,
  earlier: SegmentId,
  later: SegmentId,
) -> Bool {
  @is_sound() and every other: SegmentId {
    (if was.has_dropped(other) { @has_dropped(other) })
      and @is_out(other) == (other != earlier and other != later and was.is_out(other))
      and (other == earlier or identical(@ledger.script_of(other), was.ledger.script_of(other)))
  }
}

// Whether this segment is no longer out, and each other job that was is untouched or dropped.
pub spec fn Books.has_taken_back(self, was: Books<P, R, A, F>, id: SegmentId) -> Bool {
  @is_sound() and every other: SegmentId {
    (if was.has_dropped(other) { @has_dropped(other) })
      and (if @is_out(other) { other != id and was.is_out(other) })
      and (if other != id and was.is_out(other) {
        @has_dropped(other)
          or (@is_out(other) and identical(@ledger.script_of(other), was.ledger.script_of(other)))
      })
  }
}

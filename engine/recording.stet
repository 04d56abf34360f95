// What the agenda's claims mean for how the whole run ends.

part of agenda

// Recording a job's outcome leaves the run's verdict as it was.
pub proof fn recording_keeps_verdict<P: Owned, R: Owned, A: Accumulator, E>(
  was: Agenda<P, R, A, E>,
  outcome: Outcome<P, R, A, E>,
  split: Split<P, R, A, E>,
  join: Join<R, E>,
) {
  spec id = outcome.segment
  spec earlier = was.script_before(id)
  spec later = was.script_after(id)

  require was.books().is_out(id)
  require can_replace(outcome.script(), was.books().ledger.script_of(id), split, join)

  claim verdict(was.script(), split, join).allows(verdict(was.script_with(outcome), split, join))

  job = was.ledger.script_of(id)
  prove identical(was.script(), earlier + job + later)
  script.replaces_within(earlier, outcome.script(), job, later, split, join)
  if outcome.ending is :failed(_) {
    script.failure_ends_it(earlier, outcome.script(), later, split, join)
  }
}

// What `into_report` will say, unless it gives up.
pub spec fn Agenda.report(self) -> Machine<R, A.ProofUnit, F> {
  if @has_given_up { return :unknown }
  if @failure is some(failure) { return :failed(failure) }
  whole = @parked.get(first_segment) else return :unknown
  if @parked.size == 1 and whole.script<P, F>() is [:holds(results, units)] {
    :going(results, units)
  } else {
    :unknown
  }
}

// Once no job is ready or running, the first segment is parked, since it's never held back. Any
// second would have been rejoined to it, or be at work. So nothing is left stuck, and no join is
// left unmade that could have failed before the failure that's reported.
pub proof fn report_is_verdict<P: Owned, R: Owned, A: Accumulator, E>(
  done: Agenda<P, R, A, E>,
  split: Split<P, R, A, E>,
  join: Join<R, E>,
) {
  require done.books().is_sound(), done.books().ready.size == 0
  require every id: SegmentId { not done.books().is_out(id) }
  claim done.report() is :unknown or verdict(done.script(), split, join).allows(done.report())
  claim verdict(done.script(), split, join) is :unknown or done.books().is_finished()

  books = done.books()
  ids = done.order.ids
  unfold books.is_sound()
  prove every id in ids { books.parked.has(id) or books.is_held_back(id) } by {
    unfold books.is_out(id)
  }

  prove ids.size == 0 or books.parked.has(ids[0])
  unfold done.ledger.script(ids)
  if ids.size > 0 and done.parked.get(ids[0]) is some(first) {
    prove identical(done.ledger.script_of(ids[0]), first.script<P, E>())
    prove identical(ids, [ids[0]] + ids[1..])
    prove identical(
      done.script(),
      first.script<P, E>() + (done.ledger.script(ids[1..]) + done.ending()),
    ) by {
      unfold done.ledger.script(ids[1..])
    }

    script.follows_in_turn(
      Machine<R, A.ProofUnit, E>.going([], []),
      first.script<P, E>(),
      done.ledger.script(ids[1..]) + done.ending(),
      split,
      join,
    )
    if first.joins_owed == 0 {
      prove done.order.next(ids[0]) == ids.get(1) by { unfold done.order.next(ids[0]) }
      prove ids.size == 1
      prove identical(done.script(), first.script<P, E>() + done.ending())
    } else {
      prove verdict(first.script<P, E>(), split, join) is :unknown
    }
  }
}

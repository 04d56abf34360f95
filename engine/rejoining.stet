// The lemmas that say why two parts can be rejoined.

part of worker

// Two neighboring parts can be replaced by what they make, or by the failure of a join.
pub proof fn may_fail_to_rejoin<P: Owned, R: Owned, A: Accumulator, E>(
  earlier: Part<R, A>,
  later: Part<R, A>,
  split: Split<P, R, A, E>,
  join: Join<R, E>,
) {
  spec start = earlier.script<P, E>() + later.script<P, E>()
  spec joins = earlier.joins_with(later, join)

  claim if earlier.joins_owed == 0 and joins is :failed(failure) {
    can_end(:failed(failure), start, split, join)
  }

  claim if earlier.joins_owed == 0 and joins is :unknown { can_end(:unknown, start, split, join) }

  if earlier.joins_owed == 0 {
    may_fail_to_join(
      earlier.pile_with<P>(later),
      start,
      earlier.units() + later.units(),
      later.newest,
      [],
      split,
      join,
    )
  }
}

pub proof fn may_rejoin<P: Owned, R: Owned, A: Accumulator, E>(
  earlier: Part<R, A>,
  later: Part<R, A>,
  whole: Part<R, A>,
  split: Split<P, R, A, E>,
  join: Join<R, E>,
) {
  spec start = earlier.script<P, E>() + later.script<P, E>()

  require earlier.joins_owed == 0, whole.is_made_of(earlier, later, join)

  claim can_replace(whole.script<P, E>(), start, split, join)

  after = Pile<P, R> { results: whole.results, joins: whole.joins_owed, waiting: [] }
  side_by_side(earlier, later, split, join)
  pile.may_join(
    earlier.pile_with<P>(later),
    start,
    whole.units(),
    later.newest,
    [],
    after,
    whole.newest,
    split,
    join,
  )
  pile.may_go_on(after, start, whole.units(), whole.newest, [], split, join)
}

spec fn Part.pile_with<R: Owned, A: Accumulator, P>(self, later: Part<R, A>) -> Pile<P, R> {
  Pile { results: @results + [@newest] + later.results, joins: later.joins_owed, waiting: [] }
}

// Two neighboring parts are like one worker that has just solved its last branch.
proof fn side_by_side<P: Owned, R: Owned, A: Accumulator, E>(
  earlier: Part<R, A>,
  later: Part<R, A>,
  split: Split<P, R, A, E>,
  join: Join<R, E>,
) {
  spec start = earlier.script<P, E>() + later.script<P, E>()
  spec both = earlier.pile_with<P>(later)
  spec units = earlier.units() + later.units()

  require earlier.joins_owed == 0

  claim both.keeps_to(start, units, :gave(later.newest, []), split, join)
}

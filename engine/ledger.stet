// A script for each of a run's segments, for proofs.

import ./output { Accumulator }
import ./script { Task }
import ./sequence { SegmentId }

// A list of changes, oldest first.
pub spec data Ledger<P, R, A: Accumulator, E> {
  changes: List<(SegmentId, List<Task<P, R, A, E>>)> = [],
}

pub spec fn Ledger.script_of(self, id: SegmentId) -> [Task<P, R, A, E>] {
  opaque

  (_, script) = @changes.last_where(((changed, _)) => changed == id) else return []
  script
}

pub spec fn Ledger.with_script(
  self,
  id: SegmentId,
  script: [Task<P, R, A, E>],
) -> Ledger<P, R, A, E> {
  opaque

  claim every other: SegmentId {
    identical(result.script_of(other), if other == id { script } else { @script_of(other) })
  }

  Ledger { changes: @changes + [(id, script)] }
}

// The scripts of these segments, one after another.
pub spec fn Ledger.script(self, ids: [SegmentId]) -> [Task<P, R, A, E>] {
  opaque

  ids.flat_map(id => @script_of(id))
}

pub spec fn are_distinct(ids: [SegmentId]) -> Bool {
  every j in 0..ids.size {
    every i in 0..j { ids[i] != ids[j] }
  }
}

// A change to one segment's script leaves what's before and after it alone.
pub proof fn change_is_local<P, R, A: Accumulator, E>(
  ledger: Ledger<P, R, A, E>,
  ids: [SegmentId],
  at: Int,
  script: [Task<P, R, A, E>],
) {
  require are_distinct(ids), 0 <= at < ids.size

  spec earlier = ledger.script(ids[..at])
  spec later = ledger.script(ids[at + 1..])
  spec changed = ledger.with_script(ids[at], script)

  claim identical(ledger.script(ids), earlier + ledger.script_of(ids[at]) + later)
  claim identical(changed.script(ids), earlier + script + later)
  claim identical(changed.script(ids[..at]), earlier)

  agree(ledger, changed, ids[..at])
  agree(ledger, changed, ids[at + 1..])
}

pub proof fn splits_anywhere<P, R, A: Accumulator, E>(
  ledger: Ledger<P, R, A, E>,
  ids: [SegmentId],
  at: Int,
) {
  require 0 <= at <= ids.size
  claim identical(ledger.script(ids), ledger.script(ids[..at]) + ledger.script(ids[at..]))
}

// Cutting a segment in two, or merging two, leaves the whole script as it was.
pub proof fn cut_is_seamless<P, R, A: Accumulator, E>(
  whole: Ledger<P, R, A, E>,
  cut: Ledger<P, R, A, E>,
  ids: [SegmentId],
  at: Int,
) {
  require are_distinct(ids), 0 <= at < ids.size - 1
  require identical(whole.script_of(ids[at]), cut.script_of(ids[at]) + cut.script_of(ids[at + 1]))
  require every id in ids {
    id == ids[at] or id == ids[at + 1] or identical(whole.script_of(id), cut.script_of(id))
  }

  claim identical(whole.script(ids.without(at + 1)), cut.script(ids))

  prove identical(ids, ids[..at] + [ids[at]] + [ids[at + 1]] + ids[at + 2..])

  agree(whole, cut, ids[..at])
  agree(whole, cut, ids[at + 2..])
}

proof fn agree<P, R, A: Accumulator, E>(
  a: Ledger<P, R, A, E>,
  b: Ledger<P, R, A, E>,
  ids: [SegmentId],
) {
  require every id in ids { identical(a.script_of(id), b.script_of(id)) }
  claim identical(a.script(ids), b.script(ids))
}

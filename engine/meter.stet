// Counts a run's calls against its limit.
//
// The limit is on the calls that a sequential run would make. One total for all threads wouldn't
// do, since branches after a failure could use it up before the failure was met. So each segment
// has its own count, and the first gathers the others' as they're rejoined to it.

import ./sequence { SegmentId, first_segment }

pub type Limit = Int where it >= 0

pub type Meter {
  limit: Limit,
  // What each segment in the run has made. One that has made none may have no entry.
  segment_calls: Map<SegmentId, Int> = Map(),
  // The count of the earliest segment that has failed.
  failed_after: Int = 0,
}

pub fn Meter.new(limit: Limit) -> Meter { Meter { limit } }

// How many of a beat's calls may be made, if there's a limit on them.
pub inline fn shorten(beat: Int, calls_left: Int?) -> Int {
  if calls_left is some(most) { min(beat, most) } else { beat }
}

// How many more calls the segment may make. It's exact for the work that a sequential run would do
// next. For a segment that's ahead it's too many, since calls that come before it aren't all known.
pub fn Meter.calls_left(self, segment: SegmentId) -> Int {
  earlier = if segment == first_segment { 0 } else { @calls_of(first_segment) }
  @limit - earlier - @calls_of(segment)
}

fn Meter.calls_of(self, segment: SegmentId) -> Int { @segment_calls.get(segment) else 0 }

pub fn Meter.note_calls(edit self, segment: SegmentId, calls: Int) {
  @segment_calls[segment] = @calls_of(segment) + calls
}

// If so, the run can only fail or give up. `total_calls` has those of all threads.
pub fn Meter.is_spent(self, total_calls: Int) -> Bool { total_calls > @limit }

pub fn Meter.note_merge(edit self, earlier: SegmentId, later: SegmentId) {
  @segment_calls[earlier] = @calls_of(earlier) + @calls_of(later)
  @forget(later)
}

pub fn Meter.note_failure(edit self, segment: SegmentId) { @failed_after = @calls_of(segment) }

pub fn Meter.forget(edit self, segment: SegmentId) { _ = @segment_calls.swap_remove(segment) }

// Whether a sequential run would reach its limit before the failure. Call this once all that comes
// before the failure has been rejoined.
pub fn Meter.is_failure_too_late(self) -> Bool { @failed_after > @calls_left(first_segment) }

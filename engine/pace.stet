// Chooses the beats of a paced run.
//
// Only the caller's thread may read the clock, and not once it's inside `parallel.work_through`. So
// later beats are chosen by counting. One that's too long leaves threads idle if its calls are
// slow, and one that's too short wastes a microsecond if they're cheap. So beats start short and
// grow, and a budget limits how many are short.

import ./dive { Join, Split }
import ./meter { Limit, shorten }
import ./output { Accumulator }
import ./script { can_fail, can_replace }
import ./sequence { SegmentId, first_segment }
import ./stagger { Stagger }
import ./worker { Progress, Worker }

// In calls of `split`. It's also the default for a fixed beat.
pub const longest_beat = 16_384

pub type Beat = Int where 1 <= it <= longest_beat

// Sharing by short beats costs about 100 microseconds, however little there is to share. So a run
// stays on the caller's thread until it has taken this time, or its whole beats after the first
// come to this many calls.
const time_alone = 500us
const calls_alone = 8 * longest_beat

// Credit is counted in calls, and each call earns one. These are the prices of going back to a beat
// of 1, and of growing slowly for one beat.
const restart_price = 65_536
const step_price = 8192

// A run that the clock finds slow is given this many restarts' worth for each thread, up to a limit
// on those, since `threads` may be far more than can really run.
const restarts_per_thread = 64
const most_threads_with_restarts = 32

// Cheap branches can spend all of the credit while a slow one makes a few calls. So a branch that
// may be slow has this many beats in reserve, which no other can spend.
const reserve_beats = 64

// In a tree that splits near the middle, each generation of offers halves the work, so few get this
// far. A chain has one for each link, and would go from thread to thread at every call.
const free_generations = 32

// If `threads` is far more than can run, every offer moves, and free restarts would multiply. So
// they stop while a run has more segments than this.
const free_segments = 128

// A move makes an accumulator and appends it, which may cost far more than the branch does. So
// beyond this many for each other thread, a run moves no more often than the longest beat would.
// Like restarts, those are given for only so many threads.
const moves_per_thread = 128
const most_threads_with_moves = 32

pub fn most_moves(threads: Int, total_calls: Int) -> Int {
  moves_per_thread * min(threads - 1, most_threads_with_moves) + total_calls / longest_beat
}

pub fn is_slow(began: MonotonicTime) -> Bool { Clock.monotonic() - began > time_alone }

// Runs a worker up to its run's first heartbeat or its limit, and sets `made` to how many calls
// that took. If `began` is none, it doesn't read the clock.
pub fn first_beat<P: Owned, R: Owned, A: Accumulator, E>(
  take first: Worker<P, R, A>,
  began: MonotonicTime?,
  limit: Limit?,
  edit made: Int,
  split: Split<P, R, A, E>,
  join: Join<R, E>,
) -> Progress<P, R, A> fails E {
  spec start = (old first).script<E>()

  // Whatever the clock says, it does just what a sequential run would have done.
  claim if succeeds { can_replace(result.script<E>(), start, split, join) }
  claim if fails failure { can_fail(failure, start, split, join) }

  most_calls = shorten(longest_beat, limit)
  some(time) = began else return first.advance(most_calls, edit made, Int.max_value(), split, join)
  var beat = min(next_look(0), most_calls)
  first.advance_and_extend(beat, edit made, Int.max_value(), split, join, calls_left => {
    invariant min(1, most_calls) <= beat <= most_calls <= 16_384

    calls = beat - calls_left

    // Once looks are far enough apart, each comes a little early, so that the dives never stop.
    is_due = calls_left == 0 or calls >= 2 * dive.most_splits
    if not is_due or beat == most_calls or is_slow(time) { return 0 }
    more = min(next_look(calls), most_calls) - beat
    beat += more
    more
  })
}

// How many calls a run may make before its next look at the clock, if it has just looked after
// `calls`. A look costs as much as fifty cheap calls, so they're as far apart as they may be.
fn next_look(calls: Int) -> Int {
  require 0 <= calls < longest_beat

  // Whichever call is the next to be slow, it's noticed by the time that the count has doubled.
  claim calls < result <= 16_384
  claim every n in calls + 1..=result { result <= 2 * n }

  min(2 * (calls + 1), longest_beat)
}

// Where a run's beats come from, after its first.
pub type Tempo = fixed(Int) | paced(Pacer)

pub fn Tempo.beat_of(self, segment: SegmentId) -> Int {
  match self {
    :fixed(beat) => beat
    :paced(pacer) => pacer.beat_of(segment)
  }
}

// `generation` counts the offers that led from the whole problem to this segment's branch.
data Pace { beat: Beat = 1, generation: Int = 0, reserve: Int = 0 }

// Keeps the next beat of each segment in a run. Whatever it chooses, the run's answer is the same.
pub type Pacer {
  paces: Map<SegmentId, Pace>,
  // The calls in beats that reached their heartbeat, and not in those that were cut short.
  whole_beat_calls: Int = 0,
  credit: Int = 0,
  pub readonly stagger: Stagger = Stagger.new(0),
}

pub fn Pacer.new() -> Pacer { Pacer { paces: Map.of_pairs([(first_segment, Pace {})]) } }

pub fn Pacer.beat_of(self, segment: SegmentId) -> Beat { @pace_of(segment).beat }

fn Pacer.pace_of(self, segment: SegmentId) -> Pace {
  @paces.get(segment) else panic("every segment has a pace")
}

// Whether a run that's still on the caller's thread is worth sharing, whatever the clock says.
pub fn Pacer.has_made_enough_calls(self) -> Bool { @whole_beat_calls >= calls_alone }

pub fn Pacer.stagger_offers(edit self, offers: Size) { @stagger = Stagger.new(offers) }

// Slow calls earn too little to pay for their own sharing. This is a fixed sum and not a rate, so
// it can't make cheap work after them slow.
pub fn Pacer.note_slowness(edit self, threads: Int) {
  @credit += restarts_per_thread * min(threads, most_threads_with_restarts) * restart_price
  @paces[first_segment].reserve = reserve_beats
}

// An offer that this heartbeat made, and whether no other is standing.
pub data Offer { segment: SegmentId, is_only_one: Bool }

// Chooses a worker's next beat, and the one that it will have if it takes its offer back.
pub fn Pacer.note_heartbeat(edit self, segment: SegmentId, offer: Offer?) {
  Pace { beat, generation, .. } = @pace_of(segment)
  @whole_beat_calls += beat
  @credit += beat
  @stagger.note_heartbeat(segment == first_segment, beat == longest_beat)

  // An offer means that a thread was idle, and may soon be again.
  next = if offer is not none and @spend(restart_price) {
    1
  } else if beat < longest_beat and @spend(step_price) {
    min(beat + beat / 8 + 1, longest_beat)
  } else if @restarts_freely(generation + 1) and @spend_reserve(segment) {
    if offer is none { min(2 * beat, longest_beat) } else { beat.ceil_div(2) }
  } else {
    min(8 * beat, longest_beat)
  }

  @paces[segment].beat = next
  some(made) = offer else return

  // If no thread comes, every offer is taken back. Restarting them all would keep beats short.
  restarts = @restarts_freely(generation + 1) and (made.is_only_one or beat == longest_beat)
  @paces[made.segment] = Pace { beat: if restarts { 1 } else { next }, generation: generation + 1 }
}

// Nothing is known of a branch that moves, so it's shared from its first call, in case it's slow.
pub fn Pacer.note_move(edit self, segment: SegmentId) {
  generation = @pace_of(segment).generation
  if @restarts_freely(generation) {
    @paces[segment] = Pace { beat: 1, generation, reserve: reserve_beats }
  }
}

fn Pacer.restarts_freely(self, generation: Int) -> Bool {
  generation <= free_generations and @paces.size <= free_segments
}

// Any calls that the two segments have left to make are the later one's. An offer has no reserve,
// so a worker that takes one back keeps its own.
pub fn Pacer.note_merge(edit self, earlier: SegmentId, later: SegmentId) {
  pace = @pace_of(later)
  @paces[earlier] = Pace { ..pace, reserve: max(pace.reserve, @pace_of(earlier).reserve) }
  @forget(later)
  @stagger.note_merge()
}

pub fn Pacer.forget(edit self, segment: SegmentId) { _ = @paces.swap_remove(segment) }

fn Pacer.spend(edit self, price: Int) -> Bool {
  if @credit < price { return false }
  @credit -= price
  true
}

fn Pacer.spend_reserve(edit self, segment: SegmentId) -> Bool {
  edit pace = @paces[segment]
  if pace.reserve == 0 { return false }
  pace.reserve -= 1
  true
}

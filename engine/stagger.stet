// Spaces out a paced run's first moves, as a way around a fault in `parallel.work_through`.
//
// If several threads start on very short jobs together, it can leave one asleep for good. The work
// that counts then waits its turn behind slow work that doesn't. A paced run would often start that
// way, since its offers pile up while it's alone, and each begins with a beat of one call. So those
// offers are held back, and released one at a time.

// It only counts offers, so it's still the oldest that moves first.
pub type Stagger { held: Size }

// Holds back that many offers.
pub fn Stagger.new(offers: Size) -> Stagger { Stagger { held: offers } }

// Whether one of the `offers` that are standing may move now.
pub fn Stagger.lets_one_move(self, offers: Int) -> Bool { offers > @held }

// A heartbeat releases one offer if it shows that time has passed since the last move. The first
// segment's do, since that was running already. A branch that has just moved has its own within a
// few calls, so those count only after the longest beat. They have to count then, or a first
// segment that met slow calls would keep the other threads idle for the rest of its beat.
pub fn Stagger.note_heartbeat(edit self, is_first_segment: Bool, is_longest_beat: Bool) {
  if @held > 0 and (is_first_segment or is_longest_beat) { @held -= 1 }
}

// A merge releases them all. It means that a worker has run out of work, so the heartbeats that
// they wait for may never come. And if it took an offer back, the count would hold a newer one.
pub fn Stagger.note_merge(edit self) { @held = 0 }

const offer = Offer { segment: 1, is_only_one: true }

// The first segment's beats, with no thread idle, until they reach the longest.
fn Pacer.ramp(edit self) -> List<Int> {
  var beats = [Int(@beat_of(first_segment))].list()
  while beats.last() != longest_beat {
    @note_heartbeat(first_segment, none)
    beats.push(@beat_of(first_segment))
  }

  beats
}

test "beats grow eightfold with no credit, and by an eighth with it" {
  var pacer = Pacer.new()
  expect pacer.ramp() == [1, 8, 64, 512, 4096, 16_384]

  pacer = Pacer.new()
  pacer.note_slowness(4)
  expect pacer.ramp()[..13] == [1, 2, 3, 4, 5, 6, 7, 8, 10, 12, 14, 16, 19]
}

test "a worker that makes an offer restarts, once cheap work has paid for that" {
  var pacer = Pacer.new()
  _ = pacer.ramp()
  pacer.note_heartbeat(first_segment, offer)
  expect pacer.beat_of(first_segment) == longest_beat

  for _ in 0..2 { pacer.note_heartbeat(first_segment, none) }
  pacer.note_heartbeat(first_segment, offer)
  expect pacer.beat_of(first_segment) == 1
}

test "an offer that's taken back restarts if it stood alone, or followed a longest beat" {
  (is_only_one, is_after_longest) = (each(false, true), each(false, true))
  var pacer = Pacer.new()
  if is_after_longest { _ = pacer.ramp() }
  pacer.note_heartbeat(first_segment, Offer { ..offer, is_only_one })
  pacer.note_merge(first_segment, offer.segment)
  expect pacer.beat_of(first_segment) == if is_only_one or is_after_longest { 1 } else { 8 }
  expect pacer.paces.size == 1
}

test "the first 32 links of a chain start at a beat of 1 when they move" {
  var pacer = Pacer.new()
  for link in 1..=34 {
    pacer.note_heartbeat(link - 1, Offer { segment: link, is_only_one: false })
    pacer.note_move(link)
    expect pacer.beat_of(link) == if link <= 32 { 1 } else if link == 33 { 8 } else { 64 }
  }
}

test "with no credit, a branch that has moved halves its beat at an offer and else doubles it, 64 times" {
  var pacer = Pacer.new()
  pacer.note_heartbeat(first_segment, offer)
  pacer.note_move(offer.segment)
  for _ in 0..2 { pacer.note_heartbeat(offer.segment, none) }
  for added in 2..33 {
    pacer.note_heartbeat(offer.segment, Offer { segment: added, is_only_one: false })
    expect pacer.beat_of(offer.segment) == 2

    // Taking an offer back neither loses the reserve nor fills it again.
    if added == 10 { pacer.note_merge(offer.segment, added) }
    pacer.note_heartbeat(offer.segment, none)
    expect pacer.beat_of(offer.segment) == 4
  }

  pacer.note_heartbeat(offer.segment, none)
  expect pacer.beat_of(offer.segment) == 32
}

// How many of three standing offers may move.
fn Stagger.released(self) -> Int { [3, 2, 1].count(offers => @lets_one_move(offers)) }

test "the first segment's heartbeats release one offer each, and so do those after a longest beat" {
  (is_first_segment, is_longest_beat) = each((true, false), (false, true), (true, true))
  var stagger = Stagger.new(3)
  for heartbeats in 0..=4 {
    expect stagger.released() == min(heartbeats, 3)
    stagger.note_heartbeat(is_first_segment, is_longest_beat)
  }
}

test "the short beats of a branch that has just moved release none" {
  var stagger = Stagger.new(3)
  stagger.note_heartbeat(is_first_segment: false, is_longest_beat: false)
  expect stagger.released() == 0
}

test "a merge releases them all" {
  var stagger = Stagger.new(3)
  stagger.note_merge()
  expect stagger.released() == 3
}

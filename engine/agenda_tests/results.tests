// A run's result, however its work is shared.

import ../../support/trees { Span }
import ../../tests/samples { Sample }
import ../output { Discarded }
import ./problems { Sprung }
import ./schedule { Schedule, Time, paced_schedule }

test "any schedule gives the sequential result and list" (drawn: Sample, schedule: Schedule) {
  sample = Sample { ..drawn, faults: 0 }
  report = schedule.solve(sample)
  expect sample.expected() == :gave((report.result, report.collected.spans))
}

test "under any clock, joins are grouped as the forks were" {
  schedule = paced_schedule(each(Time.all), each(0..=4), u8(each(0..10)))
  report = schedule.run<Span, Int, Discarded, Sprung>(
    Span { start: 0, end: 8 },
    Discarded {},
    (span, _) => match span.halve() {
      :done(n) => :done(n * n * n)
      :fork(first, second) => :fork(first, second)
    },
    (a, b) => a - b,
  )

  expect report.result == -48
}

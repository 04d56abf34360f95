// A limit on a run's calls, as a user sees it. engine/agenda.tests has it with jobs in other
// orders.

import heartbeat { Runner }
import ./samples { Sample, Span, ending }

type Few = Int where 1 <= it <= 9

test "a run gives up just if plain recursion needs more calls than the limit" (
  sample: Sample,
  threads: Few,
  beat: Few,
  other: u8,
) {
  for limit in [sample.calls() - 1, sample.calls(), other] {
    got = ending(() => {
      report = try Runner { threads, beat }.run_and_collect_within(
        limit,
        sample.root(),
        List<Span>(),
        (span, edit out) => {
          out.add(span)
          sample.split(span)
        },
        (first, second) => sample.join(first, second),
      )

      some((report.result, report.collected))
    })

    expect got == sample.expected_within(limit)
  }
}

test "a result that's none isn't taken for giving up" {
  runner = Runner { threads: 1 }
  expect runner.run_within(1, 0, _ => :done("x".to_int()), (a, _) => a) is some(none)
  expect runner.run_within(0, 0, _ => :done("x".to_int()), (a, _) => a) is none
}

test "a text within the limit keeps what it started with" {
  limit = each(4, 5)
  text = Runner { threads: 4, beat: 1 }.collect_within(limit, 3, Text("calls:"), (n, edit out) => {
    out.add(" {n}")
    if n < 2 { :done } else { :fork(n - 1, n - 2) }
  })

  expect if limit == 5 { text == "calls: 3 2 1 0 1" } else { text is none }
}

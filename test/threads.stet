// Tests run on one thread, so this script is what tries the package on real ones.

import cores
import heartbeat { Output, PacedRunner, Runner, Step }
import ../support/checks { Wrong }
import ../support/either { Either }
import ../support/trees { Shape, Span }

data BadLeaf { at: Int }

// Every leaf from `first_bad` on fails, so later branches meet their failures much sooner.
data Tree { shape: Shape, first_bad: Int }

fn Tree.first_leaves(self, span: Span) -> Int {
  @shape.first_leaves(span.size(), span.start * 7919 + span.end * 104_729)
}

fn Tree.fork(self, span: Span) -> Step<Span, Span> { span.fork(@first_leaves(span)) }

fn Tree.split(self, span: Span, edit out: Output<List<Int>>) -> Step<Span, Span> fails BadLeaf {
  if span.size() > 1 { return @fork(span) }
  if span.start >= @first_bad { fail BadLeaf { at: span.start } }
  out.add(span.start)
  :done(span)
}

fn Tree.join(self, first: Span, second: Span) -> Span {
  whole = Span { start: first.start, end: second.end }
  if first.end != second.start or @first_leaves(whole) != first.size() {
    panic("these aren't siblings")
  }

  whole
}

fn Tree.solve(self, leaves: Int, runner: Either) -> heartbeat.Report<Span, List<Int>> {
  runner.run_and_collect(
    Span { start: 0, end: leaves },
    List<Int>(),
    (span, edit out) => @split(span, edit out),
    (first, second) => @join(first, second),
  )
}

// Returns the number of branches that moved.
fn check_order(shape: Shape, leaves: Int, runner: Either) -> Int {
  report = Tree { shape, first_bad: leaves }.solve(leaves, runner)
  if report.result != Span { start: 0, end: leaves } { fail Wrong { what: "{shape} result" } }
  if report.collected != List.filled_by(leaves, i => i) { fail Wrong { what: "{shape} list" } }
  if report.sharing.offered > report.sharing.heartbeats { fail Wrong { what: "{shape} offers" } }
  report.sharing.moved
}

// Returns the number of branches that moved.
fn check_text(shape: Shape, leaves: Int, runner: Either) -> Int {
  tree = Tree { shape, first_bad: leaves }
  report = runner.run_and_collect(
    Span { start: 0, end: leaves },
    Text("leaves:"),
    (span, edit out) => {
      if span.size() > 1 { return tree.fork(span) }
      out.add(" {span.start}")
      :done(span)
    },
    (first, second) => tree.join(first, second),
  )

  var expected = Text("leaves:")
  for leaf in 0..leaves { expected.add(" {leaf}") }
  if report.collected != expected { fail Wrong { what: "{shape} text" } }
  report.sharing.moved
}

fn check_failure(shape: Shape, leaves: Int, runner: Either) {
  first_bad = leaves / 3
  _ = Tree { shape, first_bad }.solve(leaves, runner) catch bad {
    if bad.at != first_bad {
      fail Wrong { what: "{shape} failed at {bad.at}, not {first_bad}" }
    }

    return
  }

  fail Wrong { what: "{shape} didn't fail" }
}

// On a busy machine a run may end before a second thread wakes, so this gives it many chances.
fn until_moved(what: Str, check: fn() -> Int fails Wrong | BadLeaf) {
  for _ in 0..100 {
    if check() > 0 { return }
  }

  fail Wrong { what: "{what} moved nothing" }
}

type Trap = root | countdown(Int) | endless | leaf

// A sequential run fails before it comes to the branch that never ends, so this has to end too.
fn check_endless(runner: Either) {
  _ = runner.run(
    Trap.root,
    trap => match trap {
      :root => :fork(:countdown(200_000), :endless)
      :countdown(0) => fail BadLeaf { at: 0 }
      :countdown(n) => :fork(:leaf, :countdown(n - 1))
      :endless => :fork(:leaf, :endless)
      :leaf => :done(())
    },
    (_, _) => (),
  ) catch _ {
    return
  }

  fail Wrong { what: "the run before an endless branch didn't fail" }
}

fn check_paced(shape: Shape, threads: Int) {
  runner = Either.paced(PacedRunner { threads })
  for leaves in [1, 2, 100, 8192, 8193, 50_000, 300_000, 5_000_000] {
    _ = check_order(shape, leaves, runner)
    check_failure(shape, leaves, runner)
  }

  _ = check_text(shape, 1_000_000, runner)

  // A chain may have nothing to share.
  if threads > 1 and shape is :balanced | :ragged {
    until_moved("{shape} paced", () => check_order(shape, 1_000_000, runner))
    until_moved("{shape} paced text", () => check_text(shape, 1_000_000, runner))
  }
}

fn main() {
  threads = cores.count()
  for beat in [1, 101, 16_384] { check_endless(:fixed(Runner { threads, beat })) }
  check_endless(:paced(PacedRunner { threads }))
  for shape in Shape.all {
    check_paced(shape, threads)
    var moved = 0
    for beat in [1, 2, 7, 100] {
      for leaves in 1..3000 by 97 {
        moved += check_order(shape, leaves, :fixed(Runner { threads, beat }))
        check_failure(shape, leaves, :fixed(Runner { threads, beat }))
      }
    }

    moved += check_order(shape, 5_000_000, :fixed(Runner { threads }))
    check_failure(shape, 5_000_000, :fixed(Runner { threads }))
    if threads > 1 and moved == 0 { fail Wrong { what: "{shape} moved nothing" } }
    if threads > 1 {
      until_moved("{shape} text", () => check_text(shape, 1_000_000, :fixed(Runner {
        threads,
        beat: 101,
      })))

      until_moved("{shape} on two threads", () => check_order(shape, 1_000_000, :fixed(Runner {
        threads: 2,
        beat: 101,
      })))
    }

    if check_order(shape, 100_000, :fixed(Runner { threads: 1 })) != 0 {
      fail Wrong { what: "{shape} moved a branch on one thread" }
    }

    Console.print("{shape}: in order, with {moved} branches moved")
  }
}

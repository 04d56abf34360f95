import system { FakeLog, FakeStdout }

test "the demo prints the known answers" {
  var stdout = FakeStdout.new()
  with Console = edit stdout, Log = FakeLog.new() { main() }
  expect stdout.out.utf8_lossy().lines() == [
    "10 queens can stand in 724 ways.",
    "6 queens can stand in these columns: 246135 362514 415263 531642",
    "The first word that isn't a number is \"oops\".",
  ]
}

test "add_up adds up words that are all numbers" {
  runner = Runner { threads: 2, beat: 1 }
  expect add_up(runner, []) == 0 and add_up(runner, ["1", "20", "300"]) == 321
}

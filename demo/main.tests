import system { FakeLog, FakeStdout }

test "the recommended correction also helps the queries that it wasn't fitted to" {
  var stdout = FakeStdout.new()
  code = with Console = edit stdout, Log = FakeLog.new() { main() }
  expect code == 0

  printed = stdout.out.utf8_lossy()
  expect printed.contains("\nRecommended: mutual_proximity\n")
  expect printed.ends_with("  45 by the original distances\n  79 after reranking\n")
}

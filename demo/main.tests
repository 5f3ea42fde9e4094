import system { FakeLog, FakeStdout }

test "the demo rebuilds and designs its layouts" {
  var stdout = FakeStdout.new()
  code = with Console = edit stdout, Log = FakeLog.new() { main() }
  expect code == 0
  expect stdout.out.utf8_lossy().trim() == """
    Fragments: only [0, 2, 4, 7, 10] fits
    Around a clock: [0, 1, 3, 7] or [0, 1, 4, 6]
    Echoes: more than 100 layouts fit
    Their shapes: [0, 1205, 4299, 10003]
      near [0, 1205, 4299, 10003]
        1205 is from point 0 to point 1
        3098 is from point 1 to point 2
        4296 is from point 0 to point 2
        5703 is from point 2 to point 3
        8797 is from point 1 to point 3
        10004 is from point 0 to point 3
    No repeats on a line: [0, 1, 4, 10, 18, 23, 25], which is the shortest
    No repeats on a circle(21): [0, 1, 4, 14, 16], which is the shortest
    """
}

import system { FakeLog, FakeStdout }

test "no transaction is split or repeated, and a table's line is repeated where it's needed" {
  var stdout = FakeStdout.new()
  with Console = edit stdout, Log = FakeLog.new() { main() }
  expect stdout.out.utf8_lossy() == """
    The smallest pieces: 0..11, 11..12, 12..14
    Lines 5..7 widen to 0..11

    The file for lines 0..4 has 46 bytes:
      table users
      begin t1
      write t1 users
      commit t1

    The file for lines 4..10 has 48 bytes:
      table orders
      begin t2
      write t2 orders
      commit t2

    The file for lines 10..12 has 57 bytes:
      table users (repeated)
      begin t3
      write t3 users
      commit t3
      checkpoint

    The file for lines 12..14 has 19 bytes:
      begin t1
      commit t1

    These lines have to be in one file, and don't fit in 45 bytes:
      table users
      begin t1
      write t1 users
      commit t1

    """
}

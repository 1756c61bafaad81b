import system { FakeLog, FakeStdout }

test "no transaction is split, and a table's line is repeated where it's needed" {
  var stdout = FakeStdout.new()
  with Console = edit stdout, Log = FakeLog.new() { main() }
  expect stdout.out.utf8_lossy() == """
    The smallest pieces: 0..11, 11..12, 12..14
    Lines 5..7 widen to 0..11

    Lines 0..4, which carry in []:
      table users
      begin t1
      write t1 users
      commit t1

    Lines 4..11, which carry in ["table users"]:
      table users (repeated)
      table orders
      begin t2
      write t2 orders
      begin t3
      commit t2
      write t3 users
      commit t3

    Lines 11..14, which carry in []:
      checkpoint
      begin t1
      commit t1

    """
}

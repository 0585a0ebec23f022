import system { FakeLog, FakeStdout }

test "the demo steers, shares, is refused and recovers" {
  var stdout = FakeStdout.new()
  code = with Console = edit stdout, Log = FakeLog.new() { main() }
  expect code == 0
  expect stdout.out.utf8_lossy() == """
    Node 0's scratch (p) goes beside the flux (F), where node 1 has no room to share:
      node 0  WWWW..........pppppp............
      node 1  WWWW........FFFFFFFF............
      node 2  SSSSSSSSSSSSFFFFFFFF............
      node 3  SSSSSSSSSSSS....................
    Node 2 finds "rain" at offset 1536.
    The ocean can't have 2048 bytes more (no room: node 2 is in the way at offset 1536).
    Once the flux is freed, it can (T):
      node 0  WWWW..........pppppp............
      node 1  WWWW............................
      node 2  SSSSSSSSSSSSTTTTTTTTTTTTTTTT....
      node 3  SSSSSSSSSSSSTTTTTTTTTTTTTTTT....

    """
}

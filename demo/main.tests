import system { FakeLog, FakeStdout }

test "the demo pauses for a quorum, hands over and finishes" {
  var stdout = FakeStdout.new()
  code = with Console = edit stdout, Log = FakeLog.new() { main() }
  expect code == 0
  expect stdout.out.utf8_lossy() == """
    ash: waiting for the leader's first entry to commit
    ash: propose voters ash, birch, cedar; learners dune, elm
    ash: waiting for dune, elm to catch up
      (birch goes down)
      (cedar goes down)
    ash: no healthy majority of ash, birch, cedar (not healthy: birch, cedar)
      (cedar comes back)
    ash: propose voters ash, birch, cedar -> cedar, dune, elm
    ash: hand over to cedar
    cedar: propose voters cedar, dune, elm
    cedar: done

    """
}

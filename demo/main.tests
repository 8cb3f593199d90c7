import system { FakeLog, FakeStdout }

test "the demo pauses for a quorum, waits for steady newcomers, gives up a handoff and finishes" {
  var stdout = FakeStdout.new()
  code = with Console = edit stdout, Log = FakeLog.new() { main() }
  expect code == 0
  expect stdout.out.utf8_lossy() == """
    ash at 0: waiting for the leader's first entry to commit
    ash at 1000: propose voters ash, birch, cedar; learners dune, elm
    ash at 2000: waiting for dune, elm to catch up
    ash at 5000: waiting until 15000 for dune, elm to be steady
      (birch goes down)
      (cedar goes down)
    ash at 8000: no healthy majority of ash, birch, cedar (not healthy: birch, cedar)
      (cedar comes back)
    ash at 10000: waiting until 15000 for dune, elm to be steady
    ash at 15000: propose voters ash, birch, cedar -> cedar, dune, elm
    ash at 16000: hand over to cedar
    ash at 17000: give up the handoff to cedar, and take writes again
    ash at 18000: resting until 22000 after a failed handoff
    ash at 22000: hand over to dune
    dune at 23000: propose voters cedar, dune, elm
    dune at 24000: done

    """
}

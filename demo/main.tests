import system { FakeLog, FakeStdout }

test "one order is built, and two are refused with the base intact" {
  var stdout = FakeStdout.new()
  code = with Console = edit stdout, Log = FakeLog.new() { main() }
  expect code == 0
  expect stdout.out.utf8_lossy() == """
    Winter pack and heated seats:
      the tree takes 903 bytes
      seat@1: 60 W from seat-controller@21, with 5 levels
      seat@2: 60 W from seat-controller@21, with 5 levels
      steering-wheel: 40 W from seat-controller@21, with 5 levels
    Winter pack alone:
      refused: overlay 0 uses &seat_controller, which nothing defines
      the tree takes 522 bytes
      seat@1: not heated
      seat@2: not heated
    Heated seats and sport seats:
      refused: overlays 0 and 1 conflict over /body/seat@1:cover, and neither builds on the other
      the tree takes 522 bytes
      seat@1: not heated
      seat@2: not heated

    """
}

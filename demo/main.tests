import system { FakeLog, FakeStdout }

test "the mouse is masked, clashes once a plan turns it on, and then works" {
  var stdout = FakeStdout.new()
  _ = with Console = edit stdout, Log = FakeLog.new() { main() }
  expect stdout.out.utf8_lossy() == """
    As the firmware left it
      timer: 0:0, vector 0x20
      serial port: 0:4, vector 0x24
      mouse: 1:4 -> 0:2, masked by controller 1 at line 4
    The plan to turn the mouse on
      write to controller 1: 0x10 to 0xef
      write to controller 0: 0x04 to 0x00
      vector 0x24 will be shared by [0:4, 1:4]
    After the plan's writes
      timer: 0:0, vector 0x20
      serial port: 0:4, vector 0x24, which clashes
      mouse: 1:4 -> 0:2, vector 0x24, which clashes
      vector 0x24 is shared by [0:4, 1:4]
    With the second controller's vectors moved
      timer: 0:0, vector 0x20
      serial port: 0:4, vector 0x24
      mouse: 1:4 -> 0:2, vector 0x2c
    With the second controller wired to a line that the first lacks
      rejected: controller 1 feeds line 12, which controller 0 doesn't have
    With the first controller wired back into the second
      rejected: the parent chain loops through controllers [0, 1]

    """
}

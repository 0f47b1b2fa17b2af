import system { FakeLog, FakeStdout }

test "the demo tells the story of the drive" {
  var stdout = FakeStdout.new()
  _ = with Console = edit stdout, Log = FakeLog.new() { main() }
  expect stdout.out.utf8_lossy() == """
    begin music
      music #1: new -> full
    begin call
      music #1: full -> suspended
      call #2: new -> full
    begin chime
      chime is refused by call #2
    begin directions
      call #2: full -> dimmed
      directions #3: new -> full
    begin directions
      directions #4: new -> waiting
    why?
      music #1 is suspended by call #2, and dimmed by directions #3
      call #2 is dimmed by directions #3
      directions #3 is at full strength
      directions #4 is waiting for directions #3
    end call #2
      call #2: dimmed -> ended
      music #1: suspended -> dimmed
    end directions #3
      directions #3: full -> ended
      directions #4: waiting -> full
    end directions #4
      directions #4: full -> ended
      music #1: dimmed -> full
    end music #1
      music #1: full -> ended

    """
}

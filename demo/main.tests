import system { FakeLog, FakeStdout }

test "the demo prints each of its pages" {
  var stdout = FakeStdout.new()
  code = with Console = edit stdout, Log = FakeLog.new() { main() }
  expect code == 0
  expect stdout.out.utf8_lossy().trim_end() == """
    Page 1, with 8 bytes to spare
      E17 Arm jammed
      E11 Door open
      E14 Filter blocked
    Page 2, with none
      E13 Heater cut out
      E16 Leak
      E10 Pump stalled
    From P
      E10 Pump stalled
      E15 Salt low
      E12 Water low
    Just above P
      E16 Leak
    Worst first, and then by code
      E10 Pump stalled
      E13 Heater cut out
      E16 Leak
      E12 Water low
      E14 Filter blocked
      E17 Arm jammed
      E11 Door open
      E15 Salt low
    Severity 2 and up, a third of the way down
      E13 Heater cut out
      E16 Leak
      E10 Pump stalled
      Down to row 5 of 6
    The last name that has "low" in it
      E12 Water low
      Row 2 of 2
    """
}

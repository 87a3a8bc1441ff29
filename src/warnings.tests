import system { FakeLog }

test "a fault is logged once, and is new for three rounds" with Log = FakeLog.new() {
  var warnings = Warnings(ErrorLog.ordinary())
  for _ in 0..2 {
    for round in 1..=5 {
      warnings.begin_round()
      warnings.add_fault("it failed")
      expect warnings.has_new_fault() == (round <= 3)
    }

    warnings.begin_round()
    expect not warnings.has_new_fault()
  }

  expect Log.lines == ["warning: it failed", "warning: it failed"]
}

import system { FakeStdout }

test "the circuit's formula is tidied and evaluated" {
  var stdout = FakeStdout.new()
  with Console = edit stdout { show_circuit() }
  expect stdout.out.utf8_lossy().lines() == [
    "generated:     1/(1/(1/(1/a + 1/b)) + 1/a)",
    "with no facts: a*b/(a + 2*b) if a != 0 and b != 0 and a + b != 0 and a + 2*b != 0",
    "if positive:   a*b/(a + 2*b)",
    "at 100, 220:   1100/27",
  ]
}

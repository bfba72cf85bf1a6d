import system { FakeStdout }

test "the three commands are heard, and the blip isn't" {
  var stdout = FakeStdout.new()
  with Console = edit stdout { main() }
  expect stdout.out.utf8_lossy() == "500ms: north open\n1.75s: east flush\n4.25s: north close\n"
}

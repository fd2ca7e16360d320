import system { FakeLog, FakeStdout }

test "the viewer saves most visits, and the selected atom doesn't keep its molecule" {
  var stdout = FakeStdout.new()
  code = with Console = edit stdout, Log = FakeLog.new() { main() }
  expect code == 0
  output = stdout.out.utf8_lossy()
  expect output.contains("Frame 3 kept 100,001 and freed 0 in 101 visits, saving 99,900\n")
  expect output.contains("Frame 17 kept 99,999 and freed 0 in 1,098 visits, saving 98,901\n")

  // The scene's own object was in no cluster, so it becomes the entry of the rebuilt one.
  expect output.contains("Frame 18 kept 99,999 and freed 0 in 100 visits, saving 99,899\n")
  expect output.ends_with("it kept 5 and freed 99,994 in 5 visits, saving 0\n")
}

import system { FakeStdout }

test "the report gives the curve and its knees" {
  var profiler = Profiler<Int>.new(), stdout = FakeStdout.new()
  for visit in 0..2000 { profiler.record(visit % 200) }
  with Console = edit stdout { print_report(profiler.profile()) }

  report = stdout.out.utf8_lossy()
  lines = report.lines().map(line => line.trim())
  expect lines[..2] == ["2,000 visits, following 1 page in 1", "About 200 were a page's first."]
  expect lines[2..4] == ["100 pages   0%", "300 pages 100% {"#".repeat(40)}"]
  expect lines.last() == "More room stops helping at 200 pages, which serve 100%."
}

import system { FakeStdout }

test "the report gives the curve and its knees" {
  var profiler = Profiler<Int>.new(), stdout = FakeStdout.new()
  for visit in 0..2000 { profiler.record(visit % 200) }
  with Console = edit stdout { print_report(profiler.profile()) }

  report = stdout.out.utf8_lossy()
  lines = report.lines().map(line => line.trim())
  expect lines[..2] == ["2,000 visits, following 1 page in 1", "About 200 were a page's first."]
  expect lines[3..5]
    == ["100 pages exactly   0%    0%", "300 pages exactly  90%  100% {"#".repeat(40)}"]
  expect lines.last() == "More room stops helping at 200 pages, which serve 100% of the repeats."
}

test "the shop's sizes are exact up to its near size, and rough after that" {
  var stdout = FakeStdout.new()
  with Console = edit stdout { main() }

  report = stdout.out.utf8_lossy()
  expect report.contains("3,000 pages exactly") and report.contains("10,000 pages roughly")
}

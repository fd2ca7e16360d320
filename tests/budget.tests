// Large scenes whose summaries are built a little at a time.

import clustermark { Collector, Handle, Options, Report }
import ./shapes { add_scene, holder }

fn with_budget(budget: Size) -> Collector<Int> { Collector.new(Options { summary_budget: budget }) }

fn expect_finished(reports: [Report], survivors: Int) {
  for report in reports {
    expect report.survivors == survivors and not report.has_work_left
    expect 100 * report.visits_saved() >= 99 * survivors
  }
}

test "a scene is summarized over many frames" {
  var heap = with_budget(5000)
  (scene, _) = add_scene(edit heap)
  reports = List.filled_by(300, _ => heap.collect([scene]))
  expect reports.all(report => report.newly_summarized <= 5000 and report.clusters_dissolved == 0)
  expect not reports[0].has_work_left and reports[1].has_work_left
  expect_finished(reports[200..], survivors: 200_001)
}

test "with no budget, a scene is summarized in one frame" {
  var heap = Collector<Int>.new()
  (scene, _) = add_scene(edit heap)
  reports = List.filled_by(3, _ => heap.collect([scene]))
  expect reports[1].newly_summarized == 200_000 and not reports[1].has_work_left
  expect reports[2].visits == 101
}

// Returns the oxygens. Each links to two bonds, and each of those to its own hydrogen.
fn add_waters(edit heap: Collector<Int>, count: Size) -> List<Handle> {
  List.filled_by(count, _ => {
    bonds = List.filled_by(2, _ => holder(edit heap, [heap.allocate(1)]))
    holder(edit heap, bonds)
  })
}

test "one long list of small molecules still saves nearly all its visits" {
  budget = each(some(5000), none)
  var heap = Collector<Int>.new(Options { summary_budget: budget })
  list = holder(edit heap, add_waters(edit heap, 40_000))
  reports = List.filled_by(300, _ => heap.collect([list]))
  expect reports.all(report => report.newly_summarized <= (budget else 200_001))
  expect_finished(reports[200..], survivors: 200_001)
  expect reports[299].visits == 1
}

test "a collection with a budget of 0 leaves all the work" {
  var heap = with_budget(0)
  list = holder(edit heap, add_waters(edit heap, 10))
  heap.collect([list])
  for _ in 0..100 {
    report = heap.collect([list])
    expect report.newly_summarized == 0 and report.has_work_left
    expect "{report}" == "kept 51 and freed 0 in 51 visits, saving 0"
  }
}

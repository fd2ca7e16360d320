// Large scenes whose summaries are built a little at a time.

import clustermark { Collector, Handle, Options, Progress, Report }
import ./shapes { add_atoms, add_scene, atoms_per_chain, label, next_atom }
import /fixtures/pieces { holder }

fn with_budget(budget: Size) -> Collector<Int> { Collector.new(Options { summary_budget: budget }) }

fn expect_finished(reports: [Report], survivors: Int) {
  for report in reports {
    expect report.survivors == survivors and not report.has_work_left
    expect 100 * report.visits_saved() >= 99 * survivors
  }
}

test "a scene is summarized over many frames" {
  var heap = with_budget(5000)
  (scene, _) = add_scene(edit heap)
  reports = List.filled_by(300, _ => heap.collect([scene]))
  expect reports.all(report => report.newly_summarized <= 5000 and report.clusters_dissolved == 0)
  expect not reports[0].has_work_left and reports[1].has_work_left
  expect_finished(reports[200..], survivors: 200_001)
}

test "with no budget, a scene is summarized in one frame" {
  var heap = Collector<Int>.new()
  (scene, _) = add_scene(edit heap)
  reports = List.filled_by(3, _ => heap.collect([scene]))
  expect reports[1].newly_summarized == 200_000 and not reports[1].has_work_left
  expect reports[2].visits == 101
}

// Returns the oxygens. Each links to two bonds, and each of those to its own hydrogen.
fn add_waters(edit heap: Collector<Int>, count: Size) -> List<Handle> {
  List.filled_by(count, _ => {
    bonds = List.filled_by(2, _ => holder(edit heap, [heap.allocate(1)]))
    holder(edit heap, bonds)
  })
}

test "one long list of small molecules still saves nearly all its visits" {
  budget = each(some(5000), none)
  var heap = Collector<Int>.new(Options { summary_budget: budget })
  list = holder(edit heap, add_waters(edit heap, 40_000))
  reports = List.filled_by(300, _ => heap.collect([list]))
  expect reports.all(report => report.newly_summarized <= (budget else 200_001))
  expect_finished(reports[200..], survivors: 200_001)
  expect reports[299].visits == 1
}

test "a collection with a budget of 0 leaves all the work" {
  var heap = with_budget(0)
  list = holder(edit heap, add_waters(edit heap, 10))
  heap.collect([list])
  for _ in 0..100 {
    report = heap.collect([list])
    expect report.newly_summarized == 0 and report.has_work_left
    expect "{report}" == "kept 51 and freed 0 in 51 visits, saving 0"
  }
}

const nothing_to_do = Progress { summarized: 0, has_work_left: false }

// Makes idle calls until no work is left, and returns how many objects each put in clusters.
fn drain(edit heap: Collector<Int>) -> List<Int> {
  var counts = List<Int>()
  loop {
    progress = heap.summarize(5000)
    expect progress.summarized <= 5000 and counts.size < 1000
    counts.push(progress.summarized)
    if not progress.has_work_left { return counts }
  }
}

test "idle calls summarize a chain once it's stable, and again once its doubled wait is over" {
  var heap = with_budget(0)
  atoms = add_atoms(edit heap, atoms_per_chain)
  roots = [atoms[0]]
  for _ in 0..10 { expect heap.summarize(5000) == nothing_to_do }
  heap.collect(roots)
  for _ in 0..10 { expect heap.summarize(5000) == nothing_to_do }

  second = heap.collect(roots)
  expect second.newly_summarized == 0 and second.has_work_left
  expect heap.summarize(0) == Progress { summarized: 0, has_work_left: true }
  expect drain(edit heap).sum() == 2000
  for atom in atoms { expect heap.entry_of(atom) == atoms[0] }
  third = heap.collect(roots)
  expect third.visits == 1 and third.newly_summarized == 0

  heap.set_link(atoms[1000], label, atoms[0])
  for _ in 0..4 {
    expect drain(edit heap).sum() == 0
    heap.collect(roots)
  }

  expect drain(edit heap).sum() == 2000
}

test "a link that's emptied while the work is half done loses nothing until the next collection" {
  var heap = with_budget(0)
  atoms = add_atoms(edit heap, atoms_per_chain)
  for _ in 0..2 { heap.collect([atoms[0]]) }
  first = heap.summarize(500)
  expect first.summarized <= 500 and first.has_work_left

  heap.set_link(atoms[1499], next_atom, none)
  _ = drain(edit heap)
  expect atoms.all(atom => heap.has(atom)) and heap.entry_of(atoms[1499]) is none
  report = heap.collect([atoms[0]])
  expect report.survivors == 1500 and report.freed == 500
}

test "idle calls come to an end where nothing can be grouped" {
  var heap = with_budget(0)
  roots = List.filled_by(100_000, at => heap.allocate(at))
  for _ in 0..2 { heap.collect(roots) }
  counts = drain(edit heap)

  // The budget limits the searching too, so one call isn't enough.
  expect 10 <= counts.size <= 100 and counts.all(count => count == 0)
  report = heap.collect(roots)
  expect report.visits == 100_000 and not report.has_work_left
}

test "an idle call goes by its own budget, and no report counts its objects" {
  var heap = Collector<Int>.new(Options { summary_budget: each(some(0), some(4), none) })
  var roots = List.filled_by(5000, at => heap.allocate(at))
  for _ in 0..2 { heap.collect(roots) }
  _ = drain(edit heap)

  // So few among so many are put off by a collection, even with no budget.
  atoms = add_atoms(edit heap, 100)
  roots.push(atoms[0])
  for _ in 0..2 { expect heap.collect(roots).newly_summarized == 0 }
  expect drain(edit heap).sum() == 100
  for _ in 0..40 {
    report = heap.collect(roots)
    expect report.visits == 5001 and report.newly_summarized == 0 and not report.has_work_left
  }
}

test "a collection with no budget finishes what an idle call began" {
  var heap = Collector<Int>.new()
  var roots = List.filled_by(5000, at => heap.allocate(at))
  for _ in 0..2 { heap.collect(roots) }
  roots.insert(0, holder(edit heap, add_waters(edit heap, 100)))
  for _ in 0..2 { heap.collect(roots) }

  var summarized = 0
  for _ in 0..each(1, 6, 8) { summarized += heap.summarize(50).summarized }
  report = heap.collect(roots)
  expect summarized + report.newly_summarized == 501 and not report.has_work_left
  expect heap.collect(roots).visits == 5001
}

test "a scene that's dropped while the work is half done makes way for the next" {
  var heap = with_budget(5000)
  (scene, atoms) = add_scene(edit heap)
  for _ in 0..each(10, 3, 25) { heap.collect([scene]) }
  dropped = heap.collect([atoms[1500]])
  expect dropped.survivors == 2000 and dropped.freed == 198_001

  (second, _) = add_scene(edit heap)
  reports = List.filled_by(300, _ => heap.collect([second]))
  expect reports[0].survivors == 200_001 and reports[0].freed == 2000
  expect reports[1..].all(report => report.clusters_dissolved == 0)
  expect_finished(reports[200..], survivors: 200_001)
}

test "an edit and a new selection in every frame don't hold up the work" {
  var heap = with_budget(5000)
  (scene, atoms) = add_scene(edit heap)
  reports = List.filled_by(1000, frame => {
    heap.set_link(atoms[1000], label, heap.allocate(0))
    selected = List.filled_by(300, slot => atoms[(7919 * frame + 661 * slot) % 200_000])
    heap.collect([holder(edit heap, selected), scene])
  })

  expect reports.all(report => report.newly_summarized <= 5000)
  expect reports[500..].all(report => report.clusters_dissolved == 0)
  expect_finished(reports[500..], survivors: 200_003)
  expect reports[999].freed == 2
}

test "edits all over one chain don't hold up the others, or dissolve them" {
  var heap = with_budget(each(500, 5000))
  (scene, atoms) = add_scene(edit heap)
  var is_summarized = false
  for frame in 0..700 {
    heap.set_link(atoms[7919 * frame % atoms_per_chain], label, heap.allocate(0))
    heap.collect([scene])
    was_summarized = is_summarized
    is_summarized = heap.entry_of(atoms[atoms_per_chain]) is not none
    expect is_summarized or not was_summarized
  }

  for at in atoms_per_chain..atoms.size {
    expect heap.entry_of(atoms[at]) == atoms[at - at % atoms_per_chain]
  }
}

test "what a write cuts off from a half-built cluster stays stable" {
  var heap = with_budget(0)
  atoms = add_atoms(edit heap, atoms_per_chain)
  for _ in 0..2 { heap.collect([atoms[0]]) }
  while heap.summarize(500).summarized == 0 {}

  heap.set_link(atoms[1000], label, atoms[0])
  _ = drain(edit heap)
  expect heap.entry_of(atoms[999]) == atoms[0] and heap.entry_of(atoms[1000]) is none
  expect heap.entry_of(atoms[1999]) == atoms[1001]
}

test "an entry that was planned before a write made it poor is replaced" {
  var heap = with_budget(100)
  atoms = add_atoms(edit heap, atoms_per_chain)
  scene = holder(edit heap, [atoms[0]])
  for _ in 0..3 { heap.collect([scene]) }
  heap.set_link(scene, 0, atoms[1999])
  expect_finished(List.filled_by(200, _ => heap.collect([scene]))[150..], survivors: 2001)
}

test "a scene is summarized behind a window that's new in every frame" {
  var heap = with_budget(1000)
  strays = holder(edit heap, List.filled_by(20_000, at => heap.allocate(at)))
  atoms = add_atoms(edit heap, 20_000)
  reports = List.filled_by(200, _ => heap.collect([strays, holder(edit heap, [atoms[19_999]])]))
  expect reports.all(report => report.clusters_dissolved == 0)
  expect_finished(reports[150..], survivors: 40_002)
}

test "idle calls go by the last collection's roots, though the work began under others" {
  var heap = with_budget(0)
  chains = List.filled_by(3, _ => add_atoms(edit heap, atoms_per_chain))
  firsts = chains.map(atoms => atoms[0])
  before = if each(false, true) { firsts } else { [holder(edit heap, firsts)] }
  for _ in 0..2 { heap.collect(before) }
  for _ in 0..each(1, 3) { heap.summarize(500) }

  heap.collect([firsts[0], chains[1][700], chains[2][1999]])
  _ = drain(edit heap)
  expect chains.map(atoms => heap.entry_of(atoms[5]))
    == [firsts[0], chains[1][700], chains[2][1999]]
}

test "a scene is summarized though its only root is replaced every few frames" {
  var heap = with_budget(500), roots: List<Handle> = []
  atoms = add_atoms(edit heap, 20_000)
  pace = each(1, 2, 5)
  reports = List.filled_by(300, frame => {
    if frame % pace == 0 { roots = [holder(edit heap, [atoms[0]])] }
    heap.collect(roots)
  })

  expect reports[200..].sum(report => report.visits_saved()) >= 100 * 15_000
}

test "a write to a long list that's half summarized doesn't leave its molecules in tiny clusters" {
  var heap = with_budget(5000)
  oxygens = add_waters(edit heap, 40_000)
  list = holder(edit heap, oxygens + [oxygens[0]])
  for _ in 0..each(3, 20, 40) { heap.collect([list]) }

  (source, slot) = each((list, 40_000), (oxygens[0], 0), (oxygens[39_999], 0))
  heap.set_link(source, slot, none)
  if each(false, true) { _ = drain(edit heap) }
  last = List.filled_by(200, _ => heap.collect([list]))[199]
  expect_finished([last], survivors: if source == list { 200_001 } else { 199_999 })
}

test "a list that starts to change in every frame doesn't hold up its molecules for long" {
  var heap = with_budget(5000)
  oxygens = add_waters(edit heap, 4000)
  list = holder(edit heap, oxygens + [oxygens[0]])
  for _ in 0..each(2, 4) { heap.collect([list]) }
  for frame in 1..20 {
    heap.set_link(list, 4000, oxygens[frame])
    heap.collect([list])
  }

  for oxygen in oxygens { expect heap.entry_of(oxygen) == oxygen }
}

test "a list that's only ever stable for a moment doesn't hold up its molecules for long" {
  var heap = with_budget(4096)
  oxygens = add_waters(edit heap, 20_000)
  list = holder(edit heap, oxygens + [oxygens[0]])
  pace = each(3..8)
  for frame in 0..120 {
    if frame % pace == 0 { heap.set_link(list, 20_000, heap.allocate(0)) }
    heap.collect([list])
  }

  for oxygen in oxygens { expect heap.entry_of(oxygen) == oxygen }
}

test "the smallest budget comes to an end, in about as many calls as it has to" {
  var heap = with_budget(0)
  oxygens = add_waters(edit heap, 10_000)
  roots = match each(0..3) {
    0 => [holder(edit heap, oxygens)]
    1 => oxygens
    else => add_atoms(edit heap, 50_000, has_links_back: false).reversed()
  }

  for _ in 0..2 { heap.collect(roots) }
  var summarized = 0
  for _ in 0..60_000 {
    progress = heap.summarize(4)
    expect progress.summarized <= 4
    summarized += progress.summarized
  }

  expect summarized == heap.count() and heap.summarize(4) == nothing_to_do
}

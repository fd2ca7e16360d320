// Emptying a collector, and going on with it.

import clustermark { Collector, Options, Progress }
import ./shapes { add_atoms, add_scene, atoms_per_chain, chain, label, settle }
import /fixtures/pieces { holder }

test "emptying counts the objects, and no later report does" {
  var heap = Collector<Int>.new()
  expect heap.clear() == 0
  for at in 0..1000 { _ = heap.allocate(at) }
  expect heap.clear() == 1000 and heap.count() == 0
  expect heap.clear() == 0

  report = heap.collect([])
  expect report.survivors == 0 and report.freed == 0 and report.visits == 0
  expect not report.has_work_left
}

test "the next scene is summarized from the start, and the last one's clusters aren't counted" {
  var heap = Collector<Int>.new()
  _ = settle(edit heap, [add_scene(edit heap).0])
  expect heap.clear() == 200_001

  (scene, _) = add_scene(edit heap)
  first = heap.collect([scene])
  expect first.survivors == 200_001 and first.freed == 0 and first.visits == 200_001
  expect first.clusters_dissolved == 0
  expect heap.collect([scene]).newly_summarized == 200_000
  expect heap.collect([scene]).visits == 101
}

test "a dissolved cluster is forgotten, and lengthens no wait" {
  var heap = Collector<Int>.new()
  atoms = add_atoms(edit heap, atoms_per_chain)
  for _ in 0..2 { heap.collect([atoms[0]]) }
  heap.set_link(atoms[1000], label, atoms[0])
  expect heap.clear() == 2000

  root = add_atoms(edit heap, atoms_per_chain)[0]
  expect heap.collect([root]).clusters_dissolved == 0
  expect heap.collect([root]).newly_summarized == 2000
  expect heap.collect([root]).visits == 1
}

test "half-done work is forgotten" {
  options = Options { summary_budget: 5000 }
  var heap = Collector<Int>.new(options), new = Collector<Int>.new(options)
  (first_scene, _) = add_scene(edit heap)
  expect List.filled_by(10, _ => heap.collect([first_scene]))[9].has_work_left
  expect heap.clear() == 200_001
  expect heap.summarize(5000) == Progress { summarized: 0, has_work_left: false }

  (scene, same_scene) = (add_scene(edit heap).0, add_scene(edit new).0)
  reports = List.filled_by(100, _ => heap.collect([scene]))
  expect reports == List.filled_by(100, _ => new.collect([same_scene]))
  expect reports[99].visits == 101
}

test "the options are kept" {
  var heap = Collector<Int>.new(Options { first_wait: 3, min_size: 10 })
  _ = heap.allocate(0)
  expect heap.clear() == 1

  roots = [add_atoms(edit heap, 9)[0], add_atoms(edit heap, 10)[0]]
  expect List.filled_by(3, _ => heap.collect(roots).newly_summarized) == [0, 0, 10]
  expect heap.collect(roots).visits == 10
}

test "a handle from before emptying finds none of the objects that come after" {
  var heap = Collector<Int>.new()
  items = chain(edit heap, 200)
  list = holder(edit heap, items)

  // Some may have been freed already, and the next scene may be too small to reach their ids.
  for _ in 0..each(0, 3) { heap.collect([items[100]]) }
  for size in each([200, 200], [0, 200], [1, 200]) {
    heap.clear()
    if size > 0 { _ = holder(edit heap, chain(edit heap, size)) }
    added = heap.allocate(0, slots: 1)
    for gone in items + [list] {
      expect not heap.has(gone) and heap.get(gone) is none
      expect heap.slot_count(gone) fails :freed(_)
      expect heap.link(gone, 0) fails :freed(_)
      expect heap.entry_of(gone) fails :freed(_)
      expect heap.set_link(gone, 0, none) fails :freed(_)
      expect heap.set_link(added, 0, gone) fails :freed(_)
      expect heap.collect([gone]) fails :freed(_)
    }
  }
}

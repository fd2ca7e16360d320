import clustermark { Collector, Handle, Options }
import ./shapes { chain }

// Counts the collections until the root is in a cluster.
fn wait_of(edit heap: Collector<Int>, root: Handle) -> Int {
  var collections = 0
  while heap.entry_of(root) is none {
    heap.collect([root])
    collections += 1
  }

  collections
}

fn rewrite(edit heap: Collector<Int>, object: Handle) {
  heap.set_link(object, 1, if heap.link(object, 1) is none { object } else { none })
}

test "each dissolving doubles the wait, up to the longest, until a summary lasts" {
  var heap = Collector<Int>.new(), waits = List<Int>()
  objects = chain(edit heap, 8)
  for round in 0..20 {
    waits.push(wait_of(edit heap, objects[0]))
    rewrite(edit heap, objects[round % 8])
  }

  expect waits == [2, 4, 8, 16, 32] + List.filled(15, 64)

  // The collection that follows the write counts toward the summary's age.
  _ = wait_of(edit heap, objects[0])
  (quiet, next_wait) = each((62, 64), (63, 4))
  for _ in 0..quiet { heap.collect([objects[0]]) }
  rewrite(edit heap, objects[0])
  expect wait_of(edit heap, objects[0]) == next_wait
}

test "losing its entry lengthens a cluster's wait, as a write does" {
  var heap = Collector<Int>.new(Options { first_wait: 3, longest_wait: 20 })
  objects = chain(edit heap, 10)
  expect List.filled_by(5, at => wait_of_new_entry(edit heap, objects[at])) == [3, 6, 12, 20, 20]
}

fn wait_of_new_entry(edit heap: Collector<Int>, root: Handle) -> Int {
  heap.collect([root])
  1 + wait_of(edit heap, root)
}

test "an object that keeps changing is left out, and the rest settle around it" {
  var heap = Collector<Int>.new(), dissolved = 0
  objects = chain(edit heap, 100)
  for frame in 0..200 {
    if frame % 10 == 0 { rewrite(edit heap, objects[50]) }
    report = heap.collect([objects[0]])
    dissolved += report.clusters_dissolved
    if frame >= 50 { expect report.visits == 3 }
  }

  expect dissolved == 3
}

test "a new object doesn't inherit the wait of the one whose place it takes" {
  var heap = Collector<Int>.new()
  _ = wait_of(edit heap, chain(edit heap, 8)[0])
  heap.collect([])
  expect wait_of(edit heap, chain(edit heap, 8)[0]) == 2
}

test "a summary that has just taken in an object hasn't lasted" {
  var heap = Collector<Int>.new(Options { longest_wait: 16 })
  objects = chain(edit heap, 8)
  _ = wait_of(edit heap, objects[0])
  busy = heap.allocate(0, slots: 2)
  heap.set_link(objects[0], 1, busy)
  for _ in 0..30 {
    rewrite(edit heap, busy)
    heap.collect([objects[0]])
  }

  expect heap.collect([objects[0]]).newly_summarized == 1
  rewrite(edit heap, busy)
  expect wait_of(edit heap, objects[0]) == 8
}

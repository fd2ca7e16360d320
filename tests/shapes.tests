// Helpers that build graphs for the other tests.

import clustermark { Collector, Handle, Report }

// Each object links to the next by slot 0, and has slot 1 to spare.
pub fn chain(edit heap: Collector<Int>, size: Size) -> List<Handle> {
  objects = List.filled_by(size, at => heap.allocate(at, slots: 2))
  for at in 1..size { heap.set_link(objects[at - 1], 0, objects[at]) }
  objects
}

// Returns an object that links to each of the items.
pub fn holder(edit heap: Collector<Int>, items: [Handle]) -> Handle {
  object = heap.allocate(-1, slots: items.size)
  for slot, item in items { heap.set_link(object, slot, item) }
  object
}

// Collects until objects that were never dissolved have been summarized, and reports the next
// trace.
pub fn settle(edit heap: Collector<Int>, roots: [Handle]) -> Report {
  for _ in 0..2 { heap.collect(roots) }
  heap.collect(roots)
}

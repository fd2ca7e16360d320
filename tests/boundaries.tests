// Exact answers on either side of the collector's thresholds, with the default options.

import clustermark { Collector, Handle, Refusal }
import ./shapes { chain, settle }
import /fixtures/pieces { holder }

test "a handle in a value keeps nothing alive" {
  var heap = Collector<Handle?>.new()
  ion = heap.allocate(none)
  root = heap.allocate(ion)
  expect "{heap.collect([root])}" == "kept 1 and freed 1 in 1 visit, saving 0"
  expect not heap.has(ion)
  expect "{heap.collect([])}" == "kept 0 and freed 1 in 0 visits, saving 0"
  expect "{heap.collect([])}" == "kept 0 and freed 0 in 0 visits, saving 0"
}

fn refusal_of(call: fn() fails Refusal) -> Text? {
  call() catch refusal { return "{refusal}" }
  none
}

test "a refusal's text names the missing slot, or says that there's no room" {
  var heap = Collector<Int>.new()
  object = heap.allocate(0, slots: 2)
  expect refusal_of(() => heap.set_link(object, 2, object)) == "the object has no slot 2"
  expect refusal_of(() => heap.set_link(object, -1, object)) == "the object has no slot -1"
  expect refusal_of(() => _ = heap.allocate(0, slots: (1 << 31) + 1))
    == "the collector's 32-bit ids or link slots have run out"
  expect heap.count() == 1
}

test "a refused collection names the first freed root, and moves no wait on" {
  var heap = Collector<Int>.new()
  (a, b) = (heap.allocate(0), heap.allocate(0))
  atom = chain(edit heap, 8)[0]
  expect heap.collect([atom]).freed == 2
  for _ in 0..5 {
    expect heap.collect([atom, b, a]) fails :freed(handle) and handle == b
  }

  expect heap.entry_of(atom) is none

  report = heap.collect([atom])
  expect report.survivors == 8 and report.visits == 8 and report.newly_summarized == 8
}

test "a chain is only cut up once it's over the target size" {
  var heap = Collector<Int>.new()
  expect settle(edit heap, [chain(edit heap, 4096)[0]]).visits == 1

  heap = Collector.new()
  atoms = chain(edit heap, 4097)
  expect settle(edit heap, [atoms[0]]).visits == 2
  expect heap.entry_of(atoms[0]) is none and heap.entry_of(atoms[4096]) == atoms[1]
}

test "a list keeps its chains only if they're under a 64th of the target size" {
  var heap = Collector<Int>.new()
  (size, survivors, visits) = each((63, 6301, 1), (64, 6401, 101))
  list = holder(edit heap, List.filled_by(100, _ => chain(edit heap, size)[0]))
  report = settle(edit heap, [list])
  expect report.survivors == survivors and report.visits == visits
}

test "a cluster takes in a single stray only if it has at most 64 members" {
  var heap = Collector<Int>.new()
  (size, survivors, visits) = each((64, 65, 1), (65, 66, 2))
  root = chain(edit heap, size)[0]
  label = heap.allocate(0, slots: 1)
  heap.set_link(root, 1, label)
  heap.collect([root])

  heap.set_link(label, 0, label)
  last = List.filled_by(10, _ => heap.collect([root]))[9]
  expect last.survivors == survivors and last.visits == visits
}

test "an entry is only replaced once it costs over an eighth of its cluster" {
  var heap = Collector<Int>.new()
  ring = chain(edit heap, 80)
  heap.set_link(ring[79], 0, ring[0])
  _ = settle(edit heap, [ring[0]])

  (root, visits) = each((70, [11; 8]), (69, [12, 80, 80, 80, 80, 1, 1, 1]))
  expect List.filled_by(8, _ => heap.collect([ring[root]]).visits) == visits
}

test "two chains that are summarized at different times never become one cluster" {
  var heap = Collector<Int>.new()
  (collections, visits) = each((3, 2), (0, 1))
  first = chain(edit heap, 10)
  for _ in 0..collections { heap.collect([first[0]]) }

  second = chain(edit heap, 10)
  heap.set_link(second[9], 0, first[0])
  last = List.filled_by(100, _ => heap.collect([second[0]]))[99]
  expect last.survivors == 20 and last.visits == visits
}

import clustermark { Collector, Handle }
import ./shapes { chain, settle }
import /fixtures/pieces { holder }

test "a stable group is summarized, and then takes one visit" {
  var heap = Collector<Int>.new()
  objects = chain(edit heap, 100)
  roots = [objects[0]]
  expect heap.collect(roots).newly_summarized == 0
  expect heap.collect(roots).newly_summarized == 100

  report = heap.collect(roots)
  expect report.clusters_accepted == 1 and report.visits_saved() == 99
  expect "{report}" == "kept 100 and freed 0 in 1 visit, saving 99"
  expect heap.entry_of(objects[99]) == objects[0]
}

test "a summary keeps alive what only the cluster links to" {
  var heap = Collector<Int>.new()
  objects = chain(edit heap, 10)
  busy = heap.allocate(0, slots: 1)
  heap.set_link(objects[5], 1, busy)
  for frame in 0..6 {
    heap.set_link(busy, 0, heap.allocate(frame))
    report = heap.collect([objects[0]])
    expect report.survivors == 12 and report.visits == if frame < 2 { 12 } else { 3 }
  }
}

test "reaching the middle of a cluster keeps only what that leads to" {
  var heap = Collector<Int>.new()
  objects = chain(edit heap, 100)
  _ = settle(edit heap, [objects[0]])

  report = heap.collect([objects[90]])
  expect report.survivors == 10 and report.freed == 90 and report.clusters_dissolved == 1
  expect not heap.has(objects[89]) and heap.has(objects[90])
}

test "a member that's reached before its entry costs no visit" {
  var heap = Collector<Int>.new()
  objects = chain(edit heap, 100)
  detour = chain(edit heap, 3)
  _ = settle(edit heap, [objects[0], detour[0]])
  heap.set_link(detour[2], 0, objects[0])
  expect heap.collect([objects[50], detour[0]]).visits == 4

  // No mark was left behind on the member.
  expect heap.collect([objects[99]]).survivors == 1
}

test "a member that leads back to the entry keeps the whole cluster" {
  var heap = Collector<Int>.new()
  ring = chain(edit heap, 100)
  heap.set_link(ring[99], 0, ring[0])
  _ = settle(edit heap, [ring[0]])

  for _ in 0..20 {
    report = heap.collect([ring[98]])
    expect report.survivors == 100 and report.visits == 3 and report.clusters_dissolved == 0
  }
}

test "a cluster whose entry has become a long way round gets a new one" {
  var heap = Collector<Int>.new()
  ring = chain(edit heap, 100)
  heap.set_link(ring[99], 0, ring[0])
  _ = settle(edit heap, [ring[0]])

  visits = List.filled_by(7, _ => heap.collect([ring[10]]).visits)
  expect visits == [91, 100, 100, 100, 100, 1, 1] and heap.entry_of(ring[0]) == ring[10]
}

test "a small cluster gets a new entry if its old one no longer saves most visits" {
  var heap = Collector<Int>.new()
  size = each(4..=8)
  ring = chain(edit heap, size)
  heap.set_link(ring[size - 1], 0, ring[0])
  _ = settle(edit heap, [ring[0]])

  root = ring[size - 3]
  for _ in 0..5 { heap.collect([root]) }
  expect heap.collect([root]).visits == 1 and heap.entry_of(ring[0]) == root
}

test "a cluster that's about to get a new entry takes in no strays" {
  var heap = Collector<Int>.new()
  ring = chain(edit heap, 20)
  stray = heap.allocate(0, slots: 1)
  heap.set_link(ring[19], 0, ring[0])
  heap.set_link(ring[0], 1, stray)
  heap.collect([ring[0]])
  heap.set_link(stray, 0, stray)
  expect heap.collect([ring[0]]).newly_summarized == 20
  expect heap.collect([ring[1]]).newly_summarized == 0
}

test "clusters that only link to each other are freed" {
  var heap = Collector<Int>.new()
  first = chain(edit heap, 10)
  second = chain(edit heap, 10)
  heap.set_link(first[9], 0, second[0])
  heap.collect([first[0]])

  // The second becomes stable a collection later, so it makes a cluster of its own.
  for at in 0..10 { heap.set_link(second[at], 1, first[at]) }
  expect settle(edit heap, [first[0]]).clusters_accepted == 2
  expect heap.collect([]).freed == 20
}

test "a write dissolves its own cluster's summary, and no other" {
  var heap = Collector<Int>.new()
  edited = chain(edit heap, 10)
  other = chain(edit heap, 10)
  roots = [edited[0], other[0]]
  _ = settle(edit heap, roots)

  added = heap.allocate(0)
  heap.set_link(edited[4], 0, added)
  expect heap.entry_of(edited[0]) is none and heap.entry_of(other[9]) == other[0]
  report = heap.collect(roots)
  expect report.clusters_dissolved == 1 and report.clusters_accepted == 1
  expect report.freed == 5 and heap.has(added) and not heap.has(edited[5])
}

test "a summary outlasts a new value, a link that's stored again, and a link into the cluster" {
  var heap = Collector<Int>.new()
  objects = chain(edit heap, 10)
  _ = settle(edit heap, [objects[0]])

  if edit heap.get(objects[3]) is some(value) { value = 42 }
  heap.set_link(objects[3], 0, objects[4])
  heap.set_link(heap.allocate(0, slots: 1), 0, objects[3])
  expect heap.collect([objects[0]]).visits == 1 and heap.get(objects[3]) == 42
}

// Returns two clusters of 20. The first links to each of the second's last ten members.
fn neighbors(edit heap: Collector<Int>) -> (List<Handle>, List<Handle>) {
  first = chain(edit heap, 20)
  second = chain(edit heap, 20)
  for at in 10..20 { heap.set_link(first[at], 1, second[at]) }
  expect settle(edit heap, [second[0], first[0]]).visits == 2
  (first, second)
}

test "many links into a neighbor keep only what they lead to" {
  var heap = Collector<Int>.new()
  (first, second) = neighbors(edit heap)
  expect heap.collect([first[0]]).freed == 10 and heap.has(second[10])
  expect heap.collect([first[0]]).freed == 0
}

test "a cluster that takes a neighbor's place doesn't stand in for it" {
  var heap = Collector<Int>.new()
  (first, _) = neighbors(edit heap)
  heap.collect([first[0]])

  roots = [first[0], chain(edit heap, 20)[0]]
  for _ in 0..8 { expect heap.collect(roots).survivors == 50 }
}

test "what only a border leads to survives when its neighbor is replaced" {
  var heap = Collector<Int>.new()
  (first, second) = neighbors(edit heap)

  // Each write cuts the second chain, and leaves the piece after it with no other way in.
  for at in [13, 9, 18] {
    heap.set_link(second[at], 0, none)
    for _ in 0..20 { expect heap.collect([first[0], second[0]]).survivors == 40 }
  }
}

test "a border still keeps what it leads to once the new neighbor's entry is lost" {
  var heap = Collector<Int>.new()
  (first, second) = neighbors(edit heap)
  heap.set_link(second[13], 0, none)
  for _ in 0..20 { heap.collect([second[0], first[0]]) }
  expect heap.entry_of(second[10]) == second[0]
  expect heap.collect([first[0]]).freed == 10 and heap.has(second[10])
}

test "an exit is found in a page that's all one cluster's, whatever its objects' size" {
  var heap = Collector<Int>.new()
  slots = each(2, 17)
  objects = List.filled_by(200, at => heap.allocate(at, slots))
  for at in 1..200 { heap.set_link(objects[at - 1], 0, objects[at]) }
  busy = heap.allocate(0, slots: 1)
  heap.set_link(objects[100], 1, busy)
  for frame in 0..4 {
    heap.set_link(busy, 0, heap.allocate(frame))
    expect heap.collect([objects[0]]).survivors == 202
  }
}

test "storing a link again doesn't hide the next change from the write barrier" {
  var heap = Collector<Int>.new()
  size = each(16, 17)
  items = List.filled_by(size, at => heap.allocate(at))
  list = holder(edit heap, items)
  expect settle(edit heap, [list]).visits == 1

  heap.set_link(list, 0, items[0])
  added = heap.allocate(size)
  heap.set_link(list, 1, added)
  expect heap.entry_of(list) is none
  expect heap.collect([list]).freed == 1 and heap.has(added) and not heap.has(items[1])
}

test "small groups that are gathered backward get the entry that the trace comes to first" {
  var heap = Collector<Int>.new()
  [a, b, c, d, e, f] = List.filled_by(6, at => heap.allocate(at, slots: 2)) else panic("six")
  for (source, slot, target) in [(a, 0, e), (b, 0, e), (c, 0, d), (d, 0, f), (d, 1, b), (f, 0, c)] {
    heap.set_link(source, slot, target)
  }

  roots = [a, b, c, e]
  _ = settle(edit heap, roots)
  for _ in 0..1000 {
    report = heap.collect(roots)
    expect report.clusters_dissolved == 0 and report.visits == 2
  }
}

test "an entry that a write elsewhere has made poor is replaced, though the roots stay the same" {
  var heap = Collector<Int>.new()
  ring = chain(edit heap, 100)
  heap.set_link(ring[99], 0, ring[0])
  heap.collect([ring[0]])

  // The root is a collection younger, so it's left out of the ring's cluster.
  root = holder(edit heap, [ring[0]])
  expect settle(edit heap, [root]).visits == 2
  heap.set_link(root, 0, ring[10])
  for _ in 0..10 { heap.collect([root]) }
  expect heap.collect([root]).visits == 1 and heap.entry_of(ring[0]) == root
}

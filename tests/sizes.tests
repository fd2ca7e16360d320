import clustermark { Collector, Options }
import ./shapes { chain, settle }
import /fixtures/pieces { holder }

test "a long chain is cut up, so that a write dissolves only one piece" {
  var heap = Collector<Int>.new(Options { target_size: 100 })
  objects = chain(edit heap, 1000)
  expect settle(edit heap, [objects[0]]).visits == 10

  heap.set_link(objects[550], 1, objects[0])
  expect heap.collect([objects[0]]).visits == 9 + 100
}

test "each molecule of a large scene gets a cluster of its own" {
  var heap = Collector<Int>.new()
  molecules = List.filled_by(50, _ => chain(edit heap, 100)[0])
  scene = holder(edit heap, molecules)
  expect settle(edit heap, [scene]).visits == 1 + 50
  expect molecules.all(molecule => heap.entry_of(molecule) == molecule)
}

test "tiny molecules stay with their container, unless writes keep dissolving it" {
  var heap = Collector<Int>.new(Options { target_size: 640, longest_wait: 8 })
  waters = List.filled_by(200, _ => chain(edit heap, 5)[0])
  scene = holder(edit heap, waters)
  expect settle(edit heap, [scene]).visits == 1

  for at, (wait, visits) in [(4, 1), (8, 1 + 200)] {
    heap.set_link(waters[at], 1, scene)
    for _ in 0..wait { heap.collect([scene]) }
    expect heap.collect([scene]).visits == visits
  }
}

test "items that become stable after their container join its cluster" {
  var heap = Collector<Int>.new()
  atoms = List.filled_by(1000, at => heap.allocate(at, slots: 1))
  molecules = List.filled_by(10, at => holder(edit heap, atoms[100 * at..100 * (at + 1)]))
  scene = holder(edit heap, molecules)
  heap.collect([scene])

  outsider = chain(edit heap, 4)[0]
  for atom in atoms { heap.set_link(atom, 0, outsider) }
  expect heap.collect([outsider, scene]).newly_summarized == 11
  expect heap.collect([outsider, scene]).newly_summarized == 1004

  // Only the summary leads to the outsider now.
  report = heap.collect([scene])
  expect report.visits == 2 and report.freed == 0
}

test "items whose list is dropped join the cluster of another list that has them" {
  var heap = Collector<Int>.new()
  size = each(7, 8, 1000)
  items = List.filled_by(size, at => heap.allocate(at))
  dropped = holder(edit heap, items)
  view = chain(edit heap, 4)[0]
  heap.set_link(view, 1, holder(edit heap, items))
  expect settle(edit heap, [dropped, view]).visits == 2

  for _ in 0..4 { heap.collect([view]) }
  report = heap.collect([view])
  expect report.survivors == size + 5 and report.visits == 1
}

test "objects that only link to earlier ones are still grouped" {
  var heap = Collector<Int>.new()
  roots = chain(edit heap, 100).reversed()
  expect settle(edit heap, roots).visits == 1
}

test "a large cluster doesn't risk taking in a single stray" {
  var heap = Collector<Int>.new()
  objects = chain(edit heap, 100)
  busy = heap.allocate(0, slots: 1)
  heap.set_link(objects[0], 1, busy)
  heap.collect([objects[0]])
  heap.set_link(busy, 0, busy)
  expect settle(edit heap, [objects[0]]).visits == 2 and heap.entry_of(busy) is none
}

test "among many objects that can't be grouped, only a large group is summarized at once" {
  var heap = Collector<Int>.new()
  var roots = List.filled_by(5000, at => heap.allocate(at))
  _ = settle(edit heap, roots)

  // The last search was in the second collection, so the next is due in the 34th.
  (size, summarized_in) = each((1000, 5), (10, 34))
  roots.push(chain(edit heap, size)[0])
  for number in 4..=summarized_in {
    expect heap.collect(roots).newly_summarized == if number == summarized_in { size } else { 0 }
  }
}

test "work is left while a search is put off, unless the new objects are written to or freed" {
  var heap = Collector<Int>.new()
  var roots = List.filled_by(5000, at => heap.allocate(at))
  expect not settle(edit heap, roots).has_work_left

  added = heap.allocate(0, slots: 1)
  roots.push(added)
  expect not heap.collect(roots).has_work_left
  for _ in 5..33 { expect heap.collect(roots).has_work_left }

  match each(0..3) {
    0 => expect heap.collect(roots).has_work_left
    1 => heap.set_link(added, 0, added)
    else => _ = roots.pop()
  }

  expect not heap.collect(roots).has_work_left
}

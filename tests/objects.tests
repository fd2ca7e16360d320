import clustermark { Collector }

test "a collection keeps what the roots lead to, and frees a cycle that they don't" {
  var heap = Collector<Text>.new()
  root = heap.allocate("root", slots: 2)
  kept = heap.allocate("kept")
  lost = heap.allocate("lost", slots: 2)
  heap.set_link(root, 1, kept)
  heap.set_link(lost, 0, lost)
  heap.set_link(lost, 1, kept)

  report = heap.collect([root, root])
  expect report.survivors == 2 and report.freed == 1 and report.visits == 2
  expect heap.get(kept) == "kept" and heap.get(lost) is none
  expect heap.link(root, 0) is none and heap.link(root, 1) == kept
  expect heap.collect([]).freed == 2 and heap.count() == 0
}

test "a freed object isn't mistaken for the one that takes its place" {
  var heap = Collector<Text>.new()
  gone = heap.allocate("gone", slots: 1)
  heap.collect([])
  next = heap.allocate("next", slots: 1)

  expect heap.get(gone) is none and not heap.has(gone)
  expect heap.slot_count(gone) fails :freed(_)
  expect heap.link(gone, 0) fails :freed(_)
  expect heap.set_link(gone, 0, next) fails :freed(_)
  expect heap.set_link(next, 0, gone) fails :freed(_)
  expect heap.collect([gone]) fails :freed(_)
  expect heap.get(next) == "next" and heap.link(next, 0) is none
}

test "a freed handle is refused as freed, whatever the slot" {
  var heap = Collector<Int>.new()
  gone = heap.allocate(0, slots: 2)
  heap.collect([])
  slot = each(-1, 0, 2)
  expect heap.link(gone, slot) fails :freed(_)
  expect heap.set_link(gone, slot, none) fails :freed(_)
}

test "a slot that the object doesn't have is refused" {
  var heap = Collector<Int>.new()
  object = heap.allocate(0, slots: 2)
  slot = each(-1, 2, Int.max_value())
  expect heap.link(object, slot) fails :no_such_slot(_)
  expect heap.set_link(object, slot, none) fails :no_such_slot(_)
}

test "an object with more slots than can be addressed is refused" {
  var heap = Collector<Int>.new()
  expect heap.allocate(0, slots: 1 << 32) fails :full
  expect heap.count() == 0
}

test "a freed handle can't write to the object that took its place and was just written to" {
  var heap = Collector<Text>.new()
  slots = each(1, 16, 17)
  gone = heap.allocate("gone", slots)
  heap.collect([])
  next = heap.allocate("next", slots)
  heap.set_link(next, 0, next)

  expect heap.set_link(gone, 0, each(none, some(next))) fails :freed(handle) and handle == gone
  expect heap.link(next, 0) == next
}

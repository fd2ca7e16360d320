test "a freed object's value is dropped at once, even from a cluster" {
  var heap = Collector<Text>.new()
  root = heap.allocate("root", slots: 5)
  for slot in 0..5 { heap.set_link(root, slot, heap.allocate("item")) }
  for _ in 0..each(0, 3) { heap.collect([root]) }
  heap.collect([])
  expect heap.values.all(value => value is none)
}

test "the values that are left are just the survivors', however many of a page's objects die" {
  var heap = Collector<Int>.new()
  objects = List.filled_by(200, at => heap.allocate(at))
  list = heap.allocate(-1, slots: 200)
  for slot, object in objects { heap.set_link(list, slot, object) }
  for _ in 0..each(0, 3) { heap.collect([list]) }

  kept = each(0, 1, 63, 64, 65, 200)
  heap.collect(objects[..kept])
  expect heap.values.filter_map(value => value).sorted() == List.filled_by(kept, at => at)
}

test "emptying drops every value" {
  var heap = Collector<Text>.new()
  root = heap.allocate("root", slots: 5)
  for slot in 0..5 { heap.set_link(root, slot, heap.allocate("item")) }
  for _ in 0..each(0, 3) { heap.collect([root]) }
  expect heap.clear() == 6 and heap.values.is_empty()
}

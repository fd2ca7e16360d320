test "a freed object's value is dropped at once, even from a cluster" {
  var heap = Collector<Text>.new()
  root = heap.allocate("root", slots: 5)
  for slot in 0..5 { heap.set_link(root, slot, heap.allocate("item")) }
  for _ in 0..each(0, 3) { heap.collect([root]) }
  heap.collect([])
  expect heap.values.all(value => value is none)
}

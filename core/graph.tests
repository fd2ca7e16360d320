// No generated test would get this far, so it starts at the last generation.
test "an id is retired before its generations start over" {
  var graph = Graph.new()
  first = graph.add(0) else panic("there's room")
  graph.generations[first] = 0xffff_ffff
  graph.free(first)
  expect graph.add(0) == first + 1
  expect not graph.has(first, each(0, 1, 0xffff_ffff))
}

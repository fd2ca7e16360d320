// Each object links to the next by slot 0, and has slot 1 to spare.
fn Engine.add_chain(edit self, size: Size) -> List<ObjectId> {
  objects = List.filled_by(size, _ => {
    expect @make_room(2)
    @add(2).0
  })

  for at in 1..size { @write(objects[at - 1], 0, objects[at]) }
  objects
}

fn Engine.write(edit self, object: ObjectId, slot: Int, target: ObjectId) {
  @set_link(object, @graph.version(object), slot, target)
}

// No report shows this, but without it a crystal's trace gets slower with each edit.
test "a border can be skipped again once its neighbor has been replaced" {
  var engine = Engine.new(Options {})
  (first, second) = (engine.add_chain(20), engine.add_chain(20))
  for at in 10..20 { engine.write(first[at], 1, second[at]) }
  for _ in 0..2 { _ = engine.collect([second[0], first[0]]) }

  engine.write(second[0], 1, second[0])
  for _ in 0..4 { _ = engine.collect([second[0], first[0]]) }
  borders = engine.clusters.table[engine.notes.cluster_of(first[0])].borders
  expect borders is [border] and engine.clusters.has_neighbor(border) and border.others.is_empty()
}

fn Graph.add_one(edit self, slot_count: Size) -> ObjectId {
  @add(slot_count, (_, _) => {}) else panic("there's room")
}

fn Graph.free_one(edit self, object: ObjectId) {
  @close_pages()
  @free(page_of(object), pages.bit_of(object))
}

// No generated test would get this far, so it starts at the last generation.
test "an id is retired before its generations start over" {
  var graph = Graph.new()
  slot_count = each(0, 100)
  first = graph.add_one(slot_count)
  neighbors = List.filled_by(each(0, 2), _ => graph.add_one(slot_count))
  graph.pages[1].generations = Column.of(last_generation - 1)
  for object in [first] + neighbors {
    graph.free_one(object)
    expect page_of(graph.add_one(slot_count)) == 2
  }

  expect not graph.has(first, each(0, 1, last_generation - 1, last_generation))
}

test "an empty page goes to objects of another size" {
  var graph = Graph.new()
  for slot_count in 0..=most_in_small_object { graph.free_one(graph.add_one(slot_count)) }
  expect graph.page_count() == 2
}

type Step = add(u8, u8) | free(u8, u8)

test "objects start empty, never overlap, and are never found again" (steps: List<Step>) {
  // Each object links to itself in every slot.
  var graph = Graph.new(), held = List<(ObjectId, Generation, Size)>(), freed = copy held
  for step in steps {
    match step {
      :add(count, size) => for _ in 0..count % 70 {
        slot_count = [0, 1, 2, 16, 17, 40][size % 6]
        object = graph.add_one(slot_count)
        expect graph.links(object) == List.filled(slot_count, no_object)
        for slot in 0..slot_count { _ = graph.set_link(object, slot, object) }
        held.push((object, graph.generation(object), slot_count))
      }
      :free(count, pick) => for _ in 0..min(Int(count), held.size) {
        gone = held.remove(Int(pick) % held.size)
        graph.free_one(gone.0)
        freed.push(gone)
      }
    }
  }

  expect graph.count == held.size
  for (object, generation, _) in freed { expect not graph.has(object, generation) }
  for (object, generation, slot_count) in held {
    expect graph.has(object, generation) and graph.links(object) == List.filled(slot_count, object)
  }
}

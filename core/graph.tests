fn Graph.add_one(edit self, slot_count: Size) -> ObjectId {
  expect @has_room(slot_count) or @make_room(slot_count) is not :full
  (object, version) = @add(slot_count)
  expect @version(object) == version and @has(object, version)

  // A handle from another collector mustn't find an id that's only been set aside.
  if @has_room(slot_count) { expect not @has(object + 1, version + 1) }
  object
}

fn Graph.free_one(edit self, object: ObjectId) {
  @close_pages()
  @free(page_of(object), pages.bit_of(object))
}

// No generated test would get this far, so it starts at the last generation.
test "an id is retired before its generations start over" {
  var graph = Graph.new()
  slot_count = each(0, 100)
  graph.free_one(graph.add_one(slot_count))
  wear_out(edit graph, 1)
  first = graph.add_one(slot_count)
  neighbors = List.filled_by(each(0, 2), _ => graph.add_one(slot_count))
  for object in [first] + neighbors {
    graph.free_one(object)
    expect List.filled_by(300, _ => graph.add_one(slot_count)).all(added => page_of(added) > 1)
  }

  expect not graph.has(first, version_of(each(0, 1, last_generation - 1, last_generation), 0))
}

test "a page that has run out of generations stays retired after a clear, and no other is" {
  var graph = Graph.new()
  for _ in 0..4 * page_size { _ = graph.add_one(1) }
  retired: List<PageId> = each([1], [2, 3], [4])
  for page in retired { wear_out(edit graph, page) }

  // A page may run out in the clear or before it, and may then have objects left.
  freed = each(0, 1, all_lanes)
  graph.close_pages()
  if freed != 0 {
    for page in retired { graph.free(page, freed) }
  }

  usable = List.filled_by(7, at => u32(at + 1)).filter(page => not retired.has(page))
  for _ in 0..3 {
    graph.clear()
    added = List.filled_by(5 * page_size, _ => graph.add_one(1))
    expect Set.of(added.map(page_of)).keys() == usable[..5]
    expect added.all(object => graph.version(object) < version_of(4, 0))
  }
}

test "an empty page goes to objects of another size" {
  var graph = Graph.new()
  for slot_count in 0..=most_in_small_object { graph.free_one(graph.add_one(slot_count)) }
  expect graph.pages.size == 2
}

test "objects that come and go reuse their slots" {
  var graph = Graph.new()
  slot_count = each(1, 16, 17, 100)
  sizes = List.filled_by(5, _ => {
    for object in List.filled_by(200, _ => graph.add_one(slot_count)) { graph.free_one(object) }
    graph.pool.slots.size
  })

  expect sizes.all(size => size == sizes[0])
}

test "a page that a collection leaves part full is filled later" {
  var graph = Graph.new()
  slot_count = each(1, 17)
  for _ in 0..640 {
    _ = graph.add_one(slot_count)
    graph.close_pages()
  }

  expect graph.pages.size <= 15
}

test "pages don't pile up when one object in each frame lasts" {
  var graph = Graph.new()
  for _ in 0..640 {
    objects = List.filled_by(10, _ => graph.add_one(1))
    for object in objects[1..] { graph.free_one(object) }
  }

  expect graph.count() == 640 and graph.pages.size <= 15
}

type Step = add(u8, u8) | free(u8, u8) | clear

test "objects start empty, never overlap, and are never found again" (steps: List<Step>) {
  // Each object links to itself in every slot.
  var graph = Graph.new(), held = List<(ObjectId, Version, Size)>(), freed = copy held
  for step in steps {
    match step {
      :add(count, size) => for _ in 0..count % 70 {
        slot_count = [0, 1, 2, 16, 17, 40][size % 6]
        object = graph.add_one(slot_count)
        expect graph.links(object) == List.filled(slot_count, no_object)
        for slot in 0..slot_count {
          _ = graph.set_link(object, graph.block(object), slot, object)
        }

        held.push((object, graph.version(object), slot_count))
      }
      :free(count, pick) => for _ in 0..min(Int(count), held.size) {
        gone = held.remove(Int(pick) % held.size)
        graph.free_one(gone.0)
        freed.push(gone)
      }
      :clear => {
        graph.clear()
        freed.append(held.take())
      }
    }
  }

  expect graph.count() == held.size
  for (object, version, _) in freed { expect not graph.has(object, version) }
  for (object, version, slot_count) in held {
    expect graph.has(object, version) and graph.links(object) == List.filled(slot_count, object)
  }
}

test "filling a page's holes doesn't change which versions its older objects have" {
  var graph = Graph.new()
  objects = List.filled_by(4 * page_size, _ => graph.add_one(1))
  for at in 5..objects.size by page_size { graph.free_one(objects[at]) }
  added = graph.add_one(1)
  expect objects.has(added) and graph.has(added - 1, version_of(0, 4))
  expect not graph.has(added - 1, version_of(1, 4))
}

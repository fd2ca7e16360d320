import bytes

// Each object links to the next by slot 0, and has slot 1 to spare.
fn Engine.add_chain(edit self, size: Size) -> List<ObjectId> {
  objects = List.filled_by(size, _ => {
    expect @make_room(2)
    @add(2).0
  })

  for at in 1..size { @write(objects[at - 1], 0, objects[at]) }
  objects
}

fn Engine.write(edit self, object: ObjectId, slot: Int, target: ObjectId) {
  @set_link(object, @graph.version(object), slot, target)
}

// No report shows this, but without it a crystal's trace gets slower with each edit.
test "a border can be skipped again once its neighbor has been replaced" {
  var engine = Engine.new(Options {})
  (first, second) = (engine.add_chain(20), engine.add_chain(20))
  for at in 10..20 { engine.write(first[at], 1, second[at]) }
  for _ in 0..2 { _ = engine.collect([second[0], first[0]]) }

  engine.write(second[0], 1, second[0])
  for _ in 0..4 { _ = engine.collect([second[0], first[0]]) }
  borders = engine.clusters.table[engine.notes.cluster_of(first[0])].borders
  expect borders is [border] and engine.clusters.has_neighbor(border) and border.others.is_empty()
}

// No report shows these either, but a trace has to look at every exit that isn't in a border.
test "idle calls have made the borders by the time that no work is left" {
  var engine = Engine.new(Options { summary_budget: 0 })
  chains = List.filled_by(3, _ => engine.add_chain(200))
  for at in 100..200 { engine.write(chains[1][at], 1, chains[0][at]) }
  for _ in 0..2 { _ = engine.collect(chains.map(chain => chain[0])) }

  budget = each(4, 30, 200)
  while engine.summarize_while_idle(budget).has_work_left {}
  cluster = engine.clusters.table[engine.notes.cluster_of(chains[1][0])]
  expect cluster.exits.is_empty() and cluster.borders is [border] and border.exits.size == 100
}

test "a cluster that grew in steps lists each exit once, and none of its own members" {
  var engine = Engine.new(Options { summary_budget: each(4, 30) })
  (chain, busy) = (engine.add_chain(200), engine.add_chain(1)[0])
  for object in chain { engine.write(object, 1, busy) }
  for frame in 0..100 {
    engine.write(busy, 0, chain[frame])
    _ = engine.collect([chain[0]])
  }

  expect engine.clusters.table[0].members.size() == 200 and engine.clusters.table[0].exits == [busy]
}

test "a search with no budget leaves no order to guess by, and no work that would need one" {
  var engine = Engine.new(Options { target_size: 8 })
  roots = [engine.add_chain(100)[0], engine.add_chain(1)[0]]
  for _ in 0..2 { _ = engine.collect(roots) }
  expect engine.tracer.order().is_empty()
  expect engine.summarize_while_idle(1) == Progress { summarized: 0, has_work_left: false }
  expect not engine.backlog.is_unfinished()
}

test "a scene is collected and summarized around the pages that were retired before a clear" {
  options = Options { summary_budget: each(none, some(30)) }
  var engine = Engine.new(options)
  _ = engine.add_chain(300)
  retired: List<PageId> = each([1], [2, 3])
  for page in retired { graph.wear_out(edit engine.graph, page) }
  engine.clear()

  var new = Engine.new(options)
  (chain, same_chain) = (engine.add_chain(300), new.add_chain(300))
  expect not chain.any(object => retired.has(pages.page_of(object)))
  for _ in 0..30 {
    expect engine.collect([chain[0]]) == new.collect([same_chain[0]])
  }

  expect engine.collect([chain[0]]).visits == 1
  expect engine.collect([chain[100]]).freed == 100
}

fn size_of<T: Owned>(table: T) -> Int { bytes.memory_size(table) else panic("it can be measured") }

// If this fails, emptying may reserve more than it has freed, and stop a task. Lower the table's
// least_bytes, and then run test/limits.sh and test/memory.sh.
test "no table is counted as more memory than it takes" {
  var engine = Engine.new(Options { target_size: each(4, 4096) })
  root = engine.add_chain(each(1000, 60_000))[0]
  for _ in 0..each(0, 3) { _ = engine.collect([root]) }
  if each(false, true) { _ = engine.collect([]) }

  expect engine.graph.least_bytes() <= size_of(engine.graph)
  expect engine.notes.least_bytes() <= size_of(engine.notes)
  expect engine.clusters.least_bytes() <= size_of(engine.clusters)
  expect engine.tracer.least_bytes() <= size_of(engine.tracer)

  (counted, before) = (engine.least_bytes(), size_of(engine))
  engine.clear()
  expect counted <= before - size_of(engine)
}

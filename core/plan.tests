import random
import ./ready_graph { Link, first }
import ./tree { Tree }

// Each object has a few links, and the first has many. Most of them are ready.
fn tangle(size: Int, edit rng: random.Rng) -> (Graph, Notes) {
  slot_count = 20 + rng.below(600)
  var links = List<List<Link>>(), unstable = List<Int>()
  for at in 0..size {
    links.push(List.filled_by(rng.below(if at == 0 { 30 } else { 4 }), _ => {
      target = rng.below(size)
      Link { slot: rng.below(slot_count), target }
    }))

    if at > 0 and rng.below(10) == 0 { unstable.push(at) }
  }

  ready_graph.build(links, slot_count, unstable)
}

// Each part's top, and its members in the order of their ids.
type Parts = List<(ObjectId, List<ObjectId>)>

fn parts_of_tree(graph: Graph, take notes: Notes, options: Options, size: Int) -> Parts {
  var tree = Tree.new(size), scratch = List.filled(size, no_object)
  tree.grow(graph, edit notes.flags, first)
  tree.cut(notes, options, edit scratch)
  List.filled_by(tree.part_count(), number => {
    part_size = tree.copy_part(number, edit scratch, graph.scene)
    (scratch[0], scratch[..part_size].sorted())
  })
}

test "a plan has the parts that a tree does, however often it stops" (seed: Int) {
  var rng = random.new(seed)
  size = 1 + rng.below(300)
  options = Options { min_size: 2 + rng.below(4), target_size: 2 + rng.below(size) }
  (graph, notes) = tangle(size, edit rng)

  var plan = Plan.new(size), parts = Parts()
  plan.start(first)
  while not plan.is_done() {
    var steps = rng.below(20)
    part = plan.next_part(graph, notes, options, edit steps) else continue
    members = List.filled_by(size, at => first + u32(at)).filter(at => plan.members.has(at))
    expect part.size == members.size
    parts.push((part.top, members))
  }

  expect parts.sorted() == parts_of_tree(graph, notes, options, size).sorted()
}

import random
import ./ready_graph { Link, first }

fn count_reached(seed: ObjectId, claimed: ObjectSet, graph: Graph) -> Int {
  var reached = Set<ObjectId>(), pending: List<ObjectId> = [seed]
  while pending.pop() is some(object) {
    if object != no_object and not claimed.has(object) and reached.add(object) {
      pending.extend(graph.links(object))
    }
  }

  reached.size
}

fn is_stray(object: ObjectId, claimed: ObjectSet) -> Bool {
  object != no_object and not claimed.has(object)
}

test "a probe agrees with a plain count, however often it stops" (seed: Int) {
  var rng = random.new(seed)
  (size, slot_count, min_size) = (1 + rng.below(40), each(3, 600), 2 + rng.below(8))
  links = List.filled_by(size, _ => {
    List.filled_by(rng.below(3), _ => Link { slot: rng.below(slot_count), target: rng.below(size) })
  })

  (graph, notes) = ready_graph.build(links, slot_count)
  var probe = Probe.new(min_size), unstopped = Probe.new(min_size), claimed = ObjectSet.new()
  for _ in 0..100 {
    if rng.below(20) == 0 { _ = claimed.add(first + u32(rng.below(size))) }
    top = first + u32(rng.below(size))
    var answer: Bool? = none
    while answer is none {
      var steps = rng.below(400)
      answer =
        probe.leads_to_enough_within(edit steps, top, graph, notes, at => is_stray(at, claimed))
    }

    expect answer == (count_reached(top, claimed, graph) >= min_size)
    expect answer == unstopped.leads_to_enough(top, graph, notes, at => is_stray(at, claimed))
  }
}

test "a large object that many seeds lead to is only read twice" {
  (graph, notes) =
    ready_graph.build(List.filled(100, [Link { slot: 0, target: 0 }]), slot_count: 1000)
  var probe = Probe.new(4), steps = 1_000_000
  for at in 1..100 {
    top = first + u32(at)
    answer =
      probe.leads_to_enough_within(edit steps, top, graph, notes, object => object != no_object)
    expect answer == false
  }

  expect 1_000_000 - steps < (99 + 3) * 1000
}

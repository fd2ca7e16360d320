import ./object_set { ObjectSet }
import ./ready_graph { Link, first }
import ./roots { Ranked }

type Sample { graph: Graph, notes: Notes, clusters: Clusters = Clusters.new() }

// Summarizes a graph in which every object is stable, apart from those that are listed.
fn summarized(links: [List<u32>], unstable: [Int], options: Options) -> Sample {
  in_slots = links.map(targets => {
    List.filled_by(targets.size, slot => Link { slot, target: targets[slot] })
  })

  slot_count = links.map(targets => targets.size).max() else 0
  (graph, notes) = ready_graph.build(in_slots, slot_count, unstable)
  var sample = Sample { graph, notes }
  stable = sample.notes.flags.count(flags => flags == ready)
  var objects = List.filled_by(links.size, at => first + u32(at)), seeds = Seeds.new()
  seeds.start(Ranked { lasting: objects, recent: [] }, is_thorough: false, has_budget: false)
  _ = summarize(
    sample.graph,
    edit sample.notes,
    edit sample.clusters,
    edit seeds,
    edit objects,
    stable,
    options,
    now: 0,
  )
  sample
}

test "a cluster stops at an unstable object, and lists it once as an exit" {
  sample = summarized([[1, 2], [3, 4], [4, 0], [], [5], []], unstable: [4], Options {})
  expect sample.clusters.in_use == [0]
  cluster = sample.clusters.table[0]
  expect sample.clusters.statuses[0].entry == first
  expect cluster.members.others == [64, 65, 66, 67] and cluster.exits == [68]
  expect states.is_loose(sample.notes.flags[first + 5])
}

type Small = Int where 0 <= it < 12

test "every cluster keeps its promises" (edges: List<(Small, Small)>, unstable: (Small, Small)) {
  links = List.filled_by(12, from => edges.filter(edge => edge.0 == from).map(edge => u32(edge.1)))
  sample = summarized(links, [unstable.0, unstable.1], Options {
    min_size: each(2, 4),
    target_size: each(3, 4096),
  })

  expect states.is_loose(sample.notes.flags[first + unstable.0])
    and states.is_loose(sample.notes.flags[first + unstable.1])
  expect_promises_kept(sample, links, is_growing: false)
}

test "a cluster keeps its promises after each step of its growth" (
  edges: List<(Small, Small)>,
  unwanted: Small,
) {
  links = List.filled_by(12, from => {
    edges.filter(edge => edge.0 == from).map(edge => u32(edge.1)) + [u32((from + 1) % 12)]
  })

  var sample = summarized(links, List.filled_by(10, at => at + 2), Options { min_size: 2 })
  sample.notes.flags[first + 2..first + 12].fill(ready)
  (objects, steps) = each((1, 100), (100, 1), (3, 5))
  var wanted = ObjectSet.new(), settled = 0
  for at in 0..12 {
    if at != unwanted { _ = wanted.add(first + u32(at)) }
  }

  while settled < sample.clusters.table[0].exits.size {
    var left = Allowance { objects, steps }
    growth =
      sample.clusters.grow(0, settled, wanted, sample.graph, edit sample.notes, edit left, now: 0)
    settled = growth.settled
    expect growth.added.size <= objects and not growth.added.has(first + u32(unwanted))
    expect_promises_kept(sample, links, is_growing: true)
  }

  expect sample.clusters.table[0].exits.all(exit => exit == first + unwanted)
}

fn expect_promises_kept(sample: Sample, links: [List<u32>], is_growing: Bool) {
  expect sample.notes.flags[first..].all(flags => flags & (marked | listed) == 0)
  for id in sample.clusters.in_use {
    cluster = sample.clusters.table[id]
    inside = List.filled_by(12, at => first + u32(at)).filter(at => sample.notes.is_in(at, id))
    expect cluster.members.others.sorted() == inside

    var found = Set.of([sample.clusters.statuses[id].entry]), outside = Set<u32>()
    for _ in inside {
      for target in found.keys().flat_map(member => links[member - first].map(at => first + at)) {
        if inside.has(target) { found.add(target) } else { outside.add(target) }
      }
    }

    expect found.keys().sorted() == inside
    var recorded = cluster.all_exits().sorted()
    if is_growing {
      recorded.dedup()
      recorded.retain(exit => exit != pages.no_object and not inside.has(exit))
    }

    expect recorded == outside.keys().sorted()
  }
}

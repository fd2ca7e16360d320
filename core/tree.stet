// A spanning tree of the ready objects that one seed leads to, and where to cut it into clusters.
// Any part of the tree is fully reachable from its top, so any cut gives sound clusters.

import ./backoff { Strikes }
import ./graph { Graph, batch_size }
import ./options { Options }
import ./pages { ObjectId }
import ./states { Flags, States, marked, ready }

// A branch with less than this share of the target size stays with its parent, even if that makes
// the parent too large. One cluster is much quicker to accept than a million tiny ones.
const smallest_branch_share = 64

// A node is a position in breadth-first order. So the children of nodes that follow each other
// follow each other too, and a part of the tree is a few spans for each of its levels.
data Span { start: u32, end: u32 }

pub type Tree {
  // These have room for every ready object. A node's children start at its item of first_children,
  // and end at the next one.
  objects: List<ObjectId>,
  first_children: List<u32>,
  pub readonly size: Size = 0,
  // The nodes that were cut off from their parents, in order.
  cuts: List<u32> = [],
  spans: List<Span> = [],
}

pub fn Tree.new(room: Size) -> Tree {
  Tree { objects: List.filled(room, 0), first_children: List.filled(room + 1, 0) }
}

pub fn Tree.all(self) -> [ObjectId] { @objects[..@size] }

// Claims the seed and all the ready objects that it leads to, by marking them. Going breadth first
// keeps a container and its items together, which leaves few exits.
pub fn Tree.grow(edit self, graph: Graph, edit flags: [Flags], seed: ObjectId) {
  flags[seed] = ready | marked
  @objects[0] = seed
  @size = claim_from_top(graph, edit flags, edit @objects, edit @first_children)
}

fn claim_from_top(
  graph: Graph,
  edit flags: [Flags],
  edit objects: [ObjectId],
  edit first_children: [u32],
) -> Size {
  var head = 0, tail = 1
  while head < tail {
    end = min(head + batch_size, tail)
    graph.prefetch_links(objects[end..tail])
    for node in head..end {
      first_children[node] = u32(tail)
      for target in graph.links(objects[node]) {
        if flags[target] != ready { continue }
        flags[target] = ready | marked
        objects[tail] = target
        tail += 1
      }
    }

    head = end
  }

  first_children[tail] = u32(tail)
  tail
}

// Works up from the leaves, and cuts the branches off any node that has too much hanging from it.
// It needs a number of scratch space for each node.
pub fn Tree.cut(edit self, notes: States, options: Options, edit sums: [u32]) {
  // A node's size is how many nodes hang from it and haven't been cut off, counting itself. Its sum
  // adds up the sizes of all the later nodes. Only differences are used, so a sum may wrap.
  var sum: u32 = 0
  @cuts.clear()
  for node in reverse 0..@size {
    sums[node] = sum
    (first, end) = (Int(@first_children[node]), Int(@first_children[node + 1]))
    var size = 1 + (sums[first - 1] -% sums[end - 1])
    if size > options.target_size {
      for child in reverse first..end {
        branch = sums[child - 1] -% sums[child]
        if branch >= smallest_branch(notes.strikes(@objects[child]), options) {
          @cuts.push(u32(child))
          size -= branch
        }
      }
    }

    sum = sum +% size
  }

  @cuts.reverse()
}

// Once waiting longer can't protect a large cluster from writes, small ones are the better bet.
inline fn smallest_branch(strikes: Strikes, options: Options) -> Int {
  is_restless = strikes > 1 and backoff.wait_for(options, strikes) == options.longest_wait
  if is_restless {
    options.min_size
  } else {
    max(options.min_size, options.target_size / smallest_branch_share)
  }
}

// How many parts the last cut made.
pub fn Tree.part_count(self) -> Int { @cuts.size + 1 }

// Copies a part out in breadth-first order, and returns its size. It needs the same scratch space.
pub fn Tree.copy_part(edit self, number: Int, edit part: [ObjectId]) -> Size {
  top: u32 = if number == 0 { 0 } else { @cuts[number - 1] }
  @spans.clear()
  @spans.push(Span { start: top, end: top + 1 })
  var size = 0, next_span = 0, next_cut = number
  while next_span < @spans.size {
    span = @spans[next_span]
    next_span += 1
    for object in @objects[span.start..span.end] {
      part[size] = object
      size += 1
    }

    var start = @first_children[span.start]
    end = @first_children[span.end]
    if start == end { continue }
    if next_cut < @cuts.size and @cuts[next_cut] < start {
      next_cut += @cuts[next_cut..].partition_point(cut => cut < start)
    }

    while next_cut < @cuts.size and @cuts[next_cut] < end {
      if start < @cuts[next_cut] { @spans.push(Span { start, end: @cuts[next_cut] }) }
      start = @cuts[next_cut] + 1
      next_cut += 1
    }

    if start < end { @spans.push(Span { start, end }) }
  }

  size
}

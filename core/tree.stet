// A spanning tree of the ready objects that one seed leads to, and where to cut it into clusters.
// Any part of the tree is fully reachable from its top, so any cut gives sound clusters.

part proofs/tree

import ./backoff { Strikes }
import ./graph { Graph, batch_size }
import ./notes { Notes }
import ./options { Options }
import ./pages { ObjectId }
import ./scene { Scene, is_connected, is_linked_from, links_to }
import ./states { Flags, flags_of, marked, ready }

// A branch with less than this share of the target size stays with its parent, even if that makes
// the parent too large. One cluster is much quicker to accept than a million tiny ones.
const smallest_branch_share = 64

// A node is a position in breadth-first order. So the children of nodes that follow each other
// follow each other too, and a part of the tree is a few spans for each of its levels.
data Span { start: u32, end: u32 }

pub type Tree {
  // These have room for every ready object. A node's children start at its item of first_children,
  // and end at the next one.
  objects: List<ObjectId>,
  first_children: List<u32>,
  pub readonly size: Size = 0,
  // The nodes that were cut off from their parents, in order.
  cuts: List<u32> = [],
  spans: List<Span> = [],
  parents: ProofOnly<List<Int>> = proof_only([]),
}

pub fn Tree.new(room: Size) -> Tree {
  Tree { objects: List.filled(room, 0), first_children: List.filled(room + 1, 0) }
}

pub fn Tree.all(self, scene: ProofOnly<Scene>) -> [ObjectId] {
  proved require @is_grown(scene)
  claim is_connected(scene, result)
    and every object: ObjectId { result.has(object) == @has(object) }

  @objects[..@size]
}

// Claims the seed and all the ready objects that it leads to, by marking them. Going breadth first
// keeps a container and its items together, which leaves few exits.
pub fn Tree.grow(edit self, graph: Graph, edit flags: [Flags], seed: ObjectId) {
  proved require graph.is_valid() and flags_of(flags, seed) == ready
  proved require every object: ObjectId {
    if flags_of(flags, object) == ready { graph.scene.has(object) }
  }

  claim @is_grown(graph.scene)
  claim every object: ObjectId {
    if @has(object) {
      flags_of(old flags, object) == ready and flags_of(flags, object) == ready | marked
    } else {
      flags_of(flags, object) == flags_of(old flags, object)
    }
  }

  @size = claim_from(seed, graph, edit flags, edit @objects, edit @first_children, edit @parents)
}

fn claim_from(
  seed: ObjectId,
  graph: Graph,
  edit flags: [Flags],
  edit objects: [ObjectId],
  edit first_children: [u32],
  edit parents: ProofOnly<List<Int>>,
) -> Size {
  proved require graph.is_valid() and flags_of(flags, seed) == ready
  proved require every object: ObjectId {
    if flags_of(flags, object) == ready { graph.scene.has(object) }
  }

  claim parents.size == result and has_claimed(old flags, flags, objects, result)
  claim has_links(graph.scene, objects, parents, result)
    and is_in_order(first_children, parents, result)
  claim result < first_children.size and first_children[result] == result

  flags[seed] = ready | marked
  objects[0] = seed
  parents = proof_only([0])
  var head = 0, tail = 1
  while head < tail {
    invariant head <= tail and tail == parents.size and has_claimed(old flags, flags, objects, tail)

    // The nodes so far are a breadth-first tree of real links.
    invariant has_links(graph.scene, objects, parents, tail)
      and is_in_order(first_children, parents, head)

    end = min(head + batch_size, tail)
    graph.prefetch_links(objects[end..tail])
    for node in head..end {
      invariant has_links(graph.scene, objects, parents, tail)
        and is_in_order(first_children, parents, node)

      first_children[node] = u32(tail)
      source = objects[node]
      prove graph.scene.has(source)
      for target in graph.links(source) {
        invariant objects[node] == source

        if flags[target] != ready { continue }
        flags[target] = ready | marked
        objects[tail] = target
        parents = proof_only(parents + [node])
        tail += 1
      }
    }

    head = end
  }

  first_children[tail] = u32(tail)
  tail
}

// Works up from the leaves, and cuts the branches off any node that has too much hanging from it.
// It needs a number of scratch space for each node.
pub fn Tree.cut(edit self, notes: Notes, options: Options, edit sums: [u32]) {
  proved require @has_shape()
  claim @is_cut()

  // A node's size is how many nodes hang from it and haven't been cut off, counting itself. Its sum
  // adds up the sizes of all the later nodes. Only differences are used, so a sum may wrap.
  var sum: u32 = 0
  @cuts.clear()
  for node in reverse 0..@size {
    sums[node] = sum
    (first, end) = (Int(@first_children[node]), Int(@first_children[node + 1]))
    var size = 1 + (sums[first - 1] -% sums[end - 1])
    if size > options.target_size {
      for child in reverse first..end {
        invariant are_falling(@cuts, child, @size)

        branch = sums[child - 1] -% sums[child]
        if branch >= smallest_branch(notes.strikes(@objects[child]), options) {
          @cuts.push(u32(child))
          size -= branch
        }
      }
    }

    sum = sum +% size
  }

  @cuts.reverse()
}

// Once waiting longer can't protect a large cluster from writes, small ones are the better bet.
pub inline fn smallest_branch(strikes: Strikes, options: Options) -> Int {
  is_restless = strikes > 1 and backoff.wait_for(options, strikes) == options.longest_wait
  if is_restless {
    options.min_size
  } else {
    max(options.min_size, options.target_size / smallest_branch_share)
  }
}

// How many parts the last cut made.
pub fn Tree.part_count(self) -> Int {
  claim every object: ObjectId { @has(object) == @is_in_parts(object, 0, result) }

  @cuts.size + 1
}

// Copies a part out in breadth-first order, and returns its size. It needs the same scratch space.
pub fn Tree.copy_part(
  edit self,
  number: Int,
  edit part: [ObjectId],
  scene: ProofOnly<Scene>,
) -> Size {
  proved require @is_grown(scene) and @is_cut() and 0 <= number < @part_count()
  claim result <= part.size and is_connected(scene, part[..result])
  claim every object: ObjectId {
    part[..result].has(object) == @is_in_parts(object, number, number + 1)
  }

  top: u32 = if number == 0 { 0 } else { @cuts[number - 1] }
  @spans.clear()
  @spans.push(Span { start: top, end: top + 1 })
  var size = 0, next_span = 0, next_cut = number

  // The part's nodes before `done` have been copied, and their children are in the spans.
  spec var done: Int = top
  prove every node in 0..@size {
    if @is_of(number, node) { node == top or top < @first_children[top] <= node }
  } by {
    top_comes_first(old self, number, node)
  }

  while next_span < @spans.size {
    invariant 0 <= next_span <= @spans.size and top <= done <= @size and 0 <= size <= part.size
    invariant (size == 0) == (done == top) and (size == 0 or is_connected(scene, part[..size]))
    invariant done > top
      or (next_span == 0 and @spans.size == 1 and @spans[0] == Span { start: top, end: top + 1 })
    invariant every object: ObjectId {
      part[..size].has(object)
        == any node in 0..done { @objects[node] == object and @is_of(number, node) }
    }

    invariant are_between(@spans, next_span, done, @first_children[done])
    invariant every node in done..@first_children[done] {
      @is_of(number, node) == is_in_spans(@spans, next_span, node)
    }

    invariant 0 <= next_cut <= @cuts.size
      and every at in 0..next_cut { @cuts[at] < @first_children[done] }

    span = @spans[next_span]
    prove every node in span.start..span.end {
      node == top or (0 <= @parents[node] < done and @is_of(number, @parents[node]))
    } by {
      part_rule(old self, number, node)
    }

    // The part goes on with this span's children, apart from those that are cut off.
    prove every node in @first_children[done]..@first_children[span.end] {
      @is_of(number, node) == (node >= @first_children[span.start] and not is_cut_off(@cuts, node))
    } by {
      next_children(old self, number, done, span, node)
    }

    next_span += 1
    prove every node in span.start..span.end {
      node == top or is_linked_from(scene, part[..size], @objects[node])
    } by {
      if node != top { prove part[..size].has(@objects[@parents[node]]) }
    }

    size = append(@objects[span.start..span.end], edit part, size, scene)
    next_cut = @add_spans(@first_children[span.start], @first_children[span.end], next_cut)
    spec done = span.end
  }

  prove every node in done..@size { not @is_of(number, node) } by {
    part_has_ended(old self, number, done, node)
  }

  size
}

// Returns the part's new size.
inline fn append(
  objects: [ObjectId],
  edit part: [ObjectId],
  size: Int,
  scene: ProofOnly<Scene>,
) -> Int {
  proved require 0 <= size <= part.size
  proved require if size == 0 {
    objects.size == 1
  } else {
    is_connected(scene, part[..size])
      and every object in objects { is_linked_from(scene, part[..size], object) }
  }

  claim result == size + objects.size
    and result <= part.size
    and is_connected(scene, part[..result])
  claim every object: ObjectId {
    part[..result].has(object) == ((old part)[..size].has(object) or objects.has(object))
  }

  for at, object in objects { part[size + at] = object }

  size + objects.size
}

// Adds the nodes from `first` to `end` that aren't cut off. The cuts before `first_cut` come before
// them all. Returns the position of the first cut that may come after.
inline fn Tree.add_spans(edit self, first: u32, end: u32, first_cut: Int) -> Int {
  proved require @is_cut() and first <= end and 0 <= first_cut <= @cuts.size
  proved require every at in 0..first_cut { @cuts[at] < first }
  claim 0 <= result <= @cuts.size and every at in 0..result { @cuts[at] < end }
  claim has_added(old @spans, @spans, @cuts, first, end)

  if first == end { return first_cut }
  var start = first, next_cut = first_cut
  if next_cut < @cuts.size and @cuts[next_cut] < start {
    next_cut += @cuts[next_cut..].partition_point(cut => cut < start)
  }

  while next_cut < @cuts.size and @cuts[next_cut] < end {
    invariant first <= start <= end and 0 <= next_cut <= @cuts.size
    invariant every at in 0..@cuts.size { (@cuts[at] < start) == (at < next_cut) }
    invariant has_added(old @spans, @spans, @cuts, first, start)

    if start < @cuts[next_cut] { @spans.push(Span { start, end: @cuts[next_cut] }) }
    start = @cuts[next_cut] + 1
    next_cut += 1
  }

  if start < end { @spans.push(Span { start, end }) }
  next_cut
}

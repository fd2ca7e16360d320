// What a grown tree is, and which part of it each node is in. None of this is compiled.

part of tree

pub spec fn Tree.is_grown(self, scene: Scene) -> Bool {
  @has_shape() and has_links(scene, @objects, @parents, @size)
}

pub spec fn Tree.has_shape(self) -> Bool {
  @size <= @objects.size
    and @parents.size == @size
    and @size < @first_children.size
    and is_in_order(@first_children, @parents, @size)
    and @first_children[@size] == @size
}

// The first `visited` nodes have all their children, in order, and the next has its first child.
spec fn is_in_order(first_children: [u32], parents: [Int], visited: Int) -> Bool {
  parents.size > 0
    and 0 <= visited <= min(parents.size, first_children.size)
    and (every node in 0..visited {
      node < first_children[node] <= parents.size
        and every earlier in 0..node { first_children[earlier] <= first_children[node] }
    })
    and every node in 1..parents.size {
      parent = parents[node]
      0 <= parent < min(node, visited)
        and first_children[parent] <= node
        and (parent + 1 == visited or node < first_children[parent + 1])
    }
}

spec fn has_links(scene: Scene, objects: [ObjectId], parents: [Int], size: Int) -> Bool {
  0 < size <= min(objects.size, parents.size)
    and (every node in 0..size {
      every earlier in 0..node { objects[earlier] != objects[node] }
    })
    and every node in 1..size {
      0 <= parents[node] < node and links_to(scene, objects[parents[node]], objects[node])
    }
}

// The first `size` objects were ready and are now claimed, and no other has changed.
pub spec fn has_claimed(before: [Flags], flags: [Flags], objects: [ObjectId], size: Int) -> Bool {
  0 <= size <= objects.size and every object: ObjectId {
    if any node in 0..size { objects[node] == object } {
      flags_of(before, object) == ready and flags_of(flags, object) == ready | marked
    } else {
      flags_of(flags, object) == flags_of(before, object)
    }
  }
}

pub spec fn Tree.is_cut(self) -> Bool {
  every at in 0..@cuts.size {
    0 < @cuts[at] < @size and every earlier in 0..at { @cuts[earlier] < @cuts[at] }
  }
}

// The cuts so far, from the last node down to `low`.
spec fn are_falling(cuts: [u32], low: Int, size: Int) -> Bool {
  every at in 0..cuts.size {
    max(low, 1) <= cuts[at] < size and every earlier in 0..at { cuts[earlier] > cuts[at] }
  }
}

// Whether the object is in one of the parts from `first` up to `end`.
pub spec fn Tree.is_in_parts(self, object: ObjectId, first: Int, end: Int) -> Bool {
  any node in 0..min(@size, @objects.size) {
    @objects[node] == object and first <= part_of(@parents, @cuts, node) < end
  }
}

pub spec fn Tree.has(self, object: ObjectId) -> Bool {
  any node in 0..min(@size, @objects.size) { @objects[node] == object }
}

spec fn part_of(parents: [Int], cuts: [u32], node: Int) -> Int {
  opaque

  decreases max(node, 0)
  claim 0 <= result <= cuts.size

  if not 0 < node < parents.size { return 0 }
  if cuts.find_where(cut => cut == node) is some(at) { return at + 1 }
  if 0 <= parents[node] < node { part_of(parents, cuts, parents[node]) } else { 0 }
}

spec fn Tree.top_of(self, number: Int) -> Int {
  if 0 < number <= @cuts.size { @cuts[number - 1] } else { 0 }
}

spec fn Tree.is_of(self, number: Int, node: Int) -> Bool {
  0 <= node < @size and part_of(@parents, @cuts, node) == number
}

spec fn is_cut_off(cuts: [u32], node: Int) -> Bool {
  any at in 0..cuts.size { cuts[at] == node }
}

// Whether the node is in one of the spans from `first` on.
spec fn is_in_spans(spans: [Span], first: Int, node: Int) -> Bool {
  any at in 0..spans.size { first <= at and spans[at].start <= node < spans[at].end }
}

// The spans from `first` on are in order, between two nodes.
spec fn are_between(spans: [Span], first: Int, low: Int, high: Int) -> Bool {
  every at in 0..spans.size {
    if first <= at {
      low <= spans[at].start < spans[at].end <= high
        and every earlier in 0..at { earlier < first or spans[earlier].end <= spans[at].start }
    }
  }
}

// The new spans have just the nodes from `low` to `high` that aren't cut off.
spec fn has_added(before: [Span], spans: [Span], cuts: [u32], low: Int, high: Int) -> Bool {
  before.size <= spans.size
    and (every at in 0..before.size { spans[at] == before[at] })
    and are_between(spans, before.size, low, high)
    and every node in low..high {
      is_in_spans(spans, before.size, node) == not is_cut_off(cuts, node)
    }
}

// A part has its top, and each child of its nodes that isn't cut off.
proof fn part_rule(tree: Tree, number: Int, node: Int) {
  require tree.has_shape()
    and tree.is_cut()
    and 0 <= number <= tree.cuts.size
    and 0 <= node < tree.size
  claim tree.is_of(number, node)
    == (node == tree.top_of(number)
      or (node > 0 and not is_cut_off(tree.cuts, node) and tree.is_of(number, tree.parents[node])))
}

proof fn top_comes_first(tree: Tree, number: Int, node: Int) {
  require tree.has_shape()
    and tree.is_cut()
    and 0 <= number <= tree.cuts.size
    and tree.is_of(number, node)
  decreases node
  claim node == tree.top_of(number)
    or tree.top_of(number) < tree.first_children[tree.top_of(number)] <= node

  if node != tree.top_of(number) { top_comes_first(tree, number, tree.parents[node]) }
}

// A part that has nothing between a node and that node's first child has nothing later either.
proof fn part_has_ended(tree: Tree, number: Int, done: Int, node: Int) {
  require tree.has_shape() and tree.is_cut() and 0 <= number <= tree.cuts.size
  require tree.top_of(number) < done <= tree.size
  require every other in done..tree.first_children[done] { not tree.is_of(number, other) }
  require done <= node < tree.size
  decreases node
  claim not tree.is_of(number, node)

  if tree.parents[node] >= done { part_has_ended(tree, number, done, tree.parents[node]) }
}

// The span is the part's next after `done`. Its nodes' children are the next after done's.
proof fn next_children(tree: Tree, number: Int, done: Int, span: Span, node: Int) {
  require tree.has_shape() and tree.is_cut() and 0 <= number <= tree.cuts.size
  require tree.top_of(number) <= done <= span.start < span.end <= tree.size
  require every other in done..span.end { tree.is_of(number, other) == (other >= span.start) }
  require tree.first_children[done] <= node < tree.first_children[span.end]
  claim tree.is_of(number, node)
    == (node >= tree.first_children[span.start] and not is_cut_off(tree.cuts, node))
}

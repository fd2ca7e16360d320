// A spanning tree of the ready objects that one seed leads to, and where to cut it into clusters.
// Any part of the tree is fully reachable from its top, so any cut gives sound clusters.

import ./backoff
import ./graph { Graph }
import ./pages { ObjectId }
import ./states { Flags, States, marked, ready }
import ./options { Options }

// A branch with less than this share of the target size stays with its parent, even if that makes
// the parent too large. One cluster is much quicker to accept than a million tiny ones.
const smallest_branch_share = 64

data Node {
  object: ObjectId,
  // The nodes are in breadth-first order, so a node's children follow those of the node before it.
  children_end: u32 = 0,
  // How many nodes hang from this one and haven't been cut off, counting itself.
  size: u32 = 1,
  is_cut_off: Bool = false,
}

pub type Tree { nodes: List<Node> = [] }

pub fn Tree.new() -> Tree { Tree {} }

// Claims the seed and all the unclaimed objects that it leads to, by marking them. Going breadth
// first keeps a container and its items together, which leaves few exits.
pub fn Tree.grow(edit self, graph: Graph, edit flags: [Flags], seed: ObjectId) {
  @nodes.clear()
  @nodes.push(Node { object: seed })
  flags[seed] |= marked
  var next = 0
  while next < @nodes.size {
    for target in graph.links(@nodes[next].object) {
      if flags[target] != ready { continue }
      flags[target] |= marked
      @nodes.push(Node { object: target })
    }

    @nodes[next].children_end = u32(@nodes.size)
    next += 1
  }
}

// Works up from the leaves, and cuts the branches off any node that has too much hanging from it.
pub fn Tree.cut(edit self, notes: States, options: Options) {
  if @nodes.size <= options.target_size { return }
  for parent in reverse 0..@nodes.size {
    (first, end) = @children(parent)
    var size = 1 + @nodes[first..end].sum(child => child.size)
    if size > options.target_size {
      for edit child in @nodes[first..end] {
        child.is_cut_off = child.size >= smallest_branch(notes.strikes(child.object), options)
        if child.is_cut_off { size -= child.size }
      }
    }

    @nodes[parent].size = u32(size)
  }
}

// Once waiting longer can't protect a large cluster from writes, small ones are the better bet.
fn smallest_branch(strikes: backoff.Strikes, options: Options) -> Int {
  is_restless = strikes > 1 and backoff.wait_for(options, strikes) == options.longest_wait
  if is_restless {
    options.min_size
  } else {
    max(options.min_size, options.target_size / smallest_branch_share)
  }
}

// Passes each part of the tree to visit, with its top first. The part list is only scratch space.
pub fn Tree.each_part(self, edit part: List<u32>, visit: fn([ObjectId])) {
  for top, node in @nodes {
    if top > 0 and not node.is_cut_off { continue }

    // Each item is a node's position until its children have been added, and then its object.
    part.clear()
    part.push(u32(top))
    var next = 0
    while next < part.size {
      (first, end) = @children(part[next])
      for child in first..end {
        if not @nodes[child].is_cut_off { part.push(u32(child)) }
      }

      part[next] = @nodes[part[next]].object
      next += 1
    }

    visit(part)
  }
}

fn Tree.children(self, parent: Int) -> (Int, Int) {
  (
    if parent == 0 { 1 } else { Int(@nodes[parent - 1].children_end) },
    Int(@nodes[parent].children_end),
  )
}

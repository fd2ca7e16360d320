// Marks all that the roots lead to.

import ./graph { Graph }
import ./header { Header }
import ./link_pool { ObjectId, no_object }

// The lists are kept from one collection to the next, for their memory.
pub type Trace {
  // The objects that were marked, in the order they were reached.
  pub readonly reached: List<ObjectId> = [],
}

pub fn Trace.new() -> Trace { Trace {} }

pub fn Trace.run(edit self, graph: Graph, edit headers: [Header], roots: [ObjectId]) {
  @reached.clear()
  @reach(edit headers, roots)

  var next = 0
  while next < @reached.size {
    @reach(edit headers, graph.links(@reached[next]))
    next += 1
  }
}

inline fn Trace.reach(edit self, edit headers: [Header], targets: [ObjectId]) {
  for target in targets {
    if target == no_object { continue }
    edit header = headers[target]
    if header.is_marked { continue }
    header.is_marked = true
    @reached.push(target)
  }
}

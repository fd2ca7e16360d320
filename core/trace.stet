// Finds all that the roots lead to. It accepts a whole cluster when it reaches the entry, and marks
// other objects one by one.

import ./clusters { Border, Cluster, Status }
import ./graph { Graph }
import ./header { ClusterId, Header }
import ./pages { ObjectId, no_object }

// The lists are kept from one collection to the next, for their memory.
pub type Trace {
  // The objects that were visited one by one, in order.
  pub readonly visited: List<ObjectId> = [],
  pub readonly accepted: List<ClusterId> = [],
  // The members that were reached from the side: before their cluster's entry was, if it ever is.
  from_side: List<ObjectId> = [],
}

pub fn Trace.new() -> Trace { Trace {} }

// Afterward, an object is reachable exactly if it's marked or its cluster is accepted.
pub fn Trace.run(
  edit self,
  graph: Graph,
  edit headers: [Header],
  clusters: [Cluster],
  edit statuses: [Status],
  roots: [ObjectId],
) {
  @visited.clear()
  @accepted.clear()
  @from_side.clear()
  @reach(edit headers, edit statuses, roots)

  var next_object = 0, next_cluster = 0, next_with_borders = 0, next_from_side = 0
  loop {
    while next_object < @visited.size {
      @reach(edit headers, edit statuses, graph.links(@visited[next_object]))
      next_object += 1
    }

    if next_cluster < @accepted.size {
      id = @accepted[next_cluster]
      if statuses[id].has_exits { @reach(edit headers, edit statuses, clusters[id].exits) }
      next_cluster += 1
    } else if next_with_borders < @accepted.size {
      // By now, every neighbor that can be accepted without a visit has been.
      id = @accepted[next_with_borders]
      next_with_borders += 1
      if not statuses[id].has_exits { continue }
      for border in clusters[id].borders {
        if not can_skip(border, clusters, statuses) {
          @reach(edit headers, edit statuses, border.exits)
        }
      }
    } else if next_from_side < @from_side.size {
      // These come last, since any other work may still reach the entry and save the visit.
      member = @from_side[next_from_side]
      next_from_side += 1
      edit status = statuses[headers[member].cluster]
      if status.is_accepted { continue }
      status.side_visits += 1
      @visited.push(member)
    } else {
      break
    }
  }

  // No sweep looks at an accepted cluster's members, so none would clear these marks.
  for member in @from_side {
    edit header = headers[member]
    if statuses[header.cluster].is_accepted { header.is_marked = false }
  }
}

fn can_skip(border: Border, clusters: [Cluster], statuses: [Status]) -> Bool {
  statuses[border.neighbor].is_accepted
    and clusters[border.neighbor].summarized_at == border.neighbor_summarized_at
}

inline fn Trace.reach(
  edit self,
  edit headers: [Header],
  edit statuses: [Status],
  targets: [ObjectId],
) {
  for target in targets {
    if target == no_object { continue }
    edit header = headers[target]
    if header.is_marked { continue }
    if header.is_loose() {
      header.is_marked = true
      @visited.push(target)
      continue
    }

    edit status = statuses[header.cluster]
    if status.is_accepted { continue }
    if status.entry == target {
      status.is_accepted = true
      @accepted.push(header.cluster)
    } else {
      header.is_marked = true
      @from_side.push(target)
    }
  }
}

// Finds all that the roots lead to. It accepts a whole cluster when it reaches the entry, and marks
// other objects one by one.

import ./clusters { Border, Cluster, Status }
import ./graph { Graph }
import ./pages { ObjectId }
import ./states { ClusterId, Flags, States, is_loose, marked }

// The lists are kept from one collection to the next, for their memory.
pub type Trace {
  // Every object that was reached, in order.
  pub readonly reached: List<ObjectId> = [],
  pub readonly accepted: List<ClusterId> = [],
  // The members that were reached from the side, which is anywhere but their cluster's entry.
  from_side: List<ObjectId> = [],
}

pub fn Trace.new() -> Trace { Trace {} }

// Afterward, an object is reachable exactly if it's marked or its cluster is accepted. Returns the
// number of visits.
pub fn Trace.run(
  edit self,
  graph: Graph,
  edit notes: States,
  clusters: [Cluster],
  edit statuses: [Status],
  roots: [ObjectId],
) -> Size {
  @reached.clear()
  @accepted.clear()
  @from_side.clear()
  @reach(edit notes.flags, roots)

  var next_object = 0, next_cluster = 0, next_with_borders = 0, next_from_side = 0, side_visits = 0
  loop {
    while next_object < @reached.size {
      object = @reached[next_object]
      next_object += 1
      flags = notes.flags[object]
      if is_loose(flags) {
        @reach(edit notes.flags, graph.links(object))
      } else if flags & states.entry == 0 {
        @from_side.push(object)
      } else {
        id = notes.cluster_of(object)
        statuses[id].is_accepted = true
        @accepted.push(id)
      }
    }

    if next_cluster < @accepted.size {
      id = @accepted[next_cluster]
      if statuses[id].has_exits { @reach(edit notes.flags, clusters[id].exits) }
      next_cluster += 1
    } else if next_with_borders < @accepted.size {
      // By now, every neighbor that can be accepted without a visit has been.
      id = @accepted[next_with_borders]
      next_with_borders += 1
      if not statuses[id].has_exits { continue }
      for border in clusters[id].borders {
        if not can_skip(border, clusters, statuses) { @reach(edit notes.flags, border.exits) }
      }
    } else if next_from_side < @from_side.size {
      // These come last, since any other work may still reach the entry and save the visit.
      member = @from_side[next_from_side]
      next_from_side += 1
      edit status = statuses[notes.cluster_of(member)]
      if status.is_accepted { continue }
      status.side_visits += 1
      side_visits += 1
      @reach(edit notes.flags, graph.links(member))
    } else {
      break
    }
  }

  // No sweep looks at an accepted cluster's members, so none would clear these marks.
  for id in @accepted { notes.flags[statuses[id].entry] = states.entry }
  for member in @from_side {
    if statuses[notes.cluster_of(member)].is_accepted { notes.flags[member] = states.member }
  }

  @reached.size - @from_side.size + side_visits
}

fn can_skip(border: Border, clusters: [Cluster], statuses: [Status]) -> Bool {
  statuses[border.neighbor].is_accepted
    and clusters[border.neighbor].summarized_at == border.neighbor_summarized_at
}

inline fn Trace.reach(edit self, edit flags: [Flags], targets: [ObjectId]) {
  for target in targets {
    if flags[target] & marked != 0 { continue }
    flags[target] |= marked
    @reached.push(target)
  }
}

// Finds the objects outside a new cluster that its members link to.

import ./graph { Graph, batch_size }
import ./pages { ObjectId }
import ./states { Flags, Members, States, listed }

// Returns each exit once, in the order of the members in `part`. The members have to be listed, as
// join leaves them, and nothing is listed afterward.
pub fn find(
  graph: Graph,
  edit notes: States,
  part: [ObjectId],
  members: Members,
) -> List<ObjectId> {
  var exits = List<ObjectId>()
  if not is_plainly_closed(graph, notes.flags, members) {
    exits = list_targets(graph, edit notes.flags, part)
  }

  notes.unlist(members)
  notes.clear(listed, exits)
  exits
}

// A quick test for a cluster with no exits, which reads whole pages straight through.
fn is_plainly_closed(graph: Graph, flags: [Flags], members: Members) -> Bool {
  if members.whole_pages.is_empty() { return false }
  for page in members.whole_pages {
    if not are_listed(graph.page_links(page) else return false, flags) { return false }
  }

  members.others.all(member => are_listed(graph.links(member), flags))
}

inline fn are_listed(targets: [ObjectId], flags: [Flags]) -> Bool {
  var common = listed
  for target in targets { common &= flags[target] }
  common != 0
}

fn list_targets(graph: Graph, edit flags: [Flags], part: [ObjectId]) -> List<ObjectId> {
  var exits = List<ObjectId>()
  for start in 0..part.size by batch_size {
    end = min(start + batch_size, part.size)
    graph.prefetch_links(part[end..])
    for member in part[start..end] {
      for target in graph.links(member) { add(edit flags, target, edit exits) }
    }
  }

  exits
}

// Lists the target as an exit, unless it's listed already.
pub inline fn add(edit flags: [Flags], target: ObjectId, edit exits: List<ObjectId>) {
  if flags[target] & listed != 0 { return }
  flags[target] |= listed
  exits.push(target)
}

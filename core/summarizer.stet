// Gathers stable objects into clusters, and records the links that leave each.

import hint
import ./clusters { Cluster, Clusters }
import ./graph { Graph, batch_size }
import ./pages { ObjectId, no_object }
import ./options { Options }
import ./states { ClusterId, Flags, Members, States, listed, marked, ready }
import ./tree { Tree }

// A cluster only takes in stray objects if it links to at least one for this many members. A write
// to any of them would dissolve it, and a few visits aren't worth that risk.
const members_per_stray = 64

// Puts ready objects in clusters, and returns how many. `reached` has all `stable` of them, in the
// order that the trace came to them, and is used up. `now` is the number of this collection.
pub fn summarize(
  graph: Graph,
  edit notes: States,
  edit clusters: Clusters,
  edit reached: [ObjectId],
  stable: Size,
  options: Options,
  now: Int,
) -> Size {
  var found = List<(ClusterId, List<ObjectId>)>()

  // In the trace's order, so that the next trace comes to each new cluster by its entry.
  var leftovers =
    form_clusters(graph, edit notes, edit clusters, edit found, edit reached, stable, options, now)

  // Objects that only link to earlier ones have all been left over, but group well backward.
  leftovers.reverse()
  count = leftovers.size
  strays =
    form_clusters(graph, edit notes, edit clusters, edit found, edit leftovers, count, options, now)

  var joined: Size = 0
  for (id, exits) in take found {
    clusters.record(id, exits, notes, now)
    joined += clusters.table[id].members.size()
  }

  if strays.is_empty() { return joined }
  for at in 0..clusters.in_use.size {
    id = clusters.in_use[at]
    if clusters.statuses[id].is_dissolved or not should_adopt(clusters.table[id], notes) {
      continue
    }

    joined += adopt_strays(graph, edit notes, edit clusters, id, now)
  }

  joined
}

// Tries each seed as an entry. Returns the strays: the ready objects whose groups were too small.
fn form_clusters(
  graph: Graph,
  edit notes: States,
  edit clusters: Clusters,
  edit found: List<(ClusterId, List<ObjectId>)>,
  edit seeds: [ObjectId],
  stable: Size,
  options: Options,
  now: Int,
) -> List<ObjectId> {
  var tree = Tree.new(stable), strays = List<ObjectId>(), unclaimed: Int = stable, tried = 0
  while unclaimed > 0 {
    seed = seeds[tried]
    tried += 1
    if notes.flags[seed] != ready { continue }
    tree.grow(graph, edit notes.flags, seed)
    unclaimed -= tree.size
    if tree.size <= options.target_size {
      place(tree.all(), graph, edit notes, edit clusters, edit found, edit strays, options, now)
      continue
    }

    // The seeds that are done with are the tree's scratch space.
    if tried < tree.size {
      tried = keep_unclaimed(edit seeds, tried, unclaimed, notes.flags)
    }

    tree.cut(notes, options, edit seeds[..tried])
    tree.each_part(edit seeds[..tried], part => {
      place(part, graph, edit notes, edit clusters, edit found, edit strays, options, now)
    })
  }

  // Strays stayed claimed until now, so that no object's links were read twice.
  notes.clear(marked, strays)
  strays
}

// Moves the seeds that are still unclaimed to the end, and returns where they start.
fn keep_unclaimed(edit seeds: [ObjectId], tried: Int, unclaimed: Int, flags: [Flags]) -> Int {
  var start = seeds.size
  for at in reverse tried..seeds.size {
    if seeds.size - start == unclaimed { break }
    if flags[seeds[at]] == ready {
      start -= 1
      seeds[start] = seeds[at]
    }
  }

  start
}

inline fn place(
  part: [ObjectId],
  graph: Graph,
  edit notes: States,
  edit clusters: Clusters,
  edit found: List<(ClusterId, List<ObjectId>)>,
  edit strays: List<ObjectId>,
  options: Options,
  now: Int,
) {
  if part.size < options.min_size {
    strays.extend(part)
  } else {
    id = clusters.add(part, edit notes, now)
    members = clusters.table[id].members
    var exits = List<ObjectId>()
    if not is_plainly_closed(graph, notes.flags, members) {
      exits = list_exits(graph, edit notes.flags, part)
    }

    notes.unlist(members)
    notes.clear(listed, exits)
    found.push((id, exits))
  }
}

// A quick test for a cluster with no exits, which reads whole pages straight through.
fn is_plainly_closed(graph: Graph, flags: [Flags], members: Members) -> Bool {
  not members.whole_pages.is_empty()
    and members.whole_pages.all(
      page => graph.page_links(page) is some(links) and are_listed(links, flags)
    )
    and members.others.all(member => are_listed(graph.links(member), flags))
}

inline fn are_listed(targets: [ObjectId], flags: [Flags]) -> Bool {
  var common = listed
  for target in targets { common &= flags[target] }
  common != 0
}

// Lists the members' targets that aren't listed yet, and returns those.
fn list_exits(graph: Graph, edit flags: [Flags], members: [ObjectId]) -> List<ObjectId> {
  hint.no_inline()
  var exits = List<ObjectId>()
  for start in 0..members.size by batch_size {
    end = min(start + batch_size, members.size)
    graph.prefetch_links(members[end..])
    for member in members[start..end] {
      for target in graph.links(member) { add_exit(edit flags, target, edit exits) }
    }
  }

  exits
}

fn should_adopt(cluster: Cluster, notes: States) -> Bool {
  cluster.exits.count(exit => notes.flags[exit] == ready) * members_per_stray
    >= cluster.members.size()
}

// Adds the strays that the cluster leads to, and returns how many. Without this, items that became
// stable after their container did would stay loose for good.
fn adopt_strays(
  graph: Graph,
  edit notes: States,
  edit clusters: Clusters,
  id: ClusterId,
  now: Int,
) -> Size {
  var pending = clusters.table[id].all_exits(), added = List<ObjectId>(), exits = List<ObjectId>()
  while pending.pop() is some(target) {
    if notes.flags[target] == ready {
      notes.flags[target] |= listed
      added.push(target)
      pending.extend(graph.links(target))
    } else if not notes.is_in(target, id) {
      add_exit(edit notes.flags, target, edit exits)
    }
  }

  clusters.add_members(id, added, edit notes)
  notes.clear(listed, added)
  notes.clear(listed, exits)
  clusters.record(id, exits, notes, now)
  added.size
}

inline fn add_exit(edit flags: [Flags], target: ObjectId, edit exits: List<ObjectId>) {
  if flags[target] & listed != 0 { return }
  flags[target] |= listed
  exits.push(target)
}

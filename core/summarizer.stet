// Gathers stable objects into clusters, and records the links that leave each.

import ./clusters { Cluster, Clusters }
import ./exits
import ./graph { Graph }
import ./pages { ObjectId }
import ./options { Options }
import ./states { ClusterId, Flags, States, listed, marked, ready }
import ./tree { Tree }

// A cluster only takes in stray objects if it links to at least one for this many members. A write
// to any of them would dissolve it, and a few visits aren't worth that risk.
const members_per_stray = 64

type Search {
  options: Options,
  now: Int,
  joined: Size = 0,
  // The ready objects whose groups were too small.
  strays: List<ObjectId> = [],
}

// Puts ready objects in clusters, and returns how many. `reached` has all `stable` of them, in the
// order that the trace visited them, and is used up. `now` is the number of this collection.
pub fn summarize(
  graph: Graph,
  edit notes: States,
  edit clusters: Clusters,
  edit reached: [ObjectId],
  stable: Size,
  options: Options,
  now: Int,
) -> Size {
  // In the trace's order, so that the next trace comes to each new cluster by its entry.
  var search = Search { options, now }
  first_new = clusters.in_use.size
  search.form_clusters(graph, edit notes, edit clusters, edit reached, stable)

  // Objects that only link to earlier ones have all been left over, but group well backward.
  var leftovers = search.strays.take()
  leftovers.reverse()
  count = leftovers.size
  search.form_clusters(graph, edit notes, edit clusters, edit leftovers, count)

  // Borders can only be made once every neighbor is known.
  for at in first_new..clusters.in_use.size {
    clusters.make_borders(clusters.in_use[at], notes, graph.scene, proof_only(now))
  }

  var joined = search.joined
  if search.strays.is_empty() { return joined }
  for at in 0..clusters.in_use.size {
    id = clusters.in_use[at]
    if clusters.statuses[id].is_dissolved or not should_adopt(clusters.table[id], notes) {
      continue
    }

    joined += adopt_strays(graph, edit notes, edit clusters, id, now)
  }

  joined
}

// Tries each seed as an entry. `stable` of them are ready.
fn Search.form_clusters(
  edit self,
  graph: Graph,
  edit notes: States,
  edit clusters: Clusters,
  edit seeds: [ObjectId],
  stable: Size,
) {
  if stable == 0 { return }
  var tree = Tree.new(stable), unclaimed: Int = stable, tried = 0
  while unclaimed > 0 {
    seed = seeds[tried]
    tried += 1
    if notes.flags[seed] != ready { continue }
    tree.grow(graph, edit notes.flags, seed)
    unclaimed -= tree.size
    if tree.size <= @options.target_size {
      @place(tree.all(graph.scene), graph, edit notes, edit clusters)
      continue
    }

    // The seeds that are done with are the tree's scratch space.
    if tried < tree.size {
      tried = keep_unclaimed(edit seeds, tried, unclaimed, notes.flags)
    }

    tree.cut(notes, @options, edit seeds[..tried])
    for number in 0..tree.part_count() {
      size = tree.copy_part(number, edit seeds[..tried], graph.scene)
      @place(seeds[..size], graph, edit notes, edit clusters)
    }
  }

  // Strays stayed claimed until now, so that no object's links were read twice.
  notes.clear(marked, @strays)
}

// Moves the seeds that are still unclaimed to the end, and returns where they start.
fn keep_unclaimed(edit seeds: [ObjectId], tried: Int, unclaimed: Int, flags: [Flags]) -> Int {
  var start = seeds.size
  for at in reverse tried..seeds.size {
    if seeds.size - start == unclaimed { break }
    if flags[seeds[at]] == ready {
      start -= 1
      seeds[start] = seeds[at]
    }
  }

  start
}

inline fn Search.place(
  edit self,
  part: [ObjectId],
  graph: Graph,
  edit notes: States,
  edit clusters: Clusters,
) {
  if part.size < @options.min_size {
    // The backward pass then tries the top first, which is where the trace comes into the group.
    for stray in reverse part { @strays.push(stray) }
    return
  }

  clusters.add(part, graph, edit notes, @now)
  @joined += part.size
}

fn should_adopt(cluster: Cluster, notes: States) -> Bool {
  cluster.exits.count(exit => notes.flags[exit] == ready) * members_per_stray
    >= cluster.members.size()
}

// Adds the strays that the cluster leads to, and returns how many. Without this, items that became
// stable after their container did would stay loose for good.
fn adopt_strays(
  graph: Graph,
  edit notes: States,
  edit clusters: Clusters,
  id: ClusterId,
  now: Int,
) -> Size {
  (added, found) = find_strays(graph, edit notes, clusters.table[id], id)
  clusters.extend(id, added, found, edit notes, graph.scene, now)
  clusters.make_borders(id, notes, graph.scene, proof_only(now))
  added.size
}

// Returns the strays that the cluster leads to, and the exits that it would have with them.
fn find_strays(
  graph: Graph,
  edit notes: States,
  cluster: Cluster,
  id: ClusterId,
) -> (List<ObjectId>, List<ObjectId>) {
  var pending = cluster.all_exits(), added = List<ObjectId>(), found = List<ObjectId>()
  while pending.pop() is some(target) {
    if notes.flags[target] == ready {
      notes.flags[target] |= listed
      added.push(target)
      pending.extend(graph.links(target))
    } else if not notes.is_in(target, id) {
      exits.add(edit notes.flags, target, edit found)
    }
  }

  notes.clear(listed, added)
  notes.clear(listed, found)
  (added, found)
}

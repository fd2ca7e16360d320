// Gathers stable objects into clusters, and records the links that leave each.

import ./clusters { Cluster, Clusters }
import ./graph { Graph }
import ./header { ClusterId, Header }
import ./pages { ObjectId, no_object }
import ./options { Options }
import ./tree { Tree, is_unclaimed }

// A cluster only takes in stray objects if it links to at least one for this many members. A write
// to any of them would dissolve it, and a few visits aren't worth that risk.
const members_per_stray = 64

// Puts ready objects in clusters, and returns how many. `visited` has every loose object, in the
// order that the trace reached them, and `now` is the number of this collection.
pub fn summarize(
  graph: Graph,
  edit headers: [Header],
  edit clusters: Clusters,
  visited: [ObjectId],
  options: Options,
  now: Int,
) -> Size {
  first_new = clusters.in_use.size

  // In the trace's order, so that the next trace comes to each new cluster by its entry.
  var strays = form_clusters(graph, edit headers, edit clusters, visited, options, now)

  // Objects that only link to earlier ones have all been left over, but group well backward.
  strays.reverse()
  strays = form_clusters(graph, edit headers, edit clusters, strays, options, now)

  var joined: Size = 0
  for at in first_new..clusters.in_use.size {
    id = clusters.in_use[at]
    record_exits(graph, edit headers, edit clusters, id, now)
    joined += clusters.table[id].members.size
  }

  if strays.is_empty() { return joined }
  for at in 0..clusters.in_use.size {
    id = clusters.in_use[at]
    if clusters.statuses[id].is_dissolved or not should_adopt(clusters.table[id], headers) {
      continue
    }

    joined += adopt_strays(graph, edit headers, edit clusters, id, now)
  }

  joined
}

// Tries each seed as an entry. Returns the strays: the ready objects whose groups were too small.
fn form_clusters(
  graph: Graph,
  edit headers: [Header],
  edit clusters: Clusters,
  seeds: [ObjectId],
  options: Options,
  now: Int,
) -> List<ObjectId> {
  var tree = Tree.new(), scratch = List<u32>(), strays = List<ObjectId>()
  for seed in seeds {
    if not is_unclaimed(headers[seed]) { continue }
    tree.grow(graph, edit headers, seed)
    tree.cut(headers, options)
    tree.each_part(edit scratch, part => {
      if part.size < options.min_size {
        strays.extend(part)
      } else {
        id = clusters.add(part, now)
        for member in part { headers[member].join_cluster(id) }
      }
    })
  }

  // Strays stayed claimed until now, so that no object's links were read twice.
  unmark(edit headers, strays)
  strays
}

fn record_exits(
  graph: Graph,
  edit headers: [Header],
  edit clusters: Clusters,
  id: ClusterId,
  now: Int,
) {
  var exits = List<ObjectId>()
  for member in clusters.table[id].members {
    for target in graph.links(member) {
      if target != no_object { add_exit(edit headers[target], target, id, edit exits) }
    }
  }

  unmark(edit headers, exits)
  clusters.record(id, added: [], exits, headers, now)
}

fn should_adopt(cluster: Cluster, headers: [Header]) -> Bool {
  cluster.exits.count(exit => headers[exit].is_ready()) * members_per_stray >= cluster.members.size
}

// Adds the strays that the cluster leads to, and returns how many. Without this, items that became
// stable after their container did would stay loose for good.
fn adopt_strays(
  graph: Graph,
  edit headers: [Header],
  edit clusters: Clusters,
  id: ClusterId,
  now: Int,
) -> Size {
  var pending = clusters.table[id].all_exits(), added = List<ObjectId>(), exits = List<ObjectId>()
  while pending.pop() is some(target) {
    if target == no_object { continue }
    edit header = headers[target]
    if header.is_ready() {
      header.join_cluster(id)
      added.push(target)
      pending.extend(graph.links(target))
    } else {
      add_exit(edit header, target, id, edit exits)
    }
  }

  unmark(edit headers, exits)
  clusters.record(id, added, exits, headers, now)
  added.size
}

// An exit is marked once it's listed, so that it's listed once however many members link to it.
fn add_exit(edit header: Header, target: ObjectId, id: ClusterId, edit exits: List<ObjectId>) {
  if header.cluster == id or header.is_marked { return }
  header.is_marked = true
  exits.push(target)
}

fn unmark(edit headers: [Header], objects: [ObjectId]) {
  for object in objects { headers[object].is_marked = false }
}

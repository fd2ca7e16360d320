// Gathers stable objects into clusters, and records the links that leave each.

import ./clusters { Cluster, Clusters }
import ./graph { Graph }
import ./header { ClusterId, Header }
import ./link_pool { ObjectId, no_object }
import ./options { Options }
import ./tree { Tree, is_unclaimed }

// Tries each of the reached objects as an entry. They're in the order that the trace reached them,
// so the next trace will come to each new cluster by its entry. Returns how many objects joined
// one.
pub fn summarize(
  graph: Graph,
  edit headers: [Header],
  edit clusters: Clusters,
  reached: [ObjectId],
  options: Options,
  now: Int,
) -> Size {
  first_new = clusters.in_use.size
  var tree = Tree.new(), scratch = List<u32>(), leftovers = List<ObjectId>(), joined: Size = 0
  for seed in reached {
    if not is_unclaimed(headers[seed]) { continue }
    tree.grow(graph, edit headers, seed)
    tree.cut(headers, options)
    tree.each_part(edit scratch, part => {
      if part.size < options.min_size {
        leftovers.extend(part)
      } else {
        id = clusters.add(Cluster { entry: part[0], members: copy part, summarized_at: now })
        for member in part { headers[member].join_cluster(id) }
        joined += part.size
      }
    })
  }

  // Leftovers stayed marked until now, so that no object's links were read twice.
  unmark(edit headers, leftovers)
  for at in first_new..clusters.in_use.size {
    id = clusters.in_use[at]
    record_exits(graph, edit headers, id, edit clusters.at(id))
  }

  joined
}

// Lists each exit once, however many members link to it.
fn record_exits(graph: Graph, edit headers: [Header], id: ClusterId, edit cluster: Cluster) {
  for member in cluster.members {
    for target in graph.links(member) {
      if target == no_object { continue }
      edit header = headers[target]
      if header.cluster == id or header.is_marked { continue }
      header.is_marked = true
      cluster.exits.push(target)
    }
  }

  unmark(edit headers, cluster.exits)
}

fn unmark(edit headers: [Header], objects: [ObjectId]) {
  for object in objects { headers[object].is_marked = false }
}

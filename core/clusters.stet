// The clusters that exist, and their summaries.

import ./header { ClusterId }
import ./link_pool { ObjectId }
import ./options { Options }

// Until it's written to, a cluster keeps the two promises that make it safe to skip its members:
// - The entry leads to every member, by links that stay inside the cluster.
// - The exits are exactly the objects outside it that its members link to.
pub data Cluster {
  entry: ObjectId,
  members: List<ObjectId>,
  exits: List<ObjectId> = [],
  // The number of the collection that recorded the summary, or last added to it.
  summarized_at: Int,
  // A write only sets this, so that it takes constant time. The next collection does the rest.
  is_dissolved: Bool = false,
  // Whether the current trace has reached the entry.
  is_accepted: Bool = false,
  // How many members the current trace visited one by one before it did.
  side_visits: u32 = 0,
}

// Whether the trace had to walk so much of the cluster to find the entry that another would be
// better.
pub fn Cluster.has_poor_entry(self, options: Options) -> Bool {
  @side_visits >= options.min_size and @side_visits > @members.size / 8
}

pub type Clusters {
  table: List<Cluster> = [],
  pub readonly in_use: List<ClusterId> = [],
  vacant: List<ClusterId> = [],
}

pub fn Clusters.new() -> Clusters { Clusters {} }

pub fn Clusters.at(self, id: ClusterId) -> edit Cluster { @table[id] }

pub fn Clusters.add(edit self, take cluster: Cluster) -> ClusterId {
  id = @vacant.pop() else u32(@table.size)
  if id == @table.size { @table.push(cluster) } else { @table[id] = cluster }
  @in_use.push(id)
  id
}

// Removes each cluster for which should_remove returns true. It may also edit the cluster.
pub fn Clusters.remove_where(edit self, should_remove: fn(edit Cluster) -> Bool) {
  var kept = 0
  for at in 0..@in_use.size {
    id = @in_use[at]
    edit cluster = @table[id]
    if should_remove(edit cluster) {
      cluster.members = []
      cluster.exits = []
      @vacant.push(id)
    } else {
      @in_use[kept] = id
      kept += 1
    }
  }

  @in_use.truncate(kept)
}

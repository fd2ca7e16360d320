// The clusters that exist, and their summaries.

import ./header { ClusterId }
import ./link_pool { ObjectId }

// Until it's dissolved, a cluster keeps the two promises that make it safe to skip its members:
// - The entry, which is the first member, leads to all of them by links that stay in the cluster.
// - The exits are exactly the objects outside it that its members link to.
pub data Cluster {
  members: List<ObjectId>,
  exits: List<ObjectId> = [],
  // The number of the collection that recorded the summary, or last added to it.
  summarized_at: Int,
}

// What every collection reads about a cluster. It's kept apart so that a million fit in a cache.
pub data Status {
  entry: ObjectId,
  has_exits: Bool = false,
  // A write only sets this, so that it takes constant time. The next collection does the rest.
  is_dissolved: Bool = false,
  // Whether the current trace has reached the entry.
  is_accepted: Bool = false,
  // How many members the current trace visited one by one before it did.
  side_visits: u32 = 0,
}

pub type Clusters {
  // Both of these are indexed by ClusterId.
  pub readonly table: List<Cluster> = [],
  pub statuses: List<Status> = [],
  pub readonly in_use: List<ClusterId> = [],
  vacant: List<ClusterId> = [],
}

pub fn Clusters.new() -> Clusters { Clusters {} }

// Adds a cluster with no summary yet.
pub fn Clusters.add(edit self, members: [ObjectId], now: Int) -> ClusterId {
  cluster = Cluster { members: copy members, summarized_at: now }
  status = Status { entry: members[0] }
  id = @vacant.pop() else u32(@table.size)
  if id == @table.size {
    @table.push(cluster)
    @statuses.push(status)
  } else {
    @table[id] = cluster
    @statuses[id] = status
  }

  @in_use.push(id)
  id
}

// Records a cluster's summary, along with any members that it has just taken in.
pub fn Clusters.record(
  edit self,
  id: ClusterId,
  added: [ObjectId],
  take exits: List<ObjectId>,
  now: Int,
) {
  @statuses[id].has_exits = not exits.is_empty()
  edit cluster = @table[id]
  cluster.members.extend(added)
  cluster.exits = exits
  cluster.summarized_at = now
}

// Removes each cluster for which should_remove returns true. It may also edit the status.
pub fn Clusters.remove_where(edit self, should_remove: fn(edit Status, Cluster) -> Bool) {
  var kept = 0
  for at in 0..@in_use.size {
    id = @in_use[at]
    if should_remove(edit @statuses[id], @table[id]) {
      @table[id] = Cluster { members: [], summarized_at: 0 }
      @vacant.push(id)
    } else {
      @in_use[kept] = id
      kept += 1
    }
  }

  @in_use.truncate(kept)
}

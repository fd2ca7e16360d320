// The clusters that exist, and their summaries.

import ./exits
import ./graph { Graph }
import ./grouping { no_cluster }
import ./options { Options }
import ./pages { ObjectId }
import ./states { ClusterId, Members, States }

// Fewer exits than this are as quick to follow as a border is to check.
const smallest_border = 8

// Until it's dissolved, a cluster keeps the two promises that make it safe to skip its members:
// - The entry leads to all the members by links that stay in the cluster.
// - Its exits and its borders' exits are exactly the objects outside it that its members link to.
pub data Cluster {
  members: Members = Members {},
  exits: List<ObjectId> = [],
  borders: List<Border> = [],
  // The number of the collection that recorded the summary, or last added to it.
  summarized_at: Int,
}

// Exits that led into the middle of one neighbor when they were recorded, as thousands do in a
// crystal. A trace that has accepted the neighbor can skip all but the others.
pub data Border {
  neighbor: ClusterId,
  // This tells the neighbor from any cluster that has its id later.
  neighbor_summarized_at: Int,
  exits: List<ObjectId>,
  // Once the first neighbor has been replaced, those of the exits that aren't in the new one's
  // middle.
  others: List<ObjectId> = [],
  // Whether they include its entry, so that following them is sure to accept it.
  has_entry: Bool = false,
}

pub fn Cluster.all_exits(self) -> List<ObjectId> {
  @exits + @borders.flat_map(border => copy border.exits)
}

// What every collection reads about a cluster. It's kept apart so that a million fit in a cache.
pub data Status {
  entry: ObjectId,
  has_exits: Bool = false,
  // A write only sets this, so that it takes constant time. The next collection does the rest.
  is_dissolved: Bool = false,
  // Whether the current trace has reached the entry.
  is_accepted: Bool = false,
  // How many members the current trace visited one by one before it did.
  side_visits: u32 = 0,
}

pub type Clusters {
  // Both of these are indexed by ClusterId.
  pub readonly table: List<Cluster> = [],
  pub statuses: List<Status> = [],
  pub readonly in_use: List<ClusterId> = [],
  vacant: List<ClusterId> = [],
  has_dissolved: Bool = false,
  // Scratch space for sort_exits, by ClusterId. It's left full of zeros.
  tallies: List<u32> = [],
}

pub fn Clusters.new() -> Clusters { Clusters {} }

// Makes a cluster of ready objects, whose entry is the first. Its exits aren't in borders yet.
pub fn Clusters.add(edit self, part: [ObjectId], graph: Graph, edit notes: States, now: Int) {
  id = @take_id()
  edit cluster = @table[id]
  notes.join(part, id, edit cluster.members)
  notes.flags[part[0]] = states.entry | states.listed
  cluster.exits = exits.find(graph, edit notes, part, cluster.members)
  cluster.summarized_at = now
  @statuses[id] = Status { entry: part[0], has_exits: not cluster.exits.is_empty() }
  @in_use.push(id)
}

inline fn Clusters.take_id(edit self) -> ClusterId {
  if @vacant.pop() is some(id) { return id }
  if @table.size >= no_cluster { panic("there are fewer clusters than objects") }
  @table.push(Cluster { summarized_at: 0 })
  @statuses.push(Status { entry: pages.no_object })
  @tallies.push(0)
  u32(@table.size - 1)
}

// Adds ready objects that the cluster leads to. `found` has all its exits from now on.
pub fn Clusters.extend(
  edit self,
  id: ClusterId,
  added: [ObjectId],
  take found: List<ObjectId>,
  edit notes: States,
  now: Int,
) {
  edit cluster = @table[id]
  notes.join(added, id, edit cluster.members)
  notes.clear(states.listed, added)
  @statuses[id].has_exits = not found.is_empty()
  cluster.exits = found
  cluster.borders = []
  cluster.summarized_at = now
}

// Moves some of a cluster's exits into borders, if it has none yet.
pub fn Clusters.make_borders(edit self, id: ClusterId, notes: States) {
  if not @statuses[id].has_exits or @table[id].exits.size < smallest_border { return }
  if not @table[id].borders.is_empty() { return }
  (rest, borders) = sort_exits(@table[id].exits, notes, @table, edit @tallies)
  @table[id].exits = rest
  @table[id].borders = borders
}

// Groups exits by the neighbor whose middle they lead into, and makes a border of each large group.
// Returns the rest too, with those that lead into no middle last.
fn sort_exits(
  found: [ObjectId],
  notes: States,
  table: [Cluster],
  edit tallies: [u32],
) -> (List<ObjectId>, List<Border>) {
  entered = found.map(exit => entered_from_side(exit, notes))
  (neighbors, sorted) = grouping.by_neighbor(found, entered, edit tallies)
  var rest = List<ObjectId>(), borders = List<Border>(), start = 0
  for neighbor in neighbors {
    group = sorted[start..replace(edit tallies[neighbor], 0)]
    start += group.size
    if group.size < smallest_border {
      rest.extend(group)
    } else {
      summarized_at = table[neighbor].summarized_at
      borders.push(Border { neighbor, neighbor_summarized_at: summarized_at, exits: copy group })
    }
  }

  rest.extend(sorted[start..])
  (rest, borders)
}

inline fn entered_from_side(target: ObjectId, notes: States) -> ClusterId {
  if notes.flags[target] == states.member { notes.cluster_of(target) } else { no_cluster }
}

// Whether the border's neighbor is still there, unchanged.
pub fn Clusters.has_neighbor(self, border: Border) -> Bool {
  @table[border.neighbor].summarized_at == border.neighbor_summarized_at
}

// Gives each border that has lost its neighbor the cluster that has taken its place, if any has.
pub fn Clusters.replace_neighbors(edit self, notes: States) {
  for id in @in_use {
    if not @statuses[id].has_exits { continue }
    for at in 0..@table[id].borders.size {
      if @has_neighbor(@table[id].borders[at]) { continue }
      inside = @table[id].borders[at].exits.first_where(exit => notes.flags[exit] == states.member)
      neighbor = notes.cluster_of(inside else continue)
      summarized_at = @table[neighbor].summarized_at
      edit border = @table[id].borders[at]
      border.neighbor = neighbor
      border.neighbor_summarized_at = summarized_at
      border.others = border.exits.filter(exit => entered_from_side(exit, notes) != neighbor)
      border.has_entry = border.others.has(@statuses[neighbor].entry)
    }
  }
}

// No trace goes by its summary again, and the next collection releases its members.
pub inline fn Clusters.dissolve(edit self, id: ClusterId) {
  @statuses[id].is_dissolved = true
  @has_dissolved = true
}

// Makes the members of the clusters that were dissolved since the last collection loose.
pub fn Clusters.release_dissolved(edit self, edit notes: States, options: Options, now: Int) {
  if not replace(edit @has_dissolved, false) { return }
  var kept = 0
  for at in 0..@in_use.size {
    id = @in_use[at]
    if @statuses[id].is_dissolved {
      @release(id, edit notes, options, now, is_after_trace: false)
    } else {
      @in_use[kept] = id
      kept += 1
    }
  }

  @in_use.truncate(kept)
}

// If a cluster's entry wasn't reached, its members become loose, and live or die by their own
// marks. `last_change` is the latest collection that found the scene changed.
pub fn Clusters.sweep(edit self, edit notes: States, options: Options, now: Int, last_change: Int) {
  var kept = 0
  for at in 0..@in_use.size {
    id = @in_use[at]
    if @statuses[id].is_accepted {
      @keep(id, options, last_change)
      @in_use[kept] = id
      kept += 1
    } else {
      @release(id, edit notes, options, now, is_after_trace: true)
    }
  }

  @in_use.truncate(kept)
}

inline fn Clusters.keep(edit self, id: ClusterId, options: Options, last_change: Int) {
  // In a scene that hasn't changed, the same entry might be chosen again and again. The members
  // have no marks, so they can't become loose until the next collection.
  if @has_poor_entry(id, options) and @table[id].summarized_at < last_change { @dissolve(id) }
  @statuses[id].is_accepted = false
  @statuses[id].side_visits = 0
}

// Whether the trace walked so much of a cluster to find the entry that another would be better.
inline fn Clusters.has_poor_entry(self, id: ClusterId, options: Options) -> Bool {
  side_visits = @statuses[id].side_visits
  side_visits >= options.min_size and side_visits > @table[id].members.size() / 8
}

// The caller takes it out of in_use.
fn Clusters.release(
  edit self,
  id: ClusterId,
  edit notes: States,
  options: Options,
  now: Int,
  is_after_trace: Bool,
) {
  notes.release(@table[id].members, options, now - @table[id].summarized_at, is_after_trace)
  @table[id] = Cluster { summarized_at: 0 }
  @vacant.push(id)
}

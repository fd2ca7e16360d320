// The clusters that exist, and their summaries.

part proofs/clusters

import ./allowance { Allowance }
import ./exits
import ./graph { Graph }
import ./grouping { no_cluster }
import ./notes { ClusterId, Members, Notes }
import ./object_set { ObjectSet }
import ./options { Options }
import ./pages { ObjectId }
import ./scene { Scene, are_distinct, is_connected, is_linked_from }
import ./states

// Fewer exits than this are as quick to follow as a border is to check.
const smallest_border = 8

// Collections are numbered from 1.
const no_collection = 0

// Until it's dissolved, a cluster keeps the two promises that make it safe to skip its members:
// - The entry leads to all the members by links that stay in the cluster.
// - Its exits and its borders' exits have all the objects outside it that its members link to, and
//   none that they don't link to. While it's growing, they may also have members and repeats.
pub data Cluster {
  members: Members = Members {},
  exits: List<ObjectId> = [],
  borders: List<Border> = [],
  // The number of the collection that recorded the summary, or last added to it.
  summarized_at: Int,
  // The members, from the entry on, in an order that shows how it leads to each.
  order: ProofOnly<List<ObjectId>> = proof_only([]),
}

// A Cluster takes at least this much, without what its lists hold.
const bytes_per_cluster = 64

// What the table holds for an id that no cluster has. No border can take it for its neighbor.
inline fn Cluster.vacant() -> Cluster { Cluster { summarized_at: no_collection } }

inline fn Cluster.is_vacant(self) -> Bool { @summarized_at <= no_collection }

// Exits that led into the middle of one neighbor when they were recorded, as thousands do in a
// crystal. A trace that has accepted the neighbor can skip all but the others.
pub data Border {
  neighbor: ClusterId,
  // This tells the neighbor from any cluster that has its id later.
  neighbor_summarized_at: Int,
  exits: List<ObjectId>,
  // Once the first neighbor has been replaced, those of the exits that aren't in the new one's
  // middle.
  others: List<ObjectId> = [],
  // Whether they include its entry, so that following them is sure to accept it.
  has_entry: Bool = false,
}

pub fn Cluster.all_exits(self) -> List<ObjectId> {
  claim every target: ObjectId { result.has(target) == @has_exit(target) }

  @exits + @borders.flat_map(border => copy border.exits)
}

// What every collection reads about a cluster. It's kept apart so that a million fit in a cache.
pub data Status {
  entry: ObjectId,
  has_exits: Bool = false,
  // A write only sets this, so that it takes constant time. The next collection does the rest.
  is_dissolved: Bool = false,
  // Whether the current trace has reached the entry.
  is_accepted: Bool = false,
  // How many members the current trace visited one by one before it did.
  side_visits: u32 = 0,
}

pub type Clusters {
  // Both of these are indexed by ClusterId.
  pub readonly table: List<Cluster> = [],
  pub statuses: List<Status> = [],
  pub readonly in_use: List<ClusterId> = [],
  vacant: List<ClusterId> = [],
  has_dissolved: Bool = false,
  // Scratch space for sort_exits, by ClusterId. It's left full of zeros.
  tallies: List<u32> = [],
}

// Emptying could stop a task if this counted more than the tables take. See spare_memory.stet.
pub fn Clusters.least_bytes(self) -> Size { bytes_per_cluster * @table.size }

pub fn Clusters.new() -> Clusters {
  claim result.has_good_records() and result.lists_those_in_use()
  claim every id: ClusterId { not result.is_in_use(id) }

  Clusters {}
}

// Makes a cluster of ready objects, whose entry is the first. Its exits aren't in borders yet.
pub fn Clusters.add(edit self, part: [ObjectId], graph: Graph, edit notes: Notes, now: Int) {
  proved require graph.is_valid() and @can_grow(notes, graph.scene, now)
  proved require is_connected(graph.scene, part)
  proved require every object in part { notes.flag(object) == states.ready | states.marked }
  claim @can_grow(notes, graph.scene, now)
  claim @keeps_statuses(old self) and notes.keeps_timers(old notes)
  claim every object: ObjectId {
    if part.has(object) {
      not states.is_marked(notes.flag(object)) and notes.is_member(object)
    } else {
      notes.flag(object) == (old notes).flag(object)
        and notes.cluster_number(object) == (old notes).cluster_number(object)
    }
  }

  id = @take_id()
  spec before = self
  cluster = form_cluster(part, id, graph, edit notes, now)
  @statuses[id] = Status { entry: part[0], has_exits: not cluster.exits.is_empty() }
  @table[id] = cluster
  @in_use.push(id)
  prove every other: ClusterId {
    other == id
      or (@is_in_use(other) == before.is_in_use(other)
        and identical(@cluster(other), before.cluster(other)))
  }

  prove @has_good_records()
  prove @agrees_with(notes)
}

inline fn form_cluster(
  part: [ObjectId],
  id: ClusterId,
  graph: Graph,
  edit notes: Notes,
  now: Int,
) -> Cluster {
  proved require graph.is_valid() and notes.is_valid() and notes.fits(graph.scene)
  proved require is_connected(graph.scene, part)
  proved require every object in part { notes.flag(object) == states.ready | states.marked }
  claim notes.is_valid() and notes.fits(graph.scene) and result.is_sound(graph.scene)
  claim notes.keeps_timers(old notes)
  claim result.order == part and result.summarized_at == now and result.borders.size == 0
  claim result.members.is_valid()
    and every object: ObjectId { result.members.has(object) == part.has(object) }
  claim every object: ObjectId {
    if part.has(object) {
      notes.flag(object) == (if object == part[0] { states.entry } else { states.member })
        and notes.cluster_number(object) == id
    } else {
      notes.flag(object) == (old notes).flag(object)
        and notes.cluster_number(object) == (old notes).cluster_number(object)
    }
  }

  var members = Members {}
  notes.join(part, id, edit members)
  notes.flags[part[0]] = states.entry | states.listed
  found = exits.find(graph, edit notes, part, members)
  Cluster { members, exits: found, summarized_at: now, order: proof_only(part) }
}

inline fn Clusters.take_id(edit self) -> ClusterId {
  proved require @has_good_records()
  claim @has_good_records()
    and result < @table.size
    and not @is_in_use(result)
    and not @vacant.has(result)
  claim every id: ClusterId {
    @is_in_use(id) == (old self).is_in_use(id)
      and identical(@cluster(id), (old self).cluster(id))
      and @status(id) == (old self).status(id)
  }

  if @vacant.pop() is some(id) { return id }
  if @table.size >= no_cluster { panic("there are fewer clusters than objects") }
  @table.push(Cluster.vacant())
  @statuses.push(Status { entry: pages.no_object })
  @tallies.push(0)
  u32(@table.size - 1)
}

// The first `settled` of the cluster's exits have been looked at, and lead to nothing that's
// wanted.
pub data Growth { added: List<ObjectId>, settled: Size }

// Adds the wanted ready objects that the cluster leads to, as far as the allowance goes. It has
// finished once all its exits are settled. They aren't in borders afterward. If `wanted` is none,
// any ready object is.
pub fn Clusters.grow(
  edit self,
  id: ClusterId,
  settled: Size,
  wanted: read ObjectSet?,
  graph: Graph,
  edit notes: Notes,
  edit allowance: Allowance,
  now: Int,
) -> Growth {
  proved require graph.is_valid() and @can_grow(notes, graph.scene, now) and notes.has_no_marks()
  proved require @is_in_use(id) and not @status(id).is_dissolved
  claim @can_grow(notes, graph.scene, now) and notes.has_no_marks()
  claim @keeps_statuses(old self) and notes.has_only_joined(old notes, result.added)
  claim allowance.objects + result.added.size == old allowance.objects

  edit cluster = @table[id]
  var pending = if cluster.borders.is_empty() { cluster.exits.take() } else { cluster.all_exits() }
  (added, found) = exits.follow(
    edit pending,
    settled,
    wanted,
    id,
    cluster.order,
    graph,
    edit notes,
    edit allowance,
  )
  growth = Growth { added, settled: settled + found.size }
  @extend(id, growth.added, with_inserted(pending, settled, found), edit notes, graph.scene, now)
  growth
}

// Puts the found exits at a position, and the ones that were there at the end.
fn with_inserted(
  take all: List<ObjectId>,
  first: Size,
  take found: List<ObjectId>,
) -> List<ObjectId> {
  claim every target: ObjectId {
    result.has(target) == ((old all).has(target) or (old found).has(target))
  }

  if all.is_empty() { return found }
  for at, target in found {
    all.push(target)
    all.swap(first + at, all.size - 1)
  }

  all
}

// Adds ready objects that the cluster leads to. `found` has all its exits from now on.
fn Clusters.extend(
  edit self,
  id: ClusterId,
  added: [ObjectId],
  take found: List<ObjectId>,
  edit notes: Notes,
  scene: ProofOnly<Scene>,
  now: Int,
) {
  proved require notes.is_valid() and notes.fits(scene) and notes.has_no_marks()
  proved require @is_valid(notes) and @are_at_rest() and @are_up_to(now) and @is_in_use(id)
  proved require every other: ClusterId {
    if other != id and @is_in_use(other) and not @status(other).is_dissolved {
      @table[other].is_sound(scene)
    }
  }

  proved require every object in added { notes.flag(object) == states.ready }
  proved require is_summary(scene, @table[id].order + added, found)
  claim @can_grow(notes, scene, now) and notes.has_no_marks()
  claim @keeps_statuses(old self) and notes.has_only_joined(old notes, added)

  edit cluster = @table[id]
  notes.join(added, id, edit cluster.members)
  notes.clear(states.listed, added)
  @statuses[id].has_exits = not found.is_empty()
  cluster.exits = found
  cluster.borders = []
  cluster.summarized_at = now
  cluster.order = proof_only(cluster.order + added)
  prove every object: ObjectId {
    notes.flag(object) == if added.has(object) { states.member } else { (old notes).flag(object) }
  }

  prove every object: ObjectId {
    cluster.order.has(object) == ((old @table)[id].order.has(object) or added.has(object))
  }

  prove @has_good_records()
  prove @agrees_with(notes)
}

// Moves some of a cluster's exits into borders, if it has none yet.
pub fn Clusters.make_borders(
  edit self,
  id: ClusterId,
  notes: Notes,
  scene: ProofOnly<Scene>,
  now: ProofOnly<Int>,
) {
  proved require @can_grow(notes, scene, now) and @is_in_use(id)
  claim @can_grow(notes, scene, now) and @keeps_statuses(old self)

  if not @statuses[id].has_exits or @table[id].exits.size < smallest_border { return }
  if not @table[id].borders.is_empty() { return }
  (rest, borders) = sort_exits(@table[id].exits, notes, @table, edit @tallies)
  @table[id].exits = rest
  @table[id].borders = borders
  proof has_same_summary((old @table)[id], @table[id], scene)
  prove every border in @table[id].borders { @is_good_border(border) }
  prove @has_good_records()
}

// Groups exits by the neighbor whose middle they lead into, and makes a border of each large group.
// Returns the rest too, with those that lead into no middle last.
fn sort_exits(
  found: [ObjectId],
  notes: Notes,
  table: [Cluster],
  edit tallies: [u32],
) -> (List<ObjectId>, List<Border>) {
  proved require tallies.size <= no_cluster and every tally in tallies { tally == 0 }
  claim every tally in tallies { tally == 0 }
  claim every target: ObjectId {
    is_among_exits(result.0, result.1, target) == found.has(target)
  }

  claim every border in result.1 { border.is_new(notes, table) }

  entered = found.map(exit => entered_from_side(exit, notes))
  (neighbors, sorted) = grouping.by_neighbor(found, entered, edit tallies)
  var rest = List<ObjectId>(), borders = List<Border>(), start = 0
  proof grouping.groups_follow_on(neighbors, entered)
  spec ends = tallies
  for at, neighbor in neighbors {
    invariant start == grouping.start_of(entered, neighbors.get(at) else no_cluster)
    invariant every id: ClusterId {
      if id < tallies.size {
        tallies[id] == if neighbors[..at].has(id) { 0 } else { ends[id] }
      }
    }

    invariant every target: ObjectId {
      is_among_exits(rest, borders, target) == sorted[..start].has(target)
    }

    // Each border so far leads into just one neighbor's middle.
    invariant every border in borders { border.is_new(notes, table) }
    invariant every target: ObjectId {
      if is_among_exits(rest, borders, target) { found.has(target) }
    }

    group = sorted[start..replace(edit tallies[neighbor], 0)]
    prove every target in group { found.has(target) }
    prove every target in group {
      notes.flag(target) == states.member and notes.cluster_number(target) == neighbor
    }

    spec (rest_before, borders_before) = (rest, borders)
    start += group.size
    if group.size < smallest_border {
      rest.extend(group)
    } else {
      summarized_at = table[neighbor].summarized_at
      borders.push(Border { neighbor, neighbor_summarized_at: summarized_at, exits: copy group })
    }

    prove every target: ObjectId {
      is_among_exits(rest, borders, target)
        == (is_among_exits(rest_before, borders_before, target) or group.has(target))
    }
  }

  prove every target in sorted[start..] { found.has(target) }
  rest.extend(sorted[start..])
  (rest, borders)
}

inline fn entered_from_side(target: ObjectId, notes: Notes) -> ClusterId {
  if notes.flags[target] == states.member { notes.cluster_of(target) } else { no_cluster }
}

// Whether a cluster has the id, and hasn't been dissolved.
pub inline fn Clusters.stands(self, id: ClusterId) -> Bool {
  not @table[id].is_vacant() and not @statuses[id].is_dissolved
}

// About how many steps it takes to look over a cluster's exits, where a border that has its
// neighbor is mostly skipped.
pub fn Clusters.exits_to_check(self, id: ClusterId) -> Int {
  @table[id].exits.size + @table[id].borders.sum(border => {
    1 + if @has_neighbor(border) { border.others.size } else { border.exits.size }
  })
}

// Whether the border's neighbor is still there, unchanged.
pub fn Clusters.has_neighbor(self, border: Border) -> Bool {
  @table[border.neighbor].summarized_at == border.neighbor_summarized_at
}

// Gives each border that has lost its neighbor the cluster that has taken its place, if any has.
pub fn Clusters.replace_neighbors(
  edit self,
  notes: Notes,
  scene: ProofOnly<Scene>,
  now: ProofOnly<Int>,
) {
  proved require @can_grow(notes, scene, now)
  claim @can_grow(notes, scene, now)

  for position in 0..@in_use.size {
    id = @in_use[position]
    if @statuses[id].has_exits { @replace_neighbors_of(id, notes, scene, now) }
  }
}

// The same for one cluster's borders.
pub fn Clusters.replace_neighbors_of(
  edit self,
  id: ClusterId,
  notes: Notes,
  scene: ProofOnly<Scene>,
  now: ProofOnly<Int>,
) {
  proved require @can_grow(notes, scene, now) and @is_in_use(id)
  claim @can_grow(notes, scene, now) and @keeps_statuses(old self)

  for at in 0..@table[id].borders.size {
    if not @has_neighbor(@table[id].borders[at]) { @replace_neighbor(id, at, notes, scene, now) }
  }
}

inline fn Clusters.replace_neighbor(
  edit self,
  id: ClusterId,
  at: Int,
  notes: Notes,
  scene: ProofOnly<Scene>,
  now: ProofOnly<Int>,
) {
  proved require @can_grow(notes, scene, now) and @is_in_use(id)
  claim @can_grow(notes, scene, now) and @keeps_statuses(old self)

  inside = @table[id].borders[at].exits.first_where(exit => notes.flags[exit] == states.member)
  neighbor = notes.cluster_of(inside else return)
  prove @is_in_use(neighbor)
  summarized_at = @table[neighbor].summarized_at
  edit border = @table[id].borders[at]
  border.neighbor = neighbor
  border.neighbor_summarized_at = summarized_at
  border.others = border.exits.filter(exit => entered_from_side(exit, notes) != neighbor)
  border.has_entry = border.others.has(@statuses[neighbor].entry)
  proof has_same_summary((old @table)[id], @table[id], scene)
  prove @is_good_border(@table[id].borders[at])
  prove @has_good_records()
}

// No trace goes by its summary again, and the next collection releases its members.
pub inline fn Clusters.dissolve(edit self, id: ClusterId) {
  @statuses[id].is_dissolved = true
  @has_dissolved = true
}

// Makes the members of the clusters that were dissolved since the last collection loose.
pub fn Clusters.release_dissolved(edit self, edit notes: Notes, options: Options, now: Int) {
  proved require notes.is_valid() and @is_valid(notes) and @are_at_rest()
  claim notes.is_valid() and @is_valid(notes) and @keeps_summaries(old self)
  claim notes.keeps_sweeping(old notes)
  claim every id: ClusterId {
    @is_in_use(id) == ((old self).is_in_use(id) and not @status(id).is_dissolved)
  }

  claim every object: ObjectId {
    if (old notes).is_member(object) and @status((old notes).cluster_number(object)).is_dissolved {
      (old self).has_released(notes, old notes, object, options, now, is_after_trace: false)
    } else {
      notes.leaves_alone(old notes, object)
    }
  }

  if not replace(edit @has_dissolved, false) { return }
  var kept = 0
  spec ids = @in_use
  for at in 0..@in_use.size {
    invariant @is_partway(old self, notes, old notes, ids, at, kept, options, now, false)
    invariant every id: ClusterId {
      @is_in_use(id)
        == ((old self).is_in_use(id) and not (ids[..at].has(id) and @status(id).is_dissolved))
    }

    id = @in_use[at]
    prove not ids[..at].has(id) and not ids[at + 1..].has(id) and @is_in_use(id)
    if @statuses[id].is_dissolved {
      @release(id, edit notes, options, now, is_after_trace: false)
    } else {
      @in_use[kept] = id
      kept += 1
    }
  }

  @in_use.truncate(kept)
}

// If a cluster's entry wasn't reached, its members become loose, and live or die by their own
// marks. `last_change` is the latest collection that found the scene changed.
pub fn Clusters.sweep(edit self, edit notes: Notes, options: Options, now: Int, last_change: Int) {
  proved require notes.is_valid() and @is_valid(notes)
  proved require every id: ClusterId {
    if @is_in_use(id) { not @status(id).is_dissolved }
  }

  claim notes.is_valid() and @is_valid(notes) and @keeps_summaries(old self) and @are_at_rest()
  claim notes.keeps_sweeping(old notes)
  claim every id: ClusterId {
    @is_in_use(id) == ((old self).is_in_use(id) and (old self).status(id).is_accepted)
  }

  claim every object: ObjectId {
    if (old notes).is_member(object)
        and not (old self).status((old notes).cluster_number(object)).is_accepted {
      (old self).has_released(notes, old notes, object, options, now, is_after_trace: true)
    } else {
      notes.leaves_alone(old notes, object)
    }
  }

  // A summary that was made in a quiet scene is kept for as long as it stays quiet.
  claim every id: ClusterId {
    if @is_in_use(id) and @table[id].summarized_at >= last_change { not @status(id).is_dissolved }
  }

  // An older one is only kept if it has just saved most of its members' visits, or all that it can.
  claim every id: ClusterId {
    if @is_in_use(id) and @table[id].summarized_at < last_change and not @status(id).is_dissolved {
      (old self).has_paid_off(id)
    }
  }

  var kept = 0
  spec ids = @in_use
  for at in 0..@in_use.size {
    invariant @is_partway(old self, notes, old notes, ids, at, kept, options, now, true)
    invariant every id: ClusterId {
      if not ids[..at].has(id) {
        @is_in_use(id) == (old self).is_in_use(id) and @status(id) == (old self).status(id)
      } else if (old self).status(id).is_accepted {
        @is_in_use(id)
          and not @status(id).is_accepted
          and (not @status(id).is_dissolved
            or (@has_dissolved and @table[id].summarized_at < last_change))
          and (@status(id).is_dissolved
            or @table[id].summarized_at >= last_change
            or (old self).has_paid_off(id))
      } else {
        not @is_in_use(id)
      }
    }

    id = @in_use[at]
    prove not ids[..at].has(id) and not ids[at + 1..].has(id) and @is_in_use(id)
    if @statuses[id].is_accepted {
      @keep(id, options, last_change)
      @in_use[kept] = id
      kept += 1
    } else {
      @release(id, edit notes, options, now, is_after_trace: true)
    }
  }

  @in_use.truncate(kept)
}

inline fn Clusters.keep(edit self, id: ClusterId, options: Options, last_change: Int) {
  // In a scene that hasn't changed, the same entry might be chosen again and again. The members
  // have no marks, so they can't become loose until the next collection.
  if @has_poor_entry(id, options) and @table[id].summarized_at < last_change { @dissolve(id) }
  @statuses[id].is_accepted = false
  @statuses[id].side_visits = 0
}

// Whether the trace walked so much of a cluster to find the entry that another would be better.
inline fn Clusters.has_poor_entry(self, id: ClusterId, options: Options) -> Bool {
  side_visits: Int = @statuses[id].side_visits
  if side_visits == 0 { return false }
  size = @table[id].members.size()

  // A few visits aren't worth a new wait, unless the cluster is so small that they're half of it.
  (side_visits >= options.min_size and side_visits > size / 8) or 2 * (side_visits + 1) >= size
}

// The caller takes it out of in_use.
fn Clusters.release(
  edit self,
  id: ClusterId,
  edit notes: Notes,
  options: Options,
  now: Int,
  is_after_trace: Bool,
) {
  proved require notes.is_valid() and @has_good_records() and @agrees_with(notes) and @is_in_use(id)
  claim notes.is_valid() and @has_good_records() and @agrees_with(notes)
  claim notes.keeps_cluster_numbers(old notes) and notes.keeps_sweeping(old notes)
  claim not @is_in_use(id)
  claim every other: ClusterId {
    other == id or identical(@cluster(other), (old self).cluster(other))
  }

  claim every object: ObjectId {
    if (old notes).is_member(object) and (old notes).cluster_number(object) == id {
      (old self).has_released(notes, old notes, object, options, now, is_after_trace)
    } else {
      notes.leaves_alone(old notes, object)
    }
  }

  notes.release(@table[id].members, options, now - @table[id].summarized_at, is_after_trace)
  @table[id] = Cluster.vacant()
  @vacant.push(id)
}

// Finds the ready objects in the order that they're tried as entries.
//
// The trace's order won't do, since it comes to a molecule by the shortest way, which is often a
// selection that's gone in the next frame. This walk takes the ways that are likeliest to last
// first, and follows each to its end before it starts the next. It has no say in what survives.
//
// Under a budget, the walk goes on across writes and collections. So an object in a queue may have
// been freed by the time that its turn comes, and a member may have become loose.

import ./changed { Changed }
import ./clusters { Clusters }
import ./graph { Graph }
import ./notes { ClusterId, Freed, Notes }
import ./object_set { ObjectSet }
import ./pages { ObjectId, no_object }
import ./queue { Queue }
import ./reader { Reader }
import ./roots { Ranked }
import ./states

// It's kept from one search to the next, for its memory.
pub type Seeds {
  seen: ObjectSet = ObjectSet.new(),
  // The root that the current way starts at, or no_object if it starts at a changed object.
  root: ObjectId = no_object,
  // The work on the current way, in the order that a trace does it. A cluster goes by its entry.
  reading: Reader = Reader {},
  objects: Queue = Queue {},
  exits: Queue = Queue {},
  borders: Queue = Queue {},
  from_side: Queue = Queue {},
  // How many of the objects have had their turn to be a seed.
  tried: Size = 0,
  // The ways that are left, from the likeliest to last.
  lasting_roots: Queue = Queue {},
  changed: Changed = Changed.new(),
  recent_roots: Queue = Queue {},
  // The roots that have come since the walk began. It only takes these once, so that it ends.
  later_roots: Queue = Queue {},
  is_thorough: Bool = false,
}

pub fn Seeds.new() -> Seeds { Seeds {} }

// Going through a cluster from the side is slow, so the walk only does that where a trace has had
// to. But no trace has to if a selection holds the entry, so a thorough walk does it everywhere.
pub fn Seeds.start(edit self, take roots: Ranked, is_thorough: Bool, has_budget: Bool) {
  @is_thorough = is_thorough
  @seen.clear()
  _ = @seen.add(no_object)
  @root = no_object
  @reading = Reader {}
  @objects.clear()
  @tried = 0
  @exits.clear()
  @borders.clear()
  @from_side.clear()
  @changed.start(sorts_in_steps: has_budget)
  @lasting_roots = Queue { items: take roots.lasting }
  @recent_roots = Queue { items: take roots.recent }
  @later_roots.clear()
}

// No step of a walk under a budget should have to move a huge queue to make room.
pub fn Seeds.reserve(edit self, count: Size) { @objects.items.reserve(count) }

// The list of roots has changed since the walk began. Returns whether it has lost the current
// way's.
pub fn Seeds.note_roots(edit self, roots: [ObjectId]) -> Bool {
  var listed = ObjectSet.new()
  for root in roots { _ = listed.add(root) }
  @lasting_roots.keep_only(listed)
  @recent_roots.keep_only(listed)
  if @later_roots.taken > 0 {
    @later_roots.keep_only(listed)
  } else {
    @later_roots = Queue { items: roots.filter(root => not @seen.has(root)) }
  }

  @root != no_object and not listed.has(@root)
}

// A freed object no longer counts as seen, which is how it's told from a new one with its id.
pub fn Seeds.forget(edit self, freed: [Freed]) {
  for each_page in freed { @seen.remove_lanes(each_page.page, each_page.lanes) }
  if not @seen.has(@reading.object) { @reading = Reader {} }
  @changed.forget(@seen)
}

// Whether all the seeds so far are steadily held: by a lasting root, through unchanged objects.
pub fn Seeds.are_steady(self) -> Bool {
  not @changed.were_any_taken() and @recent_roots.taken + @later_roots.taken == 0
}

// An object is seldom queued more than twice, so a longer walk is following new objects that come
// as fast as it goes. That might never end.
pub inline fn Seeds.has_overrun(self, notes: Notes) -> Bool {
  @objects.items.size + @changed.count_put_off() > 2 * notes.flags.size
}

// There has to be a ready object left. The caller claims it, and may make clusters, before it calls
// again.
pub fn Seeds.next(edit self, graph: Graph, notes: Notes, clusters: Clusters) -> ObjectId {
  claim notes.flag(result) == states.ready

  loop {
    // Trying comes before visiting, since the walk ends with its last seed.
    if @next_found() is some(object) {
      if notes.flags[object] == states.ready { return object }
    } else if @follow_way(graph, notes, clusters) is none {
      if @start_late_way(graph, notes) is none { panic("the roots lead to every survivor") }
    }
  }
}

// The next object whose turn it is to be a seed, among those that the walk has found so far.
pub inline fn Seeds.next_found(edit self) -> ObjectId? {
  object = try @objects.items.get(@tried)
  @tried += 1
  object
}

// Walks a little further under a budget, and returns how many links it looked at, or none if the
// walk has ended.
pub inline fn Seeds.advance(edit self, graph: Graph, notes: Notes, clusters: Clusters) -> Int? {
  if @reading.object == no_object and @objects.skip_unless_in(@seen) { return 0 }
  @follow_way(graph, notes, clusters)
    else @changed.sort_on(@seen, graph, notes)
    else @start_late_way(graph, notes)
}

// Goes on with the current way, or starts the next lasting root's. Returns none if there's neither.
inline fn Seeds.follow_way(edit self, graph: Graph, notes: Notes, clusters: Clusters) -> Int? {
  if @reading.object != no_object {
    @reach(@reading.next_links(graph), graph, notes)
  } else if @objects.pop() is some(object) {
    flags = notes.flags[object]
    if states.is_loose(flags) { return @follow_links(object, graph, notes) }
    if flags == states.entry { @exits.push(object) } else { @from_side.push(object) }
    0
  } else if @exits.pop() is some(entry) {
    if notes.flags[entry] != states.entry { return @visit_again(entry) }
    id = notes.cluster_of(entry)
    if not clusters.statuses[id].has_exits { return 0 }
    @borders.push(entry)
    @reach(clusters.table[id].exits, graph, notes)
  } else if @borders.pop() is some(entry) {
    if notes.flags[entry] != states.entry { return @visit_again(entry) }
    @follow_borders(notes.cluster_of(entry), graph, notes, clusters)
  } else if @from_side.pop() is some(member) {
    if notes.flags[member] != states.member { return @visit_again(member) }
    entry = clusters.statuses[notes.cluster_of(member)].entry
    is_way = (@is_thorough or notes.was_walked(member)) and not @seen.has(entry)
    if is_way { @follow_links(member, graph, notes) } else { 0 }
  } else {
    @root = try @lasting_roots.pop()
    @reach([@root], graph, notes)
  }
}

// Starts a way that's less likely to last, at a changed object or a recent root, if any is left.
inline fn Seeds.start_late_way(edit self, graph: Graph, notes: Notes) -> Int? {
  if @changed.pop() is some(object) {
    @root = no_object
    @objects.push(object)
    0
  } else {
    @root = try (@recent_roots.pop() else @later_roots.pop())
    @reach([@root], graph, notes)
  }
}

// Its cluster has been broken up since it was queued.
fn Seeds.visit_again(edit self, object: ObjectId) -> Int {
  @objects.push(object)
  0
}

inline fn Seeds.follow_links(edit self, object: ObjectId, graph: Graph, notes: Notes) -> Int {
  targets = graph.links(object)
  if targets.size <= reader.most_at_once { return @reach(targets, graph, notes) }
  @reading = Reader { object }
  0
}

// A neighbor's middle is of no interest once its entry is sure to be reached.
fn Seeds.follow_borders(
  edit self,
  id: ClusterId,
  graph: Graph,
  notes: Notes,
  clusters: Clusters,
) -> Int {
  var count = 0
  for border in clusters.table[id].borders {
    is_covered = clusters.has_neighbor(border)
      and (border.has_entry or @seen.has(clusters.statuses[border.neighbor].entry))
    targets = if is_covered { border.others[..] } else { border.exits[..] }
    count += 1 + @reach(targets, graph, notes)
  }

  count
}

inline fn Seeds.reach(edit self, targets: [ObjectId], graph: Graph, notes: Notes) -> Int {
  for target in targets {
    if not @seen.add(target) { continue }
    if notes.has_changed(target) {
      @changed.add(target, graph, notes)
    } else {
      @objects.push(target)
    }
  }

  targets.size
}

// Finds the ready objects in the order that they're tried as entries.
//
// The trace's order won't do, since it comes to a molecule by the shortest way, which is often a
// selection that's gone in the next frame. This walk takes the ways that are likeliest to last
// first, and follows each to its end before it starts the next. It has no say in what survives.
//
// Under a budget, the walk goes on across writes and collections. So an object in a queue may have
// been freed by the time that its turn comes, and a member may have become loose.

import ./clusters { Clusters }
import ./graph { Graph }
import ./notes { ClusterId, Freed, Notes }
import ./object_set { ObjectSet }
import ./pages { ObjectId, no_object }
import ./reader { Reader }
import ./roots { Ranked }
import ./states

// First in, first out.
type Queue { items: List<u32> = [], taken: Size = 0 }

inline fn Queue.push(edit self, item: u32) { @items.push(item) }

inline fn Queue.pop(edit self) -> u32? {
  item = try @items.get(@taken)
  @taken += 1
  item
}

// The others become no_object, which the walk has always seen.
fn Queue.keep_only(edit self, kept: ObjectSet) {
  for edit item in @items[@taken..] {
    if not kept.has(item) { item = no_object }
  }
}

fn Queue.clear(edit self) {
  @items.clear()
  @taken = 0
}

// It's kept from one search to the next, for its memory.
pub type Seeds {
  seen: ObjectSet = ObjectSet.new(),
  // The root that the current way starts at, or no_object if it starts at a changed object.
  root: ObjectId = no_object,
  // The work on the current way, in the order that a trace does it. A cluster goes by its entry.
  reading: Reader = Reader {},
  objects: Queue = Queue {},
  exits: Queue = Queue {},
  borders: Queue = Queue {},
  from_side: Queue = Queue {},
  // How many of the objects have had their turn to be a seed.
  tried: Size = 0,
  // The ways that are left, from the likeliest to last. An object that holds a new one may have
  // changed only to take it, as a window does that's given a new selection.
  lasting_roots: Queue = Queue {},
  changed_holders: Queue = Queue {},
  other_changed: Queue = Queue {},
  recent_roots: Queue = Queue {},
  // The roots that have come since the walk began. It only takes these once, so that it ends.
  later_roots: Queue = Queue {},
  // The changed objects that aren't in either of their two queues yet.
  sorting: Reader = Reader {},
  changed: Queue = Queue {},
  is_thorough: Bool = false,
}

pub fn Seeds.new() -> Seeds { Seeds {} }

// Going through a cluster from the side is slow, so the walk only does that where a trace has had
// to. But no trace has to if a selection holds the entry, so a thorough walk does it everywhere.
pub fn Seeds.start(edit self, take roots: Ranked, is_thorough: Bool) {
  @is_thorough = is_thorough
  @seen.clear()
  _ = @seen.add(no_object)
  @root = no_object
  @reading = Reader {}
  @objects.clear()
  @tried = 0
  @exits.clear()
  @borders.clear()
  @from_side.clear()
  @sorting = Reader {}
  @changed.clear()
  @changed_holders.clear()
  @other_changed.clear()
  @lasting_roots = Queue { items: take roots.lasting }
  @recent_roots = Queue { items: take roots.recent }
  @later_roots.clear()
}

// No step of a walk under a budget should have to move a huge queue to make room.
pub fn Seeds.reserve(edit self, count: Size) { @objects.items.reserve(count) }

// The list of roots has changed since the walk began. Returns whether it has lost the current
// way's.
pub fn Seeds.note_roots(edit self, roots: [ObjectId]) -> Bool {
  var listed = ObjectSet.new()
  for root in roots { _ = listed.add(root) }
  @lasting_roots.keep_only(listed)
  @recent_roots.keep_only(listed)
  if @later_roots.taken > 0 {
    @later_roots.keep_only(listed)
  } else {
    @later_roots = Queue { items: roots.filter(root => not @seen.has(root)) }
  }

  @root != no_object and not listed.has(@root)
}

// A freed object no longer counts as seen, which is how it's told from a new one with its id.
pub fn Seeds.forget(edit self, freed: [Freed]) {
  for each_page in freed { @seen.remove_lanes(each_page.page, each_page.lanes) }
  if not @seen.has(@reading.object) { @reading = Reader {} }
  if not @seen.has(@sorting.object) { @sorting = Reader {} }
}

// Whether all the seeds so far are steadily held: by a lasting root, through unchanged objects.
pub fn Seeds.are_steady(self) -> Bool {
  @changed_holders.taken + @other_changed.taken + @recent_roots.taken + @later_roots.taken == 0
}

// An object is seldom queued more than twice, so a longer walk is following new objects that come
// as fast as it goes. That might never end.
pub inline fn Seeds.has_overrun(self, notes: Notes) -> Bool {
  @objects.items.size + @changed.items.size > 2 * notes.flags.size
}

// There has to be a ready object left. The caller claims it, and may make clusters, before it calls
// again.
pub fn Seeds.next(edit self, graph: Graph, notes: Notes, clusters: Clusters) -> ObjectId {
  claim notes.flag(result) == states.ready

  loop {
    // Trying comes before visiting, since the walk ends with its last seed.
    if @next_found() is some(object) {
      if notes.flags[object] == states.ready { return object }
    } else if @advance(graph, notes, clusters, has_budget: false) is none {
      panic("the roots lead to every survivor")
    }
  }
}

// The next object whose turn it is to be a seed, among those that the walk has found so far.
pub inline fn Seeds.next_found(edit self) -> ObjectId? {
  object = try @objects.items.get(@tried)
  @tried += 1
  object
}

// Walks a little further, and returns how many links it looked at, or none if the walk has ended.
// Without a budget, it saves time by taking each object's links at once.
pub inline fn Seeds.advance(
  edit self,
  graph: Graph,
  notes: Notes,
  clusters: Clusters,
  has_budget: Bool,
) -> Int? {
  if has_budget and @reading.object != no_object {
    @reach(@reading.next_links(graph), graph, notes, has_budget)
  } else if @objects.pop() is some(object) {
    if has_budget and not @seen.has(object) { return 0 }
    flags = notes.flags[object]
    if states.is_loose(flags) { return @follow_links(object, graph, notes, has_budget) }
    if flags == states.entry { @exits.push(object) } else { @from_side.push(object) }
    0
  } else if @exits.pop() is some(entry) {
    if notes.flags[entry] != states.entry { return @visit_again(entry) }
    id = notes.cluster_of(entry)
    if not clusters.statuses[id].has_exits { return 0 }
    @borders.push(entry)
    @reach(clusters.table[id].exits, graph, notes, has_budget)
  } else if @borders.pop() is some(entry) {
    if notes.flags[entry] != states.entry { return @visit_again(entry) }
    @follow_borders(notes.cluster_of(entry), graph, notes, clusters, has_budget)
  } else if @from_side.pop() is some(member) {
    if notes.flags[member] != states.member { return @visit_again(member) }
    entry = clusters.statuses[notes.cluster_of(member)].entry
    is_way = (@is_thorough or notes.was_walked(member)) and not @seen.has(entry)
    if is_way { @follow_links(member, graph, notes, has_budget) } else { 0 }
  } else if @lasting_roots.pop() is some(root) {
    @root = root
    @reach([root], graph, notes, has_budget)
  } else if has_budget and @sorting.object != no_object {
    @sort_changed(graph, notes)
  } else if has_budget and @changed.pop() is some(object) {
    if @seen.has(object) { @sorting = Reader { object } }
    0
  } else if (@changed_holders.pop() else @other_changed.pop()) is some(object) {
    @root = no_object
    @objects.push(object)
    0
  } else {
    @root = try (@recent_roots.pop() else @later_roots.pop())
    @reach([@root], graph, notes, has_budget)
  }
}

// Its cluster has been broken up since it was queued.
fn Seeds.visit_again(edit self, object: ObjectId) -> Int {
  @objects.push(object)
  0
}

inline fn Seeds.follow_links(
  edit self,
  object: ObjectId,
  graph: Graph,
  notes: Notes,
  has_budget: Bool,
) -> Int {
  targets = graph.links(object)
  if not has_budget or targets.size <= reader.most_at_once {
    return @reach(targets, graph, notes, has_budget)
  }

  @reading = Reader { object }
  0
}

// A neighbor's middle is of no interest once its entry is sure to be reached.
fn Seeds.follow_borders(
  edit self,
  id: ClusterId,
  graph: Graph,
  notes: Notes,
  clusters: Clusters,
  has_budget: Bool,
) -> Int {
  var count = 0
  for border in clusters.table[id].borders {
    is_covered = clusters.has_neighbor(border)
      and (border.has_entry or @seen.has(clusters.statuses[border.neighbor].entry))
    targets = if is_covered { border.others[..] } else { border.exits[..] }
    count += 1 + @reach(targets, graph, notes, has_budget)
  }

  count
}

// An object that has just changed starts a way of its own.
inline fn Seeds.reach(
  edit self,
  targets: [ObjectId],
  graph: Graph,
  notes: Notes,
  has_budget: Bool,
) -> Int {
  for target in targets {
    if not @seen.add(target) { continue }
    if not notes.has_changed(target) {
      @objects.push(target)
    } else if has_budget {
      @changed.push(target)
    } else if graph.links(target).any(held => looks_new(held, notes)) {
      @changed_holders.push(target)
    } else {
      @other_changed.push(target)
    }
  }

  targets.size
}

// Reads on in a changed object, until it's known whether that holds a new one.
fn Seeds.sort_changed(edit self, graph: Graph, notes: Notes) -> Int {
  object = @sorting.object
  targets = @sorting.next_links(graph)
  if targets.any(held => looks_new(held, notes)) {
    @changed_holders.push(object)
    @sorting = Reader {}
  } else if @sorting.object == no_object {
    @other_changed.push(object)
  }

  targets.size
}

// The strikes leave out a dissolved cluster's members, which any selection may link to.
inline fn looks_new(object: ObjectId, notes: Notes) -> Bool {
  notes.has_changed(object) and notes.strikes(object) == 0
}

// Tells whether a stray leads to enough others for a cluster, without claiming any.
//
// A tree keeps its objects even if they're too few, so that a pass reads each only once. But then a
// label that's tried first keeps its ion from a list, and so on for all of the list's items. A
// probe looks past such groups, and stops as soon as it has found enough.

import ./graph { Graph }
import ./link_pool { most_in_small_object }
import ./notes { Notes }
import ./object_set { ObjectSet }
import ./pages { ObjectId, no_object }
import ./reader { Reader }

pub type Probe {
  min_size: Int,
  // The seed and the strays that it's known to lead to, and how many of those have had their turn.
  found: List<ObjectId> = [],
  is_found: ObjectSet = ObjectSet.new(),
  followed: Size = 0,
  reading: Reader = Reader {},
  // What an earlier seed led to in vain. None of these can lead to more than it did.
  ruled_out: ObjectSet = ObjectSet.new(),
  // The few strays that each large one links to, once a second seed has led to it. Otherwise a huge
  // list would be read again for every label that links to it.
  shortcuts: Map<ObjectId, Set<ObjectId>> = Map(),
}

pub fn Probe.new(min_size: Int) -> Probe { Probe { min_size } }

// `is_stray` says which of the search's objects count.
pub inline fn Probe.leads_to_enough(
  edit self,
  seed: ObjectId,
  graph: Graph,
  notes: Notes,
  is_stray: fn(ObjectId) -> Bool,
) -> Bool {
  if not @begin(seed, graph, is_stray) { return false }
  while @must_read_on() { _ = @read_on(graph, notes, is_stray) }

  @finish()
}

// The same under a budget. Returns none if the steps run out first, and then has to be called with
// the same seed.
pub inline fn Probe.leads_to_enough_within(
  edit self,
  edit steps: Int,
  seed: ObjectId,
  graph: Graph,
  notes: Notes,
  is_stray: fn(ObjectId) -> Bool,
) -> Bool? {
  if @found.is_empty() and not @begin(seed, graph, is_stray) { return false }
  while @must_read_on() {
    if steps <= 0 { return none }
    steps -= 1 + @read_on(graph, notes, is_stray)
  }

  @finish()
}

// Returns false if the seed isn't worth a look.
inline fn Probe.begin(
  edit self,
  seed: ObjectId,
  graph: Graph,
  is_stray: fn(ObjectId) -> Bool,
) -> Bool {
  if not is_stray(seed) or @ruled_out.has(seed) or graph.links(seed).is_empty() { return false }
  @reach(seed)
  true
}

// An object is always read to its end, so that its shortcut is whole.
inline fn Probe.must_read_on(self) -> Bool {
  @reading.object != no_object or @followed < @found.size < @min_size
}

// Returns whether the seed led to enough.
inline fn Probe.finish(edit self) -> Bool {
  is_enough = @found.size >= @min_size
  if not is_enough { @ruled_out.add_all(@is_found) }
  @found.clear()
  @is_found.clear()
  @followed = 0
  is_enough
}

// Returns how many links it looked at.
inline fn Probe.read_on(
  edit self,
  graph: Graph,
  notes: Notes,
  is_stray: fn(ObjectId) -> Bool,
) -> Int {
  if @reading.object == no_object {
    @reading = Reader { object: @found[@followed] }
    @followed += 1
  }

  // Under a budget, it may have been freed or written to since it was found.
  object = @reading.object
  if not notes.is_in_search(object) {
    @reading = Reader {}
    return 0
  }

  needs_shortcut = @ruled_out.has(object) and graph.slot_count(object) > most_in_small_object
  if needs_shortcut and @reading.slot == 0 {
    if @shortcuts.get(object) is some(shortcut) {
      @reading = Reader {}
      targets = shortcut.keys()
      for target in targets {
        if is_stray(target) { @reach(target) }
      }

      return targets.size
    }

    @shortcuts[object] = Set()
  }

  targets = @reading.next_links(graph)
  for target in targets {
    if not is_stray(target) { continue }
    @reach(target)
    if needs_shortcut { @shortcuts.get_or_insert(object, Set()).add(target) }
  }

  targets.size
}

inline fn Probe.reach(edit self, stray: ObjectId) {
  if @is_found.add(stray) { @found.push(stray) }
}

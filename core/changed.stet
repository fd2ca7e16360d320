// The objects that a walk has put off because they've just changed. Each starts a way of its own.
//
// Those that hold a new object go first, since they may have changed only to take it, as a window
// does that's given a new selection.

import ./graph { Graph }
import ./notes { Notes }
import ./object_set { ObjectSet }
import ./pages { ObjectId, no_object }
import ./queue { Queue }
import ./reader { Reader }

pub type Changed {
  holders: Queue = Queue {},
  others: Queue = Queue {},
  // Sorting an object means reading its links, so under a budget it's put off, and done in steps.
  // With no budget, that would only cost time and memory.
  sorts_in_steps: Bool = false,
  unsorted: Queue = Queue {},
  sorting: Reader = Reader {},
}

pub fn Changed.new() -> Changed { Changed {} }

pub fn Changed.start(edit self, sorts_in_steps: Bool) {
  @holders.clear()
  @others.clear()
  @sorts_in_steps = sorts_in_steps
  @unsorted.clear()
  @sorting = Reader {}
}

pub inline fn Changed.add(edit self, object: ObjectId, graph: Graph, notes: Notes) {
  if @sorts_in_steps {
    @unsorted.push(object)
  } else {
    _ = @sort(object, graph.links(object), are_last: true, notes)
  }
}

// Sorts a little further, and returns how many links it looked at, or none if all are sorted.
// `seen` no longer has the objects that were freed.
pub inline fn Changed.sort_on(edit self, seen: ObjectSet, graph: Graph, notes: Notes) -> Int? {
  if @sorting.object != no_object { return @read_on(graph, notes) }
  object = try @unsorted.pop()
  if seen.has(object) { @sorting = Reader { object } }
  0
}

fn Changed.read_on(edit self, graph: Graph, notes: Notes) -> Int {
  object = @sorting.object
  targets = @sorting.next_links(graph)
  if @sort(object, targets, are_last: @sorting.object == no_object, notes) { @sorting = Reader {} }
  targets.size
}

// Returns false if these links don't settle which queue the object belongs in.
inline fn Changed.sort(
  edit self,
  object: ObjectId,
  targets: [ObjectId],
  are_last: Bool,
  notes: Notes,
) -> Bool {
  is_holder = targets.any(target => looks_new(target, notes))
  if is_holder { @holders.push(object) } else if are_last { @others.push(object) }
  is_holder or are_last
}

// The strikes leave out a dissolved cluster's members, which any selection may link to.
inline fn looks_new(object: ObjectId, notes: Notes) -> Bool {
  notes.has_changed(object) and notes.strikes(object) == 0
}

// They have to be sorted first.
pub inline fn Changed.pop(edit self) -> ObjectId? { @holders.pop() else @others.pop() }

pub inline fn Changed.were_any_taken(self) -> Bool { @holders.taken + @others.taken > 0 }

// How many have been put off in a walk under a budget.
pub inline fn Changed.count_put_off(self) -> Size { @unsorted.items.size }

pub fn Changed.forget(edit self, seen: ObjectSet) {
  if not seen.has(@sorting.object) { @sorting = Reader {} }
}

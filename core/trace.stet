// Finds all that the roots lead to. It accepts a whole cluster when it reaches the entry, and marks
// other objects one by one.

import ./clusters { Border, Clusters }
import ./graph { Graph, batch_size, is_scattered }
import ./pages { ObjectId }
import ./states { ClusterId, Flags, States, is_loose, marked }

// The lists are kept from one collection to the next, for their memory.
pub type Trace {
  // Up to `tail`, this has the objects that were visited, in order, among entries and no_object. It
  // has room for every object, and again for each that's visited from the side.
  queue: List<ObjectId> = [],
  tail: Size = 0,
  pub readonly accepted: List<ClusterId> = [],
  // The members that were reached from the side, which is anywhere but their cluster's entry.
  from_side: List<ObjectId> = [],
}

pub fn Trace.new() -> Trace { Trace {} }

pub fn Trace.reached(self) -> edit [ObjectId] { @queue[..@tail] }

// Afterward, an object is reachable exactly if it's marked or its cluster is accepted. Returns the
// number of visits.
pub fn Trace.run(
  edit self,
  graph: Graph,
  edit notes: States,
  edit clusters: Clusters,
  roots: [ObjectId],
) -> Size {
  @queue.grow_to(graph.count(), pages.no_object)
  @tail = 0
  @accepted.clear()
  @from_side.clear()
  @reach(edit notes.flags, roots)

  var head = 0, next_cluster = 0, next_with_borders = 0, next_from_side = 0, side_visits = 0
  loop {
    if head < @tail {
      @empty_queue(head, graph, edit notes, edit clusters)
      head = @tail
    }

    if next_cluster < @accepted.size {
      id = @accepted[next_cluster]
      if clusters.statuses[id].has_exits { @reach(edit notes.flags, clusters.table[id].exits) }
      next_cluster += 1
    } else if next_with_borders < @accepted.size {
      // By now, every neighbor that can be accepted without a visit has been.
      id = @accepted[next_with_borders]
      next_with_borders += 1
      if not clusters.statuses[id].has_exits { continue }
      for border in clusters.table[id].borders {
        @reach(
          edit notes.flags,
          if can_skip(border, clusters) { border.others[..] } else { border.exits[..] },
        )
      }
    } else if next_from_side < @from_side.size and not @has_accepted_all(clusters) {
      // These come last, since any other work may still reach the entry and save the visit.
      member = @from_side[next_from_side]
      next_from_side += 1
      edit status = clusters.statuses[notes.cluster_of(member)]
      if status.is_accepted { continue }
      status.side_visits += 1
      side_visits += 1

      // It may be loose and stable by the end of this collection, so the summarizer needs its turn.
      @queue.grow_to(graph.count() + side_visits, pages.no_object)
      @queue[@tail] = member
      @tail += 1
      head = @tail
      @reach(edit notes.flags, graph.links(member))
    } else {
      break
    }
  }

  @unmark_accepted(edit notes, clusters)
  @tail - @from_side.size
}

// Works through the queue from a position, until it catches up with the tail.
fn Trace.empty_queue(
  edit self,
  from: Size,
  graph: Graph,
  edit notes: States,
  edit clusters: Clusters,
) {
  var head: Int = from
  while head < @tail {
    if not is_loose(notes.flags[@queue[head]]) {
      head += @set_aside(head, notes, edit clusters)
      continue
    }

    if graph.small_links(@queue[head]) is none {
      @reach(edit notes.flags, graph.links(@queue[head]))
      head += 1
      continue
    }

    (head, @tail) = visit_small(graph, edit notes.flags, edit @queue, head, @tail)
  }
}

// The hot loop. It visits objects until it comes to a large one or a member, and returns the
// queue's new head and tail.
fn visit_small(
  graph: Graph,
  edit flags: [Flags],
  edit queue: [ObjectId],
  first: Size,
  first_tail: Size,
) -> (Size, Size) {
  var head: Int = first, tail: Int = first_tail
  while head < tail {
    end = min(head + batch_size, tail)
    while head < end {
      object = queue[head]
      if not is_loose(flags[object]) { return (head, tail) }
      targets = graph.small_links(object) else return (head, tail)
      tail = mark(targets, edit flags, edit queue, tail)
      head += 1
    }

    if tail - head >= 2 * batch_size { prefetch(graph, flags, queue[head + batch_size..tail]) }
  }

  (head, tail)
}

// Asks for the next batch's links if those are scattered, or for its targets' flags if the last
// targets were, as a selection's are.
fn prefetch(graph: Graph, flags: [Flags], pending: [ObjectId]) {
  batch = pending[..batch_size]
  if not is_loose(flags[batch[0]]) { return }
  graph.prefetch_links(pending)
  if not is_scattered(batch) and is_scattered(pending.last_items(batch_size)) {
    for object in batch {
      if graph.links(object).first() is some(target) { flags.prefetch(target) }
    }
  }
}

// Adds the targets that aren't marked yet to the queue, and returns its new tail.
inline fn mark(
  targets: [ObjectId],
  edit flags: [Flags],
  edit queue: [ObjectId],
  first_tail: Int,
) -> Int {
  var tail = first_tail
  for target in targets {
    if flags[target] & marked != 0 { continue }
    flags[target] |= marked
    queue[tail] = target
    tail += 1
  }

  tail
}

inline fn Trace.reach(edit self, edit flags: [Flags], targets: [ObjectId]) {
  @tail = mark(targets, edit flags, edit @queue, @tail)
}

// Deals with the members that come next in the queue, and returns how many there were.
inline fn Trace.set_aside(edit self, head: Int, notes: States, edit clusters: Clusters) -> Size {
  for at in head..@tail {
    object = @queue[at]
    flags = notes.flags[object]
    if is_loose(flags) { return at - head }
    if flags & states.entry == 0 {
      @from_side.push(object)
      @queue[at] = pages.no_object
    } else {
      id = notes.cluster_of(object)
      clusters.statuses[id].is_accepted = true
      @accepted.push(id)
    }
  }

  @tail - head
}

fn Trace.has_accepted_all(self, clusters: Clusters) -> Bool {
  @accepted.size == clusters.in_use.size
}

// No sweep looks at an accepted cluster's members, so none would clear their marks.
fn Trace.unmark_accepted(self, edit notes: States, clusters: Clusters) {
  for id in @accepted { notes.flags[clusters.statuses[id].entry] = states.entry }
  for member in @from_side {
    if @has_accepted_all(clusters) or clusters.statuses[notes.cluster_of(member)].is_accepted {
      notes.flags[member] = states.member
    }
  }
}

fn can_skip(border: Border, clusters: Clusters) -> Bool {
  (clusters.statuses[border.neighbor].is_accepted or border.has_entry)
    and clusters.has_neighbor(border)
}

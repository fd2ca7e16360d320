// Finds all that the roots lead to. It accepts a whole cluster when it reaches the entry, and marks
// other objects one by one.

part proofs/trace

import ./clusters { Border, Clusters }
import ./graph { Graph, batch_size, is_scattered }
import ./notes { ClusterId, Notes }
import ./pages { ObjectId }
import ./scene {
  Scene, all_are_reachable, are_distinct, is_linked_from, is_reachable, is_whole, links_to,
  nothing_else_is_reachable, root_is_reachable, targets_are_reachable,
}
import ./states { Flags, flags_of, is_loose, is_marked, marked }

// The lists are kept from one collection to the next, for their memory.
pub type Trace {
  // Up to `tail`, this has the objects that were marked, in order. It has room for every object.
  queue: List<ObjectId> = [],
  // The objects from `head` on have yet to be dealt with.
  head: Size = 0,
  tail: Size = 0,
  pub readonly accepted: List<ClusterId> = [],
  // The members that were reached from the side, which is anywhere but their cluster's entry.
  from_side: List<ObjectId> = [],
  roots: ProofOnly<List<ObjectId>> = proof_only([]),
}

// Emptying could stop a task if this counted more than the tables take. See spare_memory.stet.
pub fn Trace.least_bytes(self) -> Size { pages.bytes_per_id * @queue.size }

pub fn Trace.new() -> Trace { Trace {} }

// What the last trace came to, in order, which includes every survivor that's loose. It's empty if
// the queue has been lent since.
pub fn Trace.order(self) -> [ObjectId] { @queue[..@tail] }

// Hands the queue over as scratch space, which saves making a second list as long. The order is
// forgotten, so that nothing which is written there can be taken for it.
pub fn Trace.lend_queue(edit self) -> List<ObjectId> {
  (@head, @tail) = (0, 0)
  @queue.take()
}

pub fn Trace.return_queue(edit self, take queue: List<ObjectId>) { @queue = queue }

// Afterward, an object is reachable exactly if it's marked or its cluster is accepted. Returns the
// number of visits.
pub fn Trace.run(
  edit self,
  graph: Graph,
  edit notes: Notes,
  edit clusters: Clusters,
  roots: [ObjectId],
) -> Size {
  proved require graph.is_valid()
    and is_whole(graph.scene)
    and every root in roots { graph.scene.has(root) }
  proved require notes.fits(graph.scene)
    and notes.has_no_marks()
    and not graph.scene.has(pages.no_object)
  proved require clusters.agrees_with(notes)
    and can_go_by(clusters, graph.scene)
    and clusters.are_at_rest()
  claim has_kept_reachable(graph.scene, roots, notes, clusters)
  claim notes.fits(graph.scene) and clusters.agrees_with(notes) and can_go_by(clusters, graph.scene)
  claim adds_marks((old notes).flags, notes.flags) and only_accepts(old clusters, clusters)

  @queue.grow_to(graph.count(), pages.no_object)
  @head = 0
  @tail = 0
  @accepted.clear()
  @from_side.clear()
  @roots = proof_only(roots)
  prove every root in roots { is_reachable(graph.scene, roots, root) } by {
    root_is_reachable(graph.scene, roots, root)
  }

  @reach(roots, graph, edit notes, clusters)

  var next_cluster = 0, next_with_borders = 0, next_from_side = 0, side_visits = 0
  var searched = 0
  loop {
    invariant @is_on_track(graph.scene, notes, clusters) and can_go_by(clusters, graph.scene)
    invariant adds_marks((old notes).flags, notes.flags) and only_accepts(old clusters, clusters)
    invariant every root in roots { is_marked(notes.flag(root)) }
    invariant @has_followed(
      graph.scene, notes, clusters, next_cluster, next_with_borders, next_from_side,
    )

    if @head < @tail {
      @empty_queue(graph, edit notes, edit clusters)
    } else if next_cluster < @accepted.size {
      @follow_exits(@accepted[next_cluster], graph, edit notes, clusters)
      next_cluster += 1
    } else if next_with_borders < @accepted.size {
      // By now, every neighbor that can be accepted without a visit has been.
      @follow_borders(@accepted[next_with_borders], graph, edit notes, clusters)
      next_with_borders += 1
    } else if next_from_side < @from_side.size and not @has_accepted_all(clusters) {
      // These come last, since any other work may still reach the entry and save the visit.
      searched = @bring_forward(next_from_side, max(searched, next_from_side), notes)
      member = @from_side[next_from_side]
      next_from_side += 1
      if clusters.statuses[notes.cluster_of(member)].is_accepted { continue }
      side_visits += 1
      @visit_from_side(member, graph, edit notes, edit clusters)
    } else {
      break
    }
  }

  proof kept_is_reachable(self, graph.scene, notes, clusters, next_from_side)
  @unmark_accepted(graph, edit notes, clusters)
  @tail - @from_side.size + side_visits
}

// Swaps the next member that an earlier trace has visited into position `next`. A lasting way in
// goes over the same members each time, and so finds its entries before a selection costs any
// visits. There's no such member left before `first`, or before the position that's returned.
inline fn Trace.bring_forward(edit self, next: Int, first: Int, notes: Notes) -> Int {
  for at in first..@from_side.size {
    if notes.was_walked(@from_side[at]) {
      @from_side.swap(next, at)
      return at + 1
    }
  }

  @from_side.size
}

inline fn Trace.follow_exits(
  edit self,
  id: ClusterId,
  graph: Graph,
  edit notes: Notes,
  clusters: Clusters,
) {
  proved require @is_on_track(graph.scene, notes, clusters) and can_go_by(clusters, graph.scene)
  proved require @accepted.has(id)
  claim @is_on_track(graph.scene, notes, clusters) and adds_marks((old notes).flags, notes.flags)
  claim every target in clusters.cluster(id).exits { is_marked(notes.flag(target)) }

  proof accepted_is_reachable(self, graph.scene, notes, clusters, id)
  if clusters.statuses[id].has_exits {
    @reach(clusters.table[id].exits, graph, edit notes, clusters)
  }
}

inline fn Trace.follow_borders(
  edit self,
  id: ClusterId,
  graph: Graph,
  edit notes: Notes,
  clusters: Clusters,
) {
  spec borders = clusters.cluster(id).borders

  proved require @is_on_track(graph.scene, notes, clusters) and can_go_by(clusters, graph.scene)
  proved require @accepted.has(id)
  claim @is_on_track(graph.scene, notes, clusters) and adds_marks((old notes).flags, notes.flags)
  claim every border in borders {
    every target in border.exits { is_covered(notes, clusters, target) }
  }

  if not clusters.statuses[id].has_exits { return }
  proof accepted_is_reachable(self, graph.scene, notes, clusters, id)
  for at, border in clusters.table[id].borders {
    invariant @is_on_track(graph.scene, notes, clusters)
      and adds_marks((old notes).flags, notes.flags)
    invariant every done in 0..at {
      every target in borders[done].exits { is_covered(notes, clusters, target) }
    }

    prove clusters.is_good_border(border) and can_reach(graph.scene, @roots, border.exits)
    is_skipped = can_skip(border, clusters)
    prove if is_skipped { clusters.is_in_use(border.neighbor) }
    @reach(
      if is_skipped { border.others[..] } else { border.exits[..] },
      graph,
      edit notes,
      clusters,
    )
    prove if is_skipped {
      is_marked(notes.flag(clusters.status(border.neighbor).entry))
    }

    prove every target in border.exits { is_covered(notes, clusters, target) }
  }
}

inline fn Trace.visit_from_side(
  edit self,
  member: ObjectId,
  graph: Graph,
  edit notes: Notes,
  edit clusters: Clusters,
) {
  proved require graph.is_valid() and @is_on_track(graph.scene, notes, clusters)
  proved require @head == @tail and @from_side.has(member)
  claim @is_on_track(graph.scene, notes, clusters) and adds_marks((old notes).flags, notes.flags)
  claim only_accepts(old clusters, clusters) and is_visited(graph.scene, notes.flags, member)

  clusters.statuses[notes.cluster_of(member)].side_visits += 1
  notes.note_walk(member)
  @visit(member, graph, edit notes, clusters)
}

inline fn Trace.visit(
  edit self,
  object: ObjectId,
  graph: Graph,
  edit notes: Notes,
  clusters: Clusters,
) {
  proved require graph.is_valid() and @is_on_track(graph.scene, notes, clusters)
  proved require is_found(graph.scene, @roots, object)
  claim @is_on_track(graph.scene, notes, clusters) and adds_marks((old notes).flags, notes.flags)
  claim is_visited(graph.scene, notes.flags, object)
  claim @tail >= old @tail and every at in 0..old @tail { @queue[at] == (old @queue)[at] }

  proof targets_are_reachable(graph.scene, @roots, object)
  @reach(graph.links(object), graph, edit notes, clusters)
}

// Works through the queue until it catches up with the tail.
fn Trace.empty_queue(edit self, graph: Graph, edit notes: Notes, edit clusters: Clusters) {
  proved require graph.is_valid() and @is_on_track(graph.scene, notes, clusters)
  claim @is_on_track(graph.scene, notes, clusters) and @follows(old self)
  claim adds_marks((old notes).flags, notes.flags) and only_accepts(old clusters, clusters)

  while @head < @tail {
    object = @queue[@head]
    if not is_loose(notes.flags[object]) {
      @set_aside(graph, notes, edit clusters)
    } else if graph.small_links(object) is none {
      @visit(object, graph, edit notes, clusters)
      @head += 1
    } else {
      @visit_small_objects(graph, edit notes, clusters)
    }
  }
}

inline fn Trace.visit_small_objects(
  edit self,
  graph: Graph,
  edit notes: Notes,
  clusters: Clusters,
) {
  proved require graph.is_valid() and @is_on_track(graph.scene, notes, clusters)
  claim @is_on_track(graph.scene, notes, clusters) and adds_marks((old notes).flags, notes.flags)

  (@head, @tail) = visit_small(graph, edit notes.flags, edit @queue, @head, @tail, @roots)
  proof marking_keeps_track(old self, self, graph.scene, old notes, notes, clusters)
}

// The hot loop. It visits objects until it comes to a large one or a member, and returns the
// queue's new head and tail.
fn visit_small(
  graph: Graph,
  edit flags: [Flags],
  edit queue: [ObjectId],
  first: Size,
  first_tail: Size,
  roots: ProofOnly<List<ObjectId>>,
) -> (Size, Size) {
  proved require graph.is_valid()
    and is_whole(graph.scene)
    and is_marked(flags_of(flags, pages.no_object))
  proved require first <= first_tail <= queue.size
    and are_found(graph.scene, roots, queue, first, first_tail)
  claim has_queued(old flags, old queue, flags, queue, first_tail, result.1)
  claim has_visited(graph.scene, flags, queue, first, result.0) and result.0 <= result.1
  claim are_found(graph.scene, roots, queue, first, result.1)

  var head: Int = first, tail: Int = first_tail
  while head < tail {
    end = min(head + batch_size, tail)
    while head < end {
      invariant has_queued(old flags, old queue, flags, queue, first_tail, tail)
      invariant has_visited(graph.scene, flags, queue, first, head) and head <= end <= tail
      invariant are_found(graph.scene, roots, queue, first, tail)

      object = queue[head]
      if not is_loose(flags[object]) { return (head, tail) }
      targets = graph.small_links(object) else return (head, tail)
      proof targets_are_reachable(graph.scene, roots, object)
      tail = mark(targets, edit flags, edit queue, tail)
      head += 1
    }

    if tail - head >= 2 * batch_size { prefetch(graph, flags, queue[head + batch_size..tail]) }
  }

  (head, tail)
}

// Asks for the next batch's links if those are scattered, or for its targets' flags if the last
// targets were, as a selection's are.
fn prefetch(graph: Graph, flags: [Flags], pending: [ObjectId]) {
  batch = pending[..batch_size]
  if not is_loose(flags[batch[0]]) { return }
  graph.prefetch_links(pending)
  if not is_scattered(batch) and is_scattered(pending.last_items(batch_size)) {
    for object in batch {
      if graph.links(object).first() is some(target) { flags.prefetch(target) }
    }
  }
}

// Adds the targets that aren't marked yet to the queue, and returns its new tail.
inline fn mark(
  targets: [ObjectId],
  edit flags: [Flags],
  edit queue: [ObjectId],
  first_tail: Int,
) -> Int {
  proved require 0 <= first_tail <= queue.size
  claim has_queued(old flags, old queue, flags, queue, first_tail, result)
  claim every at in first_tail..result { targets.has(queue[at]) }
  claim every target in targets { is_marked(flags_of(flags, target)) }

  var tail = first_tail
  for target in targets {
    if flags[target] & marked != 0 { continue }
    flags[target] |= marked
    queue[tail] = target
    tail += 1
  }

  tail
}

inline fn Trace.reach(
  edit self,
  targets: [ObjectId],
  graph: Graph,
  edit notes: Notes,
  clusters: Clusters,
) {
  proved require @is_on_track(graph.scene, notes, clusters)
    and can_reach(graph.scene, @roots, targets)
  claim @is_on_track(graph.scene, notes, clusters) and adds_marks((old notes).flags, notes.flags)
  claim every target in targets { is_marked(notes.flag(target)) }
  claim @tail >= old @tail and every at in 0..old @tail { @queue[at] == (old @queue)[at] }

  @tail = mark(targets, edit notes.flags, edit @queue, @tail)
  proof marking_keeps_track(old self, self, graph.scene, old notes, notes, clusters)
}

// Deals with the members that come next in the queue.
inline fn Trace.set_aside(edit self, graph: Graph, notes: Notes, edit clusters: Clusters) {
  proved require @is_on_track(graph.scene, notes, clusters)
  claim @is_on_track(graph.scene, notes, clusters) and @follows(old self)
  claim only_accepts(old clusters, clusters)

  while @head < @tail {
    object = @queue[@head]
    flags = notes.flags[object]
    if is_loose(flags) { return }
    if flags & states.entry == 0 {
      @from_side.push(object)
    } else {
      id = notes.cluster_of(object)
      clusters.statuses[id].is_accepted = true
      @accepted.push(id)
    }

    @head += 1
  }
}

fn Trace.has_accepted_all(self, clusters: Clusters) -> Bool {
  @accepted.size == clusters.in_use.size
}

// No sweep looks at an accepted cluster's members, so none would clear their marks.
fn Trace.unmark_accepted(self, graph: Graph, edit notes: Notes, clusters: Clusters) {
  proved require @is_on_track(graph.scene, notes, clusters)
    and can_go_by(clusters, graph.scene)
    and @head == @tail
  claim every object: ObjectId {
    before = (old notes).flag(object)
    notes.flag(object)
      == if is_in_accepted(old notes, clusters, object) { before & ~marked } else { before }
  }

  proof if @has_accepted_all(clusters) { as_many_is_all(@accepted, clusters.in_use) }
  for at, id in @accepted {
    invariant every object: ObjectId {
      before = (old notes).flag(object)
      is_done =
        before == states.entry | marked and @accepted[..at].has(notes.cluster_number(object))
      notes.flag(object) == if is_done { states.entry } else { before }
    }

    prove clusters.cluster(id).order.has(clusters.status(id).entry)
    prove (old notes).flag(clusters.status(id).entry) == states.entry | marked
    notes.flags[clusters.statuses[id].entry] = states.entry
  }

  spec halfway = notes
  for at, member in @from_side {
    invariant every object: ObjectId {
      is_done = @from_side[..at].has(object) and is_in_accepted(old notes, clusters, object)
      notes.flag(object) == if is_done { states.member } else { halfway.flag(object) }
    }

    if @has_accepted_all(clusters) or clusters.statuses[notes.cluster_of(member)].is_accepted {
      notes.flags[member] = states.member
    }
  }
}

fn can_skip(border: Border, clusters: Clusters) -> Bool {
  (clusters.statuses[border.neighbor].is_accepted or border.has_entry)
    and clusters.has_neighbor(border)
}

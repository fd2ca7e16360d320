// What's true partway through a trace, and why it ends with the right objects. None of this is
// compiled.

part of trace

// Just the reachable objects are kept, and none in both ways.
pub spec fn has_kept_reachable(
  scene: Scene,
  roots: [ObjectId],
  notes: Notes,
  clusters: Clusters,
) -> Bool {
  every object: ObjectId {
    if scene.has(object) {
      is_kept(notes, clusters, object) == is_reachable(scene, roots, object)
        and not (is_in_accepted(notes, clusters, object) and is_marked(notes.flag(object)))
    }
  }
}

// A trace has marked the object, or has accepted its cluster.
pub spec fn is_kept(notes: Notes, clusters: Clusters, object: ObjectId) -> Bool {
  is_marked(notes.flag(object)) or is_in_accepted(notes, clusters, object)
}

pub spec fn is_in_accepted(notes: Notes, clusters: Clusters, object: ObjectId) -> Bool {
  notes.is_member(object) and clusters.status(notes.cluster_number(object)).is_accepted
}

spec fn is_queued(queue: [ObjectId], first: Int, end: Int, object: ObjectId) -> Bool {
  any at in 0..queue.size { first <= at < end and queue[at] == object }
}

spec fn has_no_repeats(queue: [ObjectId], first: Int, end: Int) -> Bool {
  0 <= first <= end <= queue.size and every at in first..end {
    every earlier in first..at { queue[earlier] != queue[at] }
  }
}

// The objects from `first` to `end` have just been marked and queued, and nothing else has changed.
spec fn has_queued(
  flags_before: [Flags],
  queue_before: [ObjectId],
  flags: [Flags],
  queue: [ObjectId],
  first: Int,
  end: Int,
) -> Bool {
  has_no_repeats(queue, first, end)
    and queue.size == queue_before.size
    and (every at in 0..first { queue[at] == queue_before[at] })
    and every object: ObjectId {
      (was, now) = (flags_of(flags_before, object), flags_of(flags, object))
      if is_queued(queue, first, end, object) { gets_mark(was, now) } else { now == was }
    }
}

spec fn gets_mark(was: Flags, now: Flags) -> Bool {
  not is_marked(was) and is_marked(now) and now == was + 1
}

pub spec fn adds_marks(before: [Flags], flags: [Flags]) -> Bool {
  every object: ObjectId {
    (was, now) = (flags_of(before, object), flags_of(flags, object))
    now == was or gets_mark(was, now)
  }
}

// All that the object links to has been marked.
spec fn is_visited(scene: Scene, flags: [Flags], object: ObjectId) -> Bool {
  every target: ObjectId {
    if links_to(scene, object, target) { is_marked(flags_of(flags, target)) }
  }
}

spec fn is_found(scene: Scene, roots: [ObjectId], object: ObjectId) -> Bool {
  object != pages.no_object and scene.has(object) and is_reachable(scene, roots, object)
}

spec fn are_found(
  scene: Scene,
  roots: [ObjectId],
  queue: [ObjectId],
  first: Int,
  end: Int,
) -> Bool {
  every at in 0..queue.size {
    if first <= at < end { is_found(scene, roots, queue[at]) }
  }
}

// These objects in the queue are loose, and have been visited.
spec fn has_visited(scene: Scene, flags: [Flags], queue: [ObjectId], first: Int, end: Int) -> Bool {
  0 <= first <= end <= queue.size and every at in first..end {
    is_loose(flags_of(flags, queue[at])) and is_visited(scene, flags, queue[at])
  }
}

spec fn can_reach(scene: Scene, roots: [ObjectId], targets: [ObjectId]) -> Bool {
  every target in targets { target == pages.no_object or is_found(scene, roots, target) }
}

// Only reachable objects have marks, and each is still in the queue or has been dealt with.
spec fn Trace.is_on_track(self, scene: Scene, notes: Notes, clusters: Clusters) -> Bool {
  is_whole(scene)
    and notes.fits(scene)
    and clusters.agrees_with(notes)
    and has_no_repeats(@queue, @head, @tail)
    and (every at in @head..@tail {
      object = @queue[at]
      object != pages.no_object
        and is_marked(notes.flag(object))
        and not (notes.flag(object) == states.entry | marked
          and is_in_accepted(notes, clusters, object))
    })
    and (every object: ObjectId {
      if object != pages.no_object and is_marked(notes.flag(object)) {
        is_found(scene, @roots, object)
          and (is_queued(@queue, @head, @tail, object)
            or @has_dealt_with(scene, notes, clusters, object))
      }
    })
    and (every member in @from_side { notes.flag(member) == states.member | marked })
    and are_distinct(@accepted)
    and (every id: ClusterId {
      @accepted.has(id) == (clusters.is_in_use(id) and clusters.status(id).is_accepted)
    })
    and every id in @accepted { is_marked(notes.flag(clusters.status(id).entry)) }
}

spec fn Trace.has_dealt_with(
  self,
  scene: Scene,
  notes: Notes,
  clusters: Clusters,
  object: ObjectId,
) -> Bool {
  if not notes.is_member(object) {
    is_visited(scene, notes.flags, object)
  } else if notes.flag(object) == states.entry | marked {
    is_in_accepted(notes, clusters, object)
  } else {
    @from_side.has(object)
  }
}

// Its lists have only grown.
spec fn Trace.follows(self, before: Trace) -> Bool {
  before.accepted.size <= @accepted.size
    and (every at in 0..before.accepted.size { @accepted[at] == before.accepted[at] })
    and before.from_side.size <= @from_side.size
    and every at in 0..before.from_side.size { @from_side[at] == before.from_side[at] }
}

// A trace changes only what it counts for each cluster, and never takes back accepting one.
pub spec fn only_accepts(before: Clusters, clusters: Clusters) -> Bool {
  clusters.statuses.size == before.statuses.size and every id: ClusterId {
    (was, now) = (before.status(id), clusters.status(id))
    now.entry == was.entry
      and now.has_exits == was.has_exits
      and now.is_dissolved == was.is_dissolved
      and (now.is_accepted or not was.is_accepted)
  }
}

// The object has a mark, or its cluster's entry has.
spec fn is_covered(notes: Notes, clusters: Clusters, object: ObjectId) -> Bool {
  is_marked(notes.flag(object))
    or (notes.is_member(object)
      and is_marked(notes.flag(clusters.status(notes.cluster_number(object)).entry)))
}

// How far each of the three later kinds of work has got.
spec fn Trace.has_followed(
  self,
  scene: Scene,
  notes: Notes,
  clusters: Clusters,
  exits_done: Int,
  borders_done: Int,
  sides_done: Int,
) -> Bool {
  0 <= exits_done <= @accepted.size
    and 0 <= borders_done <= @accepted.size
    and 0 <= sides_done <= @from_side.size
    and (every at in 0..exits_done {
      every target in clusters.cluster(@accepted[at]).exits { is_marked(notes.flag(target)) }
    })
    and (every at in 0..borders_done {
      every border in clusters.cluster(@accepted[at]).borders {
        every target in border.exits { is_covered(notes, clusters, target) }
      }
    })
    and every at in 0..sides_done {
      is_in_accepted(notes, clusters, @from_side[at])
        or is_visited(scene, notes.flags, @from_side[at])
    }
}

// What stays true of the summaries throughout a trace.
pub spec fn can_go_by(clusters: Clusters, scene: Scene) -> Bool {
  clusters.has_good_records() and clusters.lists_those_in_use() and every id: ClusterId {
    if clusters.is_in_use(id) { clusters.cluster(id).is_sound(scene) }
  }
}

// Queuing reachable objects, and passing over those that have been visited, keeps a trace on track.
proof fn marking_keeps_track(
  before: Trace,
  trace: Trace,
  scene: Scene,
  notes_before: Notes,
  notes: Notes,
  clusters: Clusters,
) {
  require before.is_on_track(scene, notes_before, clusters)
  require notes.differs_only_in_flags(notes_before)
  require identical(trace.accepted, before.accepted)
    and identical(trace.from_side, before.from_side)
    and identical(trace.roots, before.roots)
  require has_queued(
    notes_before.flags, before.queue, notes.flags, trace.queue, before.tail, trace.tail,
  )
  require are_found(scene, before.roots, trace.queue, before.tail, trace.tail)
  require has_visited(scene, notes.flags, trace.queue, before.head, trace.head)
    and trace.head <= trace.tail
  claim trace.is_on_track(scene, notes, clusters)

  prove adds_marks(notes_before.flags, notes.flags)
  prove every object: ObjectId {
    notes.is_member(object) == notes_before.is_member(object)
      and notes.flag(object) & states.entry == notes_before.flag(object) & states.entry
  }

  prove notes.fits(scene)
  prove clusters.agrees_with(notes)
}

// All of an accepted cluster is reachable, and so are its exits.
proof fn accepted_is_reachable(
  trace: Trace,
  scene: Scene,
  notes: Notes,
  clusters: Clusters,
  id: ClusterId,
) {
  require trace.is_on_track(scene, notes, clusters) and can_go_by(clusters, scene)
  require trace.accepted.has(id)
  claim every member in clusters.cluster(id).order { is_reachable(scene, trace.roots, member) }
  claim every target: ObjectId {
    if clusters.cluster(id).has_exit(target) {
      target == pages.no_object or is_found(scene, trace.roots, target)
    }
  }

  order = clusters.cluster(id).order
  unfold clusters.cluster(id).is_sound(scene)

  // The entry is reachable, and the cluster's first promise is that it leads to the rest.
  all_are_reachable(scene, trace.roots, order, order.size)
  prove every at in 0..order.size {
    every target: ObjectId {
      if links_to(scene, order[at], target) { is_reachable(scene, trace.roots, target) }
    }
  } by {
    targets_are_reachable(scene, trace.roots, order[at])
  }
}

// Once there's no work left, a link from what's kept leads to something that's kept.
proof fn nothing_is_missed(
  trace: Trace,
  scene: Scene,
  notes: Notes,
  clusters: Clusters,
  sides_done: Int,
  source: ObjectId,
  target: ObjectId,
) {
  require trace.is_on_track(scene, notes, clusters)
    and can_go_by(clusters, scene)
    and trace.head == trace.tail
  require trace.has_followed(
    scene, notes, clusters, trace.accepted.size, trace.accepted.size, sides_done,
  )
  require sides_done == trace.from_side.size
    or every id: ClusterId { clusters.is_in_use(id) == trace.accepted.has(id) }
  require not scene.has(pages.no_object)
    and is_kept(notes, clusters, source)
    and links_to(scene, source, target)
  claim is_kept(notes, clusters, target)

  if is_in_accepted(notes, clusters, source) {
    id = notes.cluster_number(source)
    unfold clusters.cluster(id).is_sound(scene)
    prove trace.accepted.has(id) and is_linked_from(scene, clusters.cluster(id).order, target)
    if clusters.cluster(id).has_exit(target) {
      prove is_covered(notes, clusters, target)
      if not is_marked(notes.flag(target)) {
        entry = clusters.status(notes.cluster_number(target)).entry
        prove clusters.cluster(notes.cluster_number(target)).order.has(entry)
        prove notes.flag(entry) == states.entry | marked
      }
    }
  } else {
    prove is_visited(scene, notes.flags, source)
  }
}

// With no work left, just the reachable objects are kept.
proof fn kept_is_reachable(
  trace: Trace,
  scene: Scene,
  notes: Notes,
  clusters: Clusters,
  sides_done: Int,
) {
  require trace.is_on_track(scene, notes, clusters)
    and can_go_by(clusters, scene)
    and trace.head == trace.tail
  require trace.has_followed(
    scene, notes, clusters, trace.accepted.size, trace.accepted.size, sides_done,
  )
  require sides_done == trace.from_side.size or trace.accepted.size == clusters.in_use.size
  require not scene.has(pages.no_object)
    and every root in trace.roots { is_marked(notes.flag(root)) }
  claim every object: ObjectId {
    if scene.has(object) {
      is_kept(notes, clusters, object) == is_reachable(scene, trace.roots, object)
    }
  }

  if sides_done < trace.from_side.size { as_many_is_all(trace.accepted, clusters.in_use) }
  prove every source: ObjectId {
    every target: ObjectId {
      if is_kept(notes, clusters, source) and links_to(scene, source, target) {
        is_kept(notes, clusters, target)
      }
    }
  } by {
    if is_kept(notes, clusters, source) and links_to(scene, source, target) {
      nothing_is_missed(trace, scene, notes, clusters, sides_done, source, target)
    }
  }

  nothing_else_is_reachable(scene, trace.roots, object => is_kept(notes, clusters, object))
  prove every object: ObjectId {
    if is_in_accepted(notes, clusters, object) { is_reachable(scene, trace.roots, object) }
  } by {
    if is_in_accepted(notes, clusters, object) {
      accepted_is_reachable(trace, scene, notes, clusters, notes.cluster_number(object))
    }
  }
}

// Distinct ids that are all in a list, and as many, are the whole list.
proof fn as_many_is_all(some_ids: [ClusterId], all_ids: [ClusterId]) {
  require are_distinct(some_ids)
    and some_ids.size == all_ids.size
    and every id in some_ids { all_ids.has(id) }
  claim every id in all_ids { some_ids.has(id) }

  pigeonhole(some_ids, id => id, all_ids)
}

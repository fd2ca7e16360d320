// What makes a summary safe to go by. None of this is compiled.

part of clusters

pub spec fn Cluster.has_exit(self, target: ObjectId) -> Bool {
  is_among_exits(@exits, @borders, target)
}

spec fn is_among_exits(rest: [ObjectId], borders: [Border], target: ObjectId) -> Bool {
  rest.has(target) or any at in 0..borders.size { borders[at].exits.has(target) }
}

// The cluster keeps its two promises.
pub spec fn Cluster.is_sound(self, scene: Scene) -> Bool {
  opaque
  is_connected(scene, @order) and every target: ObjectId {
    if is_linked_from(scene, @order, target) {
      target == pages.no_object or @order.has(target) or @has_exit(target)
    } else {
      not @has_exit(target)
    }
  }
}

// The same for a cluster with these members and exits, and no borders.
pub spec fn is_summary(scene: Scene, order: [ObjectId], found: [ObjectId]) -> Bool {
  is_connected(scene, order) and every target: ObjectId {
    if is_linked_from(scene, order, target) {
      target == pages.no_object or order.has(target) or found.has(target)
    } else {
      not found.has(target)
    }
  }
}

// All its exits lead into the middle of its neighbor, as that is now.
spec fn Border.is_new(self, notes: Notes, table: [Cluster]) -> Bool {
  @exits.size > 0
    and @others.size == 0
    and not @has_entry
    and @neighbor < table.size
    and @neighbor_summarized_at == table[@neighbor].summarized_at
    and every target in @exits {
      notes.flag(target) == states.member and notes.cluster_number(target) == @neighbor
    }
}

pub spec fn Clusters.is_in_use(self, id: ClusterId) -> Bool {
  id < @table.size and not @table[id].is_vacant()
}

pub spec fn Clusters.cluster(self, id: ClusterId) -> Cluster {
  @table.get(id) else Cluster.vacant()
}

pub spec fn Clusters.status(self, id: ClusterId) -> Status {
  @statuses.get(id) else Status { entry: pages.no_object }
}

// The trace that accepted the cluster took one visit, or fewer visits than it saved.
pub spec fn Clusters.has_paid_off(self, id: ClusterId) -> Bool {
  visits = 1 + @status(id).side_visits
  visits == 1 or visits < @cluster(id).members.size() - visits
}

// Every summary that hasn't been dissolved is true of the scene.
pub spec fn Clusters.are_sound(self, scene: Scene) -> Bool {
  every id: ClusterId {
    if @is_in_use(id) and not @status(id).is_dissolved { @table[id].is_sound(scene) }
  }
}

pub spec fn Clusters.is_valid(self, notes: Notes) -> Bool {
  @has_good_records() and @agrees_with(notes) and @lists_those_in_use()
}

pub spec fn Clusters.lists_those_in_use(self) -> Bool {
  are_distinct(@in_use) and every id: ClusterId { @in_use.has(id) == @is_in_use(id) }
}

pub spec fn Clusters.has_good_records(self) -> Bool {
  @statuses.size == @table.size
    and @tallies.size == @table.size
    and @table.size <= no_cluster
    and (every tally in @tallies { tally == 0 })
    and are_distinct(@vacant)
    and (every id in @vacant { id < @table.size and not @is_in_use(id) })
    and every id: ClusterId {
      if @is_in_use(id) {
        @table[id].fits(@statuses[id])
          and every border in @table[id].borders { @is_good_border(border) }
      }
    }
}

spec fn Cluster.fits(self, status: Status) -> Bool {
  @members.is_valid()
    and @order.get(0) == status.entry
    and (every object: ObjectId { @members.has(object) == @order.has(object) })
    and (status.has_exits or (@exits.size == 0 and @borders.size == 0))
}

// As long as its neighbor is there, accepting that covers all its exits but the others.
pub spec fn Clusters.is_good_border(self, border: Border) -> Bool {
  neighbor = @cluster(border.neighbor)
  border.neighbor_summarized_at > no_collection
    and (every target in border.others { border.exits.has(target) })
    and (neighbor.summarized_at != border.neighbor_summarized_at
      or ((every target in border.exits { border.others.has(target) or neighbor.order.has(target) })
        and (not border.has_entry or border.others.has(@status(border.neighbor).entry))))
}

// The objects' flags and cluster ids say what the clusters' own lists do.
pub spec fn Clusters.agrees_with(self, notes: Notes) -> Bool {
  (every object: ObjectId {
    id = notes.cluster_number(object)
    if notes.is_member(object) {
      @is_in_use(id)
        and @table[id].order.has(object)
        and (notes.flag(object) & states.entry != 0) == (@status(id).entry == object)
    }
  })
    and every id: ClusterId {
      if @is_in_use(id) {
        every object in @table[id].order {
          notes.is_member(object) and notes.cluster_number(object) == id
        }
      }
    }
}

// No summary, and no border's neighbor, dates from this collection or a later one.
pub spec fn Clusters.are_before(self, now: Int) -> Bool {
  every id: ClusterId {
    if @is_in_use(id) {
      @table[id].summarized_at < now
        and every border in @table[id].borders { border.neighbor_summarized_at < now }
    }
  }
}

// A neighbor that dates from this collection is still there, so no other can be taken for it.
pub spec fn Clusters.are_up_to(self, now: Int) -> Bool {
  now > no_collection and every id: ClusterId {
    if @is_in_use(id) {
      @table[id].summarized_at <= now and every border in @table[id].borders {
        border.neighbor_summarized_at < now
          or (border.neighbor_summarized_at == now
            and @cluster(border.neighbor).summarized_at == now)
      }
    }
  }
}

// As between traces: none is accepted, and the next collection will find any that's dissolved.
pub spec fn Clusters.are_at_rest(self) -> Bool {
  every id: ClusterId {
    if @is_in_use(id) {
      not @status(id).is_accepted and (@has_dissolved or not @status(id).is_dissolved)
    }
  }
}

// All that holds of the clusters and the objects' notes while new summaries are made.
pub spec fn Clusters.can_grow(self, notes: Notes, scene: Scene, now: Int) -> Bool {
  notes.is_valid()
    and notes.fits(scene)
    and @is_valid(notes)
    and @are_sound(scene)
    and @are_at_rest()
    and @are_up_to(now)
}

// The member has been released as its cluster was, at the age that the summary had.
pub spec fn Clusters.has_released(
  self,
  notes: Notes,
  before: Notes,
  object: ObjectId,
  options: Options,
  now: Int,
  is_after_trace: Bool,
) -> Bool {
  age = now - @cluster(before.cluster_number(object)).summarized_at
  notes.has_released(before, object, options, age, is_after_trace)
}

// Each cluster that's still in use has the summary that it had.
pub spec fn Clusters.keeps_summaries(self, before: Clusters) -> Bool {
  every id: ClusterId {
    if @is_in_use(id) {
      identical(@cluster(id), before.cluster(id)) and @status(id).entry == before.status(id).entry
    }
  }
}

// Each cluster that was in use still is, with the same entry, and no other has been dissolved.
pub spec fn Clusters.keeps_statuses(self, before: Clusters) -> Bool {
  every id: ClusterId {
    if before.is_in_use(id) {
      @is_in_use(id)
        and @status(id).entry == before.status(id).entry
        and @status(id).is_dissolved == before.status(id).is_dissolved
    }
  }
}

// A pass has dealt with the first `at` of the clusters that were in use, and left `kept` of them.
spec fn Clusters.is_partway(
  self,
  before: Clusters,
  notes: Notes,
  notes_before: Notes,
  ids: [ClusterId],
  at: Int,
  kept: Int,
  options: Options,
  now: Int,
  is_after_trace: Bool,
) -> Bool {
  notes.is_valid()
    and notes.keeps_cluster_numbers(notes_before)
    and notes.keeps_sweeping(notes_before)
    and @has_good_records()
    and @agrees_with(notes)
    and @keeps_summaries(before)
    and 0 <= kept <= at <= ids.size
    and @in_use.size == ids.size
    and (every later in at..ids.size { @in_use[later] == ids[later] })
    and are_distinct(@in_use[..kept])
    and (every id: ClusterId {
      @in_use[..kept].has(id) == (ids[..at].has(id) and @is_in_use(id))
    })
    and every object: ObjectId {
      if notes_before.is_member(object) and not @is_in_use(notes_before.cluster_number(object)) {
        before.has_released(notes, notes_before, object, options, now, is_after_trace)
      } else {
        notes.leaves_alone(notes_before, object)
      }
    }
}

// A summary stays sound however its exits are divided among borders.
proof fn has_same_summary(before: Cluster, after: Cluster, scene: Scene) {
  require identical(before.order, after.order)
  require every target: ObjectId { before.has_exit(target) == after.has_exit(target) }
  claim before.is_sound(scene) == after.is_sound(scene)
}

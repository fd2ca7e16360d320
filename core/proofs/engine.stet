// What holds of an Engine between any two calls. None of this is compiled.

part of engine

pub spec fn Engine.is_valid(self) -> Bool { @is_consistent() and @clusters.are_sound(@graph.scene) }

// It has nothing that a new engine with these options wouldn't, apart from its ids' past.
pub spec fn Engine.is_as_new(self) -> Bool {
  identical(self, Engine { options: @options, graph: @graph }) and @graph.is_as_new()
}

// The entry of the cluster whose summary covers the object.
pub spec fn Engine.entry_for(self, object: ObjectId) -> ObjectId? {
  status = @clusters.status(@notes.cluster_number(object))
  if @notes.is_member(object) and not status.is_dissolved { status.entry } else { none }
}

pub spec fn Engine.keeps_entries(self, before: Engine) -> Bool {
  every object: ObjectId { @entry_for(object) == before.entry_for(object) }
}

// So many objects have gone from being stable to being in clusters. Every other has the entry that
// it had, and no wait has moved.
pub spec fn Engine.has_added(self, before: Engine, count: Int) -> Bool {
  @joined.size == count and @notes.keeps_timers(before.notes) and every object: ObjectId {
    if @joined.has(object) {
      before.notes.flag(object) == states.ready
    } else {
      @entry_for(object) == before.entry_for(object)
        and @notes.flag(object) == before.notes.flag(object)
    }
  }
}

// No more than so many objects are in clusters now that weren't before.
pub spec fn Engine.has_added_at_most(self, before: Engine, count: Int) -> Bool {
  @joined.size == count and every object: ObjectId {
    @entry_for(object) is none or before.entry_for(object) is not none or @joined.has(object)
  }
}

// The link has been stored. If that changed it, the source's summary is gone, and no other.
pub spec fn Engine.has_written(
  self,
  before: Engine,
  source: ObjectId,
  slot: Int,
  target: ObjectId,
) -> Bool {
  is_change = link_in(before.graph.scene, source, slot) != target
  identical(@graph.scene, with_link(before.graph.scene, source, slot, target))
    and every object: ObjectId {
      entry = before.entry_for(object)
      @entry_for(object)
        == if is_change and entry == before.entry_for(source) { none } else { entry }
    }
}

// All but the summaries' truth, which a write upsets until the barrier has run.
spec fn Engine.is_consistent(self) -> Bool {
  @graph.is_valid()
    and is_whole(@graph.scene)
    and not @graph.scene.has(pages.no_object)
    and @notes.is_valid()
    and @notes.fits(@graph.scene)
    and @notes.has_no_marks()
    and @clusters.is_valid(@notes)
    and @clusters.are_at_rest()
    and @collections >= 0
    and @clusters.are_before(@collections + 1)
    and (@collections == 0 or @clusters.are_up_to(@collections))
    and (every page: PageId {
      if @graph.was_opened(page) { @notes.will_sweep(page) }
    })
    and @has_safe_shortcuts()
}

// No write can skip the barrier, and every link leads to an object.
spec fn Engine.is_closed(self) -> Bool {
  @graph.is_valid()
    and @graph.is_closed()
    and @container.block.size == 0
    and is_whole(@graph.scene)
    and not @graph.scene.has(pages.no_object)
}

// What holds from the start of a trace to its sweep.
spec fn Engine.is_collecting(self) -> Bool {
  @is_closed()
    and @collections > 0
    and @notes.is_valid()
    and @notes.fits(@graph.scene)
    and @clusters.is_valid(@notes)
    and @clusters.are_before(@collections)
    and @clusters.are_sound(@graph.scene)
    and every id: ClusterId {
      if @clusters.is_in_use(id) { not @clusters.status(id).is_dissolved }
    }
}

spec fn Engine.can_summarize(self) -> Bool {
  @is_closed() and @clusters.can_grow(@notes, @graph.scene, @collections) and @notes.has_no_marks()
}

// The barrier would have nothing to do for the writes that set_link_quickly takes.
spec fn Engine.has_safe_shortcuts(self) -> Bool {
  Container { object, version, block } = @container
  (every other: ObjectId {
    if @graph.is_new(pages.page_of(other)) { @notes.flag(other) == states.fresh }
  })
    and (block.size == 0
      or (@graph.names(object, version)
        and block == @graph.block_of(object)
        and @has_noted_write(object)))
}

spec fn Engine.has_noted_write(self, object: ObjectId) -> Bool {
  @notes.flag(object) == states.fresh or (@notes.is_member(object) and @entry_for(object) is none)
}

// Every summary that's left is of members whose links are as they were.
proof fn summaries_stay_sound(
  before: Clusters,
  clusters: Clusters,
  scene_before: Scene,
  scene: Scene,
) {
  require every id: ClusterId {
    if clusters.is_in_use(id) and not clusters.status(id).is_dissolved {
      identical(clusters.cluster(id), before.cluster(id))
        and before.cluster(id).is_sound(scene_before)
        and every object in before.cluster(id).order { agree_on(scene_before, scene, object) }
    }
  }

  claim clusters.are_sound(scene)
}

proof fn write_keeps_whole(scene: Scene, source: ObjectId, slot: Int, target: ObjectId) {
  require is_whole(scene) and (target == pages.no_object or scene.has(target))
  claim is_whole(with_link(scene, source, slot, target))
}

// Freeing just what isn't reachable leaves no link to a freed object.
proof fn collection_keeps_whole(before: Scene, roots: [ObjectId], after: Scene) {
  require is_whole(before) and has_only_reachable(before, roots, after)
  claim is_whole(after)

  prove every source: ObjectId {
    every target: ObjectId {
      if links_to(after, source, target) { is_reachable(before, roots, target) }
    }
  } by {
    if after.has(source) { targets_are_reachable(before, roots, source) }
  }
}

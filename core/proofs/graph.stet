// What ties a Graph's tables to its scene. None of this is compiled.

part of graph

pub spec fn Graph.is_valid(self) -> Bool {
  @has_good_structure() and every object: ObjectId {
    if @has_region(object) { @has_right_slots(object) }
  }
}

// The slots of objects that have just been removed may still hold their links.
spec fn Graph.is_valid_but_for(self, page: PageId, removed: Lanes) -> Bool {
  @has_good_structure() and every object: ObjectId {
    if scene.is_among(object, page, removed) {
      not @scene.has(object)
    } else {
      not @has_region(object) or @has_right_slots(object)
    }
  }
}

spec fn Graph.has_good_structure(self) -> Bool {
  @has_good_tables()
    and @has_good_generations()
    and @has_good_stamps()
    and @has_good_runs()
    and @has_good_lists()
    and @has_good_regions()
    and @matches_scene()
    and @taken == @scene.size() + @runs.sum(run => Int(run.end) - run.next)
}

// Whether a handle with this id and version refers to an object.
pub spec fn Graph.names(self, object: ObjectId, version: Version) -> Bool {
  @scene.has(object) and @versions.get(object) == version
}

// Only these are ever put in a handle.
pub spec fn is_well_formed(object: ObjectId, version: Version) -> Bool {
  object >= page_size and version % 128 == object % page_size
}

// There's one more object, whose slots are empty, and whose id has never had this version or a
// later one.
pub spec fn Graph.has_added(
  self,
  before: Graph,
  object: ObjectId,
  version: Version,
  slot_count: Size,
) -> Bool {
  is_well_formed(object, version)
    and not before.scene.has(object)
    and not (before.versions.get(object) is some(earlier) and earlier >= version)
    and identical(@scene, with_object(before.scene, object, slot_count))
    and identical(@versions, before.versions.with_entry(object, version))
}

// Whether the page's objects may be written to without the barrier.
pub spec fn Graph.is_new(self, page: PageId) -> Bool { @layout(page).new_slots != 0 }

pub spec fn Graph.was_opened(self, page: PageId) -> Bool { @opened.has(page) }

pub spec fn Graph.is_closed(self) -> Bool { @opened.size == 0 }

// It has no object. Unless its first page is retired, it differs from a new graph only in what its
// ids' versions have been.
pub spec fn Graph.is_as_new(self) -> Bool {
  @scene.size() == 0
    and (every object: ObjectId { not @scene.has(object) })
    and (@first_generation(1) >= last_generation
      or identical(self, Graph { first_generations: @first_generations, versions: @versions }))
}

// What add needs.
pub spec fn Graph.is_ready_for(self, slot_count: Int) -> Bool {
  run = @runs[if 0 <= slot_count < large { slot_count } else { large }]
  block = @block_of(run.next)
  run.next < run.end
    and (slot_count < large
      or (block.size == slot_count and @is_unused(large_region(block), block.size)))
}

pub spec fn Graph.block_of(self, object: ObjectId) -> Block {
  Layout { start, class, .. } = @layout(page_of(object))
  if class < large {
    Block { start: u32.wrap(start + lane_of(object) * class), size: class }
  } else {
    @large_blocks.get(start + lane_of(object)) else Block {}
  }
}

// The objects that there were have stayed where they were.
pub spec fn Graph.keeps_blocks(self, before: Graph) -> Bool {
  every object: ObjectId {
    if before.scene.has(object) { @block_of(object) == before.block_of(object) }
  }
}

// Any new pages have no slots, and the rest are as they were.
spec fn Graph.has_only_added_spares(self, before: Graph) -> Bool {
  @pages.size >= before.pages.size and every id: PageId {
    @layout(id) == before.layout(id)
      and if before.pages.size <= id < @pages.size {
        @page(id).is_spare
      } else {
        identical(@page(id), before.page(id))
      }
  }
}

spec fn Graph.layout(self, page: PageId) -> Layout { @layouts.get(page) else Layout {} }

spec fn Graph.page(self, id: PageId) -> Page { @pages.get(id) else Page {} }

spec fn Graph.generation(self, page: PageId, lane: Int) -> Int {
  if page >= @pages.size { return @first_generation(page) }
  @generations.number(@page(page).generations, lane)
}

spec fn Graph.version_for(self, object: ObjectId) -> Int {
  @generation(page_of(object), lane_of(object)) * 128 + lane_of(object)
}

spec fn Graph.is_in_run(self, object: ObjectId) -> Bool {
  run = @runs[@layout(page_of(object)).class]
  run.next <= object < run.end
}

spec fn Graph.is_object(self, object: ObjectId) -> Bool {
  has_bit(@page(page_of(object)).live, lane_of(object)) and not @is_in_run(object)
}

// Each page of large objects has its own stretch of large_blocks.
spec fn Graph.has_good_tables(self) -> Bool {
  1 <= @pages.size <= max_pages
    and @layouts.size == @pages.size
    and @stamps.size == @pages.size
    and @first_generations.size <= max_pages
    and @pages[0].live == 0
    and not @was_opened(0)
    and (every id: PageId {
      (not @page(id).is_spare or (@page(id).live == 0 and @layout(id).class < large))
        and (not @is_new(id) or @was_opened(id))
        and (@layout(id).class < large or @layout(id).start + page_size <= @large_blocks.size)
    })
    and every a: PageId {
      every b: PageId {
        if a != b and @layout(a).class == large and @layout(b).class == large {
          @layout(a).start + page_size <= @layout(b).start
            or @layout(b).start + page_size <= @layout(a).start
        }
      }
    }
}

spec fn Graph.has_good_generations(self) -> Bool {
  @generations.is_valid()
    and (every id: PageId { @generations.holds(@page(id).generations) })
    and every a: PageId {
      every b: PageId {
        a == b or column.are_apart(@page(a).generations, @page(b).generations)
      }
    }
}

spec fn Graph.has_good_stamps(self) -> Bool {
  every object: ObjectId {
    stamp = @stamps.get(page_of(object)) else no_stamp
    if object >= page_size and stamp != no_stamp {
      stamp % 128 < page_size
        and (lane_of(object) > stamp % 128 or @is_object(object))
        and every lane in 0..page_size { @generation(page_of(object), lane) == stamp / 128 }
    }
  }
}

spec fn Graph.has_good_runs(self) -> Bool {
  every class in 0..=large {
    run = @runs[class]
    run.next <= run.end
      and if run.page == 0 { run.next == run.end } else { @is_good_run(run, class) }
  }
}

spec fn Graph.is_good_run(self, run: Run, class: Int) -> Bool {
  live = @page(run.page).live
  first = first_of(run.page)
  @is_held(run.page, class)
    and @was_opened(run.page)
    and (run.stamped == 0 or run.stamped == run.page)
    // The lanes that new objects will get share a generation. If there's a stamp, all do.
    and (every a in 0..page_size {
      every b in 0..page_size {
        if run.stamped != 0 or not (has_bit(live, a) or has_bit(live, b)) {
          @generation(run.page, a) == @generation(run.page, b)
        }
      }
    })
    and (run.next == run.end
      or (first <= run.next and run.end <= first + page_size and every lane in 0..page_size {
        if first + lane < run.end {
          has_bit(live, lane)
            and (first + lane < run.next
              or (first + lane + run.offset) % (1 << 32)
                == @generation(run.page, lane) * 128 + lane)
        }
      }))
}

spec fn Graph.is_held(self, id: PageId, class: Int) -> Bool {
  1 <= id < @pages.size and not @page(id).is_spare and @layout(id).class == class
}

spec fn Graph.is_offered(self, id: PageId) -> Bool {
  class = @layout(id).class
  class < @with_room.size and @with_room[class].get(@page(id).position) == id
}

// It has a class, but is neither open nor on offer.
spec fn Graph.is_idle(self, id: PageId, class: Class) -> Bool {
  @is_held(id, class) and not @is_offered(id) and @runs[class].page != id
}

// No page is given out twice.
spec fn Graph.has_good_lists(self) -> Bool {
  (every class in 0..@with_room.size {
    every at in 0..@with_room[class].size {
      id = @with_room[class][at]
      @is_held(id, class) and @page(id).position == at and @runs[@layout(id).class].page != id
    }
  })
    and every at in 0..@empty.size {
      1 <= @empty[at] < @pages.size
        and @page(@empty[at]).is_spare
        and every earlier in 0..at { @empty[earlier] != @empty[at] }
    }
}

// Whether slots are set aside for the id. Those of a small one are shared with its page.
spec fn Graph.has_region(self, object: ObjectId) -> Bool {
  page = page_of(object)
  if @layout(page).class == large {
    @scene.has(object)
  } else {
    page < @pages.size and not @page(page).is_spare
  }
}

spec fn Graph.region(self, object: ObjectId) -> Region {
  Layout { start, class, .. } = @layout(page_of(object))
  if class == large { large_region(@block_of(object)) } else { page_region(start, class) }
}

spec fn Graph.has_same_places(self, before: Graph) -> Bool {
  every object: ObjectId {
    @block_of(object) == before.block_of(object)
      and @has_region(object) == before.has_region(object)
      and @region(object) == before.region(object)
  }
}

spec fn Graph.has_good_regions(self) -> Bool {
  @pool.is_valid()
    and @pool.slots.size < 1 << 32
    and (every object: ObjectId {
      if @has_region(object) { @pool.holds(@region(object)) }
    })
    and every a: ObjectId {
      every b: ObjectId {
        is_shared = a == b or (page_of(a) == page_of(b) and @layout(page_of(a)).class < large)
        if @has_region(a) and @has_region(b) and not is_shared {
          are_disjoint(@region(a), @region(b))
        }
      }
    }
}

// The pool has lent it, no object has it yet, and its first `size` slots are empty.
spec fn Graph.is_unused(self, region: Region, size: Int) -> Bool {
  @pool.holds(region)
    and (every object: ObjectId {
      if @has_region(object) { are_disjoint(@region(object), region) }
    })
    and every position in region.start..region.start + size { @pool.at(position) == no_object }
}

spec fn Graph.matches_scene(self) -> Bool {
  (every object: ObjectId { @scene.has(object) == @is_object(object) })
    and (every object: ObjectId {
      if @scene.has(object) {
        @versions.has(object) and @versions[object] == @version_for(object)
      } else {
        not @versions.has(object)
          or (object >= page_size and @versions[object] < @version_for(object))
      }
    })
    and every object: ObjectId {
      if @scene.has(object) { @scene[object].size == @block_of(object).size }
    }
}

// They hold the object's links, or are empty if there's no object with this id.
spec fn Graph.has_right_slots(self, object: ObjectId) -> Bool {
  block = @block_of(object)
  every slot in 0..block.size {
    @pool.at(block.start + slot) == link_in(@scene, object, slot)
  }
}

// The lanes of a page of large objects have blocks that the pool has lent, and nothing else has.
spec fn Graph.has_unused_blocks(self, id: PageId, lanes: Lanes) -> Bool {
  every a in 0..page_size {
    region = large_region(@large_blocks.get(@layout(id).start + a) else Block {})
    if has_bit(lanes, a) {
      @is_unused(region, 0) and every b in 0..a {
        other = large_region(@large_blocks.get(@layout(id).start + b) else Block {})
        not has_bit(lanes, b) or are_disjoint(region, other)
      }
    }
  }
}

proof fn blocks_are_apart(graph: Graph, a: ObjectId, b: ObjectId) {
  require graph.has_good_tables() and graph.has_good_regions()
  require graph.has_region(a) and graph.has_region(b) and a != b
  claim graph.are_apart(a, b)
}

spec fn Graph.are_apart(self, a: ObjectId, b: ObjectId) -> Bool {
  (first, second) = (@block_of(a), @block_of(b))
  are_disjoint(
    Region { start: first.start, size: first.size },
    Region { start: second.start, size: second.size },
  )
}

// The terms that the claims about Notes use. None of this is compiled.

part of notes

pub spec fn Notes.flag(self, object: ObjectId) -> Flags { flags_of(@flags, object) }

pub spec fn Notes.is_member(self, object: ObjectId) -> Bool {
  @flag(object) & (member | entry) != 0
}

pub spec fn Notes.cluster_number(self, object: ObjectId) -> ClusterId {
  @cluster_rows.number(@page(page_of(object)).clusters, lane_of(object))
}

pub spec fn Notes.timer_of(self, object: ObjectId) -> u32 {
  @timer_rows.number(@page(page_of(object)).timers, lane_of(object))
}

pub spec fn Notes.will_sweep(self, page: PageId) -> Bool { @is_to_sweep.get(page) == true }

spec fn Notes.page(self, page: PageId) -> PageNotes { @by_page.get(page) else PageNotes {} }

pub spec fn Notes.is_valid(self) -> Bool {
  @has_own_rows()
    and @joining_pages.size == 0
    and (every page: PageId { @page(page).joining == 0 })
    and not @will_sweep(0)
    and are_distinct(@to_sweep)
    and every page: PageId { @will_sweep(page) == @to_sweep.has(page) }
}

spec fn Notes.has_own_rows(self) -> Bool {
  @cluster_rows.is_valid()
    and @timer_rows.is_valid()
    and (every page: PageId {
      @cluster_rows.holds(@page(page).clusters) and @timer_rows.holds(@page(page).timers)
    })
    and every a: PageId {
      every b: PageId {
        a == b
          or (column.are_apart(@page(a).clusters, @page(b).clusters)
            and column.are_apart(@page(a).timers, @page(b).timers))
      }
    }
}

pub spec fn Notes.keeps_cluster_numbers(self, before: Notes) -> Bool {
  every object: ObjectId { @cluster_number(object) == before.cluster_number(object) }
}

pub spec fn Notes.keeps_sweeping(self, before: Notes) -> Bool {
  every page: PageId {
    if before.will_sweep(page) { @will_sweep(page) }
  }
}

pub spec fn Notes.differs_only_in_flags(self, before: Notes) -> Bool {
  @keeps_cluster_numbers(before)
    and every page: PageId { @will_sweep(page) == before.will_sweep(page) }
}

pub spec fn Notes.keeps_timers(self, before: Notes) -> Bool {
  every object: ObjectId { @timer_of(object) == before.timer_of(object) }
}

// The objects were ready and are now members, and nothing else about any object has changed.
pub spec fn Notes.has_only_joined(self, before: Notes, objects: [ObjectId]) -> Bool {
  @keeps_timers(before) and every object: ObjectId {
    if objects.has(object) {
      before.flag(object) == ready and @is_member(object)
    } else {
      @flag(object) == before.flag(object)
        and @cluster_number(object) == before.cluster_number(object)
    }
  }
}

pub spec fn Members.has(self, object: ObjectId) -> Bool {
  @had(object, @whole_pages.size, @others.size)
}

// Whether it's among the first so many pages, or the first so many others.
spec fn Members.had(self, object: ObjectId, page_count: Int, other_count: Int) -> Bool {
  require 0 <= page_count <= @whole_pages.size and 0 <= other_count <= @others.size

  (any at in 0..page_count { @whole_pages[at] == page_of(object) })
    or any at in 0..other_count { @others[at] == object }
}

// No member is listed twice, and none is in page 0.
pub spec fn Members.is_valid(self) -> Bool {
  are_distinct(@whole_pages)
    and are_distinct(@others)
    and (every page in @whole_pages { 0 < page < 1 << 26 })
    and every object in @others {
      object >= page_size and not @whole_pages.has(page_of(object))
    }
}

// The object is a new member of the cluster if `is_new`, and otherwise as it was.
pub spec fn Notes.has_joined(
  self,
  before: Notes,
  object: ObjectId,
  id: ClusterId,
  members: Members,
  members_before: Members,
  is_new: Bool,
) -> Bool {
  members.has(object) == (is_new or members_before.has(object))
    and @flag(object) == (if is_new { member | listed } else { before.flag(object) })
    and @cluster_number(object) == if is_new { id } else { before.cluster_number(object) }
}

// The objects are in their pages' `joining`, and those pages are in `touched`.
spec fn has_noted_joining(
  objects: [ObjectId],
  before: [PageNotes],
  by_page: [PageNotes],
  touched: [PageId],
) -> Bool {
  by_page.size == before.size
    and are_distinct(touched)
    and (every page in touched {
      0 < page < min(by_page.size, 1 << 26) and by_page[page].joining != 0
    })
    and (every page: PageId {
      if page < by_page.size {
        by_page[page].clusters == before[page].clusters
          and by_page[page].timers == before[page].timers
          and (by_page[page].joining == 0 or touched.has(page))
      }
    })
    and every object: ObjectId {
      objects.has(object)
        == (page_of(object) < by_page.size
          and has_bit(by_page[page_of(object)].joining, lane_of(object)))
    }
}

// The member is loose and not ready, has kept its mark, and has its new wait if it may survive.
pub spec fn Notes.has_released(
  self,
  before: Notes,
  object: ObjectId,
  options: Options,
  age: Int,
  is_after_trace: Bool,
) -> Bool {
  was_marked = is_marked(before.flag(object))
  @flag(object) == (if was_marked { fresh | marked } else { fresh })
    and @will_sweep(page_of(object))
    and ((is_after_trace and not was_marked)
      or timer.is_struck(before.timer_of(object), @timer_of(object), options, age))
}

pub spec fn Notes.leaves_alone(self, before: Notes, object: ObjectId) -> Bool {
  @flag(object) == before.flag(object) and @timer_of(object) == before.timer_of(object)
}

pub spec fn Notes.survives(self, object: ObjectId) -> Bool {
  @is_member(object) or is_marked(@flag(object))
}

// Nothing is listed, a vacant id is fresh, and a sweep will come to every loose object.
pub spec fn Notes.fits(self, scene: Scene) -> Bool {
  every object: ObjectId {
    flags = @flag(object)
    if object == pages.no_object {
      flags == marked | listed
    } else if scene.has(object) {
      object >= page_size
        and is_state(flags & ~marked)
        and (@is_member(object) or @will_sweep(page_of(object)))
    } else {
      flags == fresh
    }
  }
}

pub spec fn Notes.has_no_marks(self) -> Bool {
  every object: ObjectId { object == pages.no_object or not is_marked(@flag(object)) }
}

// As fits says, and only a loose object has a mark.
pub spec fn Notes.can_sweep(self, scene: Scene, object: ObjectId) -> Bool {
  flags = @flag(object)
  object == pages.no_object
    or (is_state(flags & ~marked)
      and (scene.has(object) or flags == fresh)
      and if @is_member(object) {
        not is_marked(flags)
      } else {
        not scene.has(object) or @will_sweep(page_of(object))
      })
}

pub spec fn Notes.has_swept(
  self,
  before: Notes,
  scene: Scene,
  scene_before: Scene,
  object: ObjectId,
) -> Bool {
  flags = before.flag(object)
  if object == pages.no_object {
    @flag(object) == flags and scene.has(object) == scene_before.has(object)
  } else if not before.survives(object) {
    not scene.has(object) and @flag(object) == fresh
  } else if before.is_member(object) or flags == ready | marked {
    agree_on(scene, scene_before, object)
      and @flag(object) == flags & ~marked
      and @timer_of(object) == before.timer_of(object)
  } else {
    agree_on(scene, scene_before, object)
      and timer.is_counted_down(before.timer_of(object), @timer_of(object))
      and @flag(object) == if timer.is_over(@timer_of(object)) { ready } else { waiting }
  }
}

pub spec fn is_freed(freed: [Freed], object: ObjectId) -> Bool {
  any each in freed { is_among(object, each.page, each.lanes) }
}

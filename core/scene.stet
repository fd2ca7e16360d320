// What the claims mean by a graph and by an ordinary trace of it. None of this is compiled.

import ./pages { Lanes, ObjectId, PageId, lane_of, no_object, page_of, page_size }

// The objects that exist, each with what its slots hold.
pub type Scene = SpecMap<ObjectId, List<ObjectId>>

pub spec fn slots_in(scene: Scene, object: ObjectId) -> Int {
  if scene.has(object) { scene[object].size } else { 0 }
}

// This is no_object for a slot that's empty or missing.
pub spec fn link_in(scene: Scene, object: ObjectId, slot: Int) -> ObjectId {
  if 0 <= slot < slots_in(scene, object) { scene[object][slot] } else { no_object }
}

pub spec fn agree_on(a: Scene, b: Scene, object: ObjectId) -> Bool {
  a.has(object) == b.has(object) and (not a.has(object) or a[object] == b[object])
}

pub spec fn with_link(scene: Scene, object: ObjectId, slot: Int, target: ObjectId) -> Scene {
  if not 0 <= slot < slots_in(scene, object) { return scene }
  scene.with_entry(object, scene[object].with_item_at(slot, target))
}

pub spec fn with_object(scene: Scene, object: ObjectId, slot_count: Size) -> Scene {
  scene.with_entry(object, List.filled(slot_count, no_object))
}

pub spec fn is_among(object: ObjectId, page: PageId, lanes: Lanes) -> Bool {
  page_of(object) == page and has_bit(lanes, lane_of(object))
}

// `after` is the scene without the objects in the first `count` of a page's lanes.
pub spec fn without_lanes(scene: Scene, page: PageId, lanes: Lanes, count: Int) -> Scene {
  require page < 1 << 26, 0 <= count <= page_size
  claim every object: ObjectId {
    is_gone = is_among(object, page, lanes) and lane_of(object) < count
    result.has(object) == (scene.has(object) and not is_gone)
      and (not result.has(object) or result[object] == scene[object])
  }

  if count == 0 { return scene }
  rest = without_lanes(scene, page, lanes, count - 1)
  if has_bit(lanes, count - 1) { rest.without(u32(page * page_size + count - 1)) } else { rest }
}

// Taking a page's objects away makes the scene smaller by as many.
pub proof fn size_without_lanes(scene: Scene, page: PageId, lanes: Lanes, count: Int) {
  require page < 1 << 26, 0 <= count <= page_size
  require every lane in 0..page_size {
    if has_bit(lanes, lane) { scene.has(pages.object_at(page, lane)) }
  }

  decreases count
  claim without_lanes(scene, page, lanes, count).size()
    == scene.size() - lanes.count_ones() + ones_from(lanes, count)

  if count > 0 {
    size_without_lanes(scene, page, lanes, count - 1)
    count_one_lane(lanes, count - 1)
  }
}

spec fn ones_from(lanes: Lanes, first: Int) -> Int {
  if 0 <= first < page_size { (lanes >> first).count_ones() } else { 0 }
}

proof fn count_one_lane(lanes: Lanes, lane: Int) {
  require 0 <= lane < page_size
  claim ones_from(lanes, lane) == ones_from(lanes, lane + 1) + Int(has_bit(lanes, lane))
}

pub spec fn are_distinct(ids: [u32]) -> Bool {
  every at in 0..ids.size {
    every earlier in 0..at { ids[earlier] != ids[at] }
  }
}

pub spec fn links_to(scene: Scene, source: ObjectId, target: ObjectId) -> Bool {
  scene.has(source) and scene[source].has(target)
}

// One of the sources links to the target.
pub spec fn is_linked_from(scene: Scene, sources: [ObjectId], target: ObjectId) -> Bool {
  any at in 0..sources.size { links_to(scene, sources[at], target) }
}

// Each but the first is linked from an earlier one, so the first leads to them all.
pub spec fn is_connected(scene: Scene, objects: [ObjectId]) -> Bool {
  objects.size > 0 and every at in 1..objects.size {
    any earlier in 0..at { links_to(scene, objects[earlier], objects[at]) }
  }
}

pub proof fn one_more(scene: Scene, objects: [ObjectId], added: ObjectId) {
  require is_connected(scene, objects) and is_linked_from(scene, objects, added)
  claim is_connected(scene, objects + [added])
  claim every target: ObjectId {
    is_linked_from(scene, objects + [added], target)
      == (is_linked_from(scene, objects, target) or links_to(scene, added, target))
  }
}

// Each object in a path links to the next.
pub spec data Path { objects: List<ObjectId> }

spec fn Path.leads(self, scene: Scene, roots: [ObjectId], object: ObjectId) -> Bool {
  @objects.size > 0
    and roots.has(@objects[0])
    and @objects[@objects.size - 1] == object
    and every at in 1..@objects.size { links_to(scene, @objects[at - 1], @objects[at]) }
}

// An ordinary trace would find the object, since a path leads to it from a root.
pub spec fn is_reachable(scene: Scene, roots: [ObjectId], object: ObjectId) -> Bool {
  opaque

  any path: Path { path.leads(scene, roots, object) }
}

// `after` has just the reachable objects, with the links that they had.
pub spec fn has_only_reachable(before: Scene, roots: [ObjectId], after: Scene) -> Bool {
  every object: ObjectId {
    if is_reachable(before, roots, object) {
      agree_on(before, after, object)
    } else {
      not after.has(object)
    }
  }
}

// Each slot is empty, or links to an object that exists.
pub spec fn is_whole(scene: Scene) -> Bool {
  every source: ObjectId {
    every target: ObjectId {
      if links_to(scene, source, target) { target == no_object or scene.has(target) }
    }
  }
}

pub proof fn root_is_reachable(scene: Scene, roots: [ObjectId], root: ObjectId) {
  require roots.has(root)
  claim is_reachable(scene, roots, root)

  prove Path { objects: [root] }.leads(scene, roots, root)
}

pub proof fn targets_are_reachable(scene: Scene, roots: [ObjectId], source: ObjectId) {
  require is_reachable(scene, roots, source)
  claim every target: ObjectId {
    if links_to(scene, source, target) { is_reachable(scene, roots, target) }
  } by {
    prove every path: Path {
      if path.leads(scene, roots, source) and links_to(scene, source, target) {
        is_reachable(scene, roots, target)
      }
    } by {
      if path.leads(scene, roots, source) and links_to(scene, source, target) {
        prove Path { objects: path.objects + [target] }.leads(scene, roots, target)
      }
    }
  }
}

pub proof fn all_are_reachable(scene: Scene, roots: [ObjectId], objects: [ObjectId], count: Int) {
  require is_connected(scene, objects) and is_reachable(scene, roots, objects[0])
  require 1 <= count <= objects.size
  decreases count
  claim every at in 0..count { is_reachable(scene, roots, objects[at]) }

  if count > 1 {
    all_are_reachable(scene, roots, objects, count - 1)
    prove every at in 0..count - 1 {
      if links_to(scene, objects[at], objects[count - 1]) {
        is_reachable(scene, roots, objects[count - 1])
      }
    } by {
      targets_are_reachable(scene, roots, objects[at])
    }
  }
}

// A set that has the roots, and all that its objects link to, has all that's reachable.
pub proof fn nothing_else_is_reachable(scene: Scene, roots: [ObjectId], has: fn(ObjectId) -> Bool) {
  require every root in roots { has(root) }
  require every source: ObjectId {
    every target: ObjectId {
      if has(source) and links_to(scene, source, target) { has(target) }
    }
  }

  claim every object: ObjectId {
    if is_reachable(scene, roots, object) { has(object) }
  } by {
    prove every path: Path {
      if path.leads(scene, roots, object) { has(object) }
    } by {
      if path.leads(scene, roots, object) {
        prove every at in 0..path.objects.size { has(path.objects[at]) }
      }
    }
  }
}

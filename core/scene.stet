// What the claims mean by a graph and by an ordinary trace of it. None of this is compiled.

import ./pages { Lanes, ObjectId, PageId, lane_of, no_object, page_of, page_size }

// The objects that exist, each with what its slots hold.
pub type Scene = SpecMap<ObjectId, List<ObjectId>>

pub spec fn slots_in(scene: Scene, object: ObjectId) -> Int {
  if scene.has(object) { scene[object].size } else { 0 }
}

// This is no_object for a slot that's empty or missing.
pub spec fn link_in(scene: Scene, object: ObjectId, slot: Int) -> ObjectId {
  if 0 <= slot < slots_in(scene, object) { scene[object][slot] } else { no_object }
}

pub spec fn agree_on(a: Scene, b: Scene, object: ObjectId) -> Bool {
  a.has(object) == b.has(object) and (not a.has(object) or a[object] == b[object])
}

pub spec fn with_link(scene: Scene, object: ObjectId, slot: Int, target: ObjectId) -> Scene {
  if not 0 <= slot < slots_in(scene, object) { return scene }
  scene.with_entry(object, scene[object].with_item_at(slot, target))
}

pub spec fn with_object(scene: Scene, object: ObjectId, slot_count: Size) -> Scene {
  scene.with_entry(object, List.filled(slot_count, no_object))
}

pub spec fn is_among(object: ObjectId, page: PageId, lanes: Lanes) -> Bool {
  page_of(object) == page and has_bit(lanes, lane_of(object))
}

// `after` is the scene without the objects in the first `count` of a page's lanes.
pub spec fn without_lanes(scene: Scene, page: PageId, lanes: Lanes, count: Int) -> Scene {
  require page < 1 << 26, 0 <= count <= page_size
  claim every object: ObjectId {
    is_gone = is_among(object, page, lanes) and lane_of(object) < count
    result.has(object) == (scene.has(object) and not is_gone)
      and (not result.has(object) or result[object] == scene[object])
  }

  if count == 0 { return scene }
  rest = without_lanes(scene, page, lanes, count - 1)
  if has_bit(lanes, count - 1) { rest.without(u32(page * page_size + count - 1)) } else { rest }
}

pub spec fn are_distinct(ids: [u32]) -> Bool {
  every at in 0..ids.size {
    every earlier in 0..at { ids[earlier] != ids[at] }
  }
}

pub spec fn links_to(scene: Scene, source: ObjectId, target: ObjectId) -> Bool {
  scene.has(source) and scene[source].has(target)
}

// One of the sources links to the target.
pub spec fn is_linked_from(scene: Scene, sources: [ObjectId], target: ObjectId) -> Bool {
  any at in 0..sources.size { links_to(scene, sources[at], target) }
}

// Each but the first is linked from an earlier one, so the first leads to them all.
pub spec fn is_connected(scene: Scene, objects: [ObjectId]) -> Bool {
  objects.size > 0 and every at in 1..objects.size {
    any earlier in 0..at { links_to(scene, objects[earlier], objects[at]) }
  }
}

pub proof fn one_more(scene: Scene, objects: [ObjectId], added: ObjectId) {
  require is_connected(scene, objects) and is_linked_from(scene, objects, added)
  claim is_connected(scene, objects + [added])
  claim every target: ObjectId {
    is_linked_from(scene, objects + [added], target)
      == (is_linked_from(scene, objects, target) or links_to(scene, added, target))
  }
}

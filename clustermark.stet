// A tracing garbage collector for large graphs that hardly change.
//
// It owns the objects. Each has a value, and a fixed number of slots for links to other objects.
// Once a group of objects has been stable for a while, the collector records just the links that
// leave it, and a trace that reaches the group's entry accepts all of it in one step.

pub module

import ./core/engine { Engine }
import ./core/graph { Version }
import ./core/notes { is_freed }
import ./core/pages { Lanes, ObjectId, PageId, no_object }
import ./core/options as settings
import ./core/report
import ./core/scene { link_in, slots_in }
import ./core/spare_memory

pub type ClusterSize = settings.ClusterSize

pub type Wait = settings.Wait

pub type Options = settings.Options
pub type Report = report.Report
pub type Progress = report.Progress

// Refers to an object, but doesn't keep it alive: only roots and links do. Once the object is
// freed, its handle never finds anything again. Use a handle only with the collector that it came
// from.
pub type Handle { object: ObjectId, version: Version }
  claim graph.is_well_formed(@object, @version)

Handle is Equal

// Why a call was refused. A refused call changes nothing.
pub type Refusal = freed(Handle) | no_such_slot(Int) | full

Refusal is Shown {
  fn text(self) -> Text {
    match self {
      :freed(handle) => "object {handle.object} has been freed"
      :no_such_slot(slot) => "the object has no slot {slot}"
      :full => "the collector's 32-bit ids or link slots have run out"
    }
  }
}

pub type Collector<T: Owned> { engine: Engine, values: List<T?> }
  claim @engine.is_valid()
  // A value is kept for just as long as its object.
  claim every object: ObjectId {
    has_value(@values, object) == @engine.graph.scene.has(object)
  }
  claim every method except [get] { @engine.options == (old self).engine.options }
  // A handle that has expired stays so, whatever is called.
  claim every method except [get] {
    every handle: Handle {
      if (old self).has_expired(handle) { @has_expired(handle) }
    }
  }

pub fn Collector.new(options: Options = Options {}) -> Collector<T> {
  claim every handle: Handle { not result.has(handle) }
  claim result.engine.options == options and result.engine.is_as_new()

  Collector { engine: Engine.new(options), values: [] }
}

// Adds an object whose slots are all empty. Nothing is freed until collect or clear is called.
pub inline fn Collector.allocate(edit self, take value: T, slots: Size = 0) -> Handle
    fails Refusal {
  claim if fails { identical(self, old self) }
  claim if succeeds {
    not (old self).has(result)
      and not (old self).has_expired(result)
      and identical(@get(result), some(old value))
      and @slots(result) == slots
      and every slot in 0..slots { @is_link(result, slot, none) }
  }

  claim if succeeds {
    @engine.keeps_entries((old self).engine) and every other: Handle {
      other == result or (@has(other) == (old self).has(other) and @keeps(old self, other))
    }
  }

  if not @engine.graph.has_room(slots) {
    if not @make_room(slots) { fail :full }
  }

  (object, version) = @engine.add(slots)
  @values[object] = value
  Handle { object, version }
}

fn Collector.make_room(edit self, slots: Size) -> Bool {
  claim if result { @engine.graph.is_ready_for(slots) } else { identical(self, old self) }
  claim @engine.keeps_entries((old self).engine)
  claim every object: ObjectId {
    identical(value_in(@values, object), value_in(old @values, object))
  }

  if not @engine.make_room(slots) { return false }
  for _ in @values.size..@engine.graph.id_limit() { @values.push(none) }

  true
}

// The number of objects that haven't been freed.
pub fn Collector.count(self) -> Size {
  claim result == @size()

  @engine.graph.count()
}

pub inline fn Collector.has(self, handle: Handle) -> Bool {
  claim result == @engine.graph.names(handle.object, handle.version)

  @engine.graph.has(handle.object, handle.version)
}

// Returns the object's value, which can be changed in place, or none if it has been freed.
pub inline fn Collector.get(self, handle: Handle) -> edit T? {
  if @has(handle) { try @values[handle.object] } else { none }
}

pub inline fn Collector.slot_count(self, handle: Handle) -> Size fails Refusal {
  claim if @has(handle) { succeeds and result == @slots(handle) } else { fails :freed(_) }

  @engine.graph.slot_count(@object(handle))
}

// Returns what a slot links to, or none if it's empty.
pub fn Collector.link(self, source: Handle, slot: Int) -> Handle? fails Refusal {
  claim succeeds == @has_slot(source, slot)
  claim if succeeds { @is_link(source, slot, result) }
  claim (fails :no_such_slot(_)) == @lacks_slot(source, slot)
  claim never (fails :full)

  target = @engine.graph.links(@object_with_slot(source, slot))[slot]
  if target == no_object { none } else { @handle(target) }
}

// Stores a link in a slot, or empties the slot if target is none. If that changes the link, it
// dissolves the summary that covers the source.
pub inline fn Collector.set_link(edit self, source: Handle, slot: Int, target: Handle?)
    fails Refusal {
  claim if fails { identical(self, old self) }
  claim succeeds
    == ((old self).has_slot(source, slot)
      and not (target is some(handle) and not (old self).has(handle)))
  claim (fails :no_such_slot(_)) == (old self).lacks_slot(source, slot)
  claim never (fails :full)
  claim if succeeds {
    @has_written(old self, source, slot, target) and @is_link(source, slot, target)
  }

  claim every handle: Handle {
    @has(handle) == (old self).has(handle) and identical(@get(handle), (old self).get(handle))
  }

  is_stored = match target {
    some(handle) => @engine.graph.is_stamped(handle.object, handle.version)
      and @engine.set_link_quickly(source.object, source.version, slot, handle.object)
    none => @engine.set_link_quickly(source.object, source.version, slot, no_object)
  }

  if not is_stored { @set_link_slowly(source, slot, target) }
}

fn Collector.set_link_slowly(edit self, source: Handle, slot: Int, target: Handle?) fails Refusal {
  claim succeeds
    == ((old self).has_slot(source, slot)
      and not (target is some(handle) and not (old self).has(handle)))
  claim (fails :no_such_slot(_)) == (old self).lacks_slot(source, slot)
  claim never (fails :full)
  claim if succeeds {
    @has_written(old self, source, slot, target)
  } else {
    identical(self, old self)
  }

  object = @object_with_slot(source, slot)
  @engine.set_link(
    object,
    source.version,
    slot,
    if target is some(handle) { @object(handle) } else { no_object },
  )
}

// Returns the entry of the cluster that the object is in, or none if no summary covers it.
pub fn Collector.entry_of(self, handle: Handle) -> Handle? fails Refusal {
  claim if @has(handle) { succeeds } else { fails :freed(_) }
  claim if succeeds {
    @is_handle_of(result, @engine.entry_for(handle.object) else no_object)
  }

  if @engine.entry_of(@object(handle)) is some(entry) { @handle(entry) } else { none }
}

// Frees every object that the roots don't lead to, and drops its value.
pub fn Collector.collect(edit self, roots: [Handle]) -> ignorable Report fails Refusal {
  claim fails == roots.any(root => not (old self).has(root))
  claim if fails { identical(self, old self) and fails :freed(_) }

  // The survivors are exactly those of an ordinary trace, and keep their values and links.
  claim if succeeds {
    every handle: Handle {
      @has(handle) == ((old self).has(handle) and (old self).is_reachable(roots, handle))
    }
  }

  claim every handle: Handle { @keeps(old self, handle) }

  claim every handle: Handle {
    if (old self).has(handle) { @has(handle) or @has_expired(handle) }
  }

  claim if succeeds {
    result.survivors == @size() and result.freed == (old self).size() - @size()
  }

  claim if succeeds and (old self).engine.options.summary_budget is some(budget) {
    result.newly_summarized <= budget
      and @engine.has_added_at_most((old self).engine, result.newly_summarized)
  }

  // So no root is lost, and no survivor is left with a link to nothing.
  claim if succeeds {
    every root in roots { @has(root) }
  }

  claim scene.is_whole(@engine.graph.scene)

  objects = roots.map(root => @object(root))
  prove objects == objects_of(roots)
  prove every root in roots {
    scene.is_reachable(@engine.graph.scene, objects, root.object)
  } by {
    scene.root_is_reachable(@engine.graph.scene, objects, root.object)
  }

  report = @engine.collect(objects)
  for at, freed in @engine.freed {
    invariant every object: ObjectId {
      if is_freed(@engine.freed[..at], object) {
        not has_value(@values, object)
      } else {
        identical(value_in(@values, object), value_in(old @values, object))
      }
    }

    drop_values(edit @values, freed.page, freed.lanes)
  }

  report
}

// Does the work of building summaries between collections, as when a viewer is idle. It puts at
// most `budget` objects in clusters, whatever the options say. It frees nothing and moves no wait
// on.
pub fn Collector.summarize(edit self, budget: Size) -> ignorable Progress {
  claim result.summarized <= budget and @engine.has_added((old self).engine, result.summarized)

  // No object, value or link changes.
  claim identical(@engine.graph.scene, (old self).engine.graph.scene)
  claim every handle: Handle {
    @has(handle) == (old self).has(handle) and identical(@get(handle), (old self).get(handle))
  }

  @engine.summarize_while_idle(budget)
}

// Frees every object, drops its value and gives the memory back. Returns how many there were. The
// collector is then as good as new, with the same options. But no old handle finds anything again,
// so retired ids stay retired.
pub fn Collector.clear(edit self) -> ignorable Size {
  claim result == (old self).size() and @size() == 0 and @values.size == 0
  claim every handle: Handle { not @has(handle) }
  claim every handle: Handle {
    if (old self).has(handle) { @has_expired(handle) }
  }

  claim @engine.is_as_new()

  (freed, ids, table_bytes) = (@count(), @values.size, @engine.least_bytes())

  // The values go first, to make room for the little that the engine keeps.
  @values = []
  @engine.clear()
  spare_memory.give_back<T>(ids, table_bytes)
  freed
}

inline fn drop_values<T: Owned>(edit values: [T?], page: PageId, dead: Lanes) {
  claim every object: ObjectId {
    if scene.is_among(object, page, dead) {
      not has_value(values, object)
    } else {
      identical(value_in(values, object), value_in(old values, object))
    }
  }

  edit in_page = values.chunk(page, pages.page_size)
  if dead == pages.all_lanes {
    for edit value in in_page { value = none }
  } else {
    spec before = in_page
    pages.each_lane(dead, lane => {
      invariant every other in 0..pages.page_size {
        if other < lane and has_bit(dead, other) {
          in_page[other] is none
        } else {
          identical(in_page[other], before[other])
        }
      }

      in_page[lane] = none
    })
  }
}

inline fn Collector.handle(self, object: ObjectId) -> Handle {
  proved require @engine.graph.scene.has(object)
  claim result.object == object and @has(result)

  Handle { object, version: @engine.graph.version(object) }
}

inline fn Collector.object(self, handle: Handle) -> ObjectId fails Refusal {
  if @has(handle) { handle.object } else { fail :freed(handle) }
}

inline fn Collector.object_with_slot(self, handle: Handle, slot: Int) -> ObjectId fails Refusal {
  // A freed handle is refused before the slot is looked at.
  count = @slot_count(handle)
  if 0 <= slot < count { handle.object } else { fail :no_such_slot(slot) }
}

// The rest is only for claims, and is never compiled into a program.

pub spec fn Collector.size(self) -> Int { @engine.graph.scene.size() }

pub spec fn Collector.slots(self, handle: Handle) -> Int {
  slots_in(@engine.graph.scene, handle.object)
}

pub spec fn Collector.has_slot(self, handle: Handle, slot: Int) -> Bool {
  @has(handle) and 0 <= slot < @slots(handle)
}

// The object exists, but has no such slot.
pub spec fn Collector.lacks_slot(self, handle: Handle, slot: Int) -> Bool {
  @has(handle) and not @has_slot(handle, slot)
}

// Whether the slot holds a link to the target, or is empty if that's none.
pub spec fn Collector.is_link(self, source: Handle, slot: Int, target: Handle?) -> Bool {
  @is_handle_of(target, link_in(@engine.graph.scene, source.object, slot))
}

spec fn Collector.is_handle_of(self, handle: Handle?, object: ObjectId) -> Bool {
  if handle is some(found) { @has(found) and found.object == object } else { object == no_object }
}

// If the object still exists, it has the value and the links that it had.
pub spec fn Collector.keeps(self, before: Collector<T>, handle: Handle) -> Bool {
  not @has(handle)
    or (identical(@get(handle), before.get(handle))
      and scene.agree_on(before.engine.graph.scene, @engine.graph.scene, handle.object))
}

// The handle's id has had its version or a later one, but the handle refers to nothing.
pub spec fn Collector.has_expired(self, handle: Handle) -> Bool {
  @engine.graph.versions.get(handle.object) is some(latest)
    and handle.version <= latest
    and not @has(handle)
}

spec fn value_in<T: Owned>(values: [T?], object: ObjectId) -> T? {
  if object < values.size { values[object] } else { none }
}

spec fn has_value<T: Owned>(values: [T?], object: ObjectId) -> Bool {
  value_in(values, object) is not none
}

// Only that slot has changed. If it holds another link now, the summary that covered the source is
// gone, and every other is as it was.
pub spec fn Collector.has_written(
  self,
  before: Collector<T>,
  source: Handle,
  slot: Int,
  target: Handle?,
) -> Bool {
  @engine.has_written(before.engine, source.object, slot, target?.object else no_object)
}

// Whether a path of links leads to the object from one of the roots.
pub spec fn Collector.is_reachable(self, roots: [Handle], handle: Handle) -> Bool {
  scene.is_reachable(@engine.graph.scene, objects_of(roots), handle.object)
}

spec fn objects_of(handles: [Handle]) -> [ObjectId] { handles.map(handle => handle.object) }

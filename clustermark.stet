// A tracing garbage collector for large graphs that hardly change.
//
// It owns the objects. Each has a value, and a fixed number of slots for links to other objects.
// Once a group of objects has been stable for a while, the collector records just the links that
// leave it, and a trace that reaches the group's entry accepts all of it in one step.

pub module

import ./core/engine { Engine }
import ./core/graph { Version }
import ./core/pages { Lanes, ObjectId, PageId, no_object }
import ./core/options as settings
import ./core/report

pub type ClusterSize = settings.ClusterSize

pub type Wait = settings.Wait

pub type Options = settings.Options
pub type Report = report.Report

// Refers to an object, but doesn't keep it alive: only roots and links do. Once the object is
// freed, its handle never finds anything again. Use a handle only with the collector that it came
// from.
pub type Handle { object: ObjectId, version: Version }

Handle is Equal

// Why a call was refused. A refused call changes nothing.
pub type Refusal = freed(Handle) | no_such_slot(Int) | full

Refusal is Shown {
  fn text(self) -> Text {
    match self {
      :freed(handle) => "object {handle.object} has been freed"
      :no_such_slot(slot) => "the object has no slot {slot}"
      :full => "the collector's 32-bit ids or link slots have run out"
    }
  }
}

pub type Collector<T: Owned> { engine: Engine, values: List<T?> }

pub fn Collector.new(options: Options = Options {}) -> Collector<T> {
  Collector { engine: Engine.new(options), values: [] }
}

// Adds an object whose slots are all empty. Nothing is freed until the next call of collect.
pub inline fn Collector.allocate(edit self, take value: T, slots: Size = 0) -> Handle
    fails Refusal {
  claim if fails { identical(self, old self) }

  if not @engine.graph.has_room(slots) {
    if not @make_room(slots) { fail :full }
  }

  (object, version) = @engine.add(slots)
  @values[object] = value
  Handle { object, version }
}

fn Collector.make_room(edit self, slots: Size) -> Bool {
  claim result or identical(self, old self)

  if not @engine.make_room(slots) { return false }
  for _ in @values.size..@engine.graph.id_limit() { @values.push(none) }
  true
}

// The number of objects that haven't been freed.
pub fn Collector.count(self) -> Size { @engine.graph.count() }

pub inline fn Collector.has(self, handle: Handle) -> Bool {
  @engine.graph.has(handle.object, handle.version)
}

// Returns the object's value, which can be changed in place, or none if it has been freed.
pub inline fn Collector.get(self, handle: Handle) -> edit T? {
  if @has(handle) { try @values[handle.object] } else { none }
}

pub inline fn Collector.slot_count(self, handle: Handle) -> Size fails Refusal {
  @engine.graph.slot_count(@object(handle))
}

// Returns what a slot links to, or none if it's empty.
pub fn Collector.link(self, source: Handle, slot: Int) -> Handle? fails Refusal {
  target = @engine.graph.links(@object_with_slot(source, slot))[slot]
  if target == no_object { none } else { @handle(target) }
}

// Stores a link in a slot, or empties the slot if target is none. If that changes the link, it
// dissolves the summary that covers the source.
pub inline fn Collector.set_link(edit self, source: Handle, slot: Int, target: Handle?)
    fails Refusal {
  claim if fails { identical(self, old self) }
  tested claim if (old @engine).is_container_current() {
    succeeds
      == ((old self).has(source)
        and 0 <= slot < (old @engine).graph.slot_count(source.object)
        and not (target is some(handle) and not (old self).has(handle)))
  }

  is_stored = match target {
    some(handle) => @engine.graph.is_stamped(handle.object, handle.version)
      and @engine.set_link_quickly(source.object, source.version, slot, handle.object)
    none => @engine.set_link_quickly(source.object, source.version, slot, no_object)
  }

  if not is_stored { @set_link_slowly(source, slot, target) }
}

fn Collector.set_link_slowly(edit self, source: Handle, slot: Int, target: Handle?) fails Refusal {
  object = @object_with_slot(source, slot)
  @engine.set_link(
    object,
    source.version,
    slot,
    if target is some(handle) { @object(handle) } else { no_object },
  )
}

// Returns the entry of the cluster that the object is in, or none if no summary covers it.
pub fn Collector.entry_of(self, handle: Handle) -> Handle? fails Refusal {
  @engine.entry_of(@object(handle)).map(entry => @handle(entry))
}

// Frees every object that the roots don't lead to, and drops its value.
pub fn Collector.collect(edit self, roots: [Handle]) -> ignorable Report fails Refusal {
  claim fails == roots.any(root => not (old self).has(root))
  claim if fails { identical(self, old self) }

  report = @engine.collect(roots.map(root => @object(root)))
  for freed in @engine.freed { drop_values(edit @values, freed.page, freed.lanes) }
  report
}

inline fn drop_values<T: Owned>(edit values: [T?], page: PageId, dead: Lanes) {
  edit in_page = values.chunk(page, pages.page_size)
  if dead == pages.all_lanes {
    for edit value in in_page { value = none }
  } else {
    pages.each_lane(dead, lane => { in_page[lane] = none })
  }
}

inline fn Collector.handle(self, object: ObjectId) -> Handle {
  Handle { object, version: @engine.graph.version(object) }
}

inline fn Collector.object(self, handle: Handle) -> ObjectId fails Refusal {
  if @has(handle) { handle.object } else { fail :freed(handle) }
}

inline fn Collector.object_with_slot(self, handle: Handle, slot: Int) -> ObjectId fails Refusal {
  if 0 <= slot < @slot_count(handle) { handle.object } else { fail :no_such_slot(slot) }
}

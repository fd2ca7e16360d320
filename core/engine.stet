// The collector without its users' values or handles: allocation, writes and a collection's phases.

import ./graph { Graph }
import ./header { Header }
import ./link_pool { ObjectId }
import ./report { Report }
import ./trace { Trace }

pub type Engine {
  pub readonly graph: Graph = Graph.new(),
  headers: List<Header> = [],
  // The objects that a sweep has to look at.
  loose: List<ObjectId> = [],
  tracer: Trace = Trace.new(),
}

pub fn Engine.new() -> Engine { Engine {} }

pub fn Engine.allocate(edit self, slot_count: Size) -> ObjectId? {
  claim if result is none { identical(self, old self) }

  object = try @graph.add(slot_count)
  if object == @headers.size {
    @headers.push(Header { wait: 0 })
  } else {
    @headers[object] = Header { wait: 0 }
  }

  @loose.push(object)
  object
}

pub fn Engine.set_link(edit self, object: ObjectId, slot: Int, target: ObjectId) {
  @graph.set_link(object, slot, target)
}

// Frees all that the roots don't lead to, and calls on_free with each of those objects.
pub fn Engine.collect(edit self, roots: [ObjectId], on_free: fn(ObjectId)) -> Report {
  count_before = @graph.count
  @tracer.run(@graph, edit @headers, roots)
  @sweep_loose(on_free)
  Report {
    survivors: @graph.count,
    freed: count_before - @graph.count,
    visits: @tracer.reached.size,
  }
}

fn Engine.sweep_loose(edit self, on_free: fn(ObjectId)) {
  var kept = 0
  for at in 0..@loose.size {
    object = @loose[at]
    edit header = @headers[object]
    if header.is_marked {
      header.is_marked = false
      @loose[kept] = object
      kept += 1
    } else {
      @graph.free(object)
      on_free(object)
    }
  }

  @loose.truncate(kept)
}

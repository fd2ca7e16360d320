// Laws about several calls. It isn't a `pub module`, so the package's users can't import it.

import ./clustermark { Collector, Handle }

pub type Call =
  | allocate(Text, Size)
  | set_link(Handle, Int, Handle?)
  | change_value(Handle, Text)
  | collect(List<Handle>)
  | summarize(Size)
  | clear

fn make(edit heap: Collector<Text>, call: Call) {
  claim every handle: Handle {
    if (old heap).has_expired(handle) { heap.has_expired(handle) }
  }

  match call {
    :allocate(value, slots) => _ = heap.allocate(value, slots) catch _ { return }
    :set_link(source, slot, target) => heap.set_link(source, slot, target) catch _ {}
    :change_value(handle, text) => if edit heap.get(handle) is some(value) { value = text }
    :collect(roots) => _ = heap.collect(roots) catch _ { return }
    :summarize(budget) => _ = heap.summarize(budget)
    :clear => _ = heap.clear()
  }
}

// Once a collection has freed an object, its handle finds nothing, whatever calls follow.
pub fn collect_then_call(
  edit heap: Collector<Text>,
  roots: [Handle],
  handle: Handle,
  calls: [Call],
) {
  claim if succeeds and (old heap).has(handle) and not (old heap).is_reachable(roots, handle) {
    not heap.has(handle) and heap.get(handle) is none
  }

  heap.collect(roots)
  spec was_freed = heap.has_expired(handle)
  for call in calls {
    invariant not was_freed or heap.has_expired(handle)

    make(edit heap, call)
  }
}

// Nor does any handle from before the collector was emptied.
pub fn clear_then_call(edit heap: Collector<Text>, handle: Handle, calls: [Call]) {
  claim if (old heap).has(handle) { not heap.has(handle) and heap.get(handle) is none }

  heap.clear()
  spec was_freed = heap.has_expired(handle)
  for call in calls {
    invariant not was_freed or heap.has_expired(handle)

    make(edit heap, call)
  }
}

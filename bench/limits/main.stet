// Empties collectors in tasks whose memory is limited. It exits with 1 if that ever stops a task.

import clustermark { Collector, Handle, Refusal }
import tasks

// Returns a root that links to the first object of each chain. An object's slots are for the next
// one and the one before.
fn add_chains<T: Owned + Copy>(
  edit heap: Collector<T>,
  value: T,
  count: Size,
  length: Size,
  slots: Size,
) -> Handle {
  root = heap.allocate(value, slots: count)
  for slot in 0..count {
    var last = heap.allocate(value, slots)
    heap.set_link(root, slot, last)
    for _ in 1..length {
      next = heap.allocate(value, slots)
      if slots > 0 { heap.set_link(last, 0, next) }
      if slots > 1 { heap.set_link(next, 1, last) }
      last = next
    }
  }

  root
}

// Returns none if the task is stopped.
fn with_limit(bytes: Int, work: concurrent fn() -> Int fails Refusal) -> Int? {
  some(tasks.isolated(limits: tasks.Limits { memory: bytes }, work)) catch tasks.StopReport(_) {
    none
  }
}

fn empties_four_million(megabytes: Int, collections: Int) -> Bool {
  freed = with_limit(megabytes << 20, () => {
    var heap = Collector<u32>.new()
    root = add_chains(edit heap, u32(0), count: 2000, length: 2000, slots: 2)
    for _ in 0..collections { heap.collect([root]) }
    heap.clear()
  })

  Console.print("under {megabytes} MB, after {collections} collections: freed {freed else 0}")
  freed == 4_000_001
}

fn main() -> u8 {
  results = [empties_four_million(120, collections: 3), empties_four_million(100, collections: 0)]
  if results.has(false) { 1 } else { 0 }
}

// Draws scenes, and writes to them in several ways while the work on them is half done.

import clustermark { Collector, Handle, Options, Progress }
import random
import /fixtures/pieces { holder }

pub type Writes =
  | to_every_list
  | to_an_item_of_each
  // Every list is replaced by a copy.
  | to_the_root
  // A chain gains objects at one end and loses them at the other, as a history does.
  | to_a_trail

// Returns about the most objects that there were at once.
pub fn run(writes: Writes, seed: Int) -> Size {
  if writes is :to_a_trail { run_trail(seed) } else { run_lists(writes, seed) }
}

const has_yet_to_begin = Progress { summarized: 0, has_work_left: true }

fn run_lists(writes: Writes, seed: Int) -> Size {
  var rng = random.new(seed)
  (target_size, budget) = (192 << rng.below(3), 10_000 + rng.below(40_000))
  var heap = Collector<Int>.new(Options { summary_budget: 0, min_size: 2, target_size })
  root = add_lists(edit heap, length: target_size + rng.below(50), is_spread: rng.below(2) == 0)
  for _ in 0..3 {
    for _ in 0..2 + rng.below(6) { heap.collect([root]) }
    while heap.summarize(budget) == has_yet_to_begin {}
    for slot in 0..heap.slot_count(root) { write(edit heap, root, slot, writes, edit rng) }
    while heap.summarize(budget).has_work_left {}
  }

  heap.count()
}

// Returns a root that links to each list. A list's last slot is spare. Its items are either
// allocated together, or spread over the whole scene.
fn add_lists(edit heap: Collector<Int>, length: Size, is_spread: Bool) -> Handle {
  count = 500_000 / length
  lists = List.filled_by(count, _ => heap.allocate(0, slots: length + 1))
  for at in 0..count * length {
    (list, slot) = if is_spread { (at % count, at / count) } else { (at / length, at % length) }
    heap.set_link(lists[list], slot, heap.allocate(0, slots: 1))
  }

  holder(edit heap, lists)
}

fn write(edit heap: Collector<Int>, root: Handle, slot: Int, writes: Writes, edit rng: random.Rng) {
  list = heap.link(root, slot) else panic("the root is full")
  length = heap.slot_count(list) - 1
  if writes is :to_every_list {
    heap.set_link(list, length, heap.allocate(0))
  } else if writes is :to_an_item_of_each {
    item = heap.link(list, rng.below(length)) else panic("the list is full")
    heap.set_link(item, 0, heap.allocate(0))
  } else {
    replacement = heap.allocate(0, slots: length + 1)
    for at in 0..length { heap.set_link(replacement, at, heap.link(list, at)) }
    heap.set_link(root, slot, replacement)
  }
}

// The paces are near that of a search, which might follow the trail for good.
fn run_trail(seed: Int) -> Size {
  (pace, frames_kept) = (150 + 10 * seed, 8)
  var heap = Collector<Int>.new(Options { summary_budget: 100 })
  var last = heap.allocate(0, slots: 1), starts = Deque<Handle>()

  // A search would end early if it had no object left, so one can't be grouped.
  root = heap.allocate(0, slots: 2)
  heap.set_link(root, 1, heap.allocate(0))
  for _ in 0..10_000 {
    starts.push_back(last)
    if starts.size > frames_kept { _ = starts.pop_front() }
    heap.set_link(root, 0, starts[0])
    for _ in 0..pace {
      next = heap.allocate(0, slots: 1)
      heap.set_link(last, 0, next)
      last = next
    }

    heap.collect([root])
  }

  heap.count() + pace
}

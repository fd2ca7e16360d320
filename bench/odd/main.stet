// Times uses that are nothing like a molecule viewer's, so that tuning for one doesn't cost the
// others. What it prints is the same in every run, and the times go to the log.

import clustermark { Collector, Handle, Report }
import random

fn digest(report: Report) -> Int {
  report.survivors + 3 * report.freed + 5 * report.visits + 7 * report.newly_summarized
}

// A great many collectors of five objects each.
fn tiny_heaps() -> Int {
  var total = 0
  for _ in 0..200_000 {
    var heap = Collector<Int>.new()
    root = heap.allocate(0, slots: 4)
    for slot in 0..4 { heap.set_link(root, slot, heap.allocate(slot)) }
    for _ in 0..3 { total += digest(heap.collect([root])) }
  }

  total
}

// One small collector, with a collection after every allocation.
fn tiny_frames() -> Int {
  var heap = Collector<Int>.new(), total = 0
  root = heap.allocate(0, slots: 4)
  for frame in 0..2_000_000 {
    heap.set_link(root, frame % 4, heap.allocate(frame, slots: frame % 3))
    total += digest(heap.collect([root]))
  }

  total
}

// Objects of mixed sizes link to each other at random, and some are replaced in every frame. Every
// page ends up with holes and mixed generations.
fn random_churn(count: Size, most_slots: Int, frames: Int) -> Int {
  var heap = Collector<Int>.new(), rng = random.new(1), total = 0
  var objects = List.filled_by(count, at => heap.allocate(at, slots: 1 + rng.below(most_slots)))
  for object in objects { link_at_random(edit heap, object, objects, edit rng) }
  for _ in 0..frames {
    for _ in 0..count / 20 {
      object = heap.allocate(0, slots: 1 + rng.below(most_slots))
      link_at_random(edit heap, object, objects, edit rng)
      objects[rng.below(count)] = object
    }

    total += digest(heap.collect(objects))
  }

  total
}

fn link_at_random(
  edit heap: Collector<Int>,
  source: Handle,
  objects: [Handle],
  edit rng: random.Rng,
) {
  for slot in 0..heap.slot_count(source) {
    if rng.below(3) == 0 {
      heap.set_link(source, slot, objects[rng.below(objects.size)])
    }
  }
}

fn time(name: Str, run: fn() -> Int fails clustermark.Refusal) {
  start = Clock.monotonic()
  Console.print("{name} {run()}")
  Log.line("{name}: {(Clock.monotonic() - start).ms()} ms")
}

fn main() {
  time("tiny heaps", () => tiny_heaps())
  time("tiny frames", () => tiny_frames())
  time("churn of small objects", () => random_churn(count: 500_000, most_slots: 4, frames: 60))
  time("churn of large objects", () => random_churn(count: 50_000, most_slots: 60, frames: 60))
}

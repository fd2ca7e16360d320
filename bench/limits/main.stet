// Uses collectors in tasks whose memory is limited. It exits with 1 if emptying ever stops a task,
// or if writes make the work on summaries take memory out of proportion to the scene.

import clustermark { Collector, Options, Refusal }
import random
import tasks
import ./writing { Writes }
import /fixtures/pieces { add_chains }

// Returns none if the task is stopped.
fn with_limit(bytes: Int, work: concurrent fn() -> Int fails Refusal) -> Int? {
  some(tasks.isolated(limits: tasks.Limits { memory: bytes }, work)) catch tasks.StopReport(_) {
    none
  }
}

fn empties_four_million(megabytes: Int, collections: Int) -> Bool {
  freed = with_limit(megabytes << 20, () => {
    var heap = Collector<u32>.new()
    root = add_chains(edit heap, u32(0), count: 2000, length: 2000, slots: 2)
    for _ in 0..collections { heap.collect([root]) }
    heap.clear()
  })

  Console.print("under {megabytes} MB, after {collections} collections: freed {freed else 0}")
  freed == 4_000_001
}

// Builds a scene that the seed decides, and leaves it at any stage of its life.
fn any_scene<T: Owned + Copy>(value: T, seed: Int) -> Collector<T> {
  var rng = random.new(seed)
  budget = if rng.below(2) == 0 { none } else { some(rng.below(5000)) }
  var heap = Collector<T>.new(Options { summary_budget: budget })
  for _ in 0..1 + rng.below(2) {
    if rng.below(3) == 0 { heap.clear() }
    length = 1 + rng.below(2 << rng.below(10))
    count = 1 + rng.below(2 << rng.below(18)) / length
    root = add_chains(edit heap, value, count, length, slots: rng.below(2 << rng.below(5)))
    for _ in 0..rng.below(5) { heap.collect([root]) }
    if rng.below(4) == 0 { heap.collect([]) }
  }

  heap
}

const ample = 256 << 20

// The task takes up more memory beside its scene, and then says how many objects it had.
fn count_in_task<T: Owned + Copy>(
  value: T,
  seed: Int,
  limit: Int,
  beside: Size,
  should_empty: Bool,
) -> Int? {
  with_limit(limit, () => {
    var heap = any_scene(value, seed), other = List<u8>()
    other.reserve(beside)
    count = if should_empty { heap.clear() } else { heap.count() }

    // The optimizer would leave out a block that was never read.
    other.extend("{count}")
    other.to_int() else panic("it's a number")
  })
}

// The least number of bytes that passes the test.
fn least(passes: fn(Int) -> Bool fails Refusal) -> Int {
  var low = 0, high = ample
  while low + 1 < high {
    middle = (low + high) / 2
    if passes(middle) { high = middle } else { low = middle }
  }

  high
}

// Tries the tightest limit that each scene fits in, and then a task whose other data takes all the
// memory that the scene leaves.
fn empties_with_none_to_spare<T: Owned + Copy>(name: Str, value: T) -> Bool {
  var stopped = List<Int>()
  for seed in 0..40 {
    count = any_scene(value, seed).count()
    limit = least(bytes => count_in_task(value, seed, bytes, 0, false) is not none)
    taken = least(bytes => count_in_task(value, seed, ample, ample - bytes, false) is not none)

    // README.md gives this limit. So few values may not make up for the runtime's rounding.
    spare = if count < 10_000 { 64 << 10 } else { 0 }
    if count_in_task(value, seed, limit, 0, should_empty: true) != count
        or count_in_task(value, seed, ample, ample - taken - spare, should_empty: true) != count {
      stopped.push(seed)
    }
  }

  Console.print("values of {name}: the seeds that were stopped are {stopped}")
  stopped.is_empty()
}

// This covers the scene itself too, and the spare room in its tables.
const bytes_per_object = 120

fn stays_in_proportion(writes: Writes) -> Bool {
  var stopped = List<Int>()
  for seed in 0..8 {
    objects = writing.run(writes, seed)
    if with_limit(bytes_per_object * objects, () => writing.run(writes, seed)) is none {
      stopped.push(seed)
    }
  }

  Console.print("writes {writes.name}: the seeds that were stopped are {stopped}")
  stopped.is_empty()
}

fn main() -> u8 {
  results = [
    empties_four_million(120, collections: 3),
    empties_four_million(100, collections: 0),
    empties_with_none_to_spare("Bool", true),
    empties_with_none_to_spare("u32", u32(0)),
    empties_with_none_to_spare("i128", i128(0)),
    empties_with_none_to_spare("Text", Text("an atom whose name is too long to be kept inline")),
  ]

  failures = results.count(has_passed => not has_passed)
    + Writes.all.count(writes => not stays_in_proportion(writes))
  u8(min(failures, 1))
}

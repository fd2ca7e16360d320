// Times collections of about four million objects, in several shapes of scene, with and without
// summaries. It exits with 1 if a scene loses an object or doesn't save the visits that it should.
//
// Given a number of runs, it times the building of the summaries under a budget instead.

import clustermark { Collector, Handle, Options, Report }
import random
import ./shapes { Shape, build, objects }

fn random_item(heap: Collector<Int>, container: Handle, edit rng: random.Rng) -> Handle {
  heap.link(container, rng.below(heap.slot_count(container))) else panic("containers are full")
}

// Makes one frame's writes. The busy list is the worst case, as nothing in it can be summarized.
fn change(edit heap: Collector<Int>, shape: Shape, root: Handle, edit rng: random.Rng) {
  if shape is :edited_proteins {
    for _ in 0..5 {
      atom = random_item(heap, random_item(heap, root, edit rng), edit rng)
      heap.set_link(atom, 2, if heap.link(atom, 2) is none { atom } else { none })
    }
  } else if shape is :busy_list {
    heap.set_link(root, rng.below(objects), heap.allocate(0))
  }
}

data Timing { built: Size, last: Report, mean: Duration, longest: Duration }

// The mean leaves out the first few collections, in which the scene settles.
fn measure(shape: Shape, options: Options, frames: Int) -> Timing {
  var heap = Collector<Int>.new(options), rng = random.new(1), total = 0s, longest = 0s
  roots = build(edit heap, shape)
  built = heap.count()
  for frame in -3..frames {
    change(edit heap, shape, roots[0], edit rng)
    start = Clock.monotonic()
    heap.collect(roots)
    elapsed = Clock.monotonic() - start
    longest = max(longest, elapsed)
    if frame >= 0 { total += elapsed }
  }

  Timing { built, last: heap.collect(roots), mean: total / frames, longest }
}

const budget = 50_000

// The busy list always has work left, but has been searched once by now.
const most_calls = 250

// The times of the calls that built the summaries, and of a few after them.
data Spread { built: Size, last: Report, calls: Int, times: List<Duration> }

// The calls are either collections, or idle calls with a collection after every eighth.
fn measure_spread(shape: Shape, is_idle: Bool) -> Spread {
  var heap = Collector<Int>.new(Options { summary_budget: if is_idle { 0 } else { budget } })
  var rng = random.new(1), times = List<Duration>(), calls = most_calls
  roots = build(edit heap, shape)
  built = heap.count()
  heap.collect(roots)
  while times.size < calls + 16 {
    if not is_idle or times.size % 8 == 0 {
      change(edit heap, shape, roots[0], edit rng)
      if is_idle { heap.collect(roots) }
    }

    start = Clock.monotonic()
    has_work_left = if is_idle {
      heap.summarize(budget).has_work_left
    } else {
      heap.collect(roots).has_work_left
    }

    times.push(Clock.monotonic() - start)
    if not has_work_left { calls = min(calls, times.size) }
  }

  Spread { built, last: heap.collect(roots), calls, times }
}

fn column(time: Duration) -> Text {
  "{(time.float_seconds() * 1000.0).to_fixed(3)} ms".pad_start(12)
}

fn is_as_expected(shape: Shape, built: Size, last: Report) -> Bool {
  if last.survivors == built and last.visits_saved() * 100 >= shape.least_saved * built {
    return true
  }

  Log.line("{shape.name} has {built} objects, but a collection {last}")
  false
}

fn ordinary_time(shape: Shape) -> Duration {
  measure(shape, Options { first_wait: 1000, longest_wait: 1000 }, frames: 4).mean
}

fn time_without_budget(shape: Shape) -> Bool {
  ordinary = ordinary_time(shape)
  Timing { built, last, mean, longest } = measure(shape, Options {}, frames: 64)
  times = "{column(ordinary)}{column(mean)}{column(longest)}"
  Console.print("{shape.name.pad_end(16)}{last.visits.with_commas().pad_start(11)}{times}")
  is_as_expected(shape, built, last)
}

// Every run makes the same calls, so each call's shortest time leaves out the machine's hiccups.
fn time_with_budget(shape: Shape, runs: Size) -> Bool {
  var row = "{shape.name.pad_end(16)}{column(ordinary_time(shape))}", is_right = true
  for is_idle in [false, true] {
    var spread = measure_spread(shape, is_idle)
    for _ in 1..runs {
      for at, time in measure_spread(shape, is_idle).times {
        spread.times[at] = min(spread.times[at], time)
      }
    }

    calls = if spread.calls == most_calls { "no end" } else { "{spread.calls}" }
    row.add("{calls.pad_start(12)}{column(spread.times.max() else 0s)}")
    if not is_as_expected(shape, spread.built, spread.last) { is_right = false }
  }

  Console.print(row)
  is_right
}

fn main() -> u8 {
  wrong = if Env.args() is [count] {
    runs = count.to_int() else panic("give a number")
    Console.print("scene               ordinary collections     longest  idle calls     longest")
    Shape.all.count(shape => not time_with_budget(shape, runs))
  } else {
    Console.print("scene                visits    ordinary  summarized     longest")
    Shape.all.count(shape => not time_without_budget(shape))
  }

  u8(min(wrong, 1))
}

// An emptied collector is as good as new.

import clustermark { Handle, Options }
import random
import ./histories { eager, hasty, random_options, random_step, run_busy_scene, take_step }
import ./pair { Pair }

// Empties the collector and starts the rest again. Returns every handle that there has been.
fn Pair.clear(edit self, options: Options) -> List<Handle> {
  expect @heap.clear() == @alive.size and @heap.count() == 0
  handles = @objects.map(object => object.handle)
  self = Pair { ..Pair.new(options), heap: @heap }
  handles
}

// The number of each object's entry.
fn Pair.entries(self) -> List<Int?> { @alive.map(number => @heap.get(try @entry_of(number))) }

// A refusal's text shows the id.
fn Pair.ids(self) -> List<Text> {
  @objects.map(object => "{clustermark.Refusal.freed(object.handle)}")
}

test "whatever came before, an emptied collector does just what a new one does" (seed: Int) {
  var rng = random.new(seed)
  options = random_options(edit rng)
  var pair = Pair.new(options), gone = List<Handle>()
  for _ in 0..3 {
    var new = Pair.new(options)
    steps = rng.below(60)
    var same_rng = copy rng
    run_busy_scene(edit pair, options, steps, edit rng)
    run_busy_scene(edit new, options, steps, edit same_rng)
    expect pair.reports == new.reports and pair.progress == new.progress
    expect pair.entries() == new.entries()
    expect not gone.any(handle => pair.heap.has(handle))
    gone.append(pair.clear(options))
  }
}

test "an emptied collector gets the plain version's answers" {
  var rng = random.new(each(0..10))
  options = each(eager, hasty, Options {})
  var pair = Pair.new(options)
  for _ in 0..4 {
    for _ in 0..rng.below(100) { take_step(edit pair, random_step(edit rng)) }
    _ = pair.clear(options)
  }
}

// The order of ids can decide a search under a budget, and a large table has its holes filled
// later.
test "after a large scene, an emptied collector reuses ids as a new one does" {
  var rng = random.new(each(0..20))
  options = Options { ..random_options(edit rng), summary_budget: 5 + rng.below(20) }
  var pair = Pair.new(options), new = Pair.new(options), same_rng = copy rng
  for _ in 0..100_000 { _ = pair.allocate(0) }
  _ = pair.clear(options)

  run_busy_scene(edit pair, options, steps: 150, edit rng)
  run_busy_scene(edit new, options, steps: 150, edit same_rng)
  expect pair.reports == new.reports and pair.entries() == new.entries()
  expect pair.ids() == new.ids()
}

// Budgets and idle calls change no survivor, and only delay the savings.

import clustermark { Options }
import random
import ./histories { random_options, random_step, run_busy_scene, take_step }
import ./pair { Pair }
import ./scenes { add_chain, add_grid, add_group, tangle }

test "whatever is done while the work is half done, the right objects survive and then settle" (
  seed: Int,
) {
  var rng = random.new(seed)
  options = random_options(edit rng)
  var pair = Pair.new(options)
  run_busy_scene(edit pair, options, steps: 80, edit rng)
  pair.finish(options)
  pair.expect_to_settle()
}

// Only a container of over 64 times `min_size` keeps molecules that could be clusters themselves.
test "the right objects survive and settle though long lists of molecules were half summarized" {
  var rng = random.new(each(0..30))
  options = Options { ..random_options(edit rng), longest_wait: 8, min_size: 2, target_size: 256 }
  var pair = Pair.new(options)
  for _ in 0..40 {
    if pair.alive.size < 200 {
      list = pair.allocate(100)
      for slot in 0..100 {
        pair.set_link(list, slot, add_chain(edit pair, 3, is_ring: false))
      }

      pair.roots.push(list)
    }

    match rng.below(4) {
      0 => _ = pair.summarize(rng.below(150))
      1 => _ = pair.collect()
      else => take_step(edit pair, random_step(edit rng))
    }
  }

  pair.finish(options)
  pair.expect_to_settle()
}

fn Pair.add_any_scene(edit self, edit rng: random.Rng) {
  tangle(edit self, 1 + rng.below(40), edit rng)
  @roots.push(add_grid(edit self, width: 12, size: 1 + rng.below(300)))
  for _ in 0..rng.below(4) { @roots.insert(rng.below(2), add_group(edit self, edit rng)) }
}

// With its wait of 1 and its budget of 3, this scene gets far fewer clusters than with no budget,
// and saves more. It's why the clusters are only counted for longer waits.
const seed_with_other_clusters = 2145386495

test "a quiet scene ends up saving about as much under a budget as with none" {
  seed = each(List.filled_by(150, at => at) + [seed_with_other_clusters])
  var rng = random.new(seed), same_rng = random.new(seed)
  options = random_options(edit rng)
  _ = random_options(edit same_rng)
  var pair = Pair.new(options), unlimited = Pair.new(Options { ..options, summary_budget: none })
  pair.add_any_scene(edit rng)
  unlimited.add_any_scene(edit same_rng)
  pair.finish(options)
  unlimited.finish(options)

  // A cluster that grew in steps has its exits in another order, which can cost a side visit.
  (report, best) = (pair.collect(), unlimited.collect())
  expect report.visits <= best.visits + best.survivors / 20

  // With a wait of 1, the objects count as changed if the search finds them at once, but not later.
  if options.first_wait > 1 { expect report.clusters_accepted == best.clusters_accepted }
}

test "a ring saves most visits under a budget, wherever its roots have been" (seed: Int) {
  var rng = random.new(seed)
  options = Options { longest_wait: 4, summary_budget: rng.below(30) }

  // So small a budget may split the ring, and the halves of a tiny one would save too little.
  size = 20 + rng.below(100)
  var pair = Pair.new(options)
  _ = add_chain(edit pair, size, is_ring: true)
  for _ in 0..1 + rng.below(6) {
    pair.roots = List.filled_by(1 + rng.below(2), _ => pair.any_object(edit rng))
    for _ in 0..rng.below(5) { _ = pair.collect() }
    _ = pair.summarize(rng.below(10))
  }

  pair.finish(options)
  expect 2 * pair.collect().visits_saved() > size
}

// Whatever came before, a scene that goes quiet settles, with all that can be grouped in clusters.

import clustermark { Options }
import random
import ./histories { Step, random_step, take_step }
import ./pair { Pair }
import ./scenes { add_chain, tangle }

const patient = Options { first_wait: 1, longest_wait: 4, min_size: 2, target_size: 6 }

test "whatever its shape and history, a scene that goes quiet settles" (
  seed: Int,
  steps: List<Step>,
) {
  var rng = random.new(seed), pair = Pair.new(each(patient, Options { longest_wait: 4 }))
  tangle(edit pair, 3 + rng.below(30), edit rng)
  for step in steps { take_step(edit pair, step) }
  pair.expect_to_settle()
}

test "a quiet scene settles even if each new summary gets a poor entry" {
  var rng = random.new(each(0..1000)), pair = Pair.new(patient)
  tangle(edit pair, 8, edit rng)
  pair.expect_to_settle()
}

// Returns a chain that leads to a list of some of the items.
fn Pair.add_view(edit self, items: [Int], edit rng: random.Rng) -> Int {
  (view, list) =
    (add_chain(edit self, 1 + rng.below(6), is_ring: false), @allocate(1 + rng.below(60)))
  @set_link(view, 1, list)
  for slot in 0..@objects[list].links.size { @set_link(list, slot, items[rng.below(items.size)]) }
  view
}

test "a scene settles after lists that share their items have come and gone" (seed: Int) {
  var rng = random.new(seed), pair = Pair.new(each(patient, Options { longest_wait: 4 }))
  var items = List<Int>()
  for _ in 0..1 + rng.below(8) {
    items.retain(item => pair.alive.has(item))
    for _ in 0..1 + rng.below(20) { items.push(pair.allocate(0)) }
    pair.roots.push(pair.add_view(items, edit rng))
    for _ in 0..rng.below(6) { _ = pair.collect() }
    if rng.below(2) == 0 { take_step(edit pair, :drop_root(u8(rng.below(256)))) }
  }

  pair.expect_to_settle()
}

test "a scene of chains and rings that goes quiet after random edits saves most visits" {
  var rng = random.new(each(0..40))
  var pair = Pair.new(Options { longest_wait: 4, target_size: each(16, 4096) })

  // The scene holds every shape, so that the writes can't free them all.
  scene = pair.allocate(30)
  pair.roots.push(scene)
  for slot in 0..30 {
    pair.set_link(scene, slot, add_chain(edit pair, 10, is_ring: slot % 2 == 0))
  }

  for _ in 0..100 {
    take_step(edit pair, random_step(edit rng))
    pair.roots.push_unique(scene)
  }

  for _ in 0..20 { _ = pair.collect() }
  for _ in 0..5 {
    report = pair.collect()
    expect report.clusters_dissolved == 0 and report.newly_summarized == 0
    expect report.visits_saved() > report.survivors / 2
  }
}

test "a ring that can be a cluster saves most visits, wherever its roots have been" (seed: Int) {
  var rng = random.new(seed)
  min_size = 3 + rng.below(each(3, 30))
  size = min_size + rng.below(2 * min_size)
  var pair = Pair.new(Options { longest_wait: 4, min_size })
  _ = add_chain(edit pair, size, is_ring: true)
  for _ in 0..1 + rng.below(4) {
    pair.roots = List.filled_by(1 + rng.below(2), _ => pair.any_object(edit rng))
    for _ in 0..rng.below(8) { _ = pair.collect() }
  }

  pair.expect_to_settle()
  expect 2 * pair.collect().visits_saved() > size
}

fn Pair.add_holder(edit self, items: [Int]) -> Int {
  object = @allocate(items.size)
  for slot, item in items { @set_link(object, slot, item) }
  object
}

// Its last object is the top, and leads to all the others.
type Container = list | list_of_lists | linked_list

fn Pair.add_container(edit self, kind: Container, size: Int) -> List<Int> {
  items = List.filled_by(size, _ => @allocate(0))
  var holders = List<Int>()
  match kind {
    :list => holders.push(@add_holder(items))
    :list_of_lists => {
      holders = items.chunks(2).map(two => @add_holder(two))
      holders.push(@add_holder(copy holders))
    }
    :linked_list => for item in items { holders.push(@add_holder([item] + holders.last_items(1))) }
  }

  items + holders
}

// Returns a changing window that holds the top, then the objects, and then labels for them, with
// some of those left out or in another order.
fn Pair.any_roots(edit self, objects: [Int], window: Int, edit rng: random.Rng) -> List<Int> {
  var kinds = [copy [window][..], copy objects, objects.map(object => @add_holder([object]))]
  for edit roots in kinds {
    match rng.below(6) {
      0 => roots.reverse()
      1 => rng.shuffle(edit roots)
      2 => roots.truncate(rng.below(roots.size))
      else => {}
    }
  }

  if rng.below(3) == 0 { rng.shuffle(edit kinds) }
  kinds[0] + kinds[1] + kinds[2]
}

// Collects from drawn roots for so many frames, and then leaves the container alone.
fn expect_to_be_summarized(kind: Container, options: Options, frames: Int, edit rng: random.Rng) {
  var pair = Pair.new(options)
  objects = pair.add_container(kind, size: options.min_size + rng.below(12))
  top = objects[objects.size - 1]
  window = pair.add_holder([top, top])
  pair.roots = pair.any_roots(objects, window, edit rng)
  if not pair.roots.has(window) { pair.roots.push_unique(top) }
  for _ in 0..frames {
    if pair.alive.has(window) { pair.set_link(window, 1, pair.allocate(0)) }
    _ = pair.collect()
  }

  pair.roots = [top]
  pair.finish(options)
  pair.expect_to_settle()
  if kind is :list { expect pair.collect().visits == 1 }
}

test "a quiet container and its items end up summarized, whatever the roots once were" {
  var rng = random.new(each(0..60))
  options = Options {
    longest_wait: 4,
    min_size: 2 + rng.below(5),
    target_size: 4 << rng.below(6),
    summary_budget: each(none, some(50)),
  }

  expect_to_be_summarized(each(Container.all), options, frames: 12, edit rng)
}

// The work takes up to some thirty frames, so this interrupts each stage of a search.
test "under a budget, a container ends up summarized whichever frame its roots are dropped in" {
  var rng = random.new(each(0..12))
  options = Options {
    longest_wait: 4,
    min_size: 3 + rng.below(2),
    summary_budget: 4 + rng.below(4),
  }

  expect_to_be_summarized(each(Container.all), options, frames: each(2..30), edit rng)
}

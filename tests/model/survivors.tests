// The survivors, reports, entries and refusals are right after each step of drawn histories.

import clustermark { Options }
import random
import ./histories { Step, eager, hasty, random_step, take_step }
import ./pair { Pair }
import ./scenes { add_chain, add_grid, add_group }

test "the survivors are those of an ordinary trace" (steps: List<Step>) {
  var pair = Pair.new(each(eager, hasty, Options {}))
  for step in steps { take_step(edit pair, step) }
  _ = pair.collect()
}

// Generated lists are short, so these runs supply the long histories.
test "the survivors are those of an ordinary trace in long runs" {
  var rng = random.new(each(0..40)), pair = Pair.new(each(eager, hasty, Options {}))
  for _ in 0..300 { take_step(edit pair, random_step(edit rng)) }
}

// Only dense links make enough exits between two clusters for a trace to skip them together.
test "the survivors are those of an ordinary trace in a dense mesh" {
  var rng = random.new(each(0..30))
  var pair = Pair.new(Options { first_wait: 1, longest_wait: 2, target_size: 20 })

  for _ in 0..25 {
    // Each row's objects link to those of an earlier row, which may come to depend on it.
    row = add_chain(edit pair, 24, is_ring: rng.below(2) == 0)
    if not pair.roots.is_empty() {
      earlier = pair.roots[rng.below(pair.roots.size)]
      for at in 1..24 {
        if pair.alive.has(earlier + at) { pair.set_link(row + at, 1, earlier + at) }
      }
    }

    pair.roots.push(row)
    _ = pair.collect()
    if rng.below(2) == 0 { take_step(edit pair, :drop_root(u8(rng.below(256)))) }
    take_step(edit pair, random_step(edit rng))
  }
}

test "any options get the plain version's answers" (seed: Int) {
  var rng = random.new(seed)
  first_wait = 1 + rng.below(3)
  var pair = Pair.new(Options {
    first_wait,
    longest_wait: first_wait + rng.below(5),
    min_size: 2 + rng.below(5),
    target_size: 2 + rng.below(200),
  })

  for _ in 0..100 { take_step(edit pair, random_step(edit rng)) }
}

// A grid, whose clusters have long borders, and groups of up to 150 objects of one size. Roots and
// new links land anywhere in them, and groups are replaced, which leaves holes to fill.
test "a scene with large groups gets the plain version's answers" {
  var rng = random.new(each(0..12))
  var pair = Pair.new(Options {
    first_wait: 1 + rng.below(2),
    longest_wait: 2 + rng.below(8),
    min_size: 2 + rng.below(3),
    target_size: 20 + rng.below(300),
  })

  scene = pair.allocate(5)
  pair.set_link(scene, 0, add_grid(edit pair, width: 12, size: 300))
  for _ in 0..40 {
    pair.roots = [scene]
    for _ in 0..rng.below(4) { pair.roots.insert(rng.below(2), pair.any_object(edit rng)) }
    match rng.below(6) {
      0 => pair.set_link(scene, 1 + rng.below(4), add_group(edit pair, edit rng))
      1 => {
        source = pair.any_object(edit rng)
        slots = pair.objects[source].links.size
        if source != scene and slots > 0 {
          pair.set_link(source, rng.below(slots), pair.any_object(edit rng))
        }
      }
      else => {}
    }

    _ = pair.collect()
  }

  pair.roots = [pair.any_object(edit rng)]
  _ = pair.collect()
}

test "members that were visited from the side are tried as entries in the order of the roots" {
  var pair = Pair.new(hasty)
  first = add_chain(edit pair, 3, is_ring: false)
  pair.roots = [first]
  _ = pair.collect()

  added = pair.allocate(1)
  pair.set_link(added, 0, first + 1)
  (roots, summarized) = each(([first + 1, added], 2), ([added, first + 1], 3))
  pair.roots = copy roots
  expect pair.collect().newly_summarized == summarized
}

test "a write is refused exactly for a freed handle or a missing slot" {
  var rng = random.new(each(0..6)), pair = Pair.new(Options {})
  pair.roots.push(pair.allocate(2))
  for _ in 0..30 {
    pair.set_link(pair.roots[0], rng.below(2), add_group(edit pair, edit rng))

    // The object that was written to last is the likeliest to take a shortcut.
    source = if rng.below(2) == 0 { pair.objects.size - 1 } else { pair.any_object(edit rng) }
    container = pair.allocate(20)
    pair.set_link(container, 0, source)
    if rng.below(2) == 0 { _ = pair.collect() }

    // If the container was freed, this may take its id.
    if rng.below(2) == 0 { pair.set_link(pair.allocate(20), 0, pair.roots[0]) }
    for number in [container, source] {
      slots = pair.objects[number].links.size
      for slot in [-1, slots, slots - 1] {
        pair.try_write(number, slot, target: rng.below(pair.objects.size))
      }
    }
  }

  _ = pair.collect()
}

fn Pair.try_write(edit self, source: Int, slot: Int, target: Int) {
  (from, to) = (@objects[source].handle, @objects[target].handle)
  if not @alive.has(source) {
    expect @heap.set_link(from, slot, to) fails :freed(handle) and handle == from
  } else if not 0 <= slot < @objects[source].links.size {
    expect @heap.set_link(from, slot, to) fails :no_such_slot(_)
  } else if not @alive.has(target) {
    expect @heap.set_link(from, slot, to) fails :freed(handle) and handle == to
  } else {
    @set_link(source, slot, target)
  }
}

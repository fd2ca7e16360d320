// Builds the pieces of scenes in a Pair.

import random
import ./pair { Pair }

// Returns the first object. Each has a spare slot for later steps to fill.
pub fn add_chain(edit pair: Pair, size: Int, is_ring: Bool) -> Int {
  chain = List.filled_by(size, _ => pair.allocate(2))
  for at in 1..size { pair.set_link(chain[at - 1], 0, chain[at]) }
  if is_ring { pair.set_link(chain[size - 1], 0, chain[0]) }
  chain[0]
}

pub fn add_star(edit pair: Pair, size: Int) -> Int {
  center = pair.allocate(size)
  for slot in 0..size { pair.set_link(center, slot, pair.allocate(slot % 3)) }
  center
}

pub fn add_grid(edit pair: Pair, width: Int, size: Int) -> Int {
  cells = List.filled_by(size, _ => pair.allocate(4))
  for at, cell in cells {
    for axis, stride in [1, width] {
      if at < stride { continue }
      pair.set_link(cell, 2 * axis, cells[at - stride])
      pair.set_link(cells[at - stride], 2 * axis + 1, cell)
    }
  }

  cells[0]
}

// Returns a container. It leaves some of its items out, and they may link to anything.
pub fn add_group(edit pair: Pair, edit rng: random.Rng) -> Int {
  size = rng.below(150)
  slots = if rng.below(2) == 0 { rng.below(4) } else { rng.below(20) }
  container = pair.allocate(size)
  is_whole = rng.below(2) == 0
  for slot in 0..size {
    item = pair.allocate(slots)
    if is_whole or rng.below(3) > 0 { pair.set_link(container, slot, item) }
    if slots > 0 and rng.below(8) == 0 {
      pair.set_link(item, rng.below(slots), pair.any_object(edit rng))
    }
  }

  container
}

// Each object has three slots, and many objects are roots, so most clusters are entered from the
// side.
pub fn tangle(edit pair: Pair, size: Int, edit rng: random.Rng) {
  for _ in 0..size { _ = pair.allocate(3) }
  for _ in 0..size + rng.below(size) {
    pair.set_link(pair.any_object(edit rng), rng.below(3), pair.any_object(edit rng))
  }

  pair.roots = List.filled_by(1 + rng.below(size), _ => pair.any_object(edit rng))
}

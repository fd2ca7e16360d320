// Draws options, and the edits and calls that a user might make.

import clustermark { Options }
import random
import ./pair { Pair }
import ./scenes { add_chain, add_grid, add_group, add_star }

pub const eager = Options { first_wait: 1, longest_wait: 2, min_size: 2, target_size: 5 }

// A dissolved cluster's members are stable again in the collection that releases them.
pub const hasty = Options { first_wait: 1, longest_wait: 1, min_size: 2 }

// Any budget may be drawn, but few are large enough to do all the work at once.
pub fn random_options(edit rng: random.Rng) -> Options {
  first_wait = 1 + rng.below(2)
  Options {
    first_wait,
    longest_wait: first_wait + rng.below(3),
    min_size: 2 + rng.below(4),
    target_size: 2 + rng.below(4 << rng.below(8)),
    summary_budget: if rng.below(6) == 0 { none } else { rng.below(2 << rng.below(7)) },
  }
}

// Each u8 picks among the objects, slots or roots that there are at the time.
pub type Step =
  | add_chain(u8, u8)
  | add_ring(u8, u8)
  | add_star(u8, u8)
  | link(u8, u8, u8)
  | unlink(u8, u8)
  | link_again_then_add(u8, u8)
  | add_root(u8)
  | move_root(u8, u8)
  | drop_root(u8)
  | collect(u8)

pub fn random_step(edit rng: random.Rng) -> Step {
  (a, b, c) = (u8(rng.below(256)), u8(rng.below(256)), u8(rng.below(256)))
  match rng.below(21) {
    0 => :add_chain(a, b)
    1 => :add_ring(a, b)
    2 => :add_star(a, b)
    3..=10 => :link(a, b, c)
    11 => :unlink(a, b)
    12 => :add_root(a)
    13 => :move_root(a, b)
    14 => :drop_root(a)
    15 => :link_again_then_add(a, b)
    else => :collect(a)
  }
}

pub fn take_step(edit pair: Pair, step: Step) {
  if pair.alive.is_empty() { pair.roots.push(pair.allocate(2)) }
  match step {
    :add_chain(size, place) =>
      attach(edit pair, add_chain(edit pair, 1 + size % 12, is_ring: false), place)
    :add_ring(size, place) =>
      attach(edit pair, add_chain(edit pair, 1 + size % 12, is_ring: true), place)
    :add_star(size, place) => attach(edit pair, add_star(edit pair, size % 20), place)
    :link(source, slot, target) => write(edit pair, source, slot, pick(pair, target))
    :unlink(source, slot) => write(edit pair, source, slot, none)
    :link_again_then_add(source, slot) => link_again_then_add(edit pair, pick(pair, source), slot)
    :add_root(object) => pair.roots.push(pick(pair, object))
    :move_root(root, object) => if not pair.roots.is_empty() {
      pair.roots[Int(root) % pair.roots.size] = pick(pair, object)
    }
    :drop_root(root) => if not pair.roots.is_empty() {
      pair.roots.remove(Int(root) % pair.roots.size)
    }
    :collect(times) => for _ in 0..=times % 4 { _ = pair.collect() }
  }
}

fn pick(pair: Pair, choice: u8) -> Int { pair.alive[Int(choice) * 7 % pair.alive.size] }

fn write(edit pair: Pair, source: u8, slot: u8, target: Int?) {
  number = pick(pair, source)
  slot_count = pair.objects[number].links.size
  if slot_count > 0 { pair.set_link(number, Int(slot) % slot_count, target) }
}

// A write that changes nothing comes just before one that does.
fn link_again_then_add(edit pair: Pair, source: Int, choice: u8) {
  if pair.objects[source].links.is_empty() { return }
  slot = Int(choice) % pair.objects[source].links.size
  pair.set_link(source, slot, pair.objects[source].links[slot])
  pair.set_link(source, slot, pair.allocate(2))
}

// Makes a new shape a root, or hangs it from some object.
fn attach(edit pair: Pair, first: Int, place: u8) {
  if place % 4 == 0 { pair.roots.push(first) } else { write(edit pair, place, 1, first) }
}

// Builds a scene, and then mixes edits, collections and idle calls.
pub fn run_busy_scene(edit pair: Pair, options: Options, steps: Size, edit rng: random.Rng) {
  scene = pair.allocate(4)
  pair.set_link(scene, 0, add_grid(edit pair, width: 12, size: 1 + rng.below(150)))
  pair.roots.push(scene)
  for _ in 0..steps {
    match rng.below(12) {
      0..=2 => _ = pair.summarize(rng.below(2 << rng.below(7)))
      3 => if pair.alive.has(scene) {
        pair.set_link(scene, 1 + rng.below(3), add_group(edit pair, edit rng))
      }
      4 => if rng.below(4) == 0 { pair.drain(options.min_size + rng.below(20)) }
      else => take_step(edit pair, random_step(edit rng))
    }
  }
}

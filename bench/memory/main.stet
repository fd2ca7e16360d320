// Measures how much memory emptying gives back, for three scenes of each shape in one collector. It
// exits with 1 if the program is ever left with a fifth of what it held, or more.

import clustermark { Collector, Handle }
import ../resident { kilobytes_held }
import ../shapes { Shape }

const chains = 2000
const atoms_per_chain = 2000

// Each atom links to the next and the one before, and has a slot to spare. Returns the first.
fn add_chain(edit heap: Collector<Int>) -> Handle {
  atoms = List.filled_by(atoms_per_chain, at => heap.allocate(at, slots: 3))
  for at in 1..atoms.size {
    heap.set_link(atoms[at - 1], 0, atoms[at])
    heap.set_link(atoms[at], 1, atoms[at - 1])
  }

  atoms[0]
}

fn add_chains(edit heap: Collector<Int>) -> Handle {
  root = heap.allocate(0, slots: chains)
  for slot in 0..chains { heap.set_link(root, slot, add_chain(edit heap)) }
  root
}

// Summarizes the scene, empties it, and returns whether enough came back.
fn gives_back(name: Str, edit heap: Collector<Int>, roots: [Handle]) -> Bool {
  built = heap.count()
  for _ in 0..3 { heap.collect(roots) }

  (before, start) = (kilobytes_held(), Clock.monotonic())
  freed = heap.clear()
  (elapsed, after) = (Clock.monotonic() - start, kilobytes_held())
  memory = "{before.with_commas()} kB, then {after.with_commas()} kB"
  Console.print("{name.pad_end(16)}freed {freed.with_commas()} in {elapsed.ms()} ms: {memory}")
  freed == built and 5 * after < before
}

fn main() -> u8 {
  var heap = Collector<Int>.new()
  for _ in 0..3 {
    root = add_chains(edit heap)
    if heap.count() != 4_000_001 or not gives_back("chains", edit heap, [root]) { return 1 }
  }

  for shape in Shape.all {
    for _ in 0..3 {
      roots = shapes.build(edit heap, shape)
      if not gives_back(shape.name, edit heap, roots) { return 1 }
    }
  }

  0
}

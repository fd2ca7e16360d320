// Measures how much memory emptying gives back, for three scenes of each shape in one collector. It
// exits with 1 if the program is ever left with a fifth of what it held, or more.

import clustermark { Handle }
import ../resident { kilobytes_held }
import ../shapes { Scene, Shape }

const chains = 2000
const atoms_per_chain = 2000

// Each atom links to the next and the one before, and has a slot to spare. Returns the first.
fn add_chain(edit scene: Scene) -> Handle {
  atoms = List.filled_by(atoms_per_chain, at => scene.allocate(at, slots: 3))
  for at in 1..atoms.size {
    scene.set_link(atoms[at - 1], 0, atoms[at])
    scene.set_link(atoms[at], 1, atoms[at - 1])
  }

  atoms[0]
}

fn add_chains(edit scene: Scene) -> Handle {
  root = scene.allocate(0, slots: chains)
  for slot in 0..chains { scene.set_link(root, slot, add_chain(edit scene)) }
  root
}

// Summarizes the scene, empties it, and returns whether enough came back.
fn gives_back(name: Str, edit scene: Scene, roots: [Handle]) -> Bool {
  built = scene.count()
  for _ in 0..3 { scene.collect(roots) }

  (before, start) = (kilobytes_held(), Clock.monotonic())
  freed = scene.clear()
  (elapsed, after) = (Clock.monotonic() - start, kilobytes_held())
  memory = "{before.with_commas()} kB, then {after.with_commas()} kB"
  Console.print("{name.pad_end(16)}freed {freed.with_commas()} in {elapsed.ms()} ms: {memory}")
  freed == built and 5 * after < before
}

fn main() -> u8 {
  var scene = Scene.new()
  for _ in 0..3 {
    root = add_chains(edit scene)
    if scene.count() != 4_000_001 or not gives_back("chains", edit scene, [root]) { return 1 }
  }

  for shape in Shape.all {
    for _ in 0..3 {
      roots = shapes.build(edit scene, shape)
      if not gives_back(shape.name, edit scene, roots) { return 1 }
    }
  }

  0
}

// Measures how much memory emptying gives back, over three scenes of four million objects in one
// collector. It exits with 1 if the program is ever left with a fifth of what it held, or more.

import clustermark { Collector, Handle }
import io

type Scene = Collector<Int>

const chains = 2000
const atoms_per_chain = 2000

// Each atom links to the next and the one before, and has a slot to spare. Returns the first.
fn add_chain(edit scene: Scene) -> Handle {
  atoms = List.filled_by(atoms_per_chain, at => scene.allocate(at, slots: 3))
  for at in 1..atoms.size {
    scene.set_link(atoms[at - 1], 0, atoms[at])
    scene.set_link(atoms[at], 1, atoms[at - 1])
  }

  atoms[0]
}

// The program's resident memory, as Linux counts it.
fn kilobytes_held() -> Int {
  for line in io.read_text("/proc/self/status").lines() {
    if line.words().list() is ["VmRSS:", amount, "kB"] {
      return amount.to_int() else panic("it's a number")
    }
  }

  panic("the status has no VmRSS")
}

fn main() -> u8 {
  var scene = Scene.new()
  for _ in 0..3 {
    root = scene.allocate(0, slots: chains)
    for slot in 0..chains { scene.set_link(root, slot, add_chain(edit scene)) }
    for _ in 0..3 { scene.collect([root]) }

    before = kilobytes_held()
    start = Clock.monotonic()
    freed = scene.clear()
    elapsed = Clock.monotonic() - start
    after = kilobytes_held()
    Console.print("freed {freed.with_commas()} in {elapsed.ms()} ms: {before} kB, then {after} kB")
    if freed != chains * atoms_per_chain + 1 or 5 * after >= before { return 1 }
  }

  0
}

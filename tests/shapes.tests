// Helpers that build graphs for the other tests.

import clustermark { Collector, Handle, Report }
import /fixtures/pieces { holder }

// Each object links to the next by slot 0, and has slot 1 to spare.
pub fn chain(edit heap: Collector<Int>, size: Size) -> List<Handle> {
  objects = List.filled_by(size, at => heap.allocate(at, slots: 2))
  for at in 1..size { heap.set_link(objects[at - 1], 0, objects[at]) }
  objects
}

// An atom's slots.
pub const next_atom = 0
pub const previous_atom = 1
pub const label = 2

pub const atoms_per_chain = 2000

pub fn add_atoms(
  edit heap: Collector<Int>,
  count: Size,
  has_links_back: Bool = true,
) -> List<Handle> {
  atoms = List.filled_by(count, at => heap.allocate(at, slots: 3))
  for at in 1..count {
    heap.set_link(atoms[at - 1], next_atom, atoms[at])
    if has_links_back { heap.set_link(atoms[at], previous_atom, atoms[at - 1]) }
  }

  atoms
}

// Returns an object that links to the first atom of each of a hundred chains, and all the atoms.
pub fn add_scene(edit heap: Collector<Int>) -> (Handle, List<Handle>) {
  chains = List.filled_by(100, _ => add_atoms(edit heap, atoms_per_chain))
  (holder(edit heap, chains.map(atoms => atoms[0])), chains.flat_map(atoms => copy atoms))
}

// Collects until objects that were never dissolved have been summarized, and reports the next
// trace.
pub fn settle(edit heap: Collector<Int>, roots: [Handle]) -> Report {
  for _ in 0..2 { heap.collect(roots) }
  heap.collect(roots)
}

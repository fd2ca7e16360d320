// A molecule viewer's scene, collected once a frame. The user edits one molecule a few times, and
// then closes the scene but keeps an atom selected.

import clustermark { Collector, Handle }

type Part = scene | molecule | atom(Position) | bond
data Position { x: Int }

// An atom's one slot is for its bond to the next atom.
fn add_molecule(edit parts: Collector<Part>, atom_count: Size) -> Handle {
  molecule = parts.allocate(:molecule, slots: atom_count)
  atoms = List.filled_by(atom_count, x => parts.allocate(:atom(Position { x }), slots: 1))
  for at, atom in atoms {
    parts.set_link(molecule, at, atom)
    if at == 0 { continue }
    bond = parts.allocate(:bond, slots: 1)
    parts.set_link(atoms[at - 1], 0, bond)
    parts.set_link(bond, 0, atom)
  }

  molecule
}

fn item(parts: Collector<Part>, container: Handle, slot: Int) -> Handle {
  parts.link(container, slot) else panic("every slot of a container was filled")
}

fn main() {
  var parts = Collector<Part>.new()
  scene = parts.allocate(:scene, slots: 100)
  for slot in 0..100 { parts.set_link(scene, slot, add_molecule(edit parts, 500)) }
  molecule = item(parts, scene, 0)
  selected = item(parts, molecule, 497)

  for frame in 1..=18 {
    // Moving an atom changes no link, so it costs the collector nothing.
    if edit parts.get(selected) is some(:atom(position)) { position.x += 1 }

    // The molecule is traced object by object for four frames after the first edit, and for eight
    // after the second.
    if frame == 5 or frame == 10 {
      Console.print("A bond is broken.")
      parts.set_link(item(parts, molecule, frame), 0, none)
    }

    Console.print("Frame {frame} {parts.collect([scene])}")
  }

  Console.print("With only the selected atom left, it {parts.collect([selected])}")
}

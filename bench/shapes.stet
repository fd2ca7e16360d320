// Scenes of about four million objects, for the benchmarks.

import clustermark { Collector, Handle }
import /fixtures/pieces { holder }

pub const objects = 4_000_000

// The column is the percentage of visits that a scene has to save, once it has settled.
pub table Shape   | least_saved: Int {
  proteins        | 99
  edited_proteins | 95
  water_box       | 99
  rooted_waters   | 79
  polymer         | 99
  crystal         | 99
  busy_list       | 0
}

// A row of atoms, with a bond between each two. Atoms and bonds link to each other.
fn bonded_atoms(edit heap: Collector<Int>, count: Size) -> List<Handle> {
  atoms = List.filled_by(count, _ => heap.allocate(0, slots: 3))
  for at in 1..count {
    bond = holder(edit heap, atoms[at - 1..at + 1])
    heap.set_link(atoms[at - 1], 1, bond)
    heap.set_link(atoms[at], 0, bond)
  }

  atoms
}

fn waters(edit heap: Collector<Int>) -> List<Handle> {
  List.filled_by(objects / 5, _ => bonded_atoms(edit heap, 3)[1])
}

// A cube in which each atom links to its six neighbors. No container suggests where to cut it.
fn crystal(edit heap: Collector<Int>) -> Handle {
  side = 159
  atoms = List.filled_by(side.pow(3), _ => heap.allocate(0, slots: 6))
  for at, atom in atoms {
    for axis, stride in [1, side, side * side] {
      if at / stride % side == 0 { continue }
      heap.set_link(atom, 2 * axis, atoms[at - stride])
      heap.set_link(atoms[at - stride], 2 * axis + 1, atom)
    }
  }

  atoms[0]
}

// Returns the roots.
pub fn build(edit heap: Collector<Int>, shape: Shape) -> List<Handle> {
  match shape {
    :proteins | :edited_proteins => {
      proteins =
        List.filled_by(objects / 2000, _ => holder(edit heap, bonded_atoms(edit heap, 1000)))
      [holder(edit heap, proteins)]
    }
    :water_box => [holder(edit heap, waters(edit heap))]
    :rooted_waters => waters(edit heap)
    :polymer => [bonded_atoms(edit heap, objects / 2)[0]]
    :crystal => [crystal(edit heap)]
    :busy_list => [holder(edit heap, List.filled_by(objects, _ => heap.allocate(0)))]
  }
}

// Scenes of about four million objects, for the benchmarks.

import clustermark { Collector, Handle }

pub type Scene = Collector<Int>

pub const objects = 4_000_000

// The column is the percentage of visits that a scene has to save, once it has settled.
pub table Shape   | least_saved: Int {
  proteins        | 99
  edited_proteins | 95
  water_box       | 99
  rooted_waters   | 79
  polymer         | 99
  crystal         | 99
  busy_list       | 0
}

pub fn holder(edit scene: Scene, items: [Handle]) -> Handle {
  object = scene.allocate(0, slots: items.size)
  for slot, item in items { scene.set_link(object, slot, item) }
  object
}

// A row of atoms, with a bond between each two. Atoms and bonds link to each other.
fn bonded_atoms(edit scene: Scene, count: Size) -> List<Handle> {
  atoms = List.filled_by(count, _ => scene.allocate(0, slots: 3))
  for at in 1..count {
    bond = holder(edit scene, atoms[at - 1..at + 1])
    scene.set_link(atoms[at - 1], 1, bond)
    scene.set_link(atoms[at], 0, bond)
  }

  atoms
}

fn waters(edit scene: Scene) -> List<Handle> {
  List.filled_by(objects / 5, _ => bonded_atoms(edit scene, 3)[1])
}

// A cube in which each atom links to its six neighbors. No container suggests where to cut it.
fn crystal(edit scene: Scene) -> Handle {
  side = 159
  atoms = List.filled_by(side.pow(3), _ => scene.allocate(0, slots: 6))
  for at, atom in atoms {
    for axis, stride in [1, side, side * side] {
      if at / stride % side == 0 { continue }
      scene.set_link(atom, 2 * axis, atoms[at - stride])
      scene.set_link(atoms[at - stride], 2 * axis + 1, atom)
    }
  }

  atoms[0]
}

// Returns the roots.
pub fn build(edit scene: Scene, shape: Shape) -> List<Handle> {
  match shape {
    :proteins | :edited_proteins => {
      proteins =
        List.filled_by(objects / 2000, _ => holder(edit scene, bonded_atoms(edit scene, 1000)))
      [holder(edit scene, proteins)]
    }
    :water_box => [holder(edit scene, waters(edit scene))]
    :rooted_waters => waters(edit scene)
    :polymer => [bonded_atoms(edit scene, objects / 2)[0]]
    :crystal => [crystal(edit scene)]
    :busy_list => [holder(edit scene, List.filled_by(objects, _ => scene.allocate(0)))]
  }
}

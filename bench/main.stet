// Times collections of about four million objects, in several shapes of scene, with and without
// summaries. It exits with 1 if a scene loses an object or doesn't save the visits that it should.

import clustermark { Collector, Handle, Options, Report }
import random

type Scene = Collector<Int>

const objects = 4_000_000

// The column is the percentage of visits that a scene has to save, once it has settled.
table Shape       | least_saved: Int {
  proteins        | 99
  edited_proteins | 95
  water_box       | 99
  rooted_waters   | 79
  polymer         | 99
  crystal         | 99
  busy_list       | 0
}

fn holder(edit scene: Scene, items: [Handle]) -> Handle {
  object = scene.allocate(0, slots: items.size)
  for slot, item in items { scene.set_link(object, slot, item) }
  object
}

// A row of atoms, with a bond between each two. Atoms and bonds link to each other.
fn bonded_atoms(edit scene: Scene, count: Size) -> List<Handle> {
  atoms = List.filled_by(count, _ => scene.allocate(0, slots: 3))
  for at in 1..count {
    bond = holder(edit scene, atoms[at - 1..at + 1])
    scene.set_link(atoms[at - 1], 1, bond)
    scene.set_link(atoms[at], 0, bond)
  }

  atoms
}

fn waters(edit scene: Scene) -> List<Handle> {
  List.filled_by(objects / 5, _ => bonded_atoms(edit scene, 3)[1])
}

// A cube in which each atom links to its six neighbors. No container suggests where to cut it.
fn crystal(edit scene: Scene) -> Handle {
  side = 159
  atoms = List.filled_by(side.pow(3), _ => scene.allocate(0, slots: 6))
  for at, atom in atoms {
    for axis, stride in [1, side, side * side] {
      if at / stride % side == 0 { continue }
      scene.set_link(atom, 2 * axis, atoms[at - stride])
      scene.set_link(atoms[at - stride], 2 * axis + 1, atom)
    }
  }

  atoms[0]
}

// Returns the roots.
fn build(edit scene: Scene, shape: Shape) -> List<Handle> {
  match shape {
    :proteins | :edited_proteins => {
      proteins =
        List.filled_by(objects / 2000, _ => holder(edit scene, bonded_atoms(edit scene, 1000)))
      [holder(edit scene, proteins)]
    }
    :water_box => [holder(edit scene, waters(edit scene))]
    :rooted_waters => waters(edit scene)
    :polymer => [bonded_atoms(edit scene, objects / 2)[0]]
    :crystal => [crystal(edit scene)]
    :busy_list => [holder(edit scene, List.filled_by(objects, _ => scene.allocate(0)))]
  }
}

fn random_item(scene: Scene, container: Handle, edit rng: random.Rng) -> Handle {
  scene.link(container, rng.below(scene.slot_count(container))) else panic("containers are full")
}

// Makes one frame's writes. The busy list is the worst case, as nothing in it can be summarized.
fn change(edit scene: Scene, shape: Shape, root: Handle, edit rng: random.Rng) {
  if shape is :edited_proteins {
    for _ in 0..5 {
      atom = random_item(scene, random_item(scene, root, edit rng), edit rng)
      scene.set_link(atom, 2, if scene.link(atom, 2) is none { atom } else { none })
    }
  } else if shape is :busy_list {
    scene.set_link(root, rng.below(objects), scene.allocate(0))
  }
}

data Timing { built: Size, last: Report, mean: Duration, longest: Duration }

// The mean leaves out the first few collections, in which the scene settles.
fn measure(shape: Shape, options: Options, frames: Int) -> Timing {
  var scene = Scene.new(options), rng = random.new(1), total = 0s, longest = 0s
  roots = build(edit scene, shape)
  built = scene.count()
  for frame in -3..frames {
    change(edit scene, shape, roots[0], edit rng)
    start = Clock.monotonic()
    scene.collect(roots)
    elapsed = Clock.monotonic() - start
    longest = max(longest, elapsed)
    if frame >= 0 { total += elapsed }
  }

  Timing { built, last: scene.collect(roots), mean: total / frames, longest }
}

fn column(time: Duration) -> Text {
  "{(time.float_seconds() * 1000.0).to_fixed(3)} ms".pad_start(12)
}

fn main() -> u8 {
  var code: u8 = 0
  Console.print("scene                visits    ordinary  summarized     longest")
  for shape in Shape.all {
    ordinary = measure(shape, Options { first_wait: 1000, longest_wait: 1000 }, frames: 4)
    Timing { built, last, mean, longest } = measure(shape, Options {}, frames: 64)
    times = "{column(ordinary.mean)}{column(mean)}{column(longest)}"
    Console.print("{shape.name.pad_end(16)}{last.visits.with_commas().pad_start(11)}{times}")
    if last.survivors != built or last.visits_saved() * 100 < shape.least_saved * built {
      Log.line("{shape.name} has {built} objects, but a collection {last}")
      code = 1
    }
  }

  code
}

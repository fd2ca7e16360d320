// Large scenes with awkward histories, which are too slow for a test that isn't optimized. It exits
// with 1 if any doesn't settle.

import clustermark { Handle, Options, Report }
import ../shapes { Scene, holder }

// The budget of each collection, and that of an idle call after it.
data Budgets { collection: Size?, idle: Size = 0 }

const in_collections = Budgets { collection: 5000 }
const in_idle_calls = Budgets { collection: 0, idle: 5000 }

fn Budgets.new_scene(self) -> Scene { Scene.new(Options { summary_budget: @collection }) }

fn Budgets.end_frame(self, edit scene: Scene, roots: [Handle]) -> Report {
  report = scene.collect(roots)
  if @idle > 0 { scene.summarize(@idle) }
  report
}

// Each atom links to the next and the one before.
fn add_chain(edit scene: Scene, size: Size) -> List<Handle> {
  atoms = List.filled_by(size, _ => scene.allocate(0, slots: 2))
  for at in 1..size {
    scene.set_link(atoms[at - 1], 0, atoms[at])
    scene.set_link(atoms[at], 1, atoms[at - 1])
  }

  atoms
}

fn check(name: Str, report: Report, is_right: Bool) -> Bool {
  if not is_right { Console.print("{name}: {report}") }
  is_right
}

fn behind_a_rebuilt_list(budgets: Budgets, linked_atom: Int) -> Bool {
  var scene = budgets.new_scene()
  atoms = List.filled_by(60_000, _ => add_chain(edit scene, 10)[linked_atom])
  window = scene.allocate(0, slots: 1)
  reports = List.filled_by(1500, _ => {
    scene.set_link(window, 0, holder(edit scene, atoms))
    budgets.end_frame(edit scene, [window])
  })

  reports[1000..].all(report => {
    is_exact = report.survivors == 600_002 and report.freed == 1
    has_settled = report.visits <= 61_000 and report.clusters_dissolved == 0
    check("behind a list of each atom {linked_atom}", report, is_exact and has_settled)
  })
}

fn main() -> u8 {
  var results = List<Bool>()
  for budgets in [in_collections, in_idle_calls] {
    for atom in [9, 5] { results.push(behind_a_rebuilt_list(budgets, atom)) }
  }

  if results.has(false) { 1 } else { 0 }
}

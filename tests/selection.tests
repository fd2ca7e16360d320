// Scenes whose molecules stay as they are while a selection moves across them.

import clustermark { Collector, Handle, Options, Report }
import ./shapes { add_atoms, add_scene, atoms_per_chain, label }
import /fixtures/pieces { holder }

fn expect_settled(reports: [Report]) {
  late = reports[500..1000]
  expect late.sum(report => report.clusters_dissolved + report.newly_summarized) == 0
  expect 100 * late.sum(report => report.visits_saved()) >= 99 * late.sum(each => each.survivors)
}

// A hundred chains, and a scene that links to the first atom of each.
data Viewer { heap: Collector<Int>, atoms: List<Handle>, scene: Handle }

fn Viewer.new() -> Viewer {
  var heap = Collector<Int>.new()
  (scene, atoms) = add_scene(edit heap)
  Viewer { heap, atoms, scene }
}

fn Viewer.warm_up(edit self, root: Handle) {
  for _ in 0..5 { @heap.collect([root]) }
}

// Each chain is edited once, in the frame that has its number.
fn Viewer.end_frame(edit self, frame: Int, roots: [Handle]) -> Report {
  if frame < 100 {
    @heap.set_link(@atoms[frame * atoms_per_chain + 1000], label, @heap.allocate(0))
  }

  @heap.collect(roots)
}

fn Viewer.select(edit self, selection: Handle, frame: Int) {
  for slot in 0..300 {
    @heap.set_link(selection, slot, @atoms[(7919 * frame + 661 * slot) % @atoms.size])
  }
}

fn Viewer.new_selection(edit self, frame: Int) -> Handle {
  selection = @heap.allocate(0, slots: 300)
  @select(selection, frame)
  selection
}

test "a scene settles under a new selection in each frame, wherever that's listed" {
  var viewer = Viewer.new()
  viewer.warm_up(viewer.scene)
  is_first = each(false, true)
  reports = List.filled_by(1000, frame => {
    (scene, selection) = (viewer.scene, viewer.new_selection(frame))
    viewer.end_frame(frame, if is_first { [selection, scene] } else { [scene, selection] })
  })

  expect_settled(reports)
  expect reports[999].survivors == 200_102 and reports[999].freed == 1
}

test "a scene settles behind a selection that's rewritten in each frame" {
  var viewer = Viewer.new()
  viewer.warm_up(viewer.scene)
  selection = viewer.heap.allocate(0, slots: 300)
  reports = List.filled_by(1000, frame => {
    viewer.select(selection, frame)
    viewer.end_frame(frame, [selection, viewer.scene])
  })

  expect_settled(reports)
  expect reports[999].freed == 0
}

test "a scene settles in a window that's given a new selection in each frame" {
  var viewer = Viewer.new()
  window = viewer.heap.allocate(0, slots: 2)
  viewer.heap.set_link(window, 1, viewer.scene)
  viewer.warm_up(window)
  reports = List.filled_by(1000, frame => {
    viewer.heap.set_link(window, 0, viewer.new_selection(frame))
    viewer.end_frame(frame, [window])
  })

  expect_settled(reports)
  expect reports[999].survivors == 200_103
}

test "a scene settles ahead of a selection that's replaced in every fifth frame" {
  var viewer = Viewer.new(), roots: List<Handle> = []
  viewer.warm_up(viewer.scene)
  expect_settled(List.filled_by(1000, frame => {
    if frame % 5 == 0 { roots = [viewer.scene, viewer.new_selection(frame)] }
    viewer.end_frame(frame, roots)
  }))
}

fn under_pointer(atoms: [Handle], frame: Int) -> Handle {
  atoms[(7919 * frame + 1000) % atoms.size]
}

test "a chain settles behind a root that's another atom in each frame" {
  var heap = Collector<Int>.new()
  atoms = add_atoms(edit heap, atoms_per_chain)
  expect_settled(List.filled_by(1000, at => heap.collect([under_pointer(atoms, at), atoms[0]])))
  for atom in atoms { expect heap.entry_of(atom) == atoms[0] }
}

test "a lasting root keeps nothing alive once it's dropped" {
  var heap = Collector<Int>.new()
  atoms = add_atoms(edit heap, atoms_per_chain, has_links_back: false)
  for frame in 0..1000 { heap.collect([under_pointer(atoms, frame), atoms[0]]) }
  report = heap.collect([atoms[1500]])
  expect report.survivors == 500 and report.freed == 1500
}

test "a chain settles on the atom where its only root comes to rest" {
  var heap = Collector<Int>.new()
  atoms = add_atoms(edit heap, atoms_per_chain)
  reports = List.filled_by(1000, frame => {
    heap.collect([if frame < 100 { under_pointer(atoms, frame) } else { atoms[700] }])
  })

  expect_settled(reports)
  expect reports.all(report => report.survivors == atoms_per_chain)
  for atom in atoms { expect heap.entry_of(atom) == atoms[700] }
}

test "a chain settles behind many roots, though some are listed several times in a row" {
  var heap = Collector<Int>.new()
  atoms = add_atoms(edit heap, atoms_per_chain)
  length = each(2, 10, 50)
  expect_settled(List.filled_by(1000, frame => {
    heap.collect(List.filled_by(length, at => under_pointer(atoms, frame + at)) + [atoms[0]])
  }))
}

test "a scene settles in a changing window, whatever other selection is listed beside it" {
  var viewer = Viewer.new()
  window = viewer.heap.allocate(0, slots: 2)
  viewer.heap.set_link(window, 1, viewer.scene)
  viewer.warm_up(window)
  var other = viewer.new_selection(0)
  pace = each(1, 5, 100)
  expect_settled(List.filled_by(1000, frame => {
    viewer.heap.set_link(window, 0, viewer.new_selection(frame))
    if pace == 1 {
      viewer.select(other, frame + 1)
    } else if frame % pace == 0 {
      other = viewer.new_selection(frame + 1)
    }

    viewer.end_frame(frame, if pace == 1 { [other, window] } else { [window, other] })
  }))
}

test "a new scene is summarized at once by its own root, though the selection's is older" {
  var heap = Collector<Int>.new()
  selection = heap.allocate(0, slots: 1)
  for _ in 0..100 { heap.collect([selection]) }
  atoms = add_atoms(edit heap, atoms_per_chain)
  heap.set_link(selection, 0, atoms[1000])
  for _ in 0..2 { heap.collect([atoms[0], selection]) }
  for atom in atoms { expect heap.entry_of(atom) == atoms[0] }
}

test "a selection doesn't dissolve the clusters behind one that's entered from the side" {
  var heap = Collector<Int>.new()
  atoms = add_atoms(edit heap, 20_000)
  for _ in 0..3 { heap.collect([atoms[0]]) }
  alone = heap.collect([atoms[100]])
  expect alone.visits > 100

  for frame in 0..1000 {
    selected = List.filled_by(30, at => under_pointer(atoms, 30 * frame + at))
    report = heap.collect([holder(edit heap, selected), atoms[100]])
    expect report.clusters_dissolved == 0 and report.visits <= alone.visits + 1
  }
}

test "atoms that only link to earlier ones stay grouped under a slow selection" {
  var heap = Collector<Int>.new(), roots: List<Handle> = []
  atoms = add_atoms(edit heap, atoms_per_chain, has_links_back: false).reversed()
  pace = each(5, 7, 12)
  expect_settled(List.filled_by(1000, frame => {
    if frame % pace == 0 { roots = atoms + [holder(edit heap, [atoms[1999 - frame]])] }
    heap.collect(roots)
  }))
}

test "a root that comes while a search is put off hasn't lasted" {
  var heap = Collector<Int>.new()
  var roots = List.filled_by(5000, at => heap.allocate(at))
  for _ in 0..2 { heap.collect(roots) }
  atoms = add_atoms(edit heap, 10)
  roots.push(atoms[0])
  for _ in 0..10 { heap.collect(roots) }

  // The new object becomes stable later than the chain, and before the same search.
  roots = [atoms[5], heap.allocate(0)] + roots
  for _ in 0..32 { heap.collect(roots) }
  expect heap.entry_of(atoms[9]) == atoms[0]
}

// README.md gives this advice for the selections that the collector can't tell from the scene.
test "a scene that's listed first settles, however the objects after it hold a selection" {
  var viewer = Viewer.new()
  window = viewer.heap.allocate(0, slots: 3)
  viewer.heap.set_link(window, 2, viewer.scene)
  viewer.warm_up(window)
  pace = each(1, 5, 300)
  reports = List.filled_by(1000, frame => {
    if frame % pace == 0 {
      viewer.heap.set_link(window, 0, under_pointer(viewer.atoms, frame))
      viewer.heap.set_link(window, 1, viewer.new_selection(frame))
    }

    viewer.end_frame(frame, [viewer.scene, window])
  })

  expect_settled(reports)
}

test "a chain settles though the selection always holds the entry that its root is beside" {
  var heap = Collector<Int>.new()
  atoms = add_atoms(edit heap, 20_000)
  for _ in 0..3 { heap.collect([atoms[0]]) }
  heap.set_link(atoms[10_000], label, atoms[10_000])
  expect_settled(List.filled_by(1000, frame => {
    selected = List.filled_by(30, at => under_pointer(atoms, 30 * frame + at))
    heap.collect([atoms[100], holder(edit heap, selected + [atoms[0]])])
  }))
}

test "a window is followed before a rewritten selection, however late the slot of its new object" {
  var heap = Collector<Int>.new(Options { summary_budget: each(none, some(5000)) })
  atoms = add_atoms(edit heap, atoms_per_chain)
  slots = each(256, 257, 1000)
  (window, selection) = (heap.allocate(0, slots), heap.allocate(0, slots: 1))
  heap.set_link(window, slots - 2, atoms[0])
  for frame in 0..2 {
    heap.set_link(window, slots - 1, heap.allocate(0))
    heap.set_link(selection, 0, under_pointer(atoms, frame))
    heap.collect([selection, window])
  }

  expect heap.entry_of(atoms[1000]) == atoms[0]
}

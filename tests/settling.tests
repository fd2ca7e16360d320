// Draws scenes, their histories and ways of selecting, and expects a steadily held scene to settle.
// This goes by the public calls alone, so a slip that the plain version shares can't hide a fault.

import clustermark { Collector, Handle, Options, Report }
import random
import /fixtures/budgets { Budgets, both_ways, no_budget }
import /fixtures/pieces { holder }

// What leads into the molecules, other than the lasting root.
type Way =
  | no_way
  | moving_root
  | sliding_roots
  | new_list
  | new_highlights
  | rewritten_list
  | rewritten_in_turn
  | held_by_a_root
  | slowly_replaced
  | slowly_rewritten
  | slowly_relinked
  | given_to_window

// The value of the scene's own objects.
const part_of_scene = 1

type Viewer {
  heap: Collector<Int>,
  atoms: List<Handle> = [],
  // What the selection has put in the list of roots.
  selection: List<Handle> = [],
  rng: random.Rng,
}

fn Viewer.any_atom(edit self) -> Handle { @atoms[@rng.below(@atoms.size)] }

// Adds a chain or a mesh, in which every atom leads to every other, and returns one of the atoms.
// Slot 4 is spare.
fn Viewer.add_molecule(edit self) -> Handle {
  atoms = List.filled_by(20 + @rng.below(400), _ => @heap.allocate(part_of_scene, slots: 5))
  width = if @rng.below(2) == 0 { atoms.size } else { 2 + @rng.below(15) }
  for at, atom in atoms {
    for axis, stride in [1, width] {
      if at < stride { continue }
      @heap.set_link(atom, 2 * axis, atoms[at - stride])
      @heap.set_link(atoms[at - stride], 2 * axis + 1, atom)
    }
  }

  @atoms.extend(atoms)
  atoms[@rng.below(atoms.size)]
}

// Returns the top of a few molecules, some of which hang from others. They're collected as they're
// built, and then held by other atoms, so the top often leads into a cluster from the side.
fn Viewer.build(edit self) -> Handle {
  var tops = List<Handle>()
  for _ in 0..1 + @rng.below(4) {
    first = @atoms.size
    atom = @add_molecule()
    parent = if first == 0 { none } else { @atoms[@rng.below(first)] }
    if parent is some(source) and @rng.below(2) == 0 and @heap.link(source, 4) is none {
      @heap.set_link(source, 4, atom)
    } else {
      tops.push(atom)
    }

    for _ in 0..@rng.below(4) { @heap.collect(tops) }
  }

  for edit top in tops {
    for _ in 0..@rng.below(8) { top = @heap.link(top, 0) else top }
  }

  if tops is [top] and @rng.below(2) == 0 { return top }
  scene = @heap.allocate(part_of_scene, slots: tops.size)
  for slot, top in tops { @heap.set_link(scene, slot, top) }
  scene
}

// Dissolves a cluster, and leaves every link as it was.
fn Viewer.touch(edit self, atom: Handle) {
  target = @heap.link(atom, 0)
  @heap.set_link(atom, 0, atom)
  @heap.set_link(atom, 0, target)
}

fn Viewer.new_list(edit self, size: Size, has_highlights: Bool = false) -> Handle {
  items = List.filled_by(size, _ => {
    atom = @any_atom()
    if has_highlights { holder(edit @heap, [atom]) } else { atom }
  })

  holder(edit @heap, items)
}

// Afterward every slot links to another atom, and at least one was written to.
fn Viewer.rewrite(edit self, list: Handle) {
  @heap.set_link(list, 0, none)
  for slot in 0..@heap.slot_count(list) { @heap.set_link(list, slot, @any_atom()) }
}

fn Viewer.start_selection(edit self, way: Way, size: Size) {
  @selection = match way {
    :no_way | :given_to_window => []
    :sliding_roots => List.filled_by(size, _ => @any_atom())
    :held_by_a_root | :slowly_relinked => [holder(edit @heap, [@new_list(size)])]
    else => [@new_list(size)]
  }
}

fn Viewer.move_selection(edit self, way: Way, size: Size, frame: Int) {
  match way {
    :no_way | :given_to_window => {}
    :moving_root => @selection = [@any_atom()]
    :sliding_roots => @selection = @selection[1..] + [@any_atom()]
    :new_list | :slowly_replaced => @selection = [@new_list(size)]
    :new_highlights => @selection = [@new_list(size, has_highlights: true)]
    :rewritten_list | :slowly_rewritten => @rewrite(@selection[0])
    :rewritten_in_turn => {
      @heap.set_link(@selection[0], frame % size, holder(edit @heap, [@any_atom()]))
    }
    :held_by_a_root | :slowly_relinked => {
      @rewrite(@heap.link(@selection[0], 0) else panic("it holds a list"))
    }
  }
}

// The first frames have a few edits. After those, the scene has this long to settle.
const last_edit = 20
const patience = 1000

// It counts as settled once no atom's entry has changed for this many frames, which covers several
// of the longest waits and of the slowest selection's moves.
const quiet_frames = 150

// Returns the visits that are saved in a frame once the scene has settled, and the number of atoms.
// A seed gives the same scene and edits whatever the way.
fn settle_under(way: Way, seed: Int, budgets: Budgets = no_budget) -> (Int, Int) {
  var rng = random.new(seed)
  options = Options {
    first_wait: 1 + rng.below(3),
    longest_wait: 16,
    target_size: 40 << rng.below(6),
    summary_budget: budgets.collection,
  }

  var viewer = Viewer { heap: Collector.new(options), rng: random.new(rng.below(1 << 30)) }
  scene = viewer.build()
  edits = List.filled_by(rng.below(6), _ => (rng.below(last_edit), viewer.any_atom()))
  window = holder(edit viewer.heap, [scene, scene])
  root = if way is :given_to_window { window } else { scene }
  size = 1 + rng.below(12)
  viewer.start_selection(way, size)

  // A slow selection has to be listed after the lasting root.
  is_slow = way is :slowly_replaced | :slowly_rewritten | :slowly_relinked
  pace = if is_slow { 2 + rng.below(40) } else { 1 }
  is_last = is_slow or rng.below(2) == 0

  var entries = viewer.entries(), quiet = 0, saved = 0
  for frame in 0..patience {
    for (at, atom) in edits {
      if at == frame { viewer.touch(atom) }
    }

    if frame % pace == 0 { viewer.move_selection(way, size, frame) }
    if way is :given_to_window { viewer.heap.set_link(window, 0, viewer.new_list(size)) }
    var roots = copy viewer.selection
    roots.insert(if is_last { 0 } else { roots.size }, root)
    viewer.heap.summarize(budgets.idle)
    report = viewer.heap.collect(roots)

    has_changed = replace(edit entries, viewer.entries()) != entries
    (quiet, saved) = if has_changed { (0, 0) } else { (quiet + 1, saved + report.visits_saved()) }
    if quiet == quiet_frames { break }
  }

  expect quiet == quiet_frames
  (saved / quiet_frames, viewer.atoms.size)
}

// Each atom's entry, unless that's part of the selection, which may take in a stray atom.
fn Viewer.entries(self) -> List<Handle?> {
  @atoms.map(atom => {
    entry = try @heap.entry_of(atom)
    if @heap.get(entry) == part_of_scene { some(entry) } else { none }
  })
}

test "a steadily held scene settles under any selection, and saves about as much as with none" {
  seed = each(0..30)
  (saved_alone, atoms) = settle_under(:no_way, seed)
  (saved, _) = settle_under(each(Way.all[1..]), seed)

  // An entry is allowed to cost an eighth of its cluster's visits.
  expect saved >= saved_alone - atoms / 8
}

// In this scene, a slow selection keeps winning the entries unless a walk under a budget is
// thorough.
const needs_thorough_walk = 149

// These saved too little behind a window that's given a new selection, when what a search had
// missed was tried again together with the newly stable objects.
const starved_by_window = [705, 1724]

// The idle calls come after a frame's writes, so they go by roots that may have been replaced.
test "a steadily held scene settles under any selection and a budget, in collections or idle calls" {
  seed = each(List.filled_by(8, at => at) + [needs_thorough_walk] + starved_by_window)
  (saved_alone, atoms) = settle_under(:no_way, seed)
  (saved, _) = settle_under(each(Way.all), seed, each(both_ways(30 << (seed % 4))))
  expect saved >= saved_alone - atoms / 8
}

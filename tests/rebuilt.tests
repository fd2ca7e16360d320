// Draws molecules that never change, and holds them by objects that are rebuilt in every frame and
// are too many for one call to search. This goes by the public calls alone.

import clustermark { Collector, Handle, Options }
import random
import ./shapes { add_atoms }
import /fixtures/budgets { Budgets, both_ways, no_budget }
import /fixtures/pieces { holder }

// What leads to the same atom of each molecule, in every frame.
type Way =
  | new_list
  | new_list_as_root
  | new_highlights
  | new_lists_of_lists
  | new_linked_list
  | rotated_list

type Viewer { heap: Collector<Int>, ways_in: List<Handle>, window: Handle, list: Handle }

// Returns the frame's root.
fn Viewer.rebuild(edit self, way: Way, frame: Int) -> Handle {
  top = match way {
    :new_list => holder(edit @heap, @ways_in)
    :new_list_as_root => return holder(edit @heap, @ways_in)
    :new_highlights => holder(edit @heap, @ways_in.map(atom => holder(edit @heap, [atom])))
    :new_lists_of_lists => {
      holder(edit @heap, @ways_in.chunks(20).map(atoms => holder(edit @heap, atoms)))
    }
    :new_linked_list => {
      var cell = @heap.allocate(0)
      for atom in @ways_in { cell = holder(edit @heap, [atom, cell]) }
      cell
    }
    :rotated_list => {
      for slot in 0..@ways_in.size {
        @heap.set_link(@list, slot, @ways_in[(slot + 100 * frame) % @ways_in.size])
      }

      @list
    }
  }

  @heap.set_link(@window, 0, top)
  @window
}

const patience = 600
const quiet_frames = 40

// Returns the visits of a frame, once no cluster has been made or dissolved for a while.
fn settle_behind(way: Way, seed: Int, budgets: Budgets) -> Int {
  var rng = random.new(seed)
  var heap = Collector<Int>.new(Options { longest_wait: 8, summary_budget: budgets.collection })
  ways_in = List.filled_by(301 + rng.below(99), _ => {
    atoms = add_atoms(edit heap, 4 + rng.below(8))
    atoms[rng.below(atoms.size)]
  })

  (window, list) = (heap.allocate(0, slots: 1), heap.allocate(0, slots: ways_in.size))
  var viewer = Viewer { heap, ways_in, window, list }, quiet = 0, visits = 0
  for frame in 0..patience {
    report = viewer.heap.collect([viewer.rebuild(way, frame)])
    summarized = report.newly_summarized + viewer.heap.summarize(budgets.idle).summarized
    is_busy = report.has_work_left or report.clusters_dissolved + summarized > 0
    (quiet, visits) = (if is_busy { 0 } else { quiet + 1 }, report.visits)
    if quiet == quiet_frames { break }
  }

  expect quiet == quiet_frames
  visits
}

test "a budget only delays the savings, whatever is rebuilt in front of the molecules" {
  (way, seed) = (each(Way.all), each(0..2))
  budgets = each(both_ways(20 << seed))
  expect settle_behind(way, seed, budgets) == settle_behind(way, seed, no_budget)
}

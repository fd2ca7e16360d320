// Large scenes with awkward histories, which are too slow for a test that isn't optimized. It exits
// with 1 if any doesn't settle.

import clustermark { Collector, Handle, Options, Report }
import /fixtures/budgets { Budgets, both_ways, in_collections, no_budget }
import /fixtures/pieces { add_chain, holder }

const budget = 5000

fn new_heap(budgets: Budgets) -> Collector<Int> {
  Collector.new(Options { summary_budget: budgets.collection })
}

fn end_frame(edit heap: Collector<Int>, roots: [Handle], budgets: Budgets) -> Report {
  report = heap.collect(roots)
  heap.summarize(budgets.idle)
  report
}

fn check(name: Str, report: Report, is_right: Bool) -> Bool {
  if not is_right { Console.print("{name}: {report}") }
  is_right
}

fn behind_a_rebuilt_list(budgets: Budgets, linked_atom: Int) -> Bool {
  var heap = new_heap(budgets)
  atoms = List.filled_by(60_000, _ => {
    var atom = add_chain(edit heap, 0, length: 10, slots: 2)
    for _ in 0..linked_atom { atom = heap.link(atom, 0) else panic("the chain is longer") }
    atom
  })

  window = heap.allocate(0, slots: 1)
  reports = List.filled_by(1500, _ => {
    heap.set_link(window, 0, holder(edit heap, atoms))
    end_frame(edit heap, [window], budgets)
  })

  reports[1000..].all(report => {
    is_exact = report.survivors == 600_002 and report.freed == 1
    has_settled = report.visits <= 61_000 and report.clusters_dissolved == 0
    check("behind a list of each atom {linked_atom}", report, is_exact and has_settled)
  })
}

fn add_ions(edit heap: Collector<Int>, count: Size) -> List<Handle> {
  List.filled_by(count, _ => heap.allocate(0))
}

fn add_labels(edit heap: Collector<Int>, ions: [Handle]) -> List<Handle> {
  ions.map(ion => holder(edit heap, [ion]))
}

// Collects from the root alone, and returns the last report.
fn leave_alone(edit heap: Collector<Int>, root: Handle, budgets: Budgets) -> Report {
  for _ in 1..1000 { _ = end_frame(edit heap, [root], budgets) }
  heap.collect([root])
}

fn is_settled(report: Report, survivors: Size, most_visits: Size = 100) -> Bool {
  report.survivors == survivors and report.visits <= most_visits and not report.has_work_left
}

fn after_roots_beside_a_window(budgets: Budgets, count: Size, frames: Int) -> Bool {
  var heap = new_heap(budgets)
  ions = add_ions(edit heap, count)
  (list, window) = (holder(edit heap, ions), heap.allocate(0, slots: 2))
  heap.set_link(window, 0, list)
  roots = [window] + ions
  for _ in 0..frames {
    heap.set_link(window, 1, heap.allocate(0))
    _ = end_frame(edit heap, roots, budgets)
  }

  last = leave_alone(edit heap, list, budgets)
  check("after {count} roots beside a window", last, is_settled(last, count + 1, most_visits: 1))
}

fn after_labels_as_roots() -> Bool {
  var heap = new_heap(no_budget)
  ions = add_ions(edit heap, 100_000)
  list = holder(edit heap, ions)
  roots = ions + [list] + add_labels(edit heap, ions)
  for _ in 0..10 { heap.collect(roots) }
  last = leave_alone(edit heap, list, no_budget)

  heap.set_link(list, 7, none)
  next = heap.collect([list])
  check("after labels as roots", last, is_settled(last, 100_001))
    and check("after a write to that list", next, next.survivors == 100_000 and next.freed == 1)
}

fn after_dropping_labels(budgets: Budgets, frames: Int) -> Bool {
  var heap = new_heap(budgets)
  ions = add_ions(edit heap, 100_000)
  labels = add_labels(edit heap, ions)
  top = holder(edit heap, ions + [add_chain(edit heap, 0, length: 2000, slots: 2)])
  roots = labels + [top]
  for _ in 0..frames { _ = end_frame(edit heap, roots, budgets) }

  last = leave_alone(edit heap, top, budgets)
  check("after dropping labels in frame {frames}", last, is_settled(last, 102_001))
}

fn main() -> u8 {
  var results: List<Bool> = [
    after_roots_beside_a_window(no_budget, count: 100_000, frames: 10),
    after_roots_beside_a_window(in_collections(budget), count: 100_000, frames: 200),
    after_roots_beside_a_window(no_budget, count: 3, frames: 10),
    after_labels_as_roots(),
  ]

  for budgets in both_ways(budget) {
    for atom in [9, 5] { results.push(behind_a_rebuilt_list(budgets, atom)) }
    for frames in 1..=80 { results.push(after_dropping_labels(budgets, frames)) }
  }

  if results.has(false) { 1 } else { 0 }
}

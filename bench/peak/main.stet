// Summarizes many long lists in idle calls, and prints the program's peak memory in kB. It exits
// with 1 if they don't settle.
//
// The arguments are the number of lists, the ions in each, the target size, and how many of the
// lists to write to while the work is half done.

import clustermark { Collector, Options }
import ../resident { kilobytes_at_peak }
import /fixtures/pieces { holder }

const budget = 50_000

// Makes idle calls until no work is left, and returns the longest one's time.
fn drain(edit heap: Collector<Int>) -> Duration {
  var longest = 0s
  loop {
    start = Clock.monotonic()
    has_work_left = heap.summarize(budget).has_work_left
    longest = max(longest, Clock.monotonic() - start)
    if not has_work_left { return longest }
  }
}

fn main() -> u8 {
  numbers = Env.args().map(word => word.to_int() else panic("give numbers"))
  [count, ions, target_size, writes] = numbers else panic("give four numbers")

  var heap = Collector<Int>.new(Options { summary_budget: 0, target_size })
  lists = List.filled_by(count, _ => {
    list = heap.allocate(0, slots: ions + 1)
    for slot in 0..ions { heap.set_link(list, slot, heap.allocate(0)) }
    list
  })

  root = holder(edit heap, lists)
  for _ in 0..2 { heap.collect([root]) }
  while heap.summarize(budget).summarized == 0 {}

  for list in lists[..writes] { heap.set_link(list, ions, heap.allocate(0)) }
  var longest = drain(edit heap)
  for _ in 0..200 {
    heap.collect([root])
    longest = max(longest, drain(edit heap))
  }

  last = heap.collect([root])
  Log.line("{count} lists and {writes} writes: {last}. The longest call took {longest.ms()} ms.")
  Console.print("{kilobytes_at_peak()}")
  has_settled = 100 * last.visits_saved() > 99 * last.survivors
  if has_settled and last.survivors == 1 + count * (ions + 1) + writes { 0 } else { 1 }
}

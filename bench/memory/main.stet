// Measures how much memory emptying gives back, for three scenes of each shape in one collector. It
// exits with 1 if the program is ever left with a fifth of what it held, or more.

import clustermark { Collector, Handle }
import ../resident { kilobytes_held }
import ../shapes { Shape }
import /fixtures/pieces { add_chains }

// Summarizes the scene, empties it, and returns whether enough came back.
fn gives_back(name: Str, edit heap: Collector<Int>, roots: [Handle]) -> Bool {
  built = heap.count()
  for _ in 0..3 { heap.collect(roots) }

  (before, start) = (kilobytes_held(), Clock.monotonic())
  freed = heap.clear()
  (elapsed, after) = (Clock.monotonic() - start, kilobytes_held())
  memory = "{before.with_commas()} kB, then {after.with_commas()} kB"
  Console.print("{name.pad_end(16)}freed {freed.with_commas()} in {elapsed.ms()} ms: {memory}")
  freed == built and 5 * after < before
}

fn main() -> u8 {
  var heap = Collector<Int>.new()
  for _ in 0..3 {
    root = add_chains(edit heap, 0, count: 2000, length: 2000, slots: 3)
    if heap.count() != 4_000_001 or not gives_back("chains", edit heap, [root]) { return 1 }
  }

  for shape in Shape.all {
    for _ in 0..3 {
      roots = shapes.build(edit heap, shape)
      if not gives_back(shape.name, edit heap, roots) { return 1 }
    }
  }

  0
}

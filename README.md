# clustermark
A tracing garbage collector for large graphs that hardly change, such as a molecule viewer's atoms and bonds. It finds stable clusters that are fully reachable from one entry object, and records just the links that leave each. A later trace that reaches the entry accepts the whole cluster in one step, and the sweep skips it too. The survivors are exactly those of an ordinary trace.

Add it with `stet add DIR local/clustermark`, where DIR is this folder.

```stet
import local/clustermark { Collector }

fn main() {
  var heap = Collector<Text>.new()
  molecule = heap.allocate("molecule", slots: 1000)
  for slot in 0..1000 { heap.set_link(molecule, slot, heap.allocate("atom {slot}")) }

  for _ in 0..2 { heap.collect([molecule]) }    // These find it stable, and summarize it.
  Console.print("{heap.collect([molecule])}")   // kept 1,001 and freed 0 in 1 visit, saving 1,000

  heap.set_link(molecule, 7, none)              // This dissolves the summary.
  Console.print("{heap.collect([molecule])}")   // kept 1,000 and freed 1 in 1,000 visits, saving 0
}
```

demo/main.stet is a longer example. Build it with `stet build demo/main.stet -o tmp/demo`.

| Call | What it does |
|-|-|
| `Collector<T>.new(options)` | Makes an empty collector. The options can be left out. |
| `allocate(value, slots)` | Adds an object with that many empty link slots, and returns its `Handle`. |
| `set_link(source, slot, target)` | Stores a link, or `none`, in constant time. A change dissolves the source's cluster. |
| `link(source, slot)`, `slot_count(handle)` | Read an object's links. |
| `get(handle)` | Returns the value, which you can change in place without dissolving anything. |
| `collect(roots)` | Frees all that the roots don't lead to, and returns a `Report`. Nothing else frees. |
| `has(handle)`, `count()` | Say whether an object still exists, and how many do. |
| `entry_of(handle)` | Returns the entry of the object's cluster, or none if it's in no cluster. |

Only roots and links keep an object alive. A handle that you hold elsewhere, even inside a value, doesn't. Once its object is freed, `get` returns none for it, `has` is false, and the other calls fail with `:freed`. A collector has room for about 2^32 objects and 2^32 slots.

A `Report` has `survivors`, `freed`, `visits`, `visits_saved()`, `clusters_accepted`, `clusters_dissolved` and `newly_summarized`. Accepting a cluster counts as one visit, and `visits_saved()` is how many more an ordinary trace would have made.

| Option | Default | Meaning |
|-|-:|-|
| `first_wait` | 2 | The collections that an object has to survive, with its links unchanged, to be stable. |
| `longest_wait` | 64 | The wait doubles each time its cluster is dissolved, up to this. It can't be less than `first_wait`, or more than 65,535. |
| `min_size` | 4 | The smallest cluster. |
| `target_size` | 4096 | Larger groups are cut up, so that one write dissolves less. |

## Reaching the middle of a cluster
A link into the middle keeps only what that member leads to. The trace puts such members off until it has nothing else to do, and skips them if it has reached the entry by then. Otherwise it visits them one by one. If the entry is never reached, the cluster is dissolved, and the members that weren't visited are freed.

## Speed
A molecule viewer's whole session, in bench/session, takes about 0.5 s and 240 MB on one machine, on one core. It loads four million objects, edits and collects them for 2,000 frames, and closes them. Loading takes about 50 ms, and a quiet frame's collection 0.02 ms.

These are that machine's times for a collection of four million objects, from bench/main.stet. "Ordinary" is this collector before it has summarized anything. The longest pause is the collection that first builds the summaries, and costs about four to eight ordinary ones.

| Scene | Visits | Ordinary | Summarized | Longest pause |
|-|-:|-:|-:|-:|
| 2,000 proteins | 2,001 | 13 ms | 0.01 ms | 50 ms |
| The same, with five edited each frame | 39,987 | 13 ms | 0.2 ms | 50 ms |
| 800,000 waters in one list | 1 | 13 ms | under 0.001 ms | 55 ms |
| 800,000 waters, each a root | 800,000 | 13 ms | 6 ms | 100 ms |
| One polymer | 977 | 20 ms | 0.03 ms | 80 ms |
| A cubic crystal | 1,960 | 40 ms | 0.04 ms | 280 ms |
| Unlinked items in a list that changes each frame | 4,000,001 | 8 ms | 9 ms | 60 ms |

The last has no cluster to find, since only the list leads to more than one object. Split such a list into shorter ones, and those that aren't written to will be summarized.

Objects are kept in pages of 64 that have the same number of slots, and are quickest when those that are allocated together die together. Even a tiny collector has room for 128 values or more, so put a very large value in a `Box`. bench/odd times tiny collectors and random churn.

## What's proved
- The rule for a member's new wait when its cluster is dissolved: it doubles, up to `longest_wait`, or starts over if the summary had stood for that long. Giving each member that wait, counting it down in each collection, and a summary's age, are only tested.
- A refused `allocate`, `set_link` or `collect` changes nothing. `collect` is refused exactly for a root that `has` rejects. These are checked for a collector of Int.

## What's only tested
- The survivors are those of an ordinary trace, whatever is written and wherever a cluster is entered. tests/model.tests compares every object and link with a plain version after each collection of generated histories.
- A write dissolves only its own cluster, a quiet scene saves most visits, and the report's numbers are right. Those histories also compare every report and entry with tests/plain.tests. test/scale.sh checks the savings in the scenes above, and test/session.sh the reports of whole sessions.
- `set_link` is refused exactly for a missing slot or a freed handle.
- A freed object's handle never finds another object.

Indexes and sums that the compiler couldn't prove safe are checked at run time.

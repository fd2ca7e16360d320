# clustermark
This is a tracing garbage collector for Stet programs with large graphs that hardly change, such as a molecule viewer's millions of atoms and bonds. An ordinary collector visits all of them in every collection. This one finds groups that have stopped changing, called *clusters*, and records just the links that leave each. A later collection that reaches a cluster's *entry*, which leads to all its other members, accepts the whole cluster in one visit. The survivors are exactly those of an ordinary trace.

## Getting started
Make a program and add the package to it, where DIR is this folder.

```sh
stet new viewer tool empty
cd viewer
stet add DIR local/clustermark
```

Put this in src/main.stet, and run it with `stet run src/main.stet`. It prints the two lines in the comments.

```stet
import local/clustermark { Collector }

fn main() {
  var heap = Collector<Text>.new()
  molecule = heap.allocate("molecule", slots: 1000)
  for slot in 0..1000 { heap.set_link(molecule, slot, heap.allocate("atom {slot}")) }

  for _ in 0..2 { heap.collect([molecule]) }
  Console.print("{heap.collect([molecule])}")   // kept 1,001 and freed 0 in 1 visit, saving 1,000

  heap.set_link(molecule, 7, none)
  Console.print("{heap.collect([molecule])}")   // kept 1,000 and freed 1 in 1,000 visits, saving 0
}
```

The first two collections find that the molecule is stable and summarize it. The write then *dissolves* its cluster, so it's traced object by object until it has been stable for twice as long. demo/main.stet is a longer example.

## Calls and options
| Call | What it does |
|-|-|
| `Collector<T>.new(options)` | Makes an empty collector. The options can be left out. |
| `allocate(value, slots)` | Adds an object with that many empty slots for links, and returns its `Handle`. |
| `set_link(source, slot, target)` | Stores a link, or `none`, in constant time. Only a different link dissolves the source's cluster. |
| `link(source, slot)`, `slot_count(handle)` | Read an object's links. |
| `get(handle)` | Returns the value, which you can change in place without dissolving anything. |
| `collect(roots)` | Frees all that the roots don't lead to, and returns a `Report`. |
| `summarize(budget)` | Builds summaries between collections, and returns a `Progress`. |
| `clear()` | Frees every object, gives the memory back, and returns how many it freed. |
| `has(handle)`, `count()` | Say whether an object still exists, and how many do. |
| `entry_of(handle)` | Returns the entry of the object's cluster, or none if it's in no cluster. |

Only roots and links keep an object alive. A handle that you hold elsewhere, even inside a value, doesn't. Once its object is freed, `get` returns none, `has` is false, and the other calls fail with `:freed`. A missing slot is refused with `:no_such_slot`, and an object that doesn't fit with `:full`.

A `Report` has `survivors`, `freed`, `visits`, `visits_saved()`, `clusters_accepted`, `clusters_dissolved`, `newly_summarized` and `has_work_left`, which says whether some stable object has yet to be tried for a cluster. A `Progress` has `summarized` and `has_work_left`.

| Option | Default | Meaning |
|-|-:|-|
| `first_wait` | 2 | An object is stable once it has survived this many collections with its links unchanged. |
| `longest_wait` | 64 | Each dissolving doubles the wait up to this, and a summary that stands this long starts it over. It can be from `first_wait` to 65,535. |
| `min_size` | 4 | No cluster is smaller than this. |
| `target_size` | 4096 | Larger groups are cut up, so that one write dissolves less. |
| `summary_budget` | none | One collection may put at most this many objects in clusters. |

## Using it in a viewer
**List the scene as the first root, keep the selection out of it, and list the window or the selection after it.** The scene then stays summarized however the selection moves. It also does if the selection is another atom in every frame, or an object that's new or rewritten in every frame, wherever that's listed. A window may hold both such an object and the scene.

**Give it a budget to avoid a long pause after a load.** With `Options { summary_budget: 50_000 }`, each collection does some of the work. Or set the budget to 0, and call `summarize(50_000)` in idle time for as long as its `has_work_left` is true. That call frees nothing, and goes by its own budget and the last collection's roots. You may allocate, write and change your roots meanwhile, and edits to one molecule don't hold up the others. A budget limits the searching too, so the first calls may summarize nothing.

**Call `clear` when a file is closed.** It's never refused, and leaves the collector as good as new, with the same options. No report counts what it freed. `collect([])` frees the same objects, but keeps the tables at their full size.

## Speed
These are one machine's times for a collection of four million objects, from bench/main.stet. "Ordinary" is before anything is summarized, and the longest pause is with no budget.

| Scene | Visits | Ordinary | Summarized | Longest pause |
|-|-:|-:|-:|-:|
| 2,000 proteins | 2,001 | 25 ms | 0.02 ms | 110 ms |
| The same, with five edited each frame | 39,987 | 25 ms | 0.7 ms | 110 ms |
| 800,000 waters in one list | 1 | 30 ms | under 0.001 ms | 100 ms |
| 800,000 waters, each a root | 800,000 | 30 ms | 13 ms | 340 ms |
| One polymer | 977 | 40 ms | 0.05 ms | 170 ms |
| A cubic crystal | 1,960 | 135 ms | 0.09 ms | 840 ms |
| Unlinked items in a list that changes each frame | 4,000,001 | 20 ms | 26 ms | 250 ms |

With a budget of 50,000, all but the last are summarized in 80 to 150 calls, and the work takes up to 7 ms a call, or 15 in the crystal.

## Limits
**Handles and sizes**
- **Use a handle only with its own collector.** Another's isn't detected, and often finds an unrelated object. Given as a root, it can free a whole scene.
- A collector has room for about 2^32 objects and 2^32 slots, and one object for 2^31 slots. Even a tiny collector makes room for 128 values, so put a very large value in a `Box`.

**Scenes that save less.** The right objects still survive in all of these.
- **There is one known fault.** With a `first_wait` of 1, a window that's given a selection of every atom from the first frame saves nothing. The default of 2 avoids it.
- Objects that aren't in a group of `min_size` take a visit each. So do the unlinked items of a list that keeps changing, so split such a list into shorter ones.
- Clusters never merge, so a scene that was built in stages can save less than one built at once. One early write to a long list can leave each molecule its own cluster, even with no budget.
- A quiet scene can keep a poor entry for good, which costs visits in every collection.
- A selection can keep a molecule from staying summarized if it changes slowly and is listed first, is held by the scene's root, or is listed beside a window that keeps changing. So can one changing object that links straight to both the molecule and a moving atom. A cluster of just a few objects may not settle under any selection.

**Budgets**
- Keep the budget well above the objects that your edits dissolve in a frame, or the work won't catch up. Near `min_size` it can cost a small ring half its savings or so, and under that the work may never end. Work may also always be left in a huge scene where new objects become stable in every frame.
- A budget never cuts short a collection's trace or freeing. Nor does it split the reading of one huge list of roots, slots or links out of a cluster, which takes up to 35 ms for four million.
- After `collect([])` frees a huge scene, the next takes longer to settle under a budget. `clear` avoids that.

**Memory**
- A search for clusters takes about 16 bytes for each stable object until it ends.
- Emptying a scene that took under about 80 MB may give little or nothing back to the system, though the program reuses that memory. In a program that uses `tasks`, the memory may only go back some time after `clear` has returned.
- Emptying succeeds under any memory limit that the scene fitted in, with one exception. If a task's other data has brought it within 64 KB of its limit, emptying fewer than 10,000 objects may stop it.

## What's proved
These hold for any options and after any sequence of calls. The claims are in clustermark.stet and proved.stet, and those on waits are in core/.

- **`collect` keeps an object if and only if a path of links leads to it from a root,** even if that path enters a cluster in the middle. The survivors keep their values and links.
- **`set_link` changes just its slot.** A different link dissolves the source's cluster and no other.
- **A freed object's handle never finds anything again,** and the collector no longer holds its value.
- **`clear` leaves no object, value, summary or half-done work,** and keeps the options.
- **A new object** has the value that it was given and empty slots, and adding it changes no other.
- **No call puts more objects in clusters than its budget allows.** This counts those that were in none before the call. `summarize` changes no object, value, link or wait.
- **A refused call changes nothing.** Apart from `allocate`, a call is refused exactly for a freed handle or a missing slot.
- **`count`, `clear`'s result, and a report's `survivors` and `freed`** are the true numbers.
- **Dissolving a cluster doubles its members' waits,** within the bounds above, and each collection takes one off a wait. Those steps are proved one at a time.

The proofs are about calls that return, so they don't rule out a panic, an endless loop or running out of memory. They're checked for the types of value that this project uses, such as Int and Text, and they don't cover another collector's handles. Importing the package adds about half a minute to a program's first `stet prove`.

## What's only tested
A collector that never summarized anything would keep all of those promises, so **all that it saves rests on tests.** They compare it with an ordinary trace and a plain version of itself over generated histories, and run scenes of millions of objects. They check these things:

- Clusters get the right members and entries after the right waits, and a write restarts a wait.
- A quiet scene settles and saves most visits, under a moving selection too.
- A budget limits the searching and only delays the savings, and the work's memory stays in proportion to the scene.
- The rest of a `Report` and a `Progress` is right, a refusal names the right handle, and `allocate` succeeds while there's room.
- An emptied collector gives the same answers as a new one. Emptying four million objects leaves under a fifth of the memory, and emptying stops no task, within the limits above.

Run `stet prove` and `stet test --scripts` to check it all. NOTES.md has the finer rules, and AGENTS.md is the guide to the code.

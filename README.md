# clustermark
A tracing garbage collector for large graphs that hardly change, such as a molecule viewer's atoms and bonds. It finds stable clusters that are fully reachable from one entry object, and records just the links that leave each. A later trace that reaches the entry accepts the whole cluster in one step, and the sweep skips it too. The survivors are exactly those of an ordinary trace.

Add it with `stet add DIR local/clustermark`, where DIR is this folder.

```stet
import local/clustermark { Collector }

fn main() {
  var heap = Collector<Text>.new()
  molecule = heap.allocate("molecule", slots: 1000)
  for slot in 0..1000 { heap.set_link(molecule, slot, heap.allocate("atom {slot}")) }

  for _ in 0..2 { heap.collect([molecule]) }    // These find it stable, and summarize it.
  Console.print("{heap.collect([molecule])}")   // kept 1,001 and freed 0 in 1 visit, saving 1,000

  heap.set_link(molecule, 7, none)              // This dissolves the summary.
  Console.print("{heap.collect([molecule])}")   // kept 1,000 and freed 1 in 1,000 visits, saving 0
}
```

demo/main.stet is a longer example. Build it with `stet build demo/main.stet -o tmp/demo`.

| Call | What it does |
|-|-|
| `Collector<T>.new(options)` | Makes an empty collector. The options can be left out. |
| `allocate(value, slots)` | Adds an object with that many empty link slots, and returns its `Handle`. |
| `set_link(source, slot, target)` | Stores a link, or `none`, in constant time. A change dissolves the source's cluster. |
| `link(source, slot)`, `slot_count(handle)` | Read an object's links. |
| `get(handle)` | Returns the value, which you can change in place without dissolving anything. |
| `collect(roots)` | Frees all that the roots don't lead to, and returns a `Report`. |
| `clear()` | Frees every object, gives the memory back, and returns how many it freed. Only this and `collect` free anything. See Emptying the collector. |
| `summarize(budget)` | Builds summaries between collections, and returns a `Progress`. See Spreading the work. |
| `has(handle)`, `count()` | Say whether an object still exists, and how many do. |
| `entry_of(handle)` | Returns the entry of the object's cluster, or none if it's in no cluster. |

Only roots and links keep an object alive. A handle that you hold elsewhere, even inside a value, doesn't. Once its object is freed, `get` returns none for it, `has` is false, and the other calls fail with `:freed`. A collector has room for about 2^32 objects and 2^32 slots. An object with over 16 slots takes up the next power of two, so none can have more than 2^31.

A `Report` has `survivors`, `freed`, `visits`, `visits_saved()`, `clusters_accepted`, `clusters_dissolved`, `newly_summarized` and `has_work_left`. Accepting a cluster counts as one visit, and `visits_saved()` is how many more an ordinary trace would have made.

| Option | Default | Meaning |
|-|-:|-|
| `first_wait` | 2 | The collections that an object has to survive, with its links unchanged, to be stable. |
| `longest_wait` | 64 | The wait doubles each time its cluster is dissolved, up to this. It can't be less than `first_wait`, or more than 65,535. |
| `min_size` | 4 | The smallest cluster. |
| `target_size` | 4096 | Larger groups are cut up, so that one write dissolves less. |
| `summary_budget` | none | The most objects that one collection may put in clusters, from 0 up. |

## Spreading the work
With no budget, one collection soon after a load builds all the summaries, and that's a long pause. To spread the work over frames, give collections a budget. Later ones carry on by themselves.

```stet
var heap = Collector<Text>.new(Options { summary_budget: 50_000 })

// In each frame:
heap.collect(roots)
```

Or keep it out of collections, and do it while you're idle. You can also do both.

```stet
var heap = Collector<Text>.new(Options { summary_budget: 0 })

// In each frame:
var has_work_left = heap.collect(roots).has_work_left
while has_work_left and has_time_to_spare() { has_work_left = heap.summarize(50_000).has_work_left }
```

`has_work_left` says whether some stable object has yet to be tried for a cluster. An idle call's `Progress` has that too, and `summarized`, the objects that it put in clusters. The call goes by its own budget, whatever the option says, and by the last collection's roots. It frees nothing, moves no wait on, and leaves out objects that were allocated or written to since that collection. You may allocate, write and change your roots while the work is half done.

**A budget limits the searching too,** to about 16 objects or links for each object in it. A group of linked objects is searched in full before any of it is summarized, so **the first calls after a large load may summarize nothing.** Go by `has_work_left`, and not by the count. A collection's trace and freeing are never cut short, so frames cost about an ordinary collection until their objects are summarized.

**To choose a budget,** start from the time that you can spare in a call. On the machine below, 50,000 takes up to 7 ms, or 15 in the crystal, and 5,000 takes 1 to 4 ms. A load then needs about 1.5 times its objects divided by the budget in calls, or three times where nothing can be grouped. Keep the budget well above the objects that your edits dissolve in a frame, or the work won't catch up. Under `min_size` it can't begin a cluster, and so may never end. A budget near `min_size` can split a small ring, and cost it half of its savings, or a little more. Otherwise a scene that's left alone gets about the same clusters as with no budget, since a cluster can grow over many calls.

These are the scenes under Speed, with a budget of 50,000. Each call's time is the best of five runs, by `bench/main.stet 5`. The work takes about as many idle calls as it does frames.

| Scene | Ordinary | Frames | Longest collection | Longest idle call |
|-|-:|-:|-:|-:|
| 2,000 proteins | 29 ms | 107 | 36 ms | 7 ms |
| The same, with five edited each frame | 32 ms | 130 | 38 ms | 7 ms |
| 800,000 waters in one list | 29 ms | 112 | 35 ms | 7 ms |
| 800,000 waters, each a root | 31 ms | 83 | 39 ms | 7 ms |
| One polymer | 39 ms | 102 | 45 ms | 5 ms |
| A cubic crystal | 93 ms | 142 | 110 ms | 15 ms |
| Unlinked items in a list that changes each frame | 17 ms | no end | 17 ms | 3 ms |

The last always has work left, since a new item becomes stable in every frame. One search of it takes about 220 frames, and newly stable objects wait for the next.

**A huge list sets a limit that no budget lowers.** These are each done in one go, and take up to about twice as long as tracing that list does:

- The call that begins a search copies the list of roots, which takes 15 to 30 ms for four million. During a search, a collection with new roots reads them twice more.
- The call that puts an object in a cluster reads all its slots. For a list of four million, that's 15 to 35 ms.
- If a search's way has been cut off, one collection may look over all that the last trace visited.
- A cluster's exits are sorted, and looked over by a search, all at once.

A search also takes about 16 bytes for each stable object until it ends, and whatever you write meanwhile, the work's memory stays in proportion to the scene. And if you write to a long list of small molecules after they become stable but before a search has come to it, they may get a cluster each, as in a scene that was built in stages.

## Emptying the collector
When a file is closed, `clear` frees every object and drops its value. It's never refused, and you can go on with the same collector.

```stet
freed = heap.clear()                            // How many objects there were.
molecule = heap.allocate("next", slots: 1000)   // Handles from before find nothing.
```

The collector keeps its options, and is otherwise as good as new, except that an id that has been retired, after some 33 million uses, stays so. Its summaries, waits, last roots and any half-done work are gone. The call isn't a collection, so no report counts what it freed.

**Prefer it to `collect([])` when you want the memory back.** A collection with no roots frees the same objects, but keeps the tables at their full size for the next ones. That's only better if you want a `Report`, or are about to load as much again and would rather not grow the tables afresh. Prefer it to making a new collector too, since a new one may take an old handle for one of its own.

With four million objects, the call takes 2 to 20 ms, plus the time to drop values that own memory, and a program that held 112 MB is left with under 2. The collector itself keeps four bytes for every 64 objects that it once had room for, which is how it tells old handles from new ones.

Stet's runtime has the last word on when freed memory goes back to the system. `clear` prompts it by reserving memory for a moment, but never as much as it has just freed, so it succeeds under any memory limit that the scene fitted in. Keeping your task alive comes first, and there are three things to know:

- **A scene that took under about 80 MB may give little or nothing back,** since the runtime ignores so small a prompt. That's up to two million small objects, or four million with tiny values and no slots. The program reuses that memory, and it doesn't count toward a task's limit.
- **In a program that uses `tasks`, much of the memory may only go back after `clear` has returned.** The runtime decides when.
- The runtime counts small blocks some 12 KB at a time. If a task's other data has brought it within 64 KB of its limit, any allocation may stop it, and so may emptying fewer than 10,000 objects.

## Reaching the middle of a cluster
A link into the middle keeps only what that member leads to. The trace puts such members off until it has nothing else to do, and skips them if it has reached the entry by then. Otherwise it visits them one by one. If the entry is never reached, the cluster is dissolved, and the members that weren't visited are freed.

## Selections
A molecule is steadily held if its links have stopped changing, and a root that stays in the list leads to it through objects whose links have stopped changing too. It then settles, and saves about as many visits as it would with no selection, while any of these leads into its middle:

- a root that's another object in each collection, wherever it's listed
- an object that's new, or has its links rewritten, in each collection, wherever it's listed or held
- a selection that changes at any slower pace, if it's listed after the lasting root

The lasting root may also be a window that's given a new selection in each collection, while another of its slots keeps the scene.

That's because a new cluster's entry is on the way in that's likeliest to last. The collector follows each root that has lasted as far as it leads through unchanged objects, then the objects that have just changed, and then the recent roots. **Where two ways look alike, the first wins:** the root that's listed first, or within one root, the shorter way and then the lower slot.

So a selection can still keep a molecule from staying summarized if it changes slowly and is listed first, or is held by the lasting root, or is listed beside a window that keeps changing. So can one changing object that links straight to both the molecule and a moving atom. To avoid all of these, **list the scene itself as the first root, keep the selection out of it, and list the window or the selection after it.**

A cluster of just a few objects may not settle even then, since a visit or two from the side makes its entry a poor one. And a selection that stays for `first_wait` collections is summarized like anything else, so its own cluster is dissolved when it moves.

## Speed
A molecule viewer's whole session, in bench/session, takes about 1.1 s and 230 MB on one machine, on one core. It loads four million objects, edits and collects them for 2,000 frames, and closes them. Loading takes about 120 ms.

These are that machine's times for a collection of four million objects, from bench/main.stet. "Ordinary" is this collector before it has summarized anything. With no budget, the longest pause is the collection that first builds the summaries, and costs about four to thirteen ordinary ones. Any collection that looks for new clusters may walk the scene a second time, to choose their entries.

| Scene | Visits | Ordinary | Summarized | Longest pause |
|-|-:|-:|-:|-:|
| 2,000 proteins | 2,001 | 25 ms | 0.02 ms | 110 ms |
| The same, with five edited each frame | 39,987 | 25 ms | 0.7 ms | 110 ms |
| 800,000 waters in one list | 1 | 30 ms | under 0.001 ms | 100 ms |
| 800,000 waters, each a root | 800,000 | 30 ms | 13 ms | 340 ms |
| One polymer | 977 | 40 ms | 0.05 ms | 170 ms |
| A cubic crystal | 1,960 | 135 ms | 0.09 ms | 840 ms |
| Unlinked items in a list that changes each frame | 4,000,001 | 20 ms | 26 ms | 250 ms |

The last has no cluster to find, since only the list leads to more than one object. Split such a list into shorter ones, and those that aren't written to will be summarized.

Objects are kept in pages of 64 that have the same number of slots, and are quickest when those that are allocated together die together. Even a tiny collector has room for 128 values or more, so put a very large value in a `Box`. bench/odd times tiny collectors and random churn.

## What's proved
These hold for any options and after any sequence of calls. The claims are in clustermark.stet and proved.stet, and those on waits are in core/.

- **The survivors are exactly those of an ordinary trace.** `collect` keeps an object if and only if a path of links leads to it from a root, wherever a cluster is entered, whatever was written, and however much work is half done. The survivors keep their values and links, and none is left with a link to a freed object.
- **A write dissolves its own cluster's summary, and no other.** `set_link` changes just that slot. If the link is a new one, `entry_of` is then none for all of the source's cluster. It's unchanged for every other object, and for all of them if the link was already there.
- **A freed object's handle never finds anything again,** whether `collect` or `clear` freed it, and the collector no longer holds its value.
- **Emptying leaves no object and no value,** and returns how many objects there were. The options are kept, and the summaries, waits, roots and half-done work are exactly those of a new collector.
- **A new object** has the value that it was given and empty slots, and adding it changes no other.
- **No collection or idle call puts more objects in clusters than its budget,** or than it reports. This counts the objects that were in no cluster before the call. That a budget also limits the searching is only tested.
- **An idle call changes no object, value or link,** and no wait. It only puts objects in clusters once their waits are over, and every other object keeps its entry.
- **A refused call changes nothing.** `set_link` and `link` are refused exactly for a missing slot or a freed handle, and `collect`, `slot_count` and `entry_of` exactly for a freed handle. The failure is `:no_such_slot` if the object exists and lacks the slot, and otherwise `:freed`.
- **`count`, and a report's `survivors` and `freed`,** are the true numbers.
- **Dissolving a cluster doubles its members' waits,** up to `longest_wait`. If the summary had stood for that long, they go back to twice `first_wait` instead. Each collection takes one off a wait, and no object is put in a cluster until its wait is over. These steps are proved one at a time. That they add up to the right number of collections is only tested, and so is that a write restarts a wait.

The proofs are about calls that return, so they don't rule out a panic, an endless loop or running out of memory, even in `clear`. Indexes, sums and waits that the compiler couldn't prove to be in range are checked at run time. The proofs are checked for the types of value that this project uses, such as Int and Text. They don't stop a handle from another collector from finding an object. A program that imports the package proves part of them again, which adds about half a minute to its first `stet prove`.

## What's only tested
A collector that never summarized anything would keep all of those promises, so what it saves rests on tests. REVIEWS.md has scenes in which it saves much less than it could. tests/model compares every object, link, entry and report with an ordinary trace and with tests/plain.tests, after each collection of generated histories. Once a budget or an idle call is involved, it leaves out tests/plain.tests, since the clusters may differ.

- Which clusters are made and when: that the waits come to 2, 4, 8 collections and so on, and that an idle call leaves out objects that were just allocated or written to.
- A scene that goes quiet settles, with no more clusters made or dissolved. Most visits are then saved in scenes of chains and rings, and in those above but the last, which test/scale.sh checks. That isn't so of every scene: objects that are left out of every group of `min_size` take a visit each, and clusters never merge.
- Which objects become entries, and so that a steadily held molecule settles under a moving selection. tests/settling.tests draws scenes and selections, and tests/selection.tests has large examples and tries the advice above.
- That a budget only delays the work: it comes to an end, edits and selections don't hold it up, and the scene then saves about as much as with none. tests/budget.tests has large examples, tests/rebuilt.tests draws molecules behind lists that are rebuilt in every frame, and test/budget.sh checks the scenes above. The times are only measured.
- That the work's memory stays in proportion to the scene. test/peak.sh writes to thousands of long lists between idle calls, and test/limits.sh draws scenes and writes under a limit.
- `has_work_left`, and that a call puts no fewer objects in clusters than it reports.
- Once a scene has settled, no cluster links to a loose object for every 64 of its members, and no loose object leads to enough others for a cluster. So a quiet list and its items end up summarized, whatever the roots once were. test/settling.sh has large examples.
- A report's `visits` and its three counts of what happened to clusters. test/session.sh checks the totals of whole sessions.
- That a scene then gets the same reports and clusters in an emptied collector as in a new one. tests/model runs the two side by side, with budgets and idle calls too. Retired ids are the one exception.
- That emptying leaves the program with under a fifth of its memory. test/memory.sh checks three scenes in a row of each shape above, on Linux.
- That emptying stops no task. test/limits.sh draws scenes, and empties each under the tightest limit that it fits in, and beside other data that takes the rest of a limit.
- Which handle a `:freed` names, and that `allocate` succeeds while there's room.
- Ids and slots are reused, and an id is retired before its versions run out.

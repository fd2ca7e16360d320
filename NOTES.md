# Notes

## Open questions
None.

## Rules that must always hold
1. A collection keeps exactly the objects that an ordinary trace would: nothing that I can reach is
   freed, and nothing that I can't reach is kept. That's so if I drop a root, hold an object in the
   middle of a cluster, or do anything while the work is half done. An idle call changes no object,
   value or link.
2. Once I change a link, no collection goes by the old summary. Other clusters keep theirs.
3. A cluster that keeps being dissolved waits longer each time before it's summarized again.
4. A quiet scene settles, and most of its visits are then saved, within README.md's limits. A budget
   only delays that. A quiet list and its items end up summarized, whatever my roots once were, and
   whenever I dropped them.
5. A report's numbers are true.
6. A freed object's handle never finds another object, even once the collector has been emptied.
7. A refused call changes nothing.
8. Moving my selection doesn't keep a steadily held molecule from staying summarized. It's steadily
   held if its links have stopped changing, and a root that stays in the list leads to it through
   objects whose links have stopped changing too. README.md says which selections that covers.
   I accept two exceptions: a slow selection beside a window that keeps changing, and a cluster of
   just a few objects. One known fault breaks this rule: with a `first_wait` of 1, a window that's
   given a selection of every atom from the first frame saves nothing.
9. No collection or idle call puts more objects in clusters than its budget allows.
10. Whatever I write while the work is half done, the memory that the work takes stays in
    proportion to the scene.
11. Emptying leaves no object, and the collector holds none of their values. A scene then gets the
    same reports and clusters as it would in a new collector with those options. The exception is
    that retired ids stay retired, since rule 6 comes first. A page of 64 is retired once one of
    them has been reused about 33 million times. Objects are then placed differently, which can
    change the pace of a search under a budget.
12. Emptying succeeds under any memory limit that the scene fitted in. That comes before giving the
    memory back. The exception is README.md's: if a task's other data has brought it within 64 KB
    of its limit, emptying fewer than 10,000 objects may stop it.

## Other rules that a user would notice
- Only `collect` and `clear` free anything.
- A new cluster's entry is on the way in that's likeliest to last: from each lasting root through
  unchanged objects, then from the objects that have just changed, and then from the recent roots.
  Where two ways look alike, the root that's listed first wins, then the shorter way, and then the
  lower slot.
- When entries are chosen, a root counts as lasting if it has been listed throughout the waits of
  the objects that have just become stable, and for two collections before a wait that dissolving
  has lengthened. If no root has, those that have been listed longest do.
- An object counts as changed in the collection that starts its wait. Changed objects are followed
  in the order that they're found, but first those that link to a changed one that has never been in
  a dissolved cluster, as a window links to its new selection.
- A selection that stays for `first_wait` collections is summarized like anything else, so its own
  cluster is dissolved when it moves.
- A trace puts off the members that it reaches from the side, and skips them if it has reached their
  entry by then. It first visits those that an earlier trace visited.
- Waits belong to objects. A write to an object that's in no cluster restarts its wait without
  lengthening it, so one that keeps changing stays out while its neighbors are summarized. When a
  summary that has stood for `longest_wait` is dissolved, its members wait twice `first_wait`.
- Losing its entry counts as being dissolved, and so does having a poor one: if a trace visits over
  an eighth of a cluster, and at least `min_size` members, before it finds the entry, or so many
  that no more than half of the cluster's visits are saved. That only counts if a link or the list
  of roots has changed since the summary was planned, so a quiet scene settles.
- `target_size` isn't a limit. Branches under a 64th of it stay with their container, however many
  there are. Once dissolving has driven their wait to `longest_wait`, any of `min_size` is cut off.
- Stable objects too few for a cluster join one that links to them, if it links to at least one for
  every 64 of its members. Those that are still left make a cluster wherever one of them leads to
  `min_size`, even if it's a slow selection and the others are roots.
- Among more than 4,096 stable objects that are in no cluster, newly stable ones may wait up to 32
  more collections to be summarized, unless they make up an eighth of them. Work is left meanwhile,
  and an idle call does it at once.
- A budget allows about 16 looks at an object or a link for each object in it. A group of linked
  objects is searched in full before any of it is summarized. Two more things are done in one go:
  looking over all that the last trace visited, and sorting a cluster's exits.
- An idle call moves no wait on, and leaves out the objects that were allocated or written to since
  the last collection.
- Objects that a budget puts off stay stable, and their waits neither restart nor lengthen.
- Under a budget, one search ends before the next begins, so objects that become stable during it
  may have to wait. What a write cuts off from a planned cluster is searched again straight after.
- A cluster's age restarts whenever it takes in objects, and under a budget it may grow over several
  calls. A write dissolves it like any other, and only lengthens the waits of those that had joined.
- If that cluster is a container over `target_size`, or the container is written to once it has been
  planned, its small molecules are held back for as long as dissolving makes the container wait.
  That stops once its wait is the longest, or if it's lost three times in a row before it's begun.
  They stay stable, but no work counts as left meanwhile.
- A search begins again if the root that it's following is dropped, but never twice in a row. The
  second keeps the entries that it has planned, and any that prove poor are replaced as usual.
- If a search's way is cut off, as when a long list is replaced before it has all been read, what it
  missed is tried last, in the order that a collection's trace came to it.
- Stable objects that the roots no longer lead to may still be put in clusters by an idle call.
- With no budget, a collection finishes any search that an idle call began.
- A call with several faults is refused for the first: the source, the slot, and then the target.
- `entry_of` shows a write's effect at once, and the next report counts the dissolved cluster.
- Only emptying shrinks the tables. Until then, a freed object's slots only go to another with as
  many, counting any number over 16 as the next power of two. So does its id, until its whole page
  of 64 is free. Objects with over 16 slots share pages, and keep them.
- An emptied collector keeps four bytes for every 64 objects that it once had room for, which is how
  it tells old handles from new ones. A new collector may take an old handle for one of its own.
- The number in "object N has been freed" is an id, and says nothing about the order of allocation.
- Freed objects' values are dropped in no particular order.

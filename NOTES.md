# Notes

## Open questions about the spec
- **Is a scene quiet if its roots or its selection keep moving?** Here it isn't. A new cluster's
  entry is where the trace comes in first, even by a root that's gone in the next frame. If only
  that cluster's own links lead there, it's dissolved again, for as long as the moving goes on. A
  chain of 2,000 atoms with a random one rooted ahead of it in each frame saves 6% of its visits.
  A hundred chains that were each edited once save 52% under a moving selection of 300 atoms, and
  over 99.9% without it. The alternative is to remember which roots and links have lasted, and pick
  entries by those, which adds state and work to every collection.
- **Should neighboring clusters merge?** Here they never do, and a cluster only takes in objects
  that it leads to. So a scene that was built in stages can save less than the same one built at
  once. Rings of four that each get a parent with two leaves later take 4 visits for every 7
  objects. Regrouping would mean giving up summaries that no write has touched.
- **Should a handle from another collector be refused?** Here it isn't, and since all collectors
  count their ids from the same start, it often reads or writes an unrelated object. The alternative
  is a tag in each handle, from the caller or a port, which makes handles larger.
- **Which writes dissolve a summary?** Only one that changes a link. A summary says nothing about
  an object's value, so moving an atom keeps it, and so does storing the link that's already there.
- **Does a cluster ever live down its past?** The spec only says that the waits grow. Here they stop
  growing at `longest_wait`, and start over once a summary has stood unchanged for that long.
  Otherwise a few edits a day would in the end keep a whole scene waiting.
- **"Never keeps the whole cluster alive by default"** is read as "never just for having been
  reached". There's no option that does, since it would break the first rule below.
- **Which quiet scenes save "most" visits?** Those whose objects get grouped. Objects that
  aren't in a group of `min_size`, such as many unlinked roots, take a visit each, however quiet.

## Rules that must always hold
1. A collection keeps exactly the objects that an ordinary trace would: nothing that I can reach is
   freed, and nothing that I can't reach is kept.
2. Holding an object in the middle of a cluster keeps only what that object leads to.
3. Once I change a link, no collection goes by the old summary. Other clusters keep theirs.
4. A cluster that keeps being dissolved waits longer each time before it's summarized again.
5. In a quiet scene most visits are saved, and the report's numbers are true.
6. A freed object's handle never finds another object, and a refused call changes nothing.

## Other rules that a user would notice
- Waits belong to objects. A write to an object that's in no cluster restarts its wait without
  lengthening it, so one that keeps changing stays out while its neighbors are summarized.
- Losing its entry counts as being dissolved, and so does having a poor one: if a trace visits over
  an eighth of a cluster, and at least `min_size` members, before it finds the entry, or so many
  that no more than half of the cluster's visits are saved. That only counts if a link or the list
  of roots has changed since the summary was made, so a quiet scene settles.
- `target_size` isn't a limit. Branches under a 64th of it stay with their container, however many
  there are. Once dissolving has driven their wait to `longest_wait`, any of `min_size` is cut off.
- Stable objects too few for a cluster join one that links to them, if it links to at least one for
  every 64 of its members. That restarts the summary's age.
- Among more than 4,096 stable objects that are in no cluster, newly stable ones may wait up to 32
  more collections to be summarized, unless they make up an eighth of them.
- A call with several faults is refused for the first: the source, the slot, and then the target.
- `entry_of` shows a write's effect at once, and the next report counts the dissolved cluster.
- The tables never shrink. A freed object's slots only go to another with as many, counting any
  number over 16 as the next power of two. So does its id, until its whole page of 64 is free.
  Objects with over 16 slots share pages, and keep them.
- The number in "object N has been freed" is an id, and says nothing about the order of allocation.
- A collection drops the freed objects' values in no particular order.

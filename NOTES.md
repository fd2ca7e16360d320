# Notes

## Open questions about the spec
- **Which writes dissolve a summary?** Only one that changes a link. A summary says nothing about
  an object's value, so moving an atom keeps it, and so does storing the link that's already there.
- **Does a cluster ever live down its past?** The spec only says that the waits grow. Here they stop
  growing at `longest_wait`, and start over once a summary has stood unchanged for that long.
  Otherwise a few edits a day would in the end keep a whole scene waiting.
- **"Never keeps the whole cluster alive by default"** is read as "never just for having been
  reached". There's no option that does, since it would break the first rule below.
- **Which quiet scenes save "most" visits?** Those whose objects can be grouped. Objects that
  can't make a group of `min_size`, such as many unlinked roots, take a visit each, however quiet.

## Rules that must always hold
1. A collection keeps exactly the objects that an ordinary trace would: nothing that I can reach is
   freed, and nothing that I can't reach is kept.
2. Holding an object in the middle of a cluster keeps only what that object leads to.
3. Once I change a link, no collection goes by the old summary. Other clusters keep theirs.
4. A cluster that keeps being dissolved waits longer each time before it's summarized again.
5. In a quiet scene most visits are saved, and the report's numbers are true.
6. A freed object's handle never finds another object, and a refused call changes nothing.

## Other rules that a user would notice
- Waits belong to objects. A write to an object that's in no cluster restarts its wait without
  lengthening it, so one that keeps changing stays out while its neighbors are summarized.
- Losing its entry counts as being dissolved, and so does having a poor one: if a trace visits over
  an eighth of a cluster, and at least `min_size` members, before it finds the entry, or so many
  that no more than half of the cluster's visits are saved. That only counts if a link or the list
  of roots has changed since the summary was made, so a quiet scene settles.
- `target_size` isn't a limit. Branches under a 64th of it stay with their container, however many
  there are. Once dissolving has driven their wait to `longest_wait`, any of `min_size` is cut off.
- Stable objects too few for a cluster join one that links to them, if it links to at least one for
  every 64 of its members. That restarts the summary's age.
- Among more than 4,096 stable objects that are in no cluster, newly stable ones may wait up to 32
  more collections to be summarized, unless they make up an eighth of them.
- `entry_of` shows a write's effect at once, and the next report counts the dissolved cluster.
- A handle isn't tied to its collector, so in another one it may find an unrelated object.
- The tables never shrink. A freed object's id and slots go to another with as many slots, or to any
  once its whole page of 64 is free. Objects with over 16 slots share pages, and keep them.
- The number in "object N has been freed" is an id, and says nothing about the order of allocation.
- A collection drops the freed objects' values in no particular order.

# Reviews

Of the bugs below, only the second review's third is still open. README.md says what emptying gives
back today.

## 2027-01-09, at 442e350
I found three bugs. None loses or wrongly keeps an object. Options are the defaults unless given.

### Bugs, worst first
**1. A quiet list of 100,000 objects is never summarized, if its items were once roots.**
- Input: allocate 100,000 ions of no slots, a list that links to each, and a window that links to
  the list. For ten frames, give another of the window's slots a new object, and collect from the
  window and then all the ions. After that change nothing, and collect from the list alone 1,000
  times.
- Right answer: about 1 visit. The list leads to every ion, and all are stable. SPEC.md and rule 5
  of NOTES.md say that a quiet scene saves most visits, unless its objects can't be grouped. It does
  take 1 visit if the window isn't written to.
- It did: "kept 100,001 and freed 0 in 100,001 visits, saving 0", with no work left. An idle call of
  a million summarizes nothing.
- Three ions are enough to show it. A budget of 5,000 does the same, given 200 frames in place of
  ten. So does having a label for each ion as the roots, where a label is an object that links to
  its ion. It needs no window and no write at all if the first roots are the ions, then the list,
  then the labels.

**2. Under a budget, dropping roots while work is left can leave a quiet scene unsummarized for good.**
- Input: the summary budget is 5,000. Allocate 100,000 ions of no slots, a label for each, a chain
  of 2,000 atoms that link both ways, and a scene that links to every ion and then to the chain's
  first atom. Collect 43 times from all the labels and then the scene. After that change nothing,
  and collect from the scene alone 1,000 times.
- Right answer: 1 or 2 visits, as with no budget, or with the labels dropped after 42 collections or
  after 70. Rule 10 says that a budget only delays the work, and README.md lets me change my roots
  while it's half done. README.md also says that no settled cluster links to so many loose objects.
- It did: "kept 102,001 and freed 0 in 100,001 visits, saving 2,000", with no work left. An idle
  call of a million summarizes nothing.
- Dropping the labels after 43 to 46 collections loses all the ions, and after 47 to 69 a falling
  share of them. A budget of 0, with an idle call of 5,000 in each frame, does the same.

**3. `clear` runs out of memory in a task whose limit the whole scene fits in.**
- Input: inside `tasks.isolated(limits: tasks.Limits { memory: 120 << 20 }, …)`, make a
  `Collector<u32>`. Build 2,000 chains of 2,000 atoms, each with two slots for its neighbors, under
  one root. Collect three times, and call `clear`.
- Right answer: 4,000,001. The ticket and README.md say that emptying is never refused, and it's
  meant to give memory back. `collect([])` in its place frees all 4,000,001 within the same limit.
- It did: "task stopped: Memory (its limit is 122880 KB, and it's using 269 KB and asked for 125004
  KB more)". The task ends, and its collector is lost.
- The scene of the ticket's case 6 does the same under limits of 100 to 120 MB, if it's emptied
  before its first collection. README.md mentions a reservation, but not that it can end a task.

### Gaps for the owner to decide
README.md or NOTES.md names each of these. I tried them, and they could hurt a user.
- **Another collector's handle can free a whole scene.** Collector B had 2,002 objects. Given
  collector A's first handle as its root, it kept its own first object and freed 2,001, with no
  refusal. Should such a handle be refused?
- **Emptying a scene of a million objects or fewer may give nothing back.** With 500 chains of 2,000
  whole numbers, the first scene went from 30 MB to 1, but the second and third stayed at 53 MB.
  From 1.2 million objects up, every trial without `tasks` was under a fifth.
- **With `tasks`, the memory can take longer than the three seconds in NOTES.md.** While frames ran
  without sleeping, case 6's 147 MB fell to between 36 and 52 MB, and only to 3 MB after four to five
  seconds. A viewer that opens its next file at once can't count on "under a fifth".
- **A quiet scene keeps a poor entry for good.** The budget is 500. In a chain of 2,000 atoms that
  link both ways, give atom 31 a new object as its label. Collect three times from atom 0, once from
  atoms 1,000 and 1,800, and from then on from atoms 1,200 and 200. It settles at 800 visits, where
  no budget gives 1. This was rare, at 3 of 40,000 such histories. But other drawn scenes settled at
  up to three quarters of an ordinary trace's visits, and at over half with no budget.
- **One early write to a long list costs a fifth of its savings for good.** A list of 40,000
  molecules of five objects, written to once between its first two collections, settles at 40,002
  visits, with or without a budget. A frame later, the same write leaves it at 1 or 2.
- **Idle calls under `min_size` never end.** With a `min_size` of 64, a million calls of 50 each
  said that work was left. A caller that loops until none is would hang.

### What else I tried, and found nothing in
- Over a million drawn histories of chains, rings, meshes, lists and shared items, from tens of
  objects to some hundreds of thousands, with budgets, idle calls and emptying. Each ran beside a
  collector with no budget. There was no panic, and no difference in the number of survivors. A few
  large ones with tiny budgets were still making progress when I stopped them.
- Five scenes of 100,000 objects under thirteen kinds of selection or steady editing, with and
  without a budget.
- Idle calls of 4 to 50,000 on six odd shapes of up to three million objects. The longest took 31 ms.
- The memory after emptying two to four million objects, with eight kinds of value and 2 to 40 slots.
- 34 million reuses of one id by collections, and as many by emptying. No old handle came back.
- Optional values, a collector inside a collector, a copied collector, and a budget of 2^56.

## 2027-01-09, at 1fd6e05
I looked where the review above didn't, and found three more bugs. None loses or wrongly keeps an
object. Options are the defaults unless given. A chain's atoms each link to the next and the one
before, and are allocated in that order.

### Bugs, worst first
**1. Under a budget, molecules never settle behind a long list that's rebuilt in each frame.**
- Input: the summary budget is 5,000. Build 60,000 chains of 10 atoms, and never change them. The
  only root is a window of one slot. In each of 5,000 frames, give it a new list that links to every
  chain's last atom, and collect.
- Right answer: 60,002 visits and no cluster dissolved, as with no budget, or if the list links to
  each chain's first atom. The way into each molecule never moves. README.md says that a budget only
  delays the work, that edits don't hold it up, and that the scene then saves about as much as with
  none. The limits that it gives for huge lists don't include this one.
- It did: over the last 500 frames, it averaged 597,698 visits for 600,002 objects, and dissolved
  216,597 clusters that nobody wrote to. So it saves 0.4% in place of 90%, and did no better than
  after 1,500 frames. It settles once the list stops being replaced.
- It's as bad if the list links to each chain's middle, or is itself the root, or with a budget of 0
  and an idle call of 5,000 in each frame. At README.md's own scale, 400,000 chains with a budget of
  50,000 average 3,847,324 visits, where no budget gives 400,002.

**2. Writing to many long lists between idle calls takes gigabytes, and makes those calls stall.**
- Input: the summary budget is 0. The only root links to 4,000 lists, each with 4,100 ions of no
  slots and one spare slot. Allocate each list and then its ions. Collect twice, and make idle calls
  of 50,000 until one summarizes something. Give each list's spare slot a new object, and go on with
  idle calls until no work is left, as README.md's loop does while there's time to spare.
- Right answer: about 635 MB at the peak and 2 ms a call, as without the writes. README.md lets me
  write while the work is half done. It says that a search takes about 16 bytes for each stable
  object, and that a call of 50,000 takes up to 7 ms, or 15 in the crystal.
- It did: the program went from 368 MB to 4,668 MB, which is over 270 bytes an object. The longest
  call took about 335 ms in each of four runs. The scene does settle afterward.
- The extra memory grows as the square of the scene: 1,000 such lists peak at 346 MB in place of
  162, with a call of 40 ms. With a `target_size` of 512, four million objects in 8,000 lists of 520
  peak at 2,641 MB in place of 172. With the budget in collections, and no idle calls, it's slight.

**3. With a `first_wait` of 1, selecting everything keeps a steadily held scene from settling.**
- Input: `first_wait` is 1. The scene links to the first atoms of 100 chains of 2,000. The only root
  is a window whose slot 1 keeps the scene. In each of 3,000 frames, from the very first collection,
  give its slot 0 a new selection that links to all 200,000 atoms, and collect.
- Right answer: about 103 visits, as with a `first_wait` of 2. With no selection it's 102. Rule 7 of
  NOTES.md holds for any options, and README.md says that the lasting root may be just such a window.
  None of their exceptions applies.
- It did: "kept 200,003 and freed 1 in 200,003 visits, saving 0" in each of the last 500 frames, in
  which it dissolved 7 clusters. Swapping the window's two slots saves only 100 visits.
- Three chains are enough to show it. Those do settle if the scene is collected five times before
  the first selection, or if only nine tenths of the atoms are selected.

### A gap for the owner to decide
- **After `collect([])`, a large file slows the summarizing of the next, however small.** README.md
  says that the tables keep their size, but not that this costs frames. Summarize 800,000 molecules
  of five objects, each a root, and free them with `collect([])`. With a budget of 5,000, two chains
  of 2,000 then take 33 frames to settle in place of 3. With 500 they take 311 in place of 11.

### What else I tried
- 30,000 drawn scenes of one-way and two-way chains, rings, trees, lists with links back, random
  graphs, and lists of atoms and bonds. Each ran for 900 frames under six or eight kinds of
  selection, with and without a budget, and none panicked. In the 10,000 with the default options, no
  selection cost more than a sixth of the visits. The rest had drawn options, and led me to bug 3.
  Some others of those also lost a third of their savings or more, nearly all of them scenes of
  under 600 objects. I didn't follow those up.
- Twenty dissolvings in a row, with waits from 1 to 65,535. Every wait was right.
- An object of 2^31 slots, with a link in its last. It was traced, summarized and emptied, and a
  second was refused as full.
- Emptying few objects with many slots: 20,000 of 1,000 slots went from 81 MB to 1, three times over.
- A separate program that adds the package, with values that hold NaN, Maps and handles, and with
  values that can't be copied. It passed `stet release`, and its answers were right.

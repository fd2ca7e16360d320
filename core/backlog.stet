// The stable objects that have yet to be tried for clusters, and the work on them under a budget.

import ./allowance { Allowance }
import ./backoff
import ./clusters { Clusters }
import ./graph { Graph }
import ./holds { Holds }
import ./notes { Freed, Notes, Stable }
import ./object_set { ObjectSet }
import ./options { Options }
import ./pages { ObjectId }
import ./planner { Planner }
import ./scene { Scene, is_connected }
import ./seeds { Seeds }
import ./states { Flags, flags_of, marked, ready }

// A cluster starts with up to this many members, and grows from there.
const first_members = 64

// The ready objects, and those of them that have become so since the last search began.
data Counts { stable: Size = 0, untried: Size = 0 }

// The objects are no longer ready, or are about to be written to.
inline fn Counts.remove(edit self, objects: [ObjectId], notes: Notes) {
  @stable -= objects.size
  if @untried > 0 {
    @untried -= objects.count(object => notes.is_untried(object))
  }
}

// What has to be searched again, after a search has missed some objects or a hold has ended.
// What was missed is first tried without the newly stable objects. Otherwise one that's only ever
// stable for a moment could be the top of every plan, and be gone before any was carried out.
type Retry = no_retry | missed | everything

pub type Backlog {
  counts: Counts = Counts {},
  search: Planner? = none,
  holds: Holds = Holds.new(),
  // A search has been asked for, and hasn't begun yet.
  is_requested: Bool = false,
  retry: Retry = :no_retry,
  // The latest search left out the newly stable objects.
  is_of_missed: Bool = false,
  last_since: Int = 0,
  // How many searches have begun, and the number of the last that was given up.
  searches: Int = 0,
  last_given_up: Int = -1,
  // The collection after the last one whose clusters may have been planned for an earlier scene.
  pub readonly last_doubt: Int = 0,
}

pub fn Backlog.new() -> Backlog { Backlog {} }

// Held objects don't count, since they've been tried, and only collections can end the hold.
pub inline fn Backlog.has_work(self) -> Bool {
  @counts.untried > 0 or (@counts.stable > 0 and (@is_searching() or @must_retry()))
}

pub inline fn Backlog.is_searching(self) -> Bool { @search is not none }

inline fn Backlog.must_retry(self) -> Bool { @retry is not :no_retry }

// Whether the next search leaves out the objects that have become stable since the last began.
pub inline fn Backlog.wants_only_missed(self) -> Bool { @retry is :missed }

// Whether work under a budget has begun, and hasn't come to its end.
pub inline fn Backlog.is_unfinished(self) -> Bool {
  @is_searching() or @must_retry() or not @holds.is_empty()
}

// Whether a search should begin, once none is under way.
pub fn Backlog.is_due(self) -> Bool { @must_retry() or (@is_requested and @counts.untried > 0) }

// A collection is about to begin. `traced` is what the last one's trace came to.
pub inline fn Backlog.note_collection(edit self, traced: [ObjectId], notes: Notes) {
  if edit @search is some(search) { search.keep_guesses(traced, notes) }
}

pub inline fn Backlog.note_sweep(
  edit self,
  stable: Stable,
  freed: [Freed],
  should_search: Bool,
  now: Int,
) {
  @is_requested = should_search or (@is_requested and @counts.untried > 0)
  @counts = Counts { stable: stable.all, untried: stable.untried }
  if edit @search is some(search) { search.forget(freed) }
  if not @holds.is_empty() and @holds.move_on(freed, now) { @retry = :everything }
}

// The root that the search is following has been dropped, so its entries are better chosen afresh.
// But that's never done twice in a row, or a root that keeps moving would hold up the work for
// good.
pub fn Backlog.note_lost_root(edit self) {
  edit search = @search else return
  if @last_given_up < @searches - 1 and search.give_up() { @last_given_up = @searches }
}

// A ready object is about to be written to.
pub fn Backlog.note_write(edit self, object: ObjectId, notes: Notes) {
  @counts.remove([object], notes)
}

// An idle call doesn't wait for the pacer.
pub fn Backlog.request(edit self) { @is_requested = true }

// A search has tried every object at once, and put this many in clusters.
pub fn Backlog.note_whole_search(edit self, joined: Size) {
  @counts = Counts { stable: @counts.stable - joined }
  @is_requested = false
}

// A root is lasting for the next search if it has been listed since the collection that's returned.
// The untried objects ask for `since`, and those that the last search missed for what it went by.
pub inline fn Backlog.take_since(edit self, since: Int, options: Options, now: Int) -> Int {
  // However many searches in a row miss something, every root comes to count as lasting.
  earliest = now - backoff.collections_to_last(options, backoff.max_strikes)
  @last_since = if @must_retry() { min(since, max(@last_since, earliest)) } else { since }
  @last_since
}

// Begins the next search.
pub fn Backlog.start(edit self, options: Options, now: Int) {
  @is_of_missed = @wants_only_missed()
  if not @is_of_missed {
    @counts.untried = 0
    @is_requested = false
  }

  @retry = :no_retry
  @searches += 1
  @search = Planner.new(@counts.stable - @counts.untried, @holds, options, now)
}

// Goes on with the search, until it ends or the allowance does. Returns what it put in clusters.
pub fn Backlog.work(
  edit self,
  graph: Graph,
  edit notes: Notes,
  edit clusters: Clusters,
  edit seeds: Seeds,
  traced: [ObjectId],
  edit allowance: Allowance,
  options: Options,
  now: Int,
  last_change: Int,
) -> ProofOnly<List<ObjectId>> {
  proved require graph.is_valid() and clusters.can_grow(notes, graph.scene, now)
  proved require notes.has_no_marks()
  claim clusters.can_grow(notes, graph.scene, now) and notes.has_no_marks()
  claim notes.has_only_joined(old notes, result) and clusters.keeps_statuses(old clusters)
  claim allowance.objects + result.size == old allowance.objects

  var joined: ProofOnly<List<ObjectId>> = proof_only([])
  edit search = @search else return joined
  var part = List<ObjectId>()
  loop {
    invariant clusters.can_grow(notes, graph.scene, now) and notes.has_no_marks()
    invariant notes.has_only_joined(old notes, joined) and clusters.keeps_statuses(old clusters)

    left = @counts.stable - @counts.untried
    task = search.next_task(
      edit seeds,
      edit @holds,
      graph,
      notes,
      clusters,
      traced,
      left,
      now,
      edit allowance,
    ) else break
    match task {
      :start(entry) => {
        most = min(allowance.objects, max(options.min_size, first_members))
        claim_first_members(entry, most, search.wanted(), graph, edit notes.flags, edit part)
        allowance.steps -= part.sum(member => graph.slot_count(member))
        if part.size >= options.min_size {
          clusters.add(part, graph, edit notes, now)
          allowance.objects -= part.size
          joined = proof_only(joined + part)
          @counts.remove(part, notes)
        } else {
          notes.clear(marked, part)
        }

        search.note_start(part.size, clusters)
      }
      :grow(id, settled) => {
        growth = clusters.grow(id, settled, search.wanted(), graph, edit notes, edit allowance, now)
        joined = proof_only(joined + growth.added)
        @counts.remove(growth.added, notes)
        search.note_growth(growth, clusters.table[id].exits.size, clusters)
      }
      :tidy(id) => {
        allowance.steps -= 2 * clusters.exits_to_check(id)
        if clusters.table[id].summarized_at >= search.started_at {
          clusters.make_borders(id, notes, graph.scene, proof_only(now))
        }

        clusters.replace_neighbors_of(id, notes, graph.scene, proof_only(now))
      }
    }
  }

  if search.is_out_of_date(last_change) { @last_doubt = now + 1 }
  if search.is_done() {
    if search.has_missed() and not @must_retry() {
      @retry = if @is_of_missed { :everything } else { :missed }
    }

    @search = none
  }

  joined
}

// Claims the entry and the wanted objects that it leads to, up to `most` in all, by marking them.
fn claim_first_members(
  entry: ObjectId,
  most: Size,
  wanted: ObjectSet,
  graph: Graph,
  edit flags: [Flags],
  edit part: List<ObjectId>,
) {
  proved require graph.is_valid() and flags_of(flags, entry) == ready and most > 0
  proved require every object: ObjectId {
    if flags_of(flags, object) == ready { graph.scene.has(object) }
  }

  claim has_claimed_members(old flags, flags, part, graph.scene) and part.size <= most

  flags[entry] = ready | marked
  part.clear()
  part.push(entry)
  var next = 0
  while next < part.size {
    source = part[next]
    for target in graph.links(source) {
      invariant has_claimed_members(old flags, flags, part, graph.scene) and part.size <= most

      if part.size == most { return }
      if flags[target] != ready or not wanted.has(target) { continue }
      flags[target] = ready | marked
      part.push(target)
    }

    next += 1
  }
}

// The first leads to the rest. They were ready and are now claimed, and no other has changed.
spec fn has_claimed_members(
  before: [Flags],
  flags: [Flags],
  part: [ObjectId],
  scene: Scene,
) -> Bool {
  is_connected(scene, part) and every object: ObjectId {
    if part.has(object) {
      flags_of(before, object) == ready and flags_of(flags, object) == ready | marked
    } else {
      flags_of(flags, object) == flags_of(before, object)
    }
  }
}

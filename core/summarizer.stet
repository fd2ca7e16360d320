// One search for clusters, done all at once. stages.stet says what each stage is for, and
// planner.stet goes through the same ones in steps.

import ./allowance { Allowance }
import ./clusters { Cluster, Clusters, is_summary }
import ./exits
import ./graph { Graph }
import ./notes { ClusterId, Notes }
import ./pages { ObjectId }
import ./options { Options }
import ./probe { Probe }
import ./scene { is_connected, is_linked_from }
import ./seeds { Seeds }
import ./states { Flags, is_listed, listed, marked, ready }
import ./strays { StrayOrder }
import ./tree { Tree }

// A cluster only takes in stray objects if it links to at least one for this many members. A write
// to any of them would dissolve it, and a few visits aren't worth that risk.
const members_per_stray = 64

type Search {
  options: Options,
  now: Int,
  // The ready objects that it began with, and how many of those it has put in clusters.
  stable: Size,
  joined: Size = 0,
  // The strays that are still claimed, so that no other tree takes them.
  strays: List<ObjectId> = [],
}

// Puts ready objects in clusters, and returns how many. There are `stable` of them, and `scratch`
// has room for as many. `now` is the number of this collection.
pub fn summarize(
  graph: Graph,
  edit notes: Notes,
  edit clusters: Clusters,
  edit seeds: Seeds,
  edit scratch: [ObjectId],
  stable: Size,
  options: Options,
  now: Int,
) -> Size {
  proved require graph.is_valid()
    and clusters.can_grow(notes, graph.scene, now)
    and notes.has_no_marks()
  claim clusters.can_grow(notes, graph.scene, now) and notes.has_no_marks()

  if stable == 0 { return 0 }
  var search = Search { options, now, stable }, tree = Tree.new(stable)
  first_new = clusters.in_use.size
  strays = search.try_forward(graph, edit notes, edit clusters, edit seeds, edit tree, edit scratch)
  search.try_backward(strays, graph, edit notes, edit clusters, tree, edit scratch)
  search.tidy(first_new, graph, notes, edit clusters)
  search.adopt(graph, edit notes, edit clusters)

  first_late = clusters.in_use.size
  search.regroup(strays, graph, edit notes, edit clusters, edit scratch)
  if clusters.in_use.size > first_late {
    search.tidy(first_late, graph, notes, edit clusters)
    search.adopt(graph, edit notes, edit clusters)
  }

  if search.joined > 0 {
    clusters.replace_neighbors(notes, graph.scene, proof_only(now))
  }

  search.joined
}

// Tries the seeds as entries, until every ready object has been claimed. Returns the strays.
fn Search.try_forward(
  edit self,
  graph: Graph,
  edit notes: Notes,
  edit clusters: Clusters,
  edit seeds: Seeds,
  edit tree: Tree,
  edit scratch: [ObjectId],
) -> StrayOrder {
  proved require graph.is_valid() and clusters.can_grow(notes, graph.scene, @now)
  proved require notes.has_no_marks() and @strays.size == 0
  claim clusters.can_grow(notes, graph.scene, @now) and notes.has_no_marks()
  claim @strays.size == 0

  var unclaimed: Int = @stable, steady = 0
  while unclaimed > 0 {
    invariant @is_under_way(graph, notes, clusters)

    seed = seeds.next(graph, notes, clusters)
    @try_entry(seed, graph, edit notes, edit clusters, edit tree, edit scratch)
    unclaimed -= tree.size
    if seeds.are_steady() { steady = @strays.size }
  }

  notes.clear(marked, @strays)
  StrayOrder { found: @strays.take(), steady }
}

// Tries the strays as entries. It takes the tree, so that its memory is free for the later stages.
fn Search.try_backward(
  edit self,
  strays: StrayOrder,
  graph: Graph,
  edit notes: Notes,
  edit clusters: Clusters,
  take tree: Tree,
  edit scratch: [ObjectId],
) {
  proved require graph.is_valid() and clusters.can_grow(notes, graph.scene, @now)
  proved require notes.has_no_marks() and @strays.size == 0
  claim clusters.can_grow(notes, graph.scene, @now) and notes.has_no_marks()
  claim @strays.size == 0

  for turn in 0..strays.found.size {
    invariant @is_under_way(graph, notes, clusters)

    seed = strays.at(turn)
    if notes.flags[seed] != ready { continue }
    @try_entry(seed, graph, edit notes, edit clusters, edit tree, edit scratch)
  }

  notes.clear(marked, @strays.take())
}

// Makes the borders of the clusters from `first_new` on, now that every neighbor is known.
fn Search.tidy(self, first_new: Size, graph: Graph, notes: Notes, edit clusters: Clusters) {
  proved require clusters.can_grow(notes, graph.scene, @now)
  claim clusters.can_grow(notes, graph.scene, @now)

  for at in first_new..clusters.in_use.size {
    clusters.make_borders(clusters.in_use[at], notes, graph.scene, proof_only(@now))
  }
}

// Has each cluster take in its strays, if it links to enough of them.
fn Search.adopt(edit self, graph: Graph, edit notes: Notes, edit clusters: Clusters) {
  proved require graph.is_valid() and clusters.can_grow(notes, graph.scene, @now)
  proved require notes.has_no_marks()
  claim clusters.can_grow(notes, graph.scene, @now) and notes.has_no_marks()

  if @joined == @stable { return }
  for at in 0..clusters.in_use.size {
    id = clusters.in_use[at]
    if clusters.statuses[id].is_dissolved { continue }
    if not should_adopt(clusters, id, exit => notes.flags[exit] == ready) { continue }
    @joined += adopt_strays(graph, edit notes, edit clusters, id, @now)
  }
}

// Makes clusters of the strays that are only too few because another group took some of them. No
// ready object leads to `min_size` afterward, so there's nothing to try again when the roots
// change. This comes after adopting, so that a selection only gets what no other cluster wants.
fn Search.regroup(
  edit self,
  strays: StrayOrder,
  graph: Graph,
  edit notes: Notes,
  edit clusters: Clusters,
  edit scratch: [ObjectId],
) {
  proved require graph.is_valid() and clusters.can_grow(notes, graph.scene, @now)
  proved require notes.has_no_marks() and @strays.size == 0
  claim clusters.can_grow(notes, graph.scene, @now) and notes.has_no_marks()

  if @stable - @joined < @options.min_size { return }
  var probe = Probe.new(@options.min_size), tree: Tree? = none
  for turn in 0..strays.found.size {
    invariant clusters.can_grow(notes, graph.scene, @now) and notes.has_no_marks()

    seed = strays.at(turn)
    if notes.flags[seed] != ready { continue }
    is_top = probe.leads_to_enough(seed, graph, notes, object => notes.flags[object] == ready)
    if not is_top { continue }

    // Most searches never need a tree here.
    var grown = tree.take() else Tree.new(@stable - @joined)
    @try_entry(seed, graph, edit notes, edit clusters, edit grown, edit scratch)
    tree = grown
    notes.clear(marked, @strays.take())
  }
}

// Claims the ready objects that the seed leads to, and makes clusters or strays of them.
fn Search.try_entry(
  edit self,
  seed: ObjectId,
  graph: Graph,
  edit notes: Notes,
  edit clusters: Clusters,
  edit tree: Tree,
  edit scratch: [ObjectId],
) {
  proved require graph.is_valid() and notes.flag(seed) == ready
  proved require @is_under_way(graph, notes, clusters)
  claim @is_under_way(graph, notes, clusters)

  tree.grow(graph, edit notes.flags, seed)
  if tree.size <= @options.target_size {
    @place(tree.all(graph.scene), graph, edit notes, edit clusters)
    return
  }

  tree.cut(notes, @options, edit scratch)
  for number in 0..tree.part_count() {
    invariant clusters.can_grow(notes, graph.scene, @now) and not @strays.has(pages.no_object)
    invariant every object: ObjectId {
      if tree.is_in_parts(object, number, tree.part_count()) {
        notes.flag(object) == ready | marked
      } else {
        @will_unclaim(notes, object)
      }
    }

    size = tree.copy_part(number, edit scratch, graph.scene)
    prove every object in scratch[..size] { tree.is_in_parts(object, number, tree.part_count()) }
    @place(scratch[..size], graph, edit notes, edit clusters)
  }
}

inline fn Search.place(
  edit self,
  part: [ObjectId],
  graph: Graph,
  edit notes: Notes,
  edit clusters: Clusters,
) {
  proved require graph.is_valid() and clusters.can_grow(notes, graph.scene, @now)
  proved require is_connected(graph.scene, part)
  proved require every object in part { notes.flag(object) == ready | marked }
  claim clusters.can_grow(notes, graph.scene, @now)
  claim every object: ObjectId {
    if part.has(object) {
      @will_unclaim(notes, object)
    } else {
      notes.flag(object) == (old notes).flag(object)
        and @strays.has(object) == (old @strays).has(object)
    }
  }

  if part.size < @options.min_size {
    // The backward stage then tries the top first, which is where the trace comes into the group.
    for stray in reverse part { @strays.push(stray) }

    return
  }

  clusters.add(part, graph, edit notes, @now)
  @joined += part.size
}

pub fn should_adopt(clusters: Clusters, id: ClusterId, is_stray: fn(ObjectId) -> Bool) -> Bool {
  cluster = clusters.table[id]
  var strays = cluster.exits.count(is_stray)

  // While a border has its neighbor, only its other exits can lead to a loose object.
  for border in cluster.borders {
    targets = if clusters.has_neighbor(border) { border.others[..] } else { border.exits[..] }
    strays += targets.count(is_stray)
  }

  strays * members_per_stray >= cluster.members.size()
}

// Adds the strays that the cluster leads to, and returns how many. Without this, items that became
// stable after their container did would stay loose for good.
fn adopt_strays(
  graph: Graph,
  edit notes: Notes,
  edit clusters: Clusters,
  id: ClusterId,
  now: Int,
) -> Size {
  proved require graph.is_valid()
    and clusters.can_grow(notes, graph.scene, now)
    and notes.has_no_marks()
  proved require clusters.is_in_use(id) and not clusters.status(id).is_dissolved
  claim clusters.can_grow(notes, graph.scene, now) and notes.has_no_marks()

  var unlimited = Allowance(allowance.no_limit)
  growth = clusters.grow(id, 0, none, graph, edit notes, edit unlimited, now)
  clusters.make_borders(id, notes, graph.scene, proof_only(now))
  growth.added.size
}

spec fn Search.is_under_way(self, graph: Graph, notes: Notes, clusters: Clusters) -> Bool {
  clusters.can_grow(notes, graph.scene, @now)
    and not @strays.has(pages.no_object)
    and every object: ObjectId { @will_unclaim(notes, object) }
}

// A mark that was left behind would make the next trace skip the object.
spec fn Search.will_unclaim(self, notes: Notes, object: ObjectId) -> Bool {
  object == pages.no_object or not states.is_marked(notes.flag(object)) or @strays.has(object)
}

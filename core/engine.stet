// The collector without its users' values or handles: allocation, writes and a collection's phases.

import hint
import ./clusters { Cluster, Clusters, Status }
import ./graph { Graph }
import ./pages { Lanes, ObjectId, PageId }
import ./options { Options }
import ./pacer { Pacer }
import ./report { Report }
import ./states { States }
import ./summarizer
import ./trace { Trace }

pub type Engine {
  options: Options,
  pub readonly graph: Graph = Graph.new(),
  notes: States = States.new(),
  clusters: Clusters = Clusters.new(),
  has_dissolved_cluster: Bool = false,
  tracer: Trace = Trace.new(),
  pacer: Pacer = Pacer.new(),
  collections: Int = 0,
}

pub fn Engine.new(options: Options) -> Engine { Engine { options } }

pub inline fn Engine.allocate(edit self, slot_count: Size) -> ObjectId? {
  tested claim if result is none { identical(self, old self) }

  @graph.add(slot_count, (page, vacant) => @notes.open_page(page, vacant, @options))
}

// This is the write barrier. No link changes in any other way.
pub inline fn Engine.set_link(edit self, object: ObjectId, slot: Int, target: ObjectId) {
  before = @graph.set_link(object, slot, target)
  if @notes.flags[object] != states.fresh and before != target { @note_write(object) }
}

fn Engine.note_write(edit self, object: ObjectId) {
  hint.no_inline()
  if states.is_loose(@notes.flags[object]) {
    @notes.restart_wait(object, @options)
  } else {
    @clusters.statuses[@notes.cluster_of(object)].is_dissolved = true
    @has_dissolved_cluster = true
  }
}

// Returns the entry of the cluster whose summary covers the object, if there is one.
pub fn Engine.entry_of(self, object: ObjectId) -> ObjectId? {
  if states.is_loose(@notes.flags[object]) { return none }
  status = @clusters.statuses[@notes.cluster_of(object)]
  if status.is_dissolved { none } else { status.entry }
}

// Frees all that the roots don't lead to, and calls on_free with those objects, a page at a time.
pub fn Engine.collect(edit self, roots: [ObjectId], on_free: fn(PageId, Lanes)) -> Report {
  tested claim @graph.objects() == (old @graph).reachable_from(roots)

  @collections += 1
  objects_before = @graph.count
  clusters_before = @clusters.in_use.size

  @graph.close_pages()
  @release_dissolved()
  visits = @tracer.run(@graph, edit @notes, @clusters.table, edit @clusters.statuses, roots)
  @sweep_clusters()
  clusters_dissolved = clusters_before - @clusters.in_use.size
  stable = @notes.sweep(edit @graph, on_free)
  should_search = @pacer.should_search(stable.newly, stable.all, @collections)
  newly_summarized = if should_search { @summarize() } else { 0 }

  Report {
    survivors: @graph.count,
    freed: objects_before - @graph.count,
    visits,
    clusters_accepted: @tracer.accepted.size,
    clusters_dissolved,
    newly_summarized,
  }
}

// Makes the members of the clusters that were dissolved since the last collection loose.
fn Engine.release_dissolved(edit self) {
  if not replace(edit @has_dissolved_cluster, false) { return }
  @clusters.remove_where((edit status, cluster) => {
    if status.is_dissolved {
      @notes.release(cluster.members, @options, @collections - cluster.summarized_at)
    }

    status.is_dissolved
  })
}

// If a cluster's entry wasn't reached, its members become loose, and live or die by their own
// marks.
fn Engine.sweep_clusters(edit self) {
  @clusters.remove_where((edit status, cluster) => {
    if not status.is_accepted {
      @notes.release(cluster.members, @options, @collections - cluster.summarized_at)
      return true
    }

    // Its members have no marks, so they can't become loose until the next collection.
    if has_poor_entry(status, cluster, @options) {
      status.is_dissolved = true
      @has_dissolved_cluster = true
    }

    status.is_accepted = false
    status.side_visits = 0
    false
  })
}

// Whether the trace walked so much of a cluster to find the entry that another would be better.
fn has_poor_entry(status: Status, cluster: Cluster, options: Options) -> Bool {
  status.side_visits >= options.min_size and status.side_visits > cluster.members.size() / 8
}

fn Engine.summarize(edit self) -> Size {
  summarizer.summarize(@graph, edit @notes, edit @clusters, @tracer.reached, @options, @collections)
}

// The collector without its users' values or handles: allocation, writes and a collection's phases.

import ./clusters { Cluster, Clusters, Status }
import ./graph { Graph }
import ./header { Header }
import ./pages { ObjectId }
import ./options { Options }
import ./pacer { Pacer }
import ./report { Report }
import ./summarizer
import ./trace { Trace }

pub type Engine {
  options: Options,
  pub readonly graph: Graph = Graph.new(),
  headers: List<Header> = [],
  // The objects that are in no cluster. A sweep looks at these alone.
  loose: List<ObjectId> = [],
  clusters: Clusters = Clusters.new(),
  has_dissolved_cluster: Bool = false,
  tracer: Trace = Trace.new(),
  pacer: Pacer = Pacer.new(),
  collections: Int = 0,
}

pub fn Engine.new(options: Options) -> Engine { Engine { options } }

pub inline fn Engine.allocate(edit self, slot_count: Size) -> ObjectId? {
  tested claim if result is none { identical(self, old self) }

  header = Header.new(@options)
  object =
    try @graph.add(slot_count, (page, _) => { @headers.grow_to(pages.first_of(page + 1), header) })

  @headers[object] = header
  @loose.push(object)
  object
}

// This is the write barrier. No link changes in any other way.
pub inline fn Engine.set_link(edit self, object: ObjectId, slot: Int, target: ObjectId) {
  if @graph.set_link(object, slot, target) == target { return }
  edit header = @headers[object]
  if header.is_loose() {
    header.restart_wait(@options)
  } else {
    @clusters.statuses[header.cluster].is_dissolved = true
    @has_dissolved_cluster = true
  }
}

// Returns the entry of the cluster whose summary covers the object, if there is one.
pub fn Engine.entry_of(self, object: ObjectId) -> ObjectId? {
  header = @headers[object]
  if header.is_loose() { return none }
  status = @clusters.statuses[header.cluster]
  if status.is_dissolved { none } else { status.entry }
}

// Frees all that the roots don't lead to, and calls on_free with each of those objects.
pub fn Engine.collect(edit self, roots: [ObjectId], on_free: fn(ObjectId)) -> Report {
  tested claim @graph.objects() == (old @graph).reachable_from(roots)

  @collections += 1
  objects_before = @graph.count
  clusters_before = @clusters.in_use.size

  @graph.close_pages()
  @release_dissolved()
  @tracer.run(@graph, edit @headers, @clusters.table, edit @clusters.statuses, roots)
  @sweep_clusters()
  clusters_dissolved = clusters_before - @clusters.in_use.size
  (newly_stable, stable) = @sweep_loose(on_free)
  should_search = @pacer.should_search(newly_stable, stable, @collections)
  newly_summarized = if should_search { @summarize() } else { 0 }

  Report {
    survivors: @graph.count,
    freed: objects_before - @graph.count,
    visits: @tracer.visited.size + @tracer.accepted.size,
    clusters_accepted: @tracer.accepted.size,
    clusters_dissolved,
    newly_summarized,
  }
}

// Makes the members of the clusters that were dissolved since the last collection loose.
fn Engine.release_dissolved(edit self) {
  if not replace(edit @has_dissolved_cluster, false) { return }
  @clusters.remove_where((edit status, cluster) => {
    if status.is_dissolved {
      release(cluster, edit @headers, edit @loose, @options, @collections)
    }

    status.is_dissolved
  })
}

// If a cluster's entry wasn't reached, its members become loose, and live or die by their own
// marks.
fn Engine.sweep_clusters(edit self) {
  @clusters.remove_where((edit status, cluster) => {
    if not status.is_accepted {
      release(cluster, edit @headers, edit @loose, @options, @collections)
      return true
    }

    // Its members have no marks, so they can't become loose until the next collection.
    if has_poor_entry(status, cluster, @options) {
      status.is_dissolved = true
      @has_dissolved_cluster = true
    }

    status.is_accepted = false
    status.side_visits = 0
    false
  })
}

// Whether the trace walked so much of a cluster to find the entry that another would be better.
fn has_poor_entry(status: Status, cluster: Cluster, options: Options) -> Bool {
  status.side_visits >= options.min_size and status.side_visits > cluster.members.size / 8
}

fn release(
  cluster: Cluster,
  edit headers: [Header],
  edit loose: List<ObjectId>,
  options: Options,
  now: Int,
) {
  for member in cluster.members {
    headers[member].leave_cluster(options, now - cluster.summarized_at)
  }

  loose.extend(cluster.members)
}

// Frees the loose objects that aren't marked. Returns how many of the rest have just become stable,
// and how many are stable in all.
fn Engine.sweep_loose(edit self, on_free: fn(ObjectId)) -> (Size, Size) {
  var kept = 0, newly_stable: Size = 0, stable: Size = 0
  for at in 0..@loose.size {
    object = @loose[at]
    edit header = @headers[object]
    if header.is_marked {
      header.is_marked = false
      if header.wait == 1 { newly_stable += 1 }
      if header.wait > 0 { header.wait -= 1 }
      if header.wait == 0 { stable += 1 }
      @loose[kept] = object
      kept += 1
    } else {
      @graph.free(pages.page_of(object), pages.bit_of(object))
      on_free(object)
    }
  }

  @loose.truncate(kept)
  (newly_stable, stable)
}

fn Engine.summarize(edit self) -> Size {
  joined = summarizer.summarize(
    @graph,
    edit @headers,
    edit @clusters,
    @tracer.visited,
    @options,
    @collections,
  )
  if joined > 0 { @loose.retain(object => @headers[object].is_loose()) }
  joined
}

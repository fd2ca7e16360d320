// The collector without its users' values or handles: allocation, writes and a collection's phases.

import ./clusters { Cluster, Clusters }
import ./graph { Graph }
import ./header { Header }
import ./link_pool { ObjectId }
import ./options { Options }
import ./report { Report }
import ./summarizer
import ./trace { Trace }

pub type Engine {
  options: Options,
  pub readonly graph: Graph = Graph.new(),
  headers: List<Header> = [],
  // The objects that are in no cluster. A sweep looks at these alone.
  loose: List<ObjectId> = [],
  clusters: Clusters = Clusters.new(),
  has_written_cluster: Bool = false,
  tracer: Trace = Trace.new(),
  collections: Int = 0,
}

pub fn Engine.new(options: Options) -> Engine { Engine { options } }

pub fn Engine.allocate(edit self, slot_count: Size) -> ObjectId? {
  claim if result is none { identical(self, old self) }

  object = try @graph.add(slot_count)
  header = Header.new(@options)
  if object == @headers.size { @headers.push(header) } else { @headers[object] = header }
  @loose.push(object)
  object
}

// This is the write barrier. No link changes in any other way.
pub fn Engine.set_link(edit self, object: ObjectId, slot: Int, target: ObjectId) {
  if @graph.links(object)[slot] == target { return }
  @graph.set_link(object, slot, target)
  edit header = @headers[object]
  if header.is_loose() {
    header.restart_wait(@options)
  } else {
    @clusters.at(header.cluster).is_written = true
    @has_written_cluster = true
  }
}

// Returns the entry of the cluster whose summary covers the object, if there is one.
pub fn Engine.entry_of(self, object: ObjectId) -> ObjectId? {
  header = @headers[object]
  if header.is_loose() { return none }
  cluster = @clusters.at(header.cluster)
  if cluster.is_written { none } else { cluster.entry }
}

// Frees all that the roots don't lead to, and calls on_free with each of those objects.
pub fn Engine.collect(edit self, roots: [ObjectId], on_free: fn(ObjectId)) -> Report {
  @collections += 1
  objects_before = @graph.count
  clusters_before = @clusters.in_use.size
  if @has_written_cluster { @dissolve_where((edit cluster) => cluster.is_written) }
  @has_written_cluster = false

  @tracer.run(@graph, edit @headers, edit @clusters, roots)

  // If a cluster's entry wasn't reached, its members are swept one by one, like any loose object.
  @dissolve_where((edit cluster) => not replace(edit cluster.is_accepted, false))
  clusters_dissolved = clusters_before - @clusters.in_use.size
  newly_stable = @sweep_loose(on_free)
  newly_summarized = if newly_stable > 0 { @summarize() } else { 0 }

  Report {
    survivors: @graph.count,
    freed: objects_before - @graph.count,
    visits: @tracer.visited.size + @tracer.accepted.size,
    clusters_accepted: @tracer.accepted.size,
    clusters_dissolved,
    newly_summarized,
  }
}

// Makes the members of the chosen clusters loose again. They keep their marks.
fn Engine.dissolve_where(edit self, should_dissolve: fn(edit Cluster) -> Bool) {
  @clusters.remove_where((edit cluster) => {
    if not should_dissolve(edit cluster) { return false }
    age = @collections - cluster.summarized_at
    for member in cluster.members { @headers[member].leave_cluster(@options, age) }
    @loose.extend(cluster.members)
    true
  })
}

// Frees the loose objects that aren't marked. Returns how many of the rest have just become stable.
fn Engine.sweep_loose(edit self, on_free: fn(ObjectId)) -> Size {
  var kept = 0, newly_stable: Size = 0
  for at in 0..@loose.size {
    object = @loose[at]
    edit header = @headers[object]
    if header.is_marked {
      header.is_marked = false
      if header.wait == 1 { newly_stable += 1 }
      if header.wait > 0 { header.wait -= 1 }
      @loose[kept] = object
      kept += 1
    } else {
      @graph.free(object)
      on_free(object)
    }
  }

  @loose.truncate(kept)
  newly_stable
}

fn Engine.summarize(edit self) -> Size {
  joined = summarizer.summarize(
    @graph,
    edit @headers,
    edit @clusters,
    @tracer.visited,
    @options,
    @collections,
  )
  if joined > 0 { @loose.retain(object => @headers[object].is_loose()) }
  joined
}

// Works out the same tree and parts as tree.stet, but can stop after any step.
//
// The graph may change between two steps, so a part is only a proposal. Whoever makes a cluster of
// it has to follow the links again.

import ./graph { Graph }
import ./notes { Freed, Notes }
import ./object_set { ObjectSet }
import ./options { Options }
import ./pages { ObjectId, no_object }
import ./reader { Reader }
import ./tree { smallest_branch }

// The nodes are in breadth-first order, so a node's children end where the next one's start.
data Node {
  object: ObjectId,
  first_child: u32 = 0,
  // How many nodes hang from it and haven't been cut off, counting itself.
  size: u32 = 0,
  // So much hung from it that its larger branches are cut off.
  is_split: Bool = false,
}

// Children of one node.
data Span { start: u32, end: u32, is_split: Bool }

// A node whose children are being weighed, from the last to the first.
data Scales { node: Int = 0, child: Int = 0, whole: Int = 1, if_split: Int = 1 }

type Stage = growing | weighing | listing | done

pub data Part { top: ObjectId, size: Size }

pub type Plan {
  // The objects in this tree and in earlier ones, which no later one may take.
  pub claimed: ObjectSet = ObjectSet.new(),
  // The objects in the latest part.
  pub members: ObjectSet = ObjectSet.new(),
  stage: Stage = :done,
  nodes: List<Node> = [],
  // The nodes before this one have all their children.
  grown: Size = 0,
  reading: Reader = Reader {},
  scales: Scales = Scales {},
  // The top of each part that has been found, and how many of those parts have been listed.
  tops: List<u32> = [],
  listed: Size = 0,
  // What's left to list of the next part.
  spans: List<Span> = [],
}

// Making room for every node at once saves a step from having to move them all.
pub fn Plan.new(room: Size) -> Plan {
  var plan = Plan {}
  plan.nodes.reserve(room)
  plan
}

// Begins the seed's tree, unless the seed has been claimed already.
pub inline fn Plan.start(edit self, seed: ObjectId) {
  if not @claimed.add(seed) { return }
  @nodes.clear()
  @nodes.push(Node { object: seed })
  @grown = 0
  @stage = :growing
}

// A freed object is no longer claimed, which is how its node is told from a new object with its id.
pub inline fn Plan.forget(edit self, freed: Freed) {
  @claimed.remove_lanes(freed.page, freed.lanes)
  @members.remove_lanes(freed.page, freed.lanes)
}

pub inline fn Plan.is_done(self) -> Bool { @stage is :done }

// Returns none if the steps run out first. A part comes after the one that it hangs from.
pub fn Plan.next_part(
  edit self,
  graph: Graph,
  notes: Notes,
  options: Options,
  edit steps: Int,
) -> Part? {
  if @stage is :growing { @grow(graph, notes, options, edit steps) }
  if @stage is :weighing { @weigh(notes, options, edit steps) }
  if @stage is :listing { @list_part(notes, options, edit steps) } else { none }
}

inline fn Plan.grow(edit self, graph: Graph, notes: Notes, options: Options, edit steps: Int) {
  while @grown < @nodes.size {
    if steps <= 0 { return }
    if @reading.object == no_object {
      @nodes[@grown].first_child = u32(@nodes.size)
      @reading = Reader { object: @nodes[@grown].object }
    }

    if not @claimed.has(@reading.object) {
      @reading = Reader {}
      @grown += 1
      steps -= 1
      continue
    }

    targets = @reading.next_links(graph)
    for target in targets {
      if notes.is_in_search(target) and @claimed.add(target) {
        @nodes.push(Node { object: target })
      }
    }

    steps -= 1 + targets.size
    if @reading.object == no_object { @grown += 1 }
  }

  @tops.clear()
  @tops.push(0)
  @listed = 0
  @nodes[0].size = u32(@nodes.size)
  @scales = Scales { node: @nodes.size - 1, child: @nodes.size }
  @stage = if @nodes.size > options.target_size { :weighing } else { :listing }
}

// Works up from the leaves.
fn Plan.weigh(edit self, notes: Notes, options: Options, edit steps: Int) {
  edit scales = @scales
  while scales.node >= 0 {
    if steps <= 0 { return }
    if scales.child > @nodes[scales.node].first_child {
      scales.child -= 1
      branch = @nodes[scales.child]
      scales.whole += branch.size
      if not is_large(branch, notes, options) { scales.if_split += branch.size }
      steps -= 1
    } else {
      edit node = @nodes[scales.node]
      node.is_split = scales.whole > options.target_size
      node.size = u32(if node.is_split { scales.if_split } else { scales.whole })
      scales = Scales { node: scales.node - 1, child: scales.child }
      steps -= Int(node.size == 1)
    }
  }

  @stage = :listing
}

inline fn is_large(branch: Node, notes: Notes, options: Options) -> Bool {
  branch.size >= options.min_size
    and branch.size >= smallest_branch(notes.strikes(branch.object), options)
}

inline fn Plan.list_part(edit self, notes: Notes, options: Options, edit steps: Int) -> Part? {
  top = @tops[@listed]
  if @spans.is_empty() {
    @members.clear()
    @spans.push(Span { start: top, end: top + 1, is_split: false })
  }

  while steps > 0 and @spans.pop() is some(span) {
    steps -= 1
    if span.start + 1 < span.end { @spans.push(Span { ..span, start: span.start + 1 }) }
    node = @nodes[span.start]
    if span.is_split and is_large(node, notes, options) {
      @tops.push(span.start)
    } else {
      if @claimed.has(node.object) { _ = @members.add(node.object) }
      end = @nodes.get(span.start + 1)?.first_child else u32(@nodes.size)
      if node.first_child < end {
        @spans.push(Span { start: node.first_child, end, is_split: node.is_split })
      }
    }
  }

  if not @spans.is_empty() { return none }
  @listed += 1
  if @listed == @tops.size { @stage = :done }
  Part { top: @nodes[top].object, size: @nodes[top].size }
}

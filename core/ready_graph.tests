// Builds a graph of ready objects without an engine, for the tests of a search's pieces.

import ./graph { Graph }
import ./notes { Notes }
import ./options { Options }
import ./pages { ObjectId }
import ./states

// The objects all have the same number of slots, so their ids follow on from this one.
pub const first: ObjectId = 64

// The target is an object's position, counting from the first.
pub data Link { slot: Int, target: Int }

// Makes an object for each list of links. All are ready, but those at the `unstable` positions.
pub fn build(links: [List<Link>], slot_count: Size, unstable: [Int] = []) -> (Graph, Notes) {
  var graph = Graph.new(), notes = Notes.new()
  for at, own_links in links {
    if graph.make_room(slot_count) is :opened(page, vacant) {
      notes.open_page(page, vacant, Options {})
    }

    (object, _) = graph.add(slot_count)
    for link in own_links {
      _ = graph.set_link(object, graph.block(object), link.slot, first + u32(link.target))
    }

    if not unstable.has(at) { notes.flags[object] = states.ready }
  }

  (graph, notes)
}

// Reads an object's links a stretch at a time, so that work can stop partway through a huge list.

import ./graph { Graph }
import ./pages { ObjectId, no_object }

pub const most_at_once = 256

// The object is no_object once all its links have been read.
pub data Reader { object: ObjectId = no_object, slot: Size = 0 }

pub inline fn Reader.next_links(edit self, graph: Graph) -> [ObjectId] {
  rest = graph.links(@object)[@slot..]
  if rest.size <= most_at_once { self = Reader {} } else { @slot += most_at_once }
  rest.first_items(most_at_once)
}

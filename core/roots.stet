// The latest list of roots, and how long each has been in it.

import ./object_set { ObjectSet }
import ./pages { ObjectId }

// The root has been in every list since this collection's.
data Arrival { root: ObjectId, collection: Int }

pub type Roots {
  list: List<ObjectId> = [],
  // Each root once, with the earliest first.
  arrivals: List<Arrival> = [],
  // It's left empty.
  scratch: ObjectSet = ObjectSet.new(),
}

pub fn Roots.new() -> Roots { Roots {} }

// Takes the list of collection `now`, and returns whether it differs from the last.
pub fn Roots.replace(edit self, list: [ObjectId], now: Int) -> Bool {
  if list == @list { return false }
  for root in list { _ = @scratch.add(root) }
  @arrivals.retain(arrival => @scratch.remove(arrival.root))
  for root in list {
    if @scratch.remove(root) { @arrivals.push(Arrival { root, collection: now }) }
  }

  @scratch.clear()
  @list.clear()
  @list.extend(list)
  true
}

// The lasting roots are in the order of the list, and the recent ones in that of their arrival.
pub data Ranked { lasting: List<ObjectId>, recent: List<ObjectId> }

// A root is lasting if it arrived by the given collection, or if no other arrived before it.
pub fn Roots.rank(edit self, since: Int) -> Ranked {
  latest = max(since, @arrivals.first()?.collection else since)
  first_recent = @arrivals.partition_point(arrival => arrival.collection <= latest)
  if first_recent == @arrivals.size { return Ranked { lasting: @list, recent: [] } }
  recent = @arrivals[first_recent..].map(arrival => arrival.root)
  for root in recent { _ = @scratch.add(root) }
  lasting = @list.filter(root => not @scratch.has(root))
  @scratch.clear()
  Ranked { lasting, recent }
}

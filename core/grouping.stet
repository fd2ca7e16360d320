// Sorts a cluster's exits by the neighbor that each leads into, by counting.

import ./notes { ClusterId }
import ./pages { ObjectId, no_object }
import ./scene { are_distinct }

// It stands for an exit that leads into no cluster's middle, and sorts last.
pub const no_cluster: ClusterId = 0xffff_ffff

// `entered` has a neighbor for each exit. Returns the neighbors in order, and the exits in the
// order of their neighbors. Each neighbor's tally goes from 0 to the end of its group.
pub fn by_neighbor(
  exits: [ObjectId],
  entered: [ClusterId],
  edit tallies: [u32],
) -> (List<ClusterId>, List<ObjectId>) {
  proved require exits.size == entered.size and every tally in tallies { tally == 0 }
  claim are_the_neighbors(result.0, entered) and result.1.size == exits.size
  claim every id: ClusterId {
    if id < tallies.size {
      tallies[id] == if result.0.has(id) { start_of(entered, id + 1) } else { 0 }
    }
  }

  claim every at in 0..exits.size {
    is_placed(result.1, entered, exits[at], entered[at], start_of(entered, entered[at] + 1))
  }

  claim every id: ClusterId {
    is_filled(result.1, exits, entered, id, start_of(entered, id + 1))
  }

  neighbors = count_exits(entered, edit tallies)
  var last = find_starts(neighbors, proof_only(entered), edit tallies)

  // Each tally is the position of its group, and moves on as the group is filled in.
  var sorted = List.filled(exits.size, no_object)
  for at, neighbor in entered {
    invariant sorted.size == exits.size and last == filled_to(entered, no_cluster, at)
    invariant every id: ClusterId {
      if id < tallies.size {
        tallies[id] == if neighbors.has(id) { filled_to(entered, id, at) } else { 0 }
      }
    }

    invariant every done in 0..at {
      is_placed(sorted, entered, exits[done], entered[done], filled_to(entered, entered[done], at))
    }

    invariant every id: ClusterId {
      is_filled(sorted, exits, entered, id, filled_to(entered, id, at))
    }

    proof next_place_is_unused(entered, at)
    edit position = if neighbor == no_cluster { last } else { tallies[neighbor] }
    sorted[position] = exits[at]
    position += 1
  }

  proof groups_fill_up(entered)
  (neighbors, sorted)
}

inline fn count_exits(entered: [ClusterId], edit tallies: [u32]) -> List<ClusterId> {
  proved require every tally in tallies { tally == 0 }
  claim are_the_neighbors(result, entered)
  claim every id: ClusterId {
    if id < tallies.size {
      tallies[id] == if result.has(id) { entered.count_of(id) } else { 0 }
    }
  }

  var neighbors = List<ClusterId>()
  for at, neighbor in entered {
    invariant are_distinct(neighbors)
    invariant every id: ClusterId {
      neighbors.has(id) == (id != no_cluster and entered[..at].has(id))
    }

    invariant every id: ClusterId {
      if id < tallies.size {
        tallies[id] == if id == no_cluster { 0 } else { entered[..at].count_of(id) }
      }
    }

    if neighbor == no_cluster { continue }
    if tallies[neighbor] == 0 { neighbors.push(neighbor) }
    tallies[neighbor] += 1
  }

  neighbors.sort()
  neighbors
}

// Turns each tally into the position of its group, and returns the position after those groups.
inline fn find_starts(
  neighbors: [ClusterId],
  entered: ProofOnly<[ClusterId]>,
  edit tallies: [u32],
) -> u32 {
  proved require are_the_neighbors(neighbors, entered)
  proved require every id: ClusterId {
    if id < tallies.size {
      tallies[id] == if neighbors.has(id) { entered.count_of(id) } else { 0 }
    }
  }

  claim result == start_of(entered, no_cluster)
  claim every id: ClusterId {
    if id < tallies.size {
      tallies[id] == if neighbors.has(id) { start_of(entered, id) } else { 0 }
    }
  }

  proof groups_follow_on(neighbors, entered)
  var last: u32 = 0
  for at, neighbor in neighbors {
    invariant last == start_of(entered, neighbors.get(at) else no_cluster)
    invariant every id: ClusterId {
      if id < tallies.size {
        tallies[id]
          == if neighbors[..at].has(id) { start_of(entered, id) } else { (old tallies)[id] }
      }
    }

    (tallies[neighbor], last) = (last, last + tallies[neighbor])
  }

  last
}

// The rest is only for claims, and is never compiled into a program.

pub spec fn are_the_neighbors(neighbors: [ClusterId], entered: [ClusterId]) -> Bool {
  (every at in 0..neighbors.size {
    every earlier in 0..at { neighbors[earlier] < neighbors[at] }
  }) and every id: ClusterId { neighbors.has(id) == (id != no_cluster and entered.has(id)) }
}

// Where a neighbor's group starts.
pub spec fn start_of(entered: [ClusterId], id: Int) -> Int {
  opaque

  claim 0 <= result <= entered.size

  entered.count(other => other < id)
}

// Where a group has got to, once so many exits have been placed.
spec fn filled_to(entered: [ClusterId], id: ClusterId, placed: Int) -> Int {
  opaque

  require 0 <= placed <= entered.size
  claim placed > 0 or result == start_of(entered, id)

  start_of(entered, id) + entered[..placed].count_of(id)
}

// The exit is in its neighbor's group, before `end`.
pub spec fn is_placed(
  sorted: [ObjectId],
  entered: [ClusterId],
  exit: ObjectId,
  id: ClusterId,
  end: Int,
) -> Bool {
  any at in 0..sorted.size { start_of(entered, id) <= at < end and sorted[at] == exit }
}

// Up to `end`, the neighbor's group has only exits that lead into it.
pub spec fn is_filled(
  sorted: [ObjectId],
  exits: [ObjectId],
  entered: [ClusterId],
  id: ClusterId,
  end: Int,
) -> Bool {
  every at in 0..sorted.size {
    if start_of(entered, id) <= at < end {
      any from in 0..min(exits.size, entered.size) {
        exits[from] == sorted[at] and entered[from] == id
      }
    }
  }
}

proof fn starts_are_in_order(entered: [ClusterId], low: Int, high: Int) {
  require low <= high
  claim start_of(entered, low) <= start_of(entered, high)
  claim if every id in entered { not low <= id < high } {
    start_of(entered, low) == start_of(entered, high)
  }
}

proof fn groups_fill_up(entered: [ClusterId]) {
  claim every id: ClusterId {
    filled_to(entered, id, entered.size) == start_of(entered, id + 1)
  }
}

proof fn next_place_is_unused(entered: [ClusterId], at: Int) {
  require 0 <= at < entered.size
  claim every id: ClusterId {
    filled_to(entered, id, at + 1)
      == filled_to(entered, id, at) + if id == entered[at] { 1 } else { 0 }
  }

  claim start_of(entered, entered[at]) <= filled_to(entered, entered[at], at)

  claim every id: ClusterId {
    not start_of(entered, id) <= filled_to(entered, entered[at], at) < filled_to(entered, id, at)
  }
}

// Each group starts where the one before it ends, and the last ends where the exits do.
pub proof fn groups_follow_on(neighbors: [ClusterId], entered: [ClusterId]) {
  require are_the_neighbors(neighbors, entered)
  claim start_of(entered, neighbors.get(0) else no_cluster) == 0

  claim every at in 0..neighbors.size {
    end = start_of(entered, neighbors[at] + 1)
    end == start_of(entered, neighbors[at]) + entered.count_of(neighbors[at])
      and end == start_of(entered, neighbors.get(at + 1) else no_cluster)
  } by {
    starts_are_in_order(entered, neighbors[at] + 1, neighbors.get(at + 1) else no_cluster)
  }

  claim start_of(entered, no_cluster + 1) == entered.size
}

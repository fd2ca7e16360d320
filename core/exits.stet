// Finds the objects outside a new or growing cluster that its members link to.

import ./allowance { Allowance }
import ./clusters { is_summary }
import ./graph { Graph, batch_size }
import ./notes { ClusterId, Members, Notes }
import ./object_set { ObjectSet }
import ./pages { ObjectId }
import ./scene { is_connected, is_linked_from, links_to }
import ./states { Flags, flags_of, is_listed, listed, ready }

// Returns each exit once, in the order of the members in `part`. The members have to be listed, as
// join leaves them, and nothing is listed afterward.
pub fn find(graph: Graph, edit notes: Notes, part: [ObjectId], members: Members) -> List<ObjectId> {
  proved require graph.is_valid() and every object in part { graph.scene.has(object) }
  proved require not part.has(pages.no_object)
  proved require every object: ObjectId {
    members.has(object) == part.has(object)
      and is_listed(notes.flag(object)) == (object == pages.no_object or part.has(object))
  }

  claim every target: ObjectId {
    result.has(target)
      == (is_linked_from(graph.scene, part, target)
        and target != pages.no_object
        and not part.has(target))
  }

  claim every object: ObjectId {
    before = (old notes).flag(object)
    notes.flag(object) == if part.has(object) { before & ~listed } else { before }
  }

  var exits = List<ObjectId>()
  if not is_plainly_closed(graph, notes.flags, members) {
    exits = list_targets(graph, edit notes.flags, part)
  }

  notes.unlist(members)
  notes.clear(listed, exits)
  exits
}

// A quick test for a cluster with no exits, which reads whole pages straight through.
fn is_plainly_closed(graph: Graph, flags: [Flags], members: Members) -> Bool {
  proved require graph.is_valid()
  claim if result {
    every member: ObjectId {
      every target: ObjectId {
        if members.has(member) and links_to(graph.scene, member, target) {
          is_listed(flags_of(flags, target))
        }
      }
    }
  }

  if members.whole_pages.is_empty() { return false }
  for at, page in members.whole_pages {
    invariant every member: ObjectId {
      every target: ObjectId {
        if members.whole_pages[..at].has(pages.page_of(member))
            and links_to(graph.scene, member, target) {
          is_listed(flags_of(flags, target))
        }
      }
    }

    if not are_listed(graph.page_links(page) else return false, flags) { return false }
  }

  members.others.all(member => are_listed(graph.links(member), flags))
}

inline fn are_listed(targets: [ObjectId], flags: [Flags]) -> Bool {
  claim if result {
    every target in targets { is_listed(flags_of(flags, target)) }
  }

  var common = listed
  for at, target in targets {
    invariant common == 0
      or (common == listed and every done in 0..at { is_listed(flags_of(flags, targets[done])) })

    common &= flags[target]
  }

  common != 0
}

fn list_targets(graph: Graph, edit flags: [Flags], part: [ObjectId]) -> List<ObjectId> {
  proved require graph.is_valid() and every object in part { graph.scene.has(object) }
  claim has_listed(old flags, flags, result)
  claim every target: ObjectId {
    result.has(target)
      == (is_linked_from(graph.scene, part, target) and not is_listed(flags_of(old flags, target)))
  }

  var exits = List<ObjectId>()
  for at, member in part {
    invariant has_listed(old flags, flags, exits)
    invariant every target: ObjectId {
      exits.has(target)
        == (is_linked_from(graph.scene, part[..at], target)
          and not is_listed(flags_of(old flags, target)))
    }

    if at % batch_size == 0 {
      graph.prefetch_links(part[min(at + batch_size, part.size)..])
    }

    targets = graph.links(member)
    spec before = exits
    for slot, target in targets {
      invariant every other: ObjectId {
        exits.has(other)
          == (before.has(other)
            or (targets[..slot].has(other) and not is_listed(flags_of(old flags, other))))
      }

      add(edit flags, target, edit exits)
    }
  }

  exits
}

// Takes a cluster's exits off the end of `pending`, down to `floor` or until the allowance runs
// out. Returns the wanted ready objects, whose links it adds to `pending`, and those that are still
// exits.
pub fn follow(
  edit pending: List<ObjectId>,
  floor: Size,
  wanted: read ObjectSet?,
  id: ClusterId,
  members: ProofOnly<List<ObjectId>>,
  graph: Graph,
  edit notes: Notes,
  edit allowance: Allowance,
) -> (List<ObjectId>, List<ObjectId>) {
  proved require graph.is_valid() and notes.fits(graph.scene)
  proved require is_summary(graph.scene, members, pending)
  proved require every object: ObjectId {
    members.has(object) == (notes.is_member(object) and notes.cluster_number(object) == id)
  }

  claim every object: ObjectId { notes.flag(object) == (old notes).flag(object) }
  claim every object in result.0 { notes.flag(object) == ready }
  claim allowance.objects + result.0.size == old allowance.objects
  claim is_summary(graph.scene, members + result.0, pending + result.1)

  var added = List<ObjectId>(), found = List<ObjectId>()
  spec var order: List<ObjectId> = members
  while pending.size > floor and allowance.steps > 0 {
    invariant order == members + added and is_connected(graph.scene, order)
    invariant every object: ObjectId {
      order.has(object) == (members.has(object) or added.has(object))
    }

    invariant every object: ObjectId {
      (was, now) = ((old notes).flag(object), notes.flag(object))
      if added.has(object) {
        was == ready and now == ready | listed
      } else if found.has(object) {
        is_listed(now) and now & ~listed == was
      } else {
        now == was
      }
    }

    invariant every object: ObjectId {
      is_known = found.has(object) or pending.has(object)
      if is_linked_from(graph.scene, order, object) {
        is_known or object == pages.no_object or order.has(object)
      } else {
        not is_known
      }
    }

    target = pending[pending.size - 1]
    is_joining = notes.flags[target] == ready and not (wanted is some(set) and not set.has(target))
    if is_joining and allowance.objects == 0 { break }
    _ = pending.pop()
    allowance.steps -= 1
    if is_joining {
      notes.flags[target] |= listed
      added.push(target)
      allowance.objects -= 1
      proof scene.one_more(graph.scene, order, target)
      spec order = order + [target]
      pending.extend(graph.links(target))
    } else if not notes.is_in(target, id) {
      add(edit notes.flags, target, edit found)
    }
  }

  notes.clear(listed, added)
  notes.clear(listed, found)
  (added, found)
}

// Lists the target as an exit, unless it's listed already.
inline fn add(edit flags: [Flags], target: ObjectId, edit exits: List<ObjectId>) {
  spec is_new = not is_listed(flags_of(old flags, target))

  claim every object: ObjectId {
    exits.has(object) == ((old exits).has(object) or (is_new and object == target))
  }

  claim is_listed(flags_of(flags, target))
  claim every object: ObjectId {
    if is_new and object == target {
      flags_of(flags, object) & ~listed == flags_of(old flags, object)
    } else {
      flags_of(flags, object) == flags_of(old flags, object)
    }
  }

  if flags[target] & listed != 0 { return }
  flags[target] |= listed
  exits.push(target)
}

// The flags differ only in that the exits are now listed.
spec fn has_listed(before: [Flags], flags: [Flags], exits: [ObjectId]) -> Bool {
  every object: ObjectId {
    (was, now) = (flags_of(before, object), flags_of(flags, object))
    if exits.has(object) {
      is_listed(now) and not is_listed(was) and now & ~listed == was
    } else {
      now == was
    }
  }
}

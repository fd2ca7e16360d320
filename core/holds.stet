// Small molecules that have lost their container before they could all join its cluster.
//
// Tried at once, each would get a tiny cluster of its own, and those never merge. So searches leave
// them alone for as long as they would have waited, had the cluster been finished and dissolved.

import ./notes { Freed }
import ./object_set { ObjectSet }
import ./pages { Lanes, PageId }

// Searches leave the objects alone until this collection.
data Hold { objects: List<(PageId, Lanes)>, until: Int }

// A container that's lost before its cluster is begun gets no longer wait, so that could go on for
// good. Its molecules are only held this many times in a row.
const most_false_starts = 2

pub type Holds { list: List<Hold> = [], false_starts: Int = 0 }

pub fn Holds.new() -> Holds { Holds {} }

pub inline fn Holds.is_empty(self) -> Bool { @list.is_empty() }

pub fn Holds.add(edit self, objects: ObjectSet, until: Int) {
  @list.push(Hold { objects: objects.by_page(), until })
}

// A container's cluster has been begun.
pub fn Holds.note_start(edit self) { @false_starts = 0 }

// A container was lost before its cluster was begun. Returns whether its molecules may be held.
pub fn Holds.note_false_start(edit self) -> Bool {
  @false_starts = (@false_starts + 1) % (most_false_starts + 1)
  @false_starts > 0
}

pub fn Holds.add_to(self, edit set: ObjectSet) {
  for hold in @list {
    for (page, lanes) in hold.objects { set.add_lanes(page, lanes) }
  }
}

// Called in each collection, and returns whether any hold has ended.
pub fn Holds.move_on(edit self, freed: [Freed], now: Int) -> Bool {
  count = @list.size
  @list.retain(hold => hold.until > now)

  // A new object may be given a freed one's id.
  var gone = ObjectSet.new()
  for each_page in freed { gone.add_lanes(each_page.page, each_page.lanes) }
  for edit hold in @list {
    for edit held in hold.objects { held.1 &= ~gone.lanes_in(held.0) }
  }

  @list.size < count
}

// Small molecules that have lost their container before they could all join its cluster.
//
// Tried at once, each would get a tiny cluster of its own, and those never merge. So searches leave
// them alone for as long as they would have waited, had the cluster been finished and dissolved.

import ./object_set { ObjectSet }
import ./states { Freed }

// Searches leave the objects alone until this collection.
data Hold { objects: ObjectSet, until: Int }

pub type Holds { list: List<Hold> = [] }

pub fn Holds.new() -> Holds { Holds {} }

pub inline fn Holds.is_empty(self) -> Bool { @list.is_empty() }

pub fn Holds.add(edit self, take objects: ObjectSet, until: Int) {
  @list.push(Hold { objects, until })
}

pub fn Holds.add_to(self, edit set: ObjectSet) {
  for hold in @list { set.add_all(hold.objects) }
}

// Called in each collection, and returns whether any hold has ended.
pub fn Holds.move_on(edit self, freed: [Freed], now: Int) -> Bool {
  count = @list.size
  @list.retain(hold => hold.until > now)
  for edit hold in @list {
    for each_page in freed { hold.objects.remove_lanes(each_page.page, each_page.lanes) }
  }

  @list.size < count
}

// Objects that are waiting for their turn in a walk, first in and first out.

import ./object_set { ObjectSet }
import ./pages { ObjectId, no_object }

// The items that have been taken stay in the list until it's cleared.
pub data Queue { items: List<ObjectId> = [], taken: Size = 0 }

pub inline fn Queue.push(edit self, item: ObjectId) { @items.push(item) }

pub inline fn Queue.pop(edit self) -> ObjectId? {
  item = try @items.get(@taken)
  @taken += 1
  item
}

// Drops the next item if it isn't in the set, and returns whether it did.
pub inline fn Queue.skip_unless_in(edit self, kept: ObjectSet) -> Bool {
  is_gone = @items.get(@taken) is some(item) and not kept.has(item)
  if is_gone { @taken += 1 }
  is_gone
}

// The others become no_object, which the walk has always seen.
pub fn Queue.keep_only(edit self, kept: ObjectSet) {
  for edit item in @items[@taken..] {
    if not kept.has(item) { item = no_object }
  }
}

pub fn Queue.clear(edit self) {
  @items.clear()
  @taken = 0
}

// A set of objects, with a bit for each. Emptying it only takes as long as filling it did.
//
// It takes room for every id up to its highest, however few it has. So never keep one for each of
// many groups.

import ./pages { Lanes, ObjectId, PageId, bit_of, each_lane, first_of, page_of }

pub type ObjectSet { lanes: List<Lanes> = [], used: List<PageId> = [] }

pub fn ObjectSet.new() -> ObjectSet { ObjectSet {} }

pub inline fn ObjectSet.has(self, object: ObjectId) -> Bool {
  @lanes.get(page_of(object)) is some(lanes) and lanes & bit_of(object) != 0
}

// Returns false if it's there already.
pub inline fn ObjectSet.add(edit self, object: ObjectId) -> Bool {
  if page_of(object) >= @lanes.size { @lanes.grow_to(page_of(object) + 1, 0) }
  edit lanes = @lanes[page_of(object)]
  if lanes & bit_of(object) != 0 { return false }
  if lanes == 0 { @used.push(page_of(object)) }
  lanes |= bit_of(object)
  true
}

// Returns false if it wasn't there.
pub inline fn ObjectSet.remove(edit self, object: ObjectId) -> Bool {
  if not @has(object) { return false }
  @lanes[page_of(object)] &= ~bit_of(object)
  true
}

pub inline fn ObjectSet.add_all(edit self, other: ObjectSet) {
  for page in other.used { @add_lanes(page, other.lanes[page]) }
}

pub inline fn ObjectSet.add_lanes(edit self, page: PageId, lanes: Lanes) {
  if lanes == 0 { return }
  if page >= @lanes.size { @lanes.grow_to(page + 1, 0) }
  if @lanes[page] == 0 { @used.push(page) }
  @lanes[page] |= lanes
}

pub inline fn ObjectSet.lanes_in(self, page: PageId) -> Lanes { @lanes.get(page) else 0 }

// A page's objects come up again if removing has emptied it, and some were added after that.
pub inline fn ObjectSet.for_each(self, visit: fn(ObjectId)) {
  for page in @used {
    each_lane(@lanes[page], lane => visit(u32(first_of(page) + lane)))
  }
}

// Takes room for just the pages that have been used.
pub fn ObjectSet.by_page(self) -> List<(PageId, Lanes)> { @used.map(page => (page, @lanes[page])) }

pub fn ObjectSet.remove_all(edit self, other: ObjectSet) {
  for page in other.used { @remove_lanes(page, other.lanes[page]) }
}

pub inline fn ObjectSet.remove_lanes(edit self, page: PageId, lanes: Lanes) {
  if page < @lanes.size { @lanes[page] &= ~lanes }
}

pub fn ObjectSet.clear(edit self) {
  for page in @used { @lanes[page] = 0 }
  @used.clear()
}

// Decides which collections search for new clusters. A search looks at every stable loose object,
// so among millions that can't be grouped, one in each collection would cost more than the trace
// does.

// A search among this many objects is too quick to be worth putting off.
const small_search = 4096

// The most collections that may pass between searches, while any object is waiting for one.
const longest_gap = 32

pub type Pacer {
  // The objects that have become stable since the last search.
  unsearched: Size = 0,
  last_search: Int = 0,
}

pub fn Pacer.new() -> Pacer { Pacer {} }

// `stable` counts all the stable loose objects, including the new ones.
pub fn Pacer.should_search(edit self, newly_stable: Size, stable: Size, now: Int) -> Bool {
  spec waiting = old @unsearched + newly_stable

  // A quiet scene is never searched, and no object is forgotten or put off for good.
  claim if waiting == 0 { not result }
  claim if waiting > 0 and (stable <= small_search or now - old @last_search >= longest_gap) {
    result
  }

  claim if not result { @unsearched == waiting and @last_search == old @last_search }

  @unsearched += newly_stable
  is_worthwhile = stable <= small_search or @unsearched >= stable / 8
  if @unsearched == 0 or not (is_worthwhile or now - @last_search >= longest_gap) { return false }
  @note_search(now)
  true
}

pub inline fn Pacer.note_search(edit self, now: Int) {
  @unsearched = 0
  @last_search = now
}

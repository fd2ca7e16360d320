// Seeds for the objects that a walk under a budget has missed, as it does behind a long list that's
// replaced before it has all been read. A trace is never cut short, so they're tried in the order
// that it came to them, which puts a real way into each molecule first.

import ./notes { Notes }
import ./object_set { ObjectSet }
import ./pages { ObjectId }

pub type Guesses {
  // What's left of an earlier trace's order. Until there is one, the guesses are the latest's.
  kept: List<ObjectId>? = none,
  taken: Size = 0,
  // Some tree has been planned from a guess.
  pub were_used: Bool = false,
}

pub fn Guesses.new() -> Guesses { Guesses {} }

// `traced` is what the last trace came to, in order.
pub inline fn Guesses.next(edit self, traced: [ObjectId]) -> ObjectId? {
  order = if @kept is some(kept) { kept[..] } else { traced }
  guess = try order.get(@taken)
  @taken += 1
  guess
}

// The next trace is about to replace this one, and will come to its objects at other positions.
pub fn Guesses.keep(edit self, traced: [ObjectId], claimed: ObjectSet, notes: Notes) {
  if @taken == 0 or @kept is not none { return }
  @kept = traced[@taken..].filter(object => notes.is_in_search(object) and not claimed.has(object))
  @taken = 0
}

// The order in which a search tries its strays again, with or without a budget.

import ./pages { ObjectId }

// The strays of the forward stage, as it found them, with each group's top last. So many at the
// start are steadily held.
pub data StrayOrder { found: List<ObjectId> = [], steady: Size = 0 }

// They're tried from the last to the first, since objects that only link to earlier ones group well
// backward. The steadily held ones go before the others, or a selection would take them.
pub inline fn StrayOrder.at(self, turn: Size) -> ObjectId {
  end = if turn < @steady { @steady } else { @steady + @found.size }
  @found[end - 1 - turn]
}

// Returns none once all have had their turn.
pub inline fn StrayOrder.get(self, turn: Size) -> ObjectId? {
  if turn < @found.size { @at(turn) } else { none }
}

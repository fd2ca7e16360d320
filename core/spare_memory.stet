// Prompts the runtime to give freed memory back to the system, once a collector has been emptied.
//
// The runtime may keep freed memory for reuse, at times over half of a scene's, and has no call
// that returns it. But it does that when it's asked for a block that's too large to fit in what it
// has kept. So this reserves one for a moment. test/memory.sh fails without it.
//
// The block is never written to, but counts toward a task's limit on memory. If it were larger than
// what has just been freed, emptying could stop the task. So each large table has a `least_bytes`
// beside it, which must never count more than the table takes. Engine.least_bytes adds them up, and
// core/engine.tests compares each with its table's size.

// The runtime counts small blocks, such as the emptied tables, some 12 KB at a time.
const headroom = 128 << 10

// There's no asking for the size of a T, but a list of these takes as much as the freed values did,
// and so many bytes more for each.
type Padded<T: Owned, padding> = (T?, [u8; padding])

// The collector has just freed a T? for each of its ids, and at least `table_bytes` of tables.
pub fn give_back<T: Owned>(ids: Size, table_bytes: Size) {
  room = table_bytes - headroom
  if room <= 0 { return }

  // None of these is larger than what was freed. The first comes near it if the tables took about
  // 8 bytes an id, the second if they took 16, and the last if they took far more than the values.
  reserve_briefly<Padded<T, 8>>(min(ids, room / 8))
  reserve_briefly<Padded<T, 16>>(min(ids, room / 16))
  reserve_briefly<u8>(ids + room)
}

fn reserve_briefly<Item: Owned>(count: Size) {
  var block = List<Item>()
  block.reserve(count)
}

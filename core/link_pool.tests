type Step = allocate(u8) | release(u8)

test "blocks start empty and never overlap" (steps: List<Step>) {
  // Each block is filled with the number of the step that made it.
  var pool = LinkPool.new(), held = List<(Block, u32)>()
  for number, step in steps {
    match step {
      :allocate(size) => {
        block = pool.allocate(size) else panic("there's room")
        expect pool.links(block) == List.filled(size, no_object)
        pool.links(block).fill(u32(number))
        held.push((block, u32(number)))
      }
      :release(pick) => if not held.is_empty() {
        pool.release(held.swap_remove(Int(pick) % held.size).0)
      }
    }

    for (block, filler) in held { expect pool.links(block) == List.filled(block.size, filler) }
  }
}

test "a list that's replaced by ever longer ones reuses their blocks" {
  var pool = LinkPool.new()
  for size in 0..2000 { pool.release(pool.allocate(size) else panic("there's room")) }
  expect pool.slots.size < 5000
}

test "a block that 32 bits can't address is refused" {
  var pool = LinkPool.new()
  expect pool.allocate(each((1 << 31) + 1, 1 << 32, 1 << 56)) is none
  expect pool.slots.is_empty()
}

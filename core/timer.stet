// An object's wait and its strikes, packed into a number that a column can hold.

import ./backoff { Strikes }
import ./options { Options }

pub type Timer = u32 where it < 17 << 16

// How many more collections the object has to survive unchanged before it counts as stable.
pub inline fn wait(timer: Timer) -> Int { Int(timer % 0x1_0000) }

pub inline fn strikes(timer: Timer) -> Strikes { u8(timer / 0x1_0000) }

pub inline fn start(options: Options, count: Strikes) -> Timer {
  claim strikes(result) == count and wait(result) == backoff.wait_for(options, count)

  u32(count) * 0x1_0000 + u32(backoff.wait_for(options, count))
}

pub inline fn count_down(timer: Timer) -> Timer {
  require wait(timer) > 0
  claim strikes(result) == strikes(timer) and wait(result) == wait(timer) - 1

  timer - 1
}

// A member's timer, once its cluster has been dissolved at the given age.
pub inline fn after_dissolving(timer: Timer, options: Options, age: Int) -> Timer {
  claim strikes(result) == backoff.strikes_after_dissolving(options, strikes(timer), age)
  claim wait(result) == backoff.wait_for(options, strikes(result)) and wait(result) > 0

  start(options, backoff.strikes_after_dissolving(options, strikes(timer), age))
}

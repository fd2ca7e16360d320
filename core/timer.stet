// An object's wait and its strikes, packed into a number that a column can hold.

import ./backoff { Strikes, max_strikes }
import ./options { Options }

// A timer is its wait, plus this for each strike. Every wait is less.
const per_strike = 0x1_0000

pub type Timer = u32 where it < (max_strikes + 1) * per_strike

// How many more collections the object has to survive unchanged before it counts as stable.
pub inline fn wait(timer: Timer) -> Int { Int(timer % per_strike) }

pub inline fn is_over(number: u32) -> Bool {
  claim if Timer.of(number) is some(timer) { result == (wait(timer) == 0) }

  number % per_strike == 0
}

pub inline fn strikes(timer: Timer) -> Strikes { u8(timer / per_strike) }

pub inline fn start(options: Options, count: Strikes) -> Timer {
  claim strikes(result) == count and wait(result) == backoff.wait_for(options, count)

  u32(count) * per_strike + u32(backoff.wait_for(options, count))
}

pub inline fn count_down(timer: Timer) -> Timer {
  require wait(timer) > 0
  claim strikes(result) == strikes(timer) and wait(result) == wait(timer) - 1

  timer - 1
}

// A member's timer, once its cluster has been dissolved at the given age.
pub inline fn after_dissolving(timer: Timer, options: Options, age: Int) -> Timer {
  claim strikes(result) == backoff.strikes_after_dissolving(options, strikes(timer), age)
  claim wait(result) == backoff.wait_for(options, strikes(result)) and wait(result) > 0

  start(options, backoff.strikes_after_dissolving(options, strikes(timer), age))
}

// The rest is only for claims, and takes timers as the numbers that a column holds. Code that's
// given a number which isn't a Timer, or asked to count down from 0, panics.

// It has the wait that goes with one more dissolving.
pub spec fn is_struck(before: u32, after: u32, options: Options, age: Int) -> Bool {
  opaque
  earlier = Timer.of(before) else return true
  if not Int.min_value() <= age <= Int.max_value() { return true }
  Timer.of(after) is some(later)
    and strikes(later) == backoff.strikes_after_dissolving(options, strikes(earlier), age)
    and wait(later) == backoff.wait_for(options, strikes(later))
}

pub spec fn is_restarted(before: u32, after: u32, options: Options) -> Bool {
  opaque
  earlier = Timer.of(before) else return true
  Timer.of(after) is some(later)
    and strikes(later) == strikes(earlier)
    and wait(later) == backoff.wait_for(options, strikes(later))
}

pub spec fn is_counted_down(before: u32, after: u32) -> Bool {
  opaque
  earlier = Timer.of(before) else return true
  wait(earlier) == 0
    or (Timer.of(after) is some(later)
      and strikes(later) == strikes(earlier)
      and wait(later) == wait(earlier) - 1)
}

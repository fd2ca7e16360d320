// How long an object waits before it's summarized. Each object counts its own strikes, since a
// dissolved cluster may come back in another shape.

import ./options { Options, Wait }

// Doubling any first wait this often takes it past any longest wait.
pub const max_strikes = 16

// How many times in a row an object's cluster was dissolved.
pub type Strikes = u8 where it <= max_strikes

pub fn wait_for(options: Options, strikes: Strikes) -> Wait {
  claim options.first_wait <= result <= options.longest_wait
  claim if strikes == 0 { result == options.first_wait }

  min(options.first_wait << strikes, options.longest_wait)
}

// How many lists in a row a root has to be in, to count as lasting for an object whose wait has
// just ended. A root that made an entry poor came one collection before the wait began, and mustn't
// count.
pub fn collections_to_last(options: Options, strikes: Strikes) -> Int {
  wait_for(options, strikes) + if strikes > 0 { 2 } else { 0 }
}

// `age` is the number of collections for which the cluster's summary had stood unchanged.
pub fn strikes_after_dissolving(options: Options, strikes: Strikes, age: Int) -> Strikes {
  spec before = wait_for(options, strikes)
  spec after = wait_for(options, result)

  claim if age < options.longest_wait { after == min(2 * before, options.longest_wait) }
  claim if age >= options.longest_wait {
    after == min(2 * options.first_wait, options.longest_wait)
  }

  // However often it's dissolved, a short-lived cluster never gets back to a short wait.
  claim if age < options.longest_wait { after > before or after == options.longest_wait }

  if age >= options.longest_wait { 1 } else { min(strikes + 1, max_strikes) }
}

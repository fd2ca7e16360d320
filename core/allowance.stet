// What one call may still do toward new clusters.

// Putting an object in a cluster takes about this many steps, with the search for it. A step is a
// look at one object or one link.
const steps_per_object = 16

// No collector has this many objects.
pub const no_limit: Size = 1 << 48

// The steps may be overdrawn by work that can't stop partway. The objects never are.
pub data Allowance { objects: Size, steps: Int }

pub fn Allowance.new(budget: Size) -> Allowance {
  Allowance { objects: budget, steps: budget * steps_per_object }
}

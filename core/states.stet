// The state that each object is in. It fits in a byte of flags, which is all that a trace reads.

import ./pages { ObjectId }

// One of the five states below, plus any marks. An object is loose if no summary covers it.
pub type Flags = u8

// Each phase that sets marks has them cleared again. But no_object's is always set, so that an
// empty slot needs no test of its own.
pub const marked: Flags = 1

// A second mark, for the members and the exits of the cluster that's being summarized.
pub const listed: Flags = 32

// Loose, and allocated or written since the last collection. A vacant id has this state too.
pub const fresh: Flags = 0

// Loose, and part of the way through its wait.
pub const waiting: Flags = 2

// Loose and stable, so it may be put in a cluster.
pub const ready: Flags = 4

pub const member: Flags = 8

// The member that leads to all the others.
pub const entry: Flags = 16

pub inline fn is_loose(flags: Flags) -> Bool { flags < member }

// The rest is only for claims, and is never compiled into a program.

pub spec fn flags_of(flags: [Flags], object: ObjectId) -> Flags { flags.get(object) else fresh }

pub spec fn is_marked(flags: Flags) -> Bool { flags & marked != 0 }

pub spec fn is_listed(flags: Flags) -> Bool { flags & listed != 0 }

// One of the five states.
pub spec fn is_state(flags: Flags) -> Bool {
  flags == fresh or flags == waiting or flags == ready or flags == member or flags == entry
}

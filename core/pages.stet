// Objects come in pages of 64, so that any set of one page's objects is a mask in one word.

import masks

// An object's position in the collector's tables.
pub type ObjectId = u32

pub const bytes_per_id = 4

// What an empty slot holds. No object is ever put in page 0.
pub const no_object: ObjectId = 0

pub const page_size = 64

// As many as 32-bit ids can name, with one to spare for the end of the last.
pub const max_pages = (1 << 26) - 1

pub type PageId = u32

// An object's position in its page.
pub type Lane = masks.Lane64

// A set of one page's objects, with a bit for each lane.
pub type Lanes = u64

pub const all_lanes: Lanes = 0xffff_ffff_ffff_ffff

pub inline fn page_of(object: ObjectId) -> PageId { object >> 6 }

pub inline fn lane_of(object: ObjectId) -> Lane { Int(object & 63) }

pub inline fn bit_of(object: ObjectId) -> Lanes { u64(1) << lane_of(object) }

pub inline fn first_of(page: PageId) -> Int { Int(page) * page_size }

pub inline fn has_lane(lanes: Lanes, lane: Lane) -> Bool { (lanes >> lane) & 1 == 1 }

pub inline fn each_lane(lanes: Lanes, visit: fn(Int)) {
  var left = lanes
  while left != 0 {
    invariant every lane in 0..page_size {
      has_bit(left, lane) == (has_bit(lanes, lane) and lane >= masks.first_set_bit(left))
    }

    visit(masks.first_set_bit(left))
    left = masks.clear_first_set_bit(left)
  }
}

// This is only for claims.
pub spec fn object_at(page: PageId, lane: Int) -> ObjectId {
  opaque

  claim if page < 1 << 26 and 0 <= lane < page_size {
    result == page * page_size + lane and page_of(result) == page and lane_of(result) == lane
  }

  if page < 1 << 26 and 0 <= lane < page_size { u32(page * page_size + lane) } else { no_object }
}

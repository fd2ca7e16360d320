// A number for each of a page's objects. Objects that were allocated together mostly share their
// fate, so a page usually needs only one number, and a change to all of them takes one step.

import ./pages { Lane, Lanes, each_lane, page_size }

pub const max_number = 0x7fff_ffff

// The number that all the lanes share, or else first_row plus the position of their row.
pub type Column { code: u32 }

const first_row: u32 = 0x8000_0000

pub inline fn Column.of(number: u32) -> Column {
  require number <= max_number

  Column { code: number }
}

pub inline fn Column.is_uniform(self) -> Bool { @code < first_row }

// Holds the numbers of the columns that aren't uniform.
pub type Rows { rows: List<[u32; page_size]> = [], vacant: List<u32> = [] }

pub fn Rows.new() -> Rows { Rows {} }

pub inline fn Rows.get(self, column: Column, lane: Lane) -> u32 {
  if column.is_uniform() { column.code } else { @rows[column.code - first_row][lane] }
}

pub inline fn Rows.has(self, column: Column, lane: Lane, number: u32) -> Bool {
  if column.is_uniform() { return column.code == number }
  @rows.get(column.code - first_row) is some(row) and row[lane] == number
}

pub fn Rows.largest(self, column: Column) -> u32 {
  if column.is_uniform() { return column.code }
  var largest: u32 = 0
  for number in @rows[column.code - first_row] { largest = max(largest, number) }
  largest
}

// Returns those of the lanes whose numbers pass a test.
pub inline fn Rows.lanes_where(self, column: Column, lanes: Lanes, test: fn(u32) -> Bool) -> Lanes {
  if column.is_uniform() {
    return if test(column.code) { lanes } else { 0 }
  }

  row = @rows[column.code - first_row]
  var found: Lanes = 0
  each_lane(lanes, lane => { found |= u64(test(row[lane])) << lane })
  found
}

// Gives every lane the same number.
pub inline fn Rows.reset(edit self, edit column: Column, number: u32) {
  if not column.is_uniform() { @vacant.push(column.code - first_row) }
  column = Column.of(number)
}

// Changes the numbers in `lanes`. Those in `kept` stay as they are, and any others may change.
pub inline fn Rows.update(
  edit self,
  edit column: Column,
  lanes: Lanes,
  kept: Lanes,
  change: fn(u32) -> u32,
) {
  if lanes == 0 { return }
  if column.is_uniform() {
    changed = Column.of(change(column.code))
    if changed == column { return }
    if kept == 0 {
      column = changed
      return
    }

    column = @add_row(column.code)
  }

  edit row = @rows[column.code - first_row]
  each_lane(lanes, lane => { row[lane] = change(row[lane]) })
}

fn Rows.add_row(edit self, number: u32) -> Column {
  if @vacant.pop() is some(at) {
    @rows[at] = [number; page_size]
    return Column { code: first_row + at }
  }

  @rows.push([number; page_size])
  Column { code: first_row + u32(@rows.size - 1) }
}

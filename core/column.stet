// A number for each of a page's objects. Objects that were allocated together mostly share their
// fate, so a page usually needs only one number, and a change to all of them takes one step.

import ./pages { Lane, Lanes, each_lane, page_size }

pub const max_number = 0x7fff_ffff

// The number that all the lanes share, or else first_row plus the position of their row.
pub type Column { code: u32 }

const first_row: u32 = 0x8000_0000

pub inline fn Column.of(number: u32) -> Column {
  require number <= max_number

  Column { code: number }
}

pub inline fn Column.is_uniform(self) -> Bool { @code < first_row }

// Holds the numbers of the columns that aren't uniform.
pub type Rows { rows: List<[u32; page_size]> = [], vacant: List<u32> = [] }

pub fn Rows.new() -> Rows {
  claim result.is_valid()

  Rows {}
}

pub inline fn Rows.get(self, column: Column, lane: Lane) -> u32 {
  claim result == @number(column, lane)

  if column.is_uniform() { column.code } else { @rows[column.code - first_row][lane] }
}

pub inline fn Rows.has(self, column: Column, lane: Lane, number: u32) -> Bool {
  claim if @holds(column) { result == (@number(column, lane) == number) }

  if column.is_uniform() { return column.code == number }
  @rows.get(column.code - first_row) is some(row) and row[lane] == number
}

pub fn Rows.largest(self, column: Column) -> u32 {
  claim every lane in 0..page_size { @number(column, lane) <= result }
  claim any lane in 0..page_size { @number(column, lane) == result }

  if column.is_uniform() { return column.code }

  var largest: u32 = 0
  for lane, number in @rows[column.code - first_row] {
    invariant (lane == 0 and largest == 0)
      or any done in 0..lane { @number(column, done) == largest }

    largest = max(largest, number)
  }

  largest
}

// Returns those of the lanes whose numbers pass a test.
pub inline fn Rows.lanes_where(self, column: Column, lanes: Lanes, test: fn(u32) -> Bool) -> Lanes {
  claim every lane in 0..page_size {
    has_bit(result, lane) == (has_bit(lanes, lane) and test(@number(column, lane)))
  }

  if column.is_uniform() {
    return if test(column.code) { lanes } else { 0 }
  }

  row = @rows[column.code - first_row]
  var found: Lanes = 0
  each_lane(lanes, lane => {
    invariant every other in 0..page_size {
      has_bit(found, other) == (other < lane and has_bit(lanes, other) and test(row[other]))
    }

    found |= u64(test(row[lane])) << lane
  })

  found
}

// Gives every lane the same number.
pub inline fn Rows.reset(edit self, edit column: Column, number: u32) {
  proved require @is_valid() and @holds(column)
  claim @changed_only(old self, old column, column)
  claim every lane in 0..page_size { @number(column, lane) == number }

  if not column.is_uniform() { @vacant.push(column.code - first_row) }
  column = Column.of(number)
}

// Changes the numbers in `lanes`. Those in `kept` stay as they are, and any others may change.
pub inline fn Rows.update(
  edit self,
  edit column: Column,
  lanes: Lanes,
  kept: Lanes,
  change: fn(u32) -> u32,
) {
  proved require @is_valid() and @holds(column)
  claim @changed_only(old self, old column, column)
  claim every lane in 0..page_size {
    before = (old self).number(old column, lane)
    if has_bit(lanes, lane) {
      @number(column, lane) == change(before)
    } else {
      @number(column, lane) == before or (kept == 0 and @number(column, lane) == change(before))
    }
  }

  if lanes == 0 { return }
  if column.is_uniform() {
    changed = Column.of(change(column.code))
    if changed == column { return }
    if kept == 0 {
      column = changed
      return
    }

    column = @add_row(column.code)
  }

  edit row = @rows[column.code - first_row]
  spec before = row
  each_lane(lanes, lane => {
    invariant every other in 0..page_size {
      row[other]
        == if other < lane and has_bit(lanes, other) {
          change(before[other])
        } else {
          before[other]
        }
    }

    row[lane] = change(row[lane])
  })
}

fn Rows.add_row(edit self, number: u32) -> Column {
  proved require @is_valid()
  claim @is_valid() and @holds(result) and not result.is_uniform() and not (old self).holds(result)
  claim every lane in 0..page_size { @number(result, lane) == number }
  claim every other: Column {
    if (old self).holds(other) { @keeps(old self, other) }
  }

  if @vacant.pop() is some(at) {
    @rows[at] = [number; page_size]
    return Column { code: first_row + at }
  }

  @rows.push([number; page_size])
  Column { code: first_row + u32(@rows.size - 1) }
}

// The rest is only for claims, and is never compiled into a program.

pub spec fn Rows.number(self, column: Column, lane: Int) -> u32 {
  if column.code < first_row { return column.code }
  at = column.code - first_row
  if at < @rows.size and 0 <= lane < page_size { @rows[at][lane] } else { 0 }
}

// No row is vacant twice.
pub spec fn Rows.is_valid(self) -> Bool {
  every at in 0..@vacant.size {
    @vacant[at] < @rows.size and every earlier in 0..at { @vacant[earlier] != @vacant[at] }
  }
}

// The column's row, if it has one, isn't vacant.
pub spec fn Rows.holds(self, column: Column) -> Bool {
  column.code < first_row
    or (column.code - first_row < @rows.size
      and every at in 0..@vacant.size { @vacant[at] != column.code - first_row })
}

// They don't share a row.
pub spec fn are_apart(a: Column, b: Column) -> Bool { a.code < first_row or a.code != b.code }

pub spec fn Rows.keeps(self, before: Rows, column: Column) -> Bool {
  @holds(column)
    and every lane in 0..page_size { @number(column, lane) == before.number(column, lane) }
}

// The column `from` has become `to`, and every other is as it was.
pub spec fn Rows.changed_only(self, before: Rows, from: Column, to: Column) -> Bool {
  @is_valid() and @holds(to) and every other: Column {
    if before.holds(other) and are_apart(other, from) {
      @keeps(before, other) and are_apart(other, to)
    }
  }
}

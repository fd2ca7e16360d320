type Step = reset(u8) | add(u64, u64, u8)

test "a column keeps the numbers that an array would" (steps: List<(Bool, Step)>) {
  // None stands for a lane that an update was free to change.
  var rows = Rows.new(), columns = [Column.of(0); 2]
  var expected = [List<u32?>.filled(page_size, 0), List<u32?>.filled(page_size, 0)]
  for (is_second, step) in steps {
    edit column = columns[Int(is_second)]
    edit numbers = expected[Int(is_second)]
    match step {
      :reset(number) => {
        rows.reset(edit column, number)
        numbers.fill(u32(number))
      }
      :add(lanes, others, amount) => {
        rows.update(edit column, lanes, kept: others & ~lanes, number => number + amount)
        for lane in 0..page_size {
          if pages.has_lane(lanes, lane) {
            numbers[lane] = numbers[lane].map(number => number + amount)
          } else if not pages.has_lane(others, lane) {
            numbers[lane] = none
          }
        }
      }
    }

    for lane in 0..page_size {
      number = numbers[lane] else continue
      expect rows.get(column, lane) == number and rows.largest(column) >= number
      expect rows.has(column, lane, number) and not rows.has(column, lane, number + 1)
      expect rows.lanes_where(column, u64(1) << lane, other => other == number) == u64(1) << lane
      expect rows.lanes_where(column, u64(1) << lane, other => other != number) == 0
    }
  }

  expect rows.rows.size <= 2
}

test "strays are tried backward, with the steadily held ones first" {
  (steady, expected) = each((0, [5, 4, 3, 2, 1]), (2, [2, 1, 5, 4, 3]), (5, [5, 4, 3, 2, 1]))
  order = StrayOrder { found: [1, 2, 3, 4, 5], steady }
  expect List.filled_by(5, turn => Int(order.get(turn) else 0)) == expected
  expect order.get(5) is none
}

test "kinds of order get tickets in proportion to their weights" {
  menu = [
    Order { seconds: 60, weight: 1 },
    Order { seconds: 60, weight: 3 },
    Order { seconds: 9, weight: 4 },
  ]
  expect Odds(Cafe { hours: [1], menu }).kinds.map(kind => kind.first_ticket) == [0, 8192, 32_768]
}

test "the extreme rolls give orders of at least a second, and aren't cut off at the top" {
  menu = [Order { seconds: 1, weight: 1 }, Order { seconds: max_typical_seconds, weight: 1 }]
  kinds = Odds(Cafe { hours: [1], menu }).kinds
  expect service(u32.max_value(), kinds[0].scale) == 1
  expect service(0, kinds[1].scale) == 16_568
}

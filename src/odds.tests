test "kinds of order get tickets in proportion to their weights" {
  menu = [
    Order { seconds: 60, weight: 1 },
    Order { seconds: 60, weight: 3 },
    Order { seconds: 9, weight: 4 },
  ]
  expect Odds(Cafe { hours: [1], menu }).kinds.map(kind => kind.first_ticket) == [0, 8192, 32_768]
}

test "the extreme rolls give orders that aren't cut off at either end" {
  menu = [Order { seconds: 1, weight: 1 }, Order { seconds: max_typical_seconds, weight: 1 }]
  kinds = Odds(Cafe { hours: [1], menu }).kinds
  expect service(u32.max_value(), kinds[0].scale) == 0
  expect service(0, kinds[1].scale) == 16_568
}

const roll_count = 4096

// Averages over rolls that are spread evenly, which leaves no luck in the answer.
fn mean_over_rolls(draw: fn(u32) -> u32) -> F64 {
  step = (1 << 32) / roll_count
  var total = 0
  for roll in step / 2..1 << 32 by step { total += draw(u32(roll)) }
  F64(total) / F64(roll_count)
}

// So few rolls can themselves miss an average by a little over 1 in 10,000.
fn is_close(found: F64, wanted: F64) -> Bool { (found / wanted - 1.0).abs() < 0.0002 }

test "for every typical time, orders take that long on average" {
  var wrong = List<(Int, F64)>()
  for seconds in 1..=max_typical_seconds {
    scale = Odds(Cafe { hours: [1], menu: [Order { seconds, weight: 1 }] }).kinds[0].scale
    mean = mean_over_rolls(roll => service(roll, scale))
    if not is_close(mean, F64(seconds)) { wrong.push((seconds, mean)) }
  }

  expect wrong == []
}

test "for every hourly rate, customers come that often on average" {
  var wrong = List<(Int, F64)>()
  for customers in 1..=cafe.max_hourly_customers {
    chances = Odds(Cafe { hours: [customers], menu: [Order { seconds: 1, weight: 1 }] })
    ticks = chances.mean_gaps[0] else panic("somebody comes")

    // A gap is cut off at an hour, which takes e^-customers off its average.
    wanted = F64(ticks_per_hour) / F64(customers) * (1.0 - F64(-customers).exp())
    mean = mean_over_rolls(roll => gap(dice.exponential(roll), ticks))
    if not is_close(mean, wanted) { wrong.push((customers, mean)) }
  }

  expect wrong == []
}

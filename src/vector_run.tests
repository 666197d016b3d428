import math { pi }
import random
import ./cafe { Cafe, Order }
import ./cafes { any_cafe, any_plan, small_study }
import ./plain
import ./plain_run { compare_plainly }
import ./totals { Totals }

// These are on each side of a full batch, and the largest have parts of more than one batch.
test "the totals are the plain simulation's, however the days divide into batches" {
  study = Study { ..small_study, days: each(1, 15, 16, 17, 31, 32, 33, 1024, 1025, 2049) }
  expect compare(study) == compare_plainly(study)
}

test "the totals are the plain simulation's, for any café and plans" (seed: u64, patience: u16) {
  var rng = random.new(seed), plans = List<Plan>()
  for _ in 0..rng.between(1, 5) { plans.push(:all_day(rng.between(1, 14))) }
  study = Study { cafe: any_cafe(edit rng), plans, patience, days: rng.between(1, 4), seed }
  expect compare(study) == compare_plainly(study)
}

test "a plan's totals don't depend on which other plans are listed" {
  together = compare(small_study)
  expect compare(Study { ..small_study, plans: all_day_plans([3, 1, 3]) })
    == [together[2], together[0], together[2]]
}

test "plans with too many servers to play together get their own totals" {
  // In the busier café people wait even for 1,000 servers, so no plan can be left out.
  cafe = Cafe { hours: [each(40, 2000)], menu: [Order { seconds: 3600, weight: 1 }] }
  study = Study { ..small_study, cafe, plans: all_day_plans([1000, 1, 999, 2, 998]), days: 2 }
  expect compare(study) == compare_plainly(study)
}

test "another seed gives other days" {
  expect compare(Study { ..small_study, seed: 2 }) != compare(small_study)
}

test "a wait of exactly the limit isn't too long" {
  day = Study { ..small_study, plans: all_day_plans([1]), days: 1 }
  longest =
    plain.waits(plain.customers_of(Odds(day.cafe), 1, 0), 1).max() else panic("somebody came")
  expect compare(Study { ..day, patience: u32(longest) })[0].whole_day().kept_too_long == 0
  expect compare(Study { ..day, patience: u32(longest - 1) })[0].whole_day().kept_too_long == 1
}

// This checks the whole simulation against an answer that shares none of its code.
test "one server's waits are those that queueing theory predicts" {
  menu = [Order { seconds: 20, weight: 3 }, Order { seconds: 60, weight: 1 }]
  cafe = Cafe { hours: List.filled(24, 60), menu }
  totals = compare(Study { cafe, plans: all_day_plans([1]), patience: 0, days: 300, seed: 1 })[0]
    .whole_day()

  // The server is busy half of the time, so half of the customers have to wait.
  expect (F64(totals.kept_too_long) / F64(totals.customers) - 0.5).abs() < 0.01

  // The Pollaczek-Khinchine formula. A Rayleigh time's mean square is 4/pi of its mean's square.
  mean_square = (0.75 * 20.0 * 20.0 + 0.25 * 60.0 * 60.0) * 4.0 / pi
  predicted = mean_square / 60.0 / (2.0 * (1.0 - 0.5))
  expect (F64(totals.seconds_waited) / F64(totals.customers) / predicted - 1.0).abs() < 0.03
}

// The server is busy for 8 seconds in 9, so queueing theory predicts a wait of about five seconds.
test "one server keeps up with 3,200 one-second orders an hour" {
  cafe = Cafe { hours: List.filled(8, 3200), menu: [Order { seconds: 1, weight: 1 }] }
  totals = compare(Study { cafe, plans: all_day_plans([1]), patience: 300, days: 32, seed: 1 })[0]
    .whole_day()
  expect 4.5 < F64(totals.seconds_waited) / F64(totals.customers) < 6.0
  expect totals.kept_too_long == 0
}

test "the parts cover every day once" (days: Days) {
  starts = part_starts(days)
  expect starts.is_sorted() and starts.first() == 0 and starts.last() == days
}

test "each customer is counted in the hour in which they arrived, however late they're served" {
  cafe = Cafe { hours: [9, 0, 4], menu: [Order { seconds: 3600, weight: 1 }] }
  customers = plain.customers_of(Odds(cafe), 1, 0)
  waits = plain.waits(customers, 1)
  early = customers.count(customer => customer.arrival < 3600)
  expect waits[early - 1] > 3 * 3600 and early < customers.size

  hourly = compare(Study { ..small_study, cafe, plans: all_day_plans([1]), days: 1 })[0]
  expect hourly.hours[..3].map(hour => (hour.customers, hour.seconds_waited))
    == [(early, waits[..early].sum()), (0, 0), (waits.size - early, waits[early..].sum())]
  expect hourly.whole_day() == Totals {
    customers: waits.size,
    seconds_waited: waits.sum(),
    kept_too_long: waits.count(wait => wait > 60),
  }
}

test "shift plans get the plain simulation's totals, alone or among others" (
  seed: u64,
  patience: u16,
) {
  var rng = random.new(seed), plans = List<Plan>()
  cafe = any_cafe(edit rng)
  for _ in 0..rng.between(1, 4) {
    most = [2, 14][rng.below(2)]
    hours = [1, cafe.hours.size, cafe.hours.size][rng.below(3)]
    plans.push(any_plan(edit rng, hours, most))
  }

  study = Study { cafe, plans, patience, days: rng.between(1, 4), seed }
  together = compare(study)
  expect together == compare_plainly(study)
  expect compare(Study { ..study, plans: [plans[0]] }) == [together[0]]
}

test "a shift plan starts each day afresh, however the days divide into batches" {
  study = Study {
    ..small_study,
    plans: [:shifts([2, 1]), :all_day(1), :shifts([1, 3])],
    days: each(31, 33, 2049),
  }

  expect compare(study) == compare_plainly(study)
}

test "a shift plan that never changes gets the totals of that many servers all day" {
  staff = each(1, 2, 9)
  totals = compare(Study { ..small_study, plans: [:all_day(staff), :shifts([staff, staff])] })
  expect totals[0] == totals[1]
}

test "shift plans are still played when nobody waits under the large all-day ones" {
  plans: List<Plan> = [
    :all_day(998),
    :all_day(999),
    :all_day(1000),
    :shifts([1000, 1]),
    :shifts([1, 1000]),
    :shifts([1000, 1]),
    :shifts([1, 2]),
  ]
  study = Study { ..small_study, plans, days: 2 }
  expect compare(study) == compare_plainly(study)
}

import random
import ./by_hand { day_of }
import ./cafe { Staff, all_day_plans }
import ./cafes { any_cafe }
import ./crowds { crowded_days, crowded_hours, lines_of, only_day, totals_of }
import ./lanes { Slot, group_size, hour_end, max_groups }
import ./odds { Odds, max_service }
import ./plain
import ./shifts
import ./totals { Totals }

// Serves a day in each lane, in lines of at most `groups` groups, and returns the waits.
fn Batch.serve_days(edit self, days: [List<Customer>], groups: Size) -> Waits {
  var recorder = Recorder(@counters.size), elapsed = overnight
  for hour in 0..crowded_hours {
    for line in lines_of(days, hour, groups) {
      @serve(line, replace(edit elapsed, 0), edit recorder)
    }

    elapsed = seconds_per_hour
  }

  recorder.waits
}

fn expect_plain_waits(days: [List<Customer>], levels: [Staff], patience: u32, groups: Size) {
  var batch = Batch(all_day_plans(levels), patience)
  expected = levels.map(staff => days.map(day => plain.waits(day, staff)))
  expect batch.serve_days(days, groups) == expected
  expect batch.totals() == expected.map(waits => totals_of(days, waits, patience))
}

type SomeStaff = Int where 1 <= it <= 20

test "every wait, and each total, is the plain simulation's" (
  seed: u64,
  staff: SomeStaff,
  patience: u8,
) {
  var rng = random.new(seed)
  expect_plain_waits(crowded_days(edit rng), [staff], patience, rng.between(1, 8))
}

test "another server never makes anyone wait longer" (seed: u64, staff: SomeStaff) {
  var rng = random.new(seed)
  var fewer = Batch(all_day_plans([staff]), 0)
  var more = Batch(all_day_plans([staff + 1]), 0)
  days = crowded_days(edit rng)
  after = more.serve_days(days, 4)[0]
  for lane, day in fewer.serve_days(days, 4)[0] {
    expect after[lane].size == day.size
    for at, wait in day { expect after[lane][at] <= wait }
  }
}

test "a line is carried over closed hours, and never into the next day" (seed: u64) {
  var rng = random.new(seed), batch = Batch([:all_day(1), :all_day(3), :shifts([3, 1, 1, 2])], 0)
  chances = Odds(any_cafe(edit rng))
  batch.play(Source { chances, seed }, 0, 2)
  waits = batch.waits(Source { chances, seed }, 2, 2)
  for lane in 0..2 {
    customers = plain.customers_of(chances, seed, 2 + lane)
    expect waits[0][lane] == plain.waits(customers, 1)
    expect waits[1][lane] == plain.waits(customers, 3)
    expect waits[2][lane] == shifts.waits(customers, :shifts([3, 1, 1, 2]))
  }
}

test "the longest line that a batch can hold doesn't wrap" {
  last_second = hour_end - 1
  slot = Slot { arrival: [last_second; width], soonest_finish: [last_second + max_service; width] }
  per_line = max_groups * group_size
  line = Line {
    groups: [[slot; group_size]; max_groups],
    customers: [u16(per_line); width],
    size: max_groups,
  }

  lines = Int(u32.max_value() - hour_end) / max_service / per_line
  var batch = Batch(all_day_plans([1]), 0), nobody = Nobody {}
  for _ in 0..lines { batch.serve(line, 0, edit nobody) }

  count = lines * per_line
  expect batch.totals()[0].whole_day() == Totals {
    customers: width * count,
    seconds_waited: width * max_service * count * (count - 1) / 2,
    kept_too_long: width * (count - 1),
  }
}

// One server is free after 65,534 seconds, or after just too many for 16 bits.
test "times on each side of 16 bits are exact, as are limits on waits" {
  services: List<u32> = [18_000, 18_000, 18_000, each(11_533, 11_534, 11_535, 11_536, 11_537), 1]
  days = only_day(services.map(service => Customer { arrival: 0, service }), lane: width - 1)
  expect_plain_waits(days, [1, 2], each(65_532, 65_535, 65_536, u32.max_value()), each(1, 2))
}

test "each number of servers keeps its times in order" {
  var rng = random.new(1)
  expect_plain_waits(crowded_days(edit rng), [each(1..=17)], 20, 4)
}

// Short rushes and lulls keep taking the larger plans into play and out of it. Few lanes are used,
// since a wait in any lane keeps a plan in play.
test "plans that are played together each get their own waits" (seed: u64, patience: u8) {
  var rng = random.new(seed), days = List.filled(width, List<Customer>())
  for _ in 0..rng.between(1, 3) {
    var day = List<Customer>(), arrival = 0
    longest = [30, 200, 1000, max_service][rng.below(4)]
    while arrival < crowded_hours * seconds_per_hour {
      day.push(Customer { arrival: u32(arrival), service: u32(rng.between(0, longest)) })
      arrival += rng.below([2, 2, 20, 500][rng.below(4)])
    }

    days[rng.below(width)] = day
  }

  var levels = List<Staff>()
  for _ in 0..8 { levels.push(rng.between(1, 24)) }
  expect_plain_waits(days, levels.sorted(), patience, rng.between(1, 3))
}

// With two servers the long order starts late and runs until 1,100. Nobody in the second line of
// four waits, but in the third it matters that three servers finished that order at 1,000.
test "a larger plan stays in play while someone who waited is being served" {
  day = day_of([
    (0, 100),
    (0, 100),
    (0, 1000),
    (200, 1),
    (300, 1),
    (400, 1),
    (500, 1),
    (600, 1),
    (1050, 99),
    (1050, 99),
    (1050, 99),
  ])
  expect_plain_waits(only_day(day), [2, 3], 0, 1)
}

// With two servers, four customers wait for about 2^14 seconds each.
test "waits that add up to either side of 16 bits are exact" {
  long = u32(each(16_382, 16_383, 16_384))
  day = day_of([(0, long), (0, long), (0, 2), (0, 2), (0, 1), (0, 1)])
  expect_plain_waits(only_day(day), [2, 2, 3], 300, 2)
}

import random
import ./cafe { Cafe, Order, seconds_per_hour }
import ./cafes { any_cafe }
import ./odds { Odds }
import ./plain { Customer }

fn customers_in(line: Line, lane: Size, hour: Hour) -> List<Customer> {
  var customers = List<Customer>()
  for group in line.groups[..line.size] {
    for slot in group {
      arrival = slot.arrival[lane]
      service = slot.soonest_finish[lane] - arrival
      if (arrival, service) != (hour_end, 0) {
        customers.push(Customer { arrival: u32(hour * seconds_per_hour + arrival), service })
      }
    }
  }

  expect line.customers[lane] == customers.size
  customers
}

fn expect_plain_days(cafe: Cafe, seed: u64, first_day: Day, count: Size, by_table: Bool = false) {
  chances = Odds(cafe)
  var source = Source { chances, seed }
  if by_table {
    source.services = ServiceTable.of(chances.kinds) else panic("the menu fits")
  }

  // Nothing may be left of an earlier line.
  stale = Slot { arrival: [1; width], soonest_finish: [2; width] }
  var line = Line { groups: [[stale; group_size]; max_groups], customers: [9; width], size: 9 }
  var days = List.filled(width, List<Customer>())
  for hour, gap in chances.mean_gaps {
    mean_gap = gap else continue
    var draw = Draw(source, first_day, count, hour, mean_gap), has_more = true
    while has_more {
      has_more = draw.fill(edit line, source)
      for lane in 0..width { days[lane].append(customers_in(line, lane, hour)) }
    }
  }

  for lane in 0..count {
    expect days[lane] == plain.customers_of(chances, seed, first_day + lane)
  }

  for lane in count..width { expect days[lane] == [] }
}

type LaneCount = Int where 1 <= it <= width
type FirstDay = Int where 0 <= it <= 1_000_000_000

test "each lane draws the customers that its day has when played alone" (
  seed: u64,
  first_day: FirstDay,
  count: LaneCount,
) {
  var rng = random.new(seed)
  expect_plain_days(any_cafe(edit rng), seed, first_day, count)
}

test "an hour carries on from one line to the next, with or without a table of times" {
  full = max_groups * group_size
  menu = [Order { seconds: 60, weight: 2 }, Order { seconds: 200, weight: 1 }]
  expect_plain_days(
    Cafe { hours: [full - 15, full, 2 * full + 30], menu },
    1,
    0,
    width,
    each(false, true),
  )
}

import random
import ./cafe { Cafe, Order }
import ./plain { Customer }

// Lays out a day in each lane, leaving empty places at random.
fn batch_of(days: [List<Customer>], edit rng: random.Rng) -> Batch {
  var batch = Batch()
  for lane, day in days {
    var at = 0
    for customer in day {
      while rng.chance(0.25) { at += 1 }
      batch.slots.grow_to(at + 1, Slot { arrival: zeros, service: zeros })
      batch.slots[at].arrival[lane] = customer.arrival
      batch.slots[at].service[lane] = customer.service
      at += 1
    }
  }

  batch
}

// Small gaps and service times make many ties, between arrivals and between finishing times.
fn crowded_day(edit rng: random.Rng) -> List<Customer> {
  var day = List<Customer>(), arrival: u32 = 0
  longest = [2, 8, 40, max_service][rng.below(4)]
  for _ in 0..rng.below(60) {
    arrival += u32(rng.below(3))
    day.push(Customer { arrival, service: u32(rng.between(1, longest)) })
  }

  day
}

fn crowded_days(edit rng: random.Rng) -> List<List<Customer>> {
  var days = List<List<Customer>>()
  for _ in 0..width { days.push(crowded_day(edit rng)) }
  days
}

type SomeStaff = Int where 1 <= it <= 20

test "every wait, and each total, is the plain simulation's" (
  seed: u64,
  staff: SomeStaff,
  patience: u8,
) {
  var rng = random.new(seed)
  days = crowded_days(edit rng)
  batch = batch_of(days, edit rng)
  expected = days.map(day => plain.waits(day, staff))
  expect batch.waits(staff) == expected

  all = expected.flat_map(waits => waits)
  expect batch.totals(staff, patience) == Totals {
    customers: all.size,
    seconds_waited: all.sum(),
    kept_too_long: all.count(wait => wait > patience),
  }
}

test "another server never makes anyone wait longer" (seed: u64, staff: SomeStaff) {
  var rng = random.new(seed)
  batch = batch_of(crowded_days(edit rng), edit rng)
  after = batch.waits(staff + 1)
  for lane, day in batch.waits(staff) {
    expect after[lane].size == day.size
    for at, wait in day { expect after[lane][at] <= wait }
  }
}

test "the longest line that a batch can hold doesn't wrap" {
  last_second = max_hours * seconds_per_hour - 1
  slot = Slot { arrival: [u32(last_second); width], service: [u32(max_service); width] }
  count = Int(max_slots)
  expect Batch { slots: List.filled(count, slot) }.totals(1, 0) == Totals {
    customers: width * count,
    seconds_waited: width * max_service * count * (count - 1) / 2,
    kept_too_long: width * (count - 1),
  }
}

fn Batch.customers_in(self, lane: Size) -> List<Customer> {
  places = @slots.map(slot => Customer { arrival: slot.arrival[lane], service: slot.service[lane] })
  places.filter(place => place != Customer { arrival: 0, service: 0 })
}

fn any_cafe(edit rng: random.Rng) -> Cafe {
  var hours = List<cafe.HourlyCustomers>(), menu = List<Order>()
  for _ in 0..rng.between(1, 24) { hours.push([0, 1, rng.below(30)][rng.below(3)]) }
  for _ in 0..rng.between(1, 6) {
    seconds = [1, 3600, rng.between(1, 3600)][rng.below(3)]
    menu.push(Order { seconds, weight: u32([1, 3, 10, 1_000_000][rng.below(4)]) })
  }

  Cafe { hours, menu }
}

type LaneCount = Int where 1 <= it <= width
type FirstDay = Int where 0 <= it <= 1_000_000_000

test "each lane draws the customers that its day has when played alone" (
  seed: u64,
  first_day: FirstDay,
  count: LaneCount,
) {
  var rng = random.new(seed)
  chances = Odds(any_cafe(edit rng))

  // Nothing may be left of an earlier draw.
  var batch = batch_of(crowded_days(edit rng), edit rng)
  batch.draw(chances, seed, first_day, count)
  for lane in 0..count {
    expect batch.customers_in(lane) == plain.customers_of(chances, seed, first_day + lane)
  }

  for lane in count..width { expect batch.customers_in(lane) == [] }
}

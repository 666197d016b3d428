// The plain simulation: one day at a time, and one customer at a time. It makes up the customers
// for every plan, but serves them only under all-day plans, and shifts.stet does the others. It
// says what every wait should be, so keep it obvious and not fast.
import ./cafe { Staff, seconds_per_hour }
import ./dice { Day }
import ./made_up { Dice, Source, Throw }
import ./odds { Kind, Odds, ticks_per_hour, ticks_per_second }

// `arrival` is in seconds since opening, and `service` is how many seconds the order takes.
pub data Customer { arrival: u32, service: u32 }

// Makes up one day's customers, in the order that they arrive.
pub fn customers_of(chances: Odds, seed: u64, day: Day) -> List<Customer> {
  spec source = Source { chances, seed }
  claim result == source.customers(day)
  claim made_up.arrive_in_order(result, 0, chances.mean_gaps.size * seconds_per_hour) by {
    made_up.customers_are_in_order(source, day, chances.mean_gaps.size)
  }

  var customers = List<Customer>()
  for hour, gap in chances.mean_gaps {
    invariant customers == source.customers_by(day, hour)

    mean_gap = gap else continue
    spec stream = source.stream(day, hour, mean_gap, true)
    var (a, b, c) = dice.start(seed, day, hour)
    var rolls: u32 = 0, ticks = 0
    loop {
      invariant rolls % 2 == 0 and Dice { a, b, c } == stream.dice_after(rolls / 2)
      invariant ticks == stream.ticks_after(rolls / 2) and ticks < ticks_per_hour
      invariant customers == source.customers_by(day, hour) + stream.customers_after(rolls / 2)

      proof made_up.next_throw(stream, rolls)
      (gap_roll, service_roll) = throw(edit a, edit b, edit c, rolls)
      rolls += 2

      // A Poisson process has no memory, so the next hour can start afresh at its own rate.
      ticks += odds.gap(dice.exponential(gap_roll), mean_gap)
      proof unfold made_up.variate_for(gap_roll)
      proof unfold made_up.gap_for(made_up.variate_for(gap_roll), mean_gap)
      proof unfold stream.customers_after(rolls / 2)
      if ticks >= ticks_per_hour { break }

      customers.push(Customer {
        arrival: u32(hour * seconds_per_hour + ticks / ticks_per_second),
        service: service_for(chances.kinds, gap_roll, service_roll),
      })
    }

    proof made_up.nobody_comes_later(stream, rolls / 2)
  }

  customers
}

// Returns a customer's two rolls.
fn throw(edit a: u32, edit b: u32, edit c: u32, rolls: u32) -> (u32, u32) {
  claim Dice { a: old a, b: old b, c: old c }.throw(rolls)
    == Throw { gap_roll: result.0, service_roll: result.1, next: Dice { a, b, c } }

  gap_roll = dice.roll(edit a, edit b, edit c, rolls)
  (gap_roll, dice.roll(edit a, edit b, edit c, rolls + 1))
}

fn service_for(kinds: [Kind], gap_roll: u32, service_roll: u32) -> u32 {
  claim result == made_up.by_formula(kinds, gap_roll, service_roll)

  ticket = odds.ticket(gap_roll, service_roll)
  at = kinds.find_last_where(kind => kind.first_ticket <= ticket)
    else panic("the first kind starts at ticket 0")
  proof made_up.last_kind_has_the_scale(kinds, ticket, at)
  odds.service(service_roll, kinds[at].scale)
}

// Returns each customer's wait, from arriving until a server starts on the order.
pub fn waits(customers: [Customer], staff: Staff) -> List<Int> {
  claim result.size == customers.size
  claim every i in 0..customers.size {
    result[i] == wait_of(customers[i], free_after(customers[..i], staff))
  }

  claim result == waits_of(customers, staff)

  var free_at = List.filled(staff, 0), waited = List<Int>()
  for at, customer in customers {
    invariant free_at == free_after(customers[..at], staff) and waited.size == at

    server = first_free(free_at)
    start = max(free_at[server], Int(customer.arrival))
    waited.push(start - customer.arrival)
    free_at[server] = start + customer.service
  }

  waited
}

fn first_free(free_at: [Int]) -> Size {
  require free_at.size > 0
  claim result == earliest(free_at)

  free_at.find_min_by(time => time) else panic("every plan has a server")
}

// The position of the earliest time, or of the first one if several tie.
pub spec fn earliest(times: [Int]) -> Int {
  require times.size > 0
  claim 0 <= result < times.size
  claim every i in 0..times.size { times[result] <= times[i] }
  claim every i in 0..result { times[result] < times[i] }

  last = times.size - 1
  if last == 0 { return 0 }
  best = earliest(times[..last])
  if times[last] < times[best] { last } else { best }
}

pub spec fn wait_of(customer: Customer, free_at: [Int]) -> Int {
  require free_at.size > 0

  max(free_at[earliest(free_at)] - customer.arrival, 0)
}

spec fn after_serving(customer: Customer, free_at: [Int]) -> [Int] {
  require free_at.size > 0

  finish = customer.arrival + wait_of(customer, free_at) + customer.service
  free_at.with_item_at(earliest(free_at), finish)
}

// When each server is next free, once these customers have been given a server.
pub spec fn free_after(customers: [Customer], staff: Staff) -> [Int] {
  claim result.size == staff

  last = customers.last() else return List.filled(staff, 0)
  after_serving(last, free_after(customers[..customers.size - 1], staff))
}

// What `waits` returns, for a day of any length.
pub spec fn waits_of(customers: [Customer], staff: Staff) -> [Int] {
  opaque

  claim result.size == customers.size
  claim every i in 0..customers.size {
    result[i] == wait_of(customers[i], free_after(customers[..i], staff))
  }

  range_list(0, customers.size).map(i => wait_of(customers[i], free_after(customers[..i], staff)))
}

pub spec fn free_by(free_at: [Int], time: Int) -> Int { free_at.count(free => free <= time) }

// A customer's finishing time replaces the earliest one.
pub proof fn serving_counts(before: [Customer], next: Customer, staff: Staff, time: Int) {
  spec free_at = free_after(before, staff)
  spec finish = next.arrival + wait_of(next, free_at) + next.service
  claim free_by(free_after(before + [next], staff), time)
    == free_by(free_at, time) - Int(free_at[earliest(free_at)] <= time) + Int(finish <= time)
}

pub proof fn waits_grow(before: [Customer], next: Customer, staff: Staff) {
  claim waits_of(before + [next], staff)
    == waits_of(before, staff) + [wait_of(next, free_after(before, staff))]
}

// By any time that you pick, the larger plan has at least as many servers free.
proof fn more_are_free(customers: [Customer], fewer: Staff, more: Staff, time: Int) {
  require fewer <= more
  claim free_by(free_after(customers, fewer), time) <= free_by(free_after(customers, more), time)
  decreases customers.size

  if customers.last() is some(last) {
    before = customers[..customers.size - 1]
    small = free_after(before, fewer)
    large = free_after(before, more)
    more_are_free(before, fewer, more, time)
    more_are_free(before, fewer, more, small[earliest(small)])

    // The larger plan's first server is free no later, so it finishes the last order no later.
    prove large[earliest(large)] <= small[earliest(small)]

    // In each plan, that finishing time replaces the earliest one.
    count_with(
      small,
      earliest(small),
      last.arrival + wait_of(last, small) + last.service,
      free => free <= time,
    )
    count_with(
      large,
      earliest(large),
      last.arrival + wait_of(last, large) + last.service,
      free => free <= time,
    )
  }
}

pub proof fn wait_is_no_longer(before: [Customer], next: Customer, fewer: Staff, more: Staff) {
  require fewer <= more
  claim wait_of(next, free_after(before, more)) <= wait_of(next, free_after(before, fewer))

  small = free_after(before, fewer)
  more_are_free(before, fewer, more, small[earliest(small)])
}

// Once the smaller plan has finished every order, so has the larger one.
pub proof fn all_finish_no_later(customers: [Customer], fewer: Staff, more: Staff, time: Int) {
  require fewer <= more, free_by(free_after(customers, fewer), time) == fewer
  decreases customers.size
  claim every free in free_after(customers, fewer) { free <= time }
  claim every free in free_after(customers, more) { free <= time }

  if customers.last() is some(last) {
    before = customers[..customers.size - 1]
    all_finish_no_later(before, fewer, more, time)
    wait_is_no_longer(before, last, fewer, more)
  }
}

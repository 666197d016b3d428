// The plain simulation of a plan whose staff changes by the hour, and the rule that it follows. It
// says what every wait should be, so keep it obvious and not fast.
part proofs/shifts

import ./cafe { Plan, Rota, Staff, max_hours, rescue_hour, seconds_per_hour, staff_in }
import ./odds { max_service }
import ./plain { Customer, free_after, free_by, waits_of }
import ./queue { Instant }

// Returns each customer's wait, from arriving until a server starts on the order.
pub fn waits(customers: [Customer], plan: Plan) -> List<Int> {
  proved require are_in_order(customers)
  claim result == waits_under(customers, plan)

  // `ends` has the times when the orders that are under way will end.
  var ends = List<Int>(), waited = List<Int>(), now = 0
  for at, customer in customers {
    invariant agree_from(ends, ends_of(customers[..at], plan), now)

    // If the next customer came before `now`, there has been no room for them since.
    invariant at == customers.size
      or is_full(ends_of(customers[..at], plan), plan, customers[at].arrival, now)

    spec all = ends_of(customers[..at], plan)
    now = max(now, Int(customer.arrival))
    drop_ended(edit ends, now)
    while ends.size >= staff_in(plan, now / seconds_per_hour) {
      // The customer has had no room at any second so far.
      invariant now >= customer.arrival and is_full(all, plan, customer.arrival, now)
      invariant agree_from(ends, all, now) and every end in ends { end > now }

      // Nothing changes until an order ends or an hour begins.
      next_hour = (now / seconds_per_hour + 1) * seconds_per_hour
      now = if ends.min() is some(first_end) { min(first_end, next_hour) } else { next_hour }
      drop_ended(edit ends, now)
    }

    proof is_started(customers[..at], customer, plan, ends, now)
    waited.push(now - customer.arrival)
    ends.push(now + customer.service)
  }

  waited
}

fn drop_ended(edit ends: List<Int>, now: Int) {
  claim agree_from(ends, old ends, now) and every end in ends { end > now }

  ends.retain(end => end > now)
}

// From `now` on, both lists have as many orders under way.
spec fn agree_from(one: [Int], other: [Int], now: Int) -> Bool {
  every at: Instant {
    at.time < now or under_way(one, at.time) == under_way(other, at.time)
  }
}

pub spec fn are_in_order(customers: [Customer]) -> Bool {
  every later in 0..customers.size {
    every earlier in 0..later { customers[earlier].arrival <= customers[later].arrival }
  }
}

// The last hour's number applies after closing. If that's 0, a made-up server comes in the end.
pub spec fn staff_during(plan: Plan, hour: Int) -> Int {
  require hour >= 0

  match plan {
    :all_day(staff) => staff
    :shifts(rota) => max(rota[min(hour, rota.size - 1)], if hour < rescue_hour { 0 } else { 1 })
  }
}

// An hour's number applies from its first second.
pub spec fn staff_at(plan: Plan, time: Int) -> Int {
  staff_during(plan, max(time, 0) / seconds_per_hour)
}

pub spec fn is_steady(plan: Plan, staff: Staff) -> Bool {
  match plan {
    :all_day(number) => number == staff
    :shifts(rota) => every number in rota { number == staff }
  }
}

// An order that ends at a second is no longer under way then.
pub spec fn under_way(ends: [Int], time: Int) -> Int { ends.count(end => end > time) }

pub spec fn has_room(ends: [Int], plan: Plan, time: Int) -> Bool {
  under_way(ends, time) < staff_at(plan, time)
}

pub spec fn is_full(ends: [Int], plan: Plan, from: Int, end: Int) -> Bool {
  every time in from..end { not has_room(ends, plan, time) }
}

spec fn latest(ends: [Int]) -> Int {
  claim every end in ends { end <= result }

  last = ends.last() else return 0
  max(latest(ends[..ends.size - 1]), last)
}

// The first second, from `from` on, when fewer orders are under way than the plan has servers.
pub spec fn first_room(ends: [Int], plan: Plan, from: Int) -> Int {
  opaque

  decreases max(latest(ends), rescue_hour * seconds_per_hour) - from
  claim result >= from and has_room(ends, plan, result) and is_full(ends, plan, from, result)

  if has_room(ends, plan, from) { from } else { first_room(ends, plan, from + 1) }
}

// When each of these customers' orders ends.
pub spec fn ends_of(customers: [Customer], plan: Plan) -> [Int] {
  opaque

  decreases customers.size
  claim result.size == customers.size

  last = customers.last() else return []
  before = ends_of(customers[..customers.size - 1], plan)
  before + [first_room(before, plan, last.arrival) + last.service]
}

// When the next customer is started, behind those who came before.
pub spec fn start_of(before: [Customer], next: Customer, plan: Plan) -> Int {
  first_room(ends_of(before, plan), plan, next.arrival)
}

// What `waits` returns, for a day of any length.
pub spec fn waits_under(customers: [Customer], plan: Plan) -> [Int] {
  opaque

  claim result.size == customers.size
  claim every i in 0..customers.size {
    result[i] == start_of(customers[..i], customers[i], plan) - customers[i].arrival
  }

  range_list(0, customers.size)
    .map(i => start_of(customers[..i], customers[i], plan) - customers[i].arrival)
}

// `more` has at least as many servers as `fewer` in every hour.
pub spec fn covers(more: Plan, fewer: Plan) -> Bool {
  every hour in 0..rescue_hour + 1 {
    staff_at(more, hour * seconds_per_hour) >= staff_at(fewer, hour * seconds_per_hour)
  }
}

// Nobody is started while the servers are all busy, or kept waiting while one is free, or started
// before somebody who came earlier.
pub proof fn the_line_is_kept(customers: [Customer], plan: Plan, earlier: Size, at: Size) {
  require are_in_order(customers), earlier <= at < customers.size

  spec ends = ends_of(customers[..at], plan)
  spec start = customers[at].arrival + waits_under(customers, plan)[at]
  claim has_room(ends, plan, start) and is_full(ends, plan, customers[at].arrival, start)
  claim customers[earlier].arrival + waits_under(customers, plan)[earlier] <= start
}

pub proof fn nobody_is_started_without_servers(customers: [Customer], plan: Plan, hour: Size) {
  require staff_during(plan, hour) == 0
  claim every at, customer in customers {
    (customer.arrival + waits_under(customers, plan)[at]) / seconds_per_hour != hour
  }
}

// The made-up server doesn't change which plan is the larger.
pub proof fn a_larger_rota_covers(more: Rota, fewer: Rota) {
  require more.size == fewer.size, every hour in 0..more.size { more[hour] >= fewer[hour] }
  claim covers(cafe.plan_for(more), cafe.plan_for(fewer))
}

pub proof fn more_staff_never_lengthens_a_wait(customers: [Customer], fewer: Plan, more: Plan) {
  require covers(more, fewer)
  claim every at in 0..customers.size {
    0 <= waits_under(customers, more)[at] <= waits_under(customers, fewer)[at]
  }

  prove every at in 0..customers.size {
    start_of(customers[..at], customers[at], more)
      <= start_of(customers[..at], customers[at], fewer)
  } by {
    end_no_later(customers[..at], fewer, more)
    room_comes_no_later(
      ends_of(customers[..at], fewer),
      ends_of(customers[..at], more),
      fewer,
      more,
      customers[at].arrival,
    )
  }
}

// A plan that never changes gives just the waits of plain.stet, where each customer goes to the
// first server who is free.
pub proof fn steady_is_all_day(customers: [Customer], plan: Plan, staff: Staff) {
  require is_steady(plan, staff)
  claim waits_under(customers, plan) == waits_of(customers, staff)

  prove every at in 0..customers.size {
    waits_under(customers, plan)[at] == waits_of(customers, staff)[at]
  } by {
    as_many_are_busy(customers[..at], plan, staff)
    starts_agree(customers[..at], customers[at], plan, staff)
  }
}

// No order ends later than closing time and all of the day's orders put end to end. So it takes
// over 238,000 customers for one to pass 32 bits.
pub proof fn ends_are_bounded(customers: [Customer], plan: Plan) {
  spec hours = if cafe.ends_with_nobody(plan) { rescue_hour + 1 } else { max_hours }
  spec closing = hours * seconds_per_hour

  require every customer in customers {
    customer.arrival <= closing and customer.service <= max_service
  }

  decreases customers.size

  claim every end in ends_of(customers, plan) { end <= closing + max_service * customers.size }

  if customers.last() is some(last) {
    before = customers[..customers.size - 1]
    ends_are_bounded(before, plan)
    prove has_room(ends_of(before, plan), plan, closing + max_service * before.size)
  }
}

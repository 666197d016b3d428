// The plain simulation of a plan whose staff changes by the hour, and the rule that it follows. It
// says what every wait should be, so keep it obvious and not fast.
import ./cafe { Plan, max_hours, seconds_per_hour, staff_in }
import ./plain { Customer }

// Returns each customer's wait, from arriving until a server starts on the order.
pub fn waits(customers: [Customer], plan: Plan) -> List<Int> {
  proved require are_in_order(customers)
  claim result == waits_under(customers, plan)

  // `ends` has the times when the orders that are under way will end.
  var ends = List<Int>(), waited = List<Int>(), now = 0
  for customer in customers {
    now = max(now, Int(customer.arrival))
    ends.retain(end => end > now)
    while ends.size >= staff_in(plan, now / seconds_per_hour) {
      // Nothing changes until an order ends or an hour begins.
      first_end = ends.min() else panic("every hour has a server")
      now = min(first_end, (now / seconds_per_hour + 1) * seconds_per_hour)
      ends.retain(end => end > now)
    }

    waited.push(now - customer.arrival)
    ends.push(now + customer.service)
  }

  waited
}

pub spec fn are_in_order(customers: [Customer]) -> Bool {
  every later in 0..customers.size {
    every earlier in 0..later { customers[earlier].arrival <= customers[later].arrival }
  }
}

// An hour's number applies from its first second, and the last hour's applies after closing.
pub spec fn staff_at(plan: Plan, time: Int) -> Int {
  plan[min(max(time, 0) / seconds_per_hour, plan.size - 1)]
}

// An order that ends at a second is no longer under way then.
pub spec fn under_way(ends: [Int], time: Int) -> Int { ends.count(end => end > time) }

pub spec fn has_room(ends: [Int], plan: Plan, time: Int) -> Bool {
  under_way(ends, time) < staff_at(plan, time)
}

pub spec fn is_full(ends: [Int], plan: Plan, from: Int, end: Int) -> Bool {
  every time in from..end { not has_room(ends, plan, time) }
}

spec fn latest(ends: [Int]) -> Int {
  claim every end in ends { end <= result }

  last = ends.last() else return 0
  max(latest(ends[..ends.size - 1]), last)
}

// The first second, from `from` on, when fewer orders are under way than the plan has servers.
pub spec fn first_room(ends: [Int], plan: Plan, from: Int) -> Int {
  opaque

  decreases latest(ends) - from
  claim result >= from and has_room(ends, plan, result) and is_full(ends, plan, from, result)

  if has_room(ends, plan, from) { from } else { first_room(ends, plan, from + 1) }
}

// When each of these customers' orders ends.
pub spec fn ends_of(customers: [Customer], plan: Plan) -> [Int] {
  opaque

  decreases customers.size
  claim result.size == customers.size

  last = customers.last() else return []
  before = ends_of(customers[..customers.size - 1], plan)
  before + [first_room(before, plan, last.arrival) + last.service]
}

// When the next customer is started, behind those who came before.
pub spec fn start_of(before: [Customer], next: Customer, plan: Plan) -> Int {
  first_room(ends_of(before, plan), plan, next.arrival)
}

// What `waits` returns, for a day of any length.
pub spec fn waits_under(customers: [Customer], plan: Plan) -> [Int] {
  opaque

  claim result.size == customers.size
  claim every i in 0..customers.size {
    result[i] == start_of(customers[..i], customers[i], plan) - customers[i].arrival
  }

  range_list(0, customers.size)
    .map(i => start_of(customers[..i], customers[i], plan) - customers[i].arrival)
}

// `more` has at least as many servers as `fewer` in every hour.
pub spec fn covers(more: Plan, fewer: Plan) -> Bool {
  every hour in 0..max_hours {
    staff_at(more, hour * seconds_per_hour) >= staff_at(fewer, hour * seconds_per_hour)
  }
}

part of shifts

pub proof fn one_more_customer(before: [Customer], next: Customer, plan: Plan) {
  spec start = start_of(before, next, plan)
  claim ends_of(before + [next], plan) == ends_of(before, plan) + [start + next.service]
  claim waits_under(before + [next], plan) == waits_under(before, plan) + [start - next.arrival]
}

proof fn is_started(before: [Customer], next: Customer, plan: Plan, ends: [Int], now: Int) {
  spec all = ends_of(before, plan)

  require agree_from(ends, all, now), ends.size < staff_at(plan, now)
  require next.arrival <= now, is_full(all, plan, next.arrival, now)

  spec after = ends_of(before + [next], plan)
  claim waits_under(before + [next], plan) == waits_under(before, plan) + [now - next.arrival]
  claim agree_from(ends + [now + next.service], after, now), is_full(after, plan, next.arrival, now)

  at = Instant { time: now }
  prove under_way(ends, at.time) == under_way(all, at.time)
}

spec fn are_no_later(sooner: [Int], later: [Int]) -> Bool {
  sooner.size == later.size and every at in 0..later.size { sooner[at] <= later[at] }
}

proof fn room_comes_no_later(later: [Int], sooner: [Int], fewer: Plan, more: Plan, from: Int) {
  require covers(more, fewer), are_no_later(sooner, later)
  claim first_room(sooner, more, from) <= first_room(later, fewer, from)

  time = first_room(later, fewer, from)
  hour = min(max(time, 0) / seconds_per_hour, rescue_hour)
  prove staff_at(more, hour * seconds_per_hour) >= staff_at(fewer, hour * seconds_per_hour)
}

proof fn end_no_later(customers: [Customer], fewer: Plan, more: Plan) {
  require covers(more, fewer)
  decreases customers.size
  claim are_no_later(ends_of(customers, more), ends_of(customers, fewer))

  if customers.last() is some(last) {
    before = customers[..customers.size - 1]
    end_no_later(before, fewer, more)
    room_comes_no_later(ends_of(before, fewer), ends_of(before, more), fewer, more, last.arrival)
  }
}

// At any time, plain.stet has a server busy for each order that hasn't ended, as far as they go.
spec fn are_as_busy(customers: [Customer], plan: Plan, staff: Staff) -> Bool {
  every at: Instant {
    at.time < 0
      or staff - free_by(free_after(customers, staff), at.time)
        == min(under_way(ends_of(customers, plan), at.time), staff)
  }
}

proof fn starts_agree(before: [Customer], next: Customer, plan: Plan, staff: Staff) {
  require are_as_busy(before, plan, staff), is_steady(plan, staff)
  claim start_of(before, next, plan)
    == next.arrival + plain.wait_of(next, free_after(before, staff))

  free = free_after(before, staff)
  at = Instant { time: min(start_of(before, next, plan), next.arrival + plain.wait_of(next, free)) }
  prove has_room(ends_of(before, plan), plan, at.time) == (free[plain.earliest(free)] <= at.time)
}

proof fn as_many_are_busy(customers: [Customer], plan: Plan, staff: Staff) {
  require is_steady(plan, staff)
  decreases customers.size
  claim are_as_busy(customers, plan, staff)

  if customers.last() is some(last) {
    before = customers[..customers.size - 1]
    as_many_are_busy(before, plan, staff)
    starts_agree(before, last, plan, staff)
  }
}

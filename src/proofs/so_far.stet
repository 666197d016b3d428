part of so_far

pub proof fn customers_come_first(day: DaySoFar, visits: [Visit]) {
  require day.leads_to(visits)
  decreases visits.size
  claim every at, visit in visits { is_customer(visit) == (at < came(visits)) }
  claim every visit in visits { day.now <= visit.arrival <= visits[visits.size - 1].arrival }

  if visits.size > 0 { customers_come_first(day, visits[..visits.size - 1]) }
}

proof fn first_free_agrees(day: DaySoFar, free: [Int], staff: Staff, limit: Int, arrival: Int) {
  require day.matches(free, staff, limit), arrival >= day.now

  spec times = free_after(day.customers, staff)
  claim free.size == staff
  claim max(free[0], arrival)
    == max(times[plain.earliest(times)] - day.hour * seconds_per_hour, arrival)

  unfold day.matches(free, staff, limit)
  first = times[plain.earliest(times)] - day.hour * seconds_per_hour
  at = Instant { time: max(min(free[0], first), arrival) }
  prove staff - free_by(free, at.time) == day.busy(staff, at.time)
}

proof fn serving_one_visit(day: DaySoFar, free: [Int], staff: Staff, visit: Visit, limit: Int) {
  require day.matches(free, staff, limit),
    free.size == staff,
    is_sound(visit),
    visit.arrival >= day.now

  spec finish = queue.finish(free[0], visit, limit)

  require finish < limit

  spec customer = customer_of(visit, day.hour)
  spec next = DaySoFar {
    customers: if is_customer(visit) { day.customers + [customer] } else { day.customers },
    hour: day.hour,
    now: visit.arrival,
  }

  claim next.matches(queue.replace_first(free, finish), staff, limit)
  claim queue.wait(free[0], visit) == plain.wait_of(customer, free_after(day.customers, staff))

  first_free_agrees(day, free, staff, limit, visit.arrival)
  after = queue.replace_first(free, finish)
  prove every at: Instant {
    at.time < next.now or staff - free_by(after, at.time) == next.busy(staff, at.time)
  } by {
    queue.replacing_counts(free, finish, at.time)
    plain.serving_counts(day.customers, customer, staff, day.hour * seconds_per_hour + at.time)
  }
}

proof fn serving_some(
  day: DaySoFar,
  free: [Int],
  staff: Staff,
  visits: [Visit],
  limit: Int,
  count: Int,
) {
  require day.matches(free, staff, limit),
    free.size == staff,
    day.leads_to(visits),
    0 <= count <= visits.size

  spec after = queue.after(free, visits, limit, count)
  spec waits = queue.waits(free, visits, limit)
  spec done = visits[..count]

  require after[staff - 1] < limit
  decreases count

  claim day.after(done).matches(after, staff, limit)
  claim waits[..came(done)] == day.all_day_waits(done, staff)
  claim every at in came(done)..count { waits[at] == max(after[0] - hour_end, 0) }

  if count > 0 {
    earlier = visits[..count - 1]
    before = queue.after(free, visits, limit, count - 1)
    visit = visits[count - 1]
    serving_some(day, free, staff, visits, limit, count - 1)
    serving_one_visit(day.after(earlier), before, staff, visit, limit)
    customers_come_first(day, done)
  }
}

proof fn times_are_bounded(
  day: DaySoFar,
  free: [Int],
  staff: Staff,
  visits: [Visit],
  limit: Int,
  count: Int,
) {
  require day.matches(free, staff, limit),
    free.size == staff,
    day.leads_to(visits),
    0 <= count <= visits.size
  decreases count
  claim every time in queue.after(free, visits, limit, count) {
    time <= hour_end + max_service * (day.customers.size + came(visits[..count]))
  }

  if count > 0 {
    times_are_bounded(day, free, staff, visits, limit, count - 1)
  }
}

proof fn time_passes_in_lane(
  day: DaySoFar,
  before: [Int],
  staff: Staff,
  elapsed: u32,
  hour: Hour,
  after: [Int],
  limit: Int,
) {
  require day.can_reach(elapsed, hour), day.matches(before, staff, limit) or elapsed == overnight
  require before.size == staff, after.size == staff, 0 <= limit <= overnight
  require every server in 0..staff {
    before[server] <= limit and after[server] == max(before[server] - elapsed, 0)
  }

  spec next = day.later(elapsed, hour)
  claim next.matches(after, staff, limit)

  prove every at: Instant {
    at.time < next.now or staff - free_by(after, at.time) == next.busy(staff, at.time)
  } by {
    if elapsed != overnight {
      then = Instant { time: at.time + elapsed }
      prove free_by(after, at.time) == free_by(before, then.time)
    }
  }
}

proof fn come_in_the_hour(day: DaySoFar, visits: [Visit]) {
  decreases visits.size
  claim made_up.all_arrive_in(day.after(visits).customers[day.customers.size..], day.hour)

  if visits.size > 0 { come_in_the_hour(day, visits[..visits.size - 1]) }
}

proof fn answer_grows(before: [Customer], after: [Customer], question: Question, hour: Hour) {
  require before.size <= after.size, after[..before.size] == before
  require made_up.all_arrive_in(after[before.size..], hour), question.hour is not none

  spec waits = waits_under(after, question.plan)
  spec later = totals.amount(question.measure, waits[before.size..], question.patience)
  claim question.answer_for(after)
    == question.answer_for(before) + if question.hour == hour { later } else { 0 }

  made_up.picks_an_hour(question, after, waits, before.size, hour)
}

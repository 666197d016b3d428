part of shift_counter

// A plan may go on after the longest day.
type PlanHour = Int where 0 <= it <= cafe.rescue_hour

// One lane of `room_in`.
spec fn room_for(latest: [Int], plan: Plan, hour: Size) -> Int {
  require has_rows_for(plan, latest.size)

  staff = shifts.staff_during(plan, hour)
  if staff == 0 { (hour + 1) * seconds_per_hour } else { latest[staff - 1] }
}

// What one lane of `put_off` does, from the hour `next` on.
spec fn put_off_from(start: Int, latest: [Int], plan: Plan, next: Size) -> Int {
  require has_rows_for(plan, latest.size)
  decreases cafe.rescue_hour + 1 - next

  if next > settled_hour(plan) or start < next * seconds_per_hour { return start }
  put_off_from(max(next * seconds_per_hour, room_for(latest, plan, next)), latest, plan, next + 1)
}

// When one lane starts a customer who is waiting from a time in this hour.
spec fn start_from(from: Int, latest: [Int], plan: Plan, hour: PlanHour) -> Int {
  require has_rows_for(plan, latest.size)

  put_off_from(max(from, room_for(latest, plan, hour)), latest, plan, hour + 1)
}

spec fn start_for(latest: [Int], plan: Plan, hour: Hour, visit: Visit) -> Int {
  require has_rows_for(plan, latest.size)

  if is_customer(visit) {
    start_from(hour * seconds_per_hour + visit.arrival, latest, plan, hour)
  } else {
    0
  }
}

// The time that one lane of `sort_in` brings to a row.
spec fn passed_to(latest: [Int], end: Int, row: Int) -> Int {
  require 0 <= row <= latest.size
  decreases row

  if row == 0 { end } else { min(passed_to(latest, end, row - 1), latest[row - 1]) }
}

spec fn is_sorted_in(before: [Int], end: Int, now: Int, after: [Int]) -> Bool {
  after.size == before.size and every row in 0..before.size {
    max(after[row], now) == max(max(before[row], passed_to(before, end, row)), now)
  }
}

// What one lane of `serve_slot` does.
spec fn is_served_in_lane(
  before: [Int],
  plan: Plan,
  hour: Hour,
  visit: Visit,
  wait: Int,
  after: [Int],
) -> Bool {
  if not has_rows_for(plan, before.size) { return false }
  arrival = hour * seconds_per_hour + visit.arrival
  start = start_for(before, plan, hour, visit)
  wait == max(start - arrival, 0)
    and is_sorted_in(before, start + visit.soonest_finish - visit.arrival, arrival, after)
}

spec fn is_slot_served(
  before: [WideRow],
  plan: Plan,
  hour: Hour,
  slot: Slot,
  waits: WideRow,
  after: [WideRow],
) -> Bool {
  opaque
  every lane in 0..width {
    is_served_in_lane(
      column(before, lane),
      plan,
      hour,
      slot.visit(lane),
      waits[lane],
      column(after, lane),
    )
  }
}

// The plain simulation's wait for the next visit, or 0 for an empty place.
spec fn wait_for(day: DaySoFar, visit: Visit, plan: Plan) -> Int {
  customer = customer_of(visit, day.hour)
  if is_customer(visit) { start_of(day.customers, customer, plan) - customer.arrival } else { 0 }
}

spec fn waits_for(day: DaySoFar, visits: [Visit], plan: Plan) -> [Int] {
  opaque

  claim result.size == visits.size
  claim every at in 0..visits.size {
    result[at] == wait_for(day.after(visits[..at]), visits[at], plan)
  }

  range_list(0, visits.size).map(at => wait_for(day.after(visits[..at]), visits[at], plan))
}

// The lanes have the plain simulation's orders, after the line's first `count` slots.
spec fn has_plain_orders(
  ends: [WideRow],
  plan: Plan,
  days: DaysSoFar,
  line: Line,
  count: Int,
) -> Bool {
  opaque
  0 <= count <= line.size * group_size and every lane in 0..width {
    has_orders_of(column(ends, lane), days.by_lane[lane].after(line.visits(lane)[..count]), plan)
  }
}

spec fn are_waits(waits: WideRow, plan: Plan, days: DaysSoFar, line: Line, slot: Int) -> Bool {
  opaque
  0 <= slot < line.size * group_size and every lane in 0..width {
    waits[lane] == waits_for(days.by_lane[lane], line.visits(lane), plan)[slot]
  }
}

spec fn has_plain_waits(
  tallied: [[Int]],
  plan: Plan,
  days: DaysSoFar,
  line: Line,
  count: Int,
) -> Bool {
  0 <= count <= line.size * group_size and tallied.size == width and every lane in 0..width {
    tallied[lane] == waits_for(days.by_lane[lane], line.visits(lane), plan)[..count]
  }
}

// Looking an hour at a time finds the first second that has room.
proof fn start_is_first_room(
  latest: [Int],
  ends: [Int],
  now: Int,
  plan: Plan,
  hour: PlanHour,
  from: Int,
) {
  require has_rows_for(plan, latest.size), are_latest(latest, ends, now)
  require now <= from, hour * seconds_per_hour <= from < (hour + 1) * seconds_per_hour
  decreases cafe.rescue_hour - hour
  claim start_from(from, latest, plan, hour) == first_room(ends, plan, from)

  start = max(from, room_for(latest, plan, hour))
  next = (hour + 1) * seconds_per_hour
  is_put_off = hour < settled_hour(plan) and start >= next

  if is_put_off { start_is_first_room(latest, ends, now, plan, hour + 1, next) }
}

proof fn passed_says(latest: [Int], ends: [Int], now: Int, end: Int, row: Int, time: Int) {
  require are_latest(latest, ends, now), 0 <= row <= latest.size, now <= time
  decreases row
  claim (passed_to(latest, end, row) > time) == (end > time and under_way(ends, time) >= row)

  if row > 0 { passed_says(latest, ends, now, end, row - 1, time) }
}

proof fn visit_is_plain(
  day: DaySoFar,
  before: [Int],
  plan: Plan,
  visit: Visit,
  wait: Int,
  after: [Int],
) {
  require has_orders_of(before, day, plan), is_sound(visit), visit.arrival >= day.now
  require is_served_in_lane(before, plan, day.hour, visit, wait, after)

  spec customer = customer_of(visit, day.hour)
  spec customers = if is_customer(visit) { day.customers + [customer] } else { day.customers }
  claim wait == wait_for(day, visit, plan)
  claim has_orders_of(after, DaySoFar { customers, hour: day.hour, now: visit.arrival }, plan)

  ends = ends_of(day.customers, plan)
  now = day.hour * seconds_per_hour + day.now
  end = start_for(before, plan, day.hour, visit) + visit.soonest_finish - visit.arrival
  if is_customer(visit) {
    start_is_first_room(before, ends, now, plan, day.hour, customer.arrival)
  }

  prove every at: Instant {
    at.time < customer.arrival or every row in 0..after.size {
      (after[row] > at.time) == (under_way(ends_of(customers, plan), at.time) > row)
    }
  } by {
    if at.time >= customer.arrival {
      prove every row in 0..after.size {
        (after[row] > at.time) == (under_way(ends, at.time) + Int(end > at.time) > row)
      } by {
        passed_says(before, ends, now, end, row, at.time)
      }
    }
  }
}

proof fn slot_is_plain(
  before: [WideRow],
  plan: Plan,
  days: DaysSoFar,
  line: Line,
  position: Int,
  at: Int,
  waits: WideRow,
  after: [WideRow],
) {
  spec slot = position * group_size + at

  require days.lead_to(line), days.are_in_hour(line.hour)
  require 0 <= position < line.size,
    0 <= at < group_size,
    has_plain_orders(before, plan, days, line, slot)
  require is_slot_served(before, plan, line.hour, line.groups[position][at], waits, after)

  claim has_plain_orders(after, plan, days, line, slot + 1),
    are_waits(waits, plan, days, line, slot)

  prove every lane in 0..width {
    has_orders_of(
      column(after, lane),
      days.by_lane[lane].after(line.visits(lane)[..slot + 1]),
      plan,
    ) and waits[lane] == waits_for(days.by_lane[lane], line.visits(lane), plan)[slot]
  } by {
    next_is_plain(
      days.by_lane[lane],
      line.visits(lane),
      slot,
      column(before, lane),
      plan,
      waits[lane],
      column(after, lane),
    )
  }
}

proof fn next_is_plain(
  day: DaySoFar,
  visits: [Visit],
  slot: Int,
  before: [Int],
  plan: Plan,
  wait: Int,
  after: [Int],
) {
  require day.leads_to(visits), 0 <= slot < visits.size
  require has_orders_of(before, day.after(visits[..slot]), plan)
  require is_served_in_lane(before, plan, day.hour, visits[slot], wait, after)
  claim has_orders_of(after, day.after(visits[..slot + 1]), plan)
  claim wait == waits_for(day, visits, plan)[slot]

  visit_is_plain(day.after(visits[..slot]), before, plan, visits[slot], wait, after)
}

proof fn orders_start_plain(counter: ShiftCounter, days: DaysSoFar, line: Line) {
  require counter.is_at(days)
  claim has_plain_orders(counter.ends, counter.plan, days, line, 0)
}

proof fn group_is_tallied(
  earlier: [[Int]],
  waits: [WideRow; group_size],
  tallied: [[Int]],
  plan: Plan,
  days: DaysSoFar,
  line: Line,
  first: Int,
) {
  require has_plain_waits(earlier, plan, days, line, first),
    servers.has_added(earlier, waits, tallied)
  require every at in 0..group_size { are_waits(waits[at], plan, days, line, first + at) }
  claim has_plain_waits(tallied, plan, days, line, first + group_size)

  prove every lane in 0..width {
    every at in 0..group_size {
      column(waits, lane)[at] == waits_for(days.by_lane[lane], line.visits(lane), plan)[first + at]
    }
  }
}

// The empty places add nothing.
proof fn lane_is_tallied(day: DaySoFar, visits: [Visit], plan: Plan, patience: u32) {
  decreases visits.size

  spec all = waits_for(day, visits, plan)
  spec real = day.waits_under(visits, plan)
  claim all.sum() == real.sum()
  claim all.count(wait => wait > patience) == real.count(wait => wait > patience)

  if visits.last() is some(last) {
    earlier = visits[..visits.size - 1]
    lane_is_tallied(day, earlier, plan, patience)
    unfold day.after(visits)
    shifts.one_more_customer(day.after(earlier).customers, customer_of(last, day.hour), plan)
    wait = wait_for(day.after(earlier), last, plan)
    prove every at in 0..earlier.size { earlier[..at] == visits[..at] }
    prove all == waits_for(day, earlier, plan) + [wait]
    prove real
      == if is_customer(last) {
        day.waits_under(earlier, plan) + [wait]
      } else {
        day.waits_under(earlier, plan)
      }
  }
}

proof fn line_is_tallied(tallied: [[Int]], plan: Plan, days: DaysSoFar, line: Line, patience: u32) {
  require has_plain_waits(tallied, plan, days, line, line.size * group_size)
  claim every waits in tallied { waits.size <= lanes.max_slots }
  claim every figure: Figure {
    figure.hour == line.hour or days.gain_under(line, plan, figure, patience) == 0
  }

  claim days.gain_under(line, plan, Figure { hour: line.hour, measure: :seconds_waited }, patience)
    == tallied.sum(waits => waits.sum())
  claim days.gain_under(line, plan, Figure { hour: line.hour, measure: :kept_too_long }, patience)
    == tallied.sum(waits => waits.count(wait => wait > patience))

  prove every lane in 0..width {
    real = days.by_lane[lane].waits_under(line.visits(lane), plan)
    tallied[lane].sum() == real.sum()
      and tallied[lane].count(wait => wait > patience) == real.count(wait => wait > patience)
  } by {
    prove tallied[lane] == waits_for(days.by_lane[lane], line.visits(lane), plan)
    lane_is_tallied(days.by_lane[lane], line.visits(lane), plan, patience)
  }
}

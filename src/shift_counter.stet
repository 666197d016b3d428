// A shift plan's orders, on each day of a batch, and the waits of the customers that it has served.
//
// With n servers there's room for a customer once the nth latest order has ended. So each lane
// keeps its orders' ends in order, by minimums and maximums, and an hour's number picks the row to
// wait for. Times are in seconds since opening, since a customer may be started in any later hour.
part proofs/shift_counter

import ./cafe { Hour, HourlyStaff, Plan, seconds_per_hour, settled_hour, staff_in }
import ./counter { overnight }
import ./lanes { Line, Slot, WideRow, group_size, hour_end, in_any_lane, wide_zeros, width }
import ./queue { Instant, Visit }
import ./servers { column }
import ./shifts { ends_of, first_room, start_of, under_way, waits_under }
import ./so_far { DaySoFar, DaysSoFar, customer_of, is_customer, is_sound }
import ./tally { WideTally }
import ./totals { Figure, HourlyTotals }

pub type ShiftCounter {
  pub readonly plan: Plan,
  by_hour: List<HourlyStaff>,  // the plan's servers, which are quicker to look up here
  ends: List<WideRow>,  // latest first, with as many as the plan's largest number
  pub readonly totals: HourlyTotals = HourlyTotals {},  // with no count of customers
}
  claim has_rows_for(@plan, @ends.size), lists_staff(@by_hour, @plan)

// It has the servers in each hour, up to the one from which they stay the same.
spec fn lists_staff(by_hour: [HourlyStaff], plan: Plan) -> Bool {
  by_hour.size == settled_hour(plan) + 1
    and every hour, staff in by_hour { staff == shifts.staff_during(plan, hour) }
}

spec fn has_rows_for(plan: Plan, rows: Int) -> Bool {
  match plan {
    :all_day(staff) => staff <= rows
    :shifts(rota) => rows >= 1 and every staff in rota { staff <= rows }
  }
}

// From `now` on, the nth time has passed just when fewer than n of the orders are under way.
spec fn are_latest(latest: [Int], ends: [Int], now: Int) -> Bool {
  opaque
  every at: Instant {
    at.time < now
      or every row in 0..latest.size { (latest[row] > at.time) == (under_way(ends, at.time) > row) }
  }
}

spec fn has_orders_of(latest: [Int], day: DaySoFar, plan: Plan) -> Bool {
  are_latest(latest, ends_of(day.customers, plan), day.hour * seconds_per_hour + day.now)
}

// Its orders end when the plain simulation's do, on these days.
pub spec fn ShiftCounter.is_at(self, days: DaysSoFar) -> Bool {
  opaque
  every lane in 0..width {
    has_orders_of(column(@ends, lane), days.by_lane[lane], @plan)
  }
}

// Since `before`, the totals have gained just the plain simulation's waits for this line.
pub spec fn ShiftCounter.has_added(
  self,
  before: HourlyTotals,
  days: DaysSoFar,
  line: Line,
  patience: Int,
) -> Bool {
  every figure: Figure {
    figure.measure is :customers
      or @totals.of(figure) == before.of(figure) + days.gain_under(line, @plan, figure, patience)
  }
}

pub fn ShiftCounter.new(plan: Plan) -> ShiftCounter {
  claim result.plan == plan and result.totals == HourlyTotals {} and result.is_at(so_far.no_days())

  by_hour = List.filled_by(settled_hour(plan) + 1, hour => staff_in(plan, hour))
  ShiftCounter { plan, by_hour, ends: List.filled(cafe.most_staff(plan), wide_zeros) }
}

// Moves on to an hour that begins `elapsed` seconds later. Call this before each line.
pub inline fn ShiftCounter.pass_time(
  edit self,
  elapsed: u32,
  days: ProofOnly<DaysSoFar>,
  hour: ProofOnly<Hour>,
) {
  proved require days.can_reach(elapsed, hour), @is_at(days)
  claim @plan == old @plan and @totals == old @totals and @is_at(days.later(elapsed, hour))

  if elapsed == overnight {
    for edit row in @ends { row = wide_zeros }
  }
}

// A wait of more than `patience` seconds is too long. `watch` gets each slot's position in the
// line, and its waits.
pub simd fn ShiftCounter.serve(
  edit self,
  line: Line,
  patience: u32,
  days: ProofOnly<DaysSoFar>,
  watch: fn(Int, WideRow),
) {
  proved require @is_at(days), days.lead_to(line), days.are_in_hour(line.hour)
  claim @plan == old @plan and @is_at(days.after(line))
  claim @has_added(old @totals, days, line, patience)

  var tally = WideTally(patience)
  proof orders_start_plain(self, days, line)
  for position, group in line.groups[..line.size] {
    // The tally has the plain simulation's waits so far, and a zero for each empty place.
    invariant has_plain_waits(tally.added.by_lane, @plan, days, line, position * group_size)

    var waits = [wide_zeros; group_size]
    for at in 0..group_size {
      invariant @ends.size == old @ends.size
        and has_plain_orders(@ends, @plan, days, line, position * group_size + at)
      invariant every done in 0..at {
        are_waits(waits[done], @plan, days, line, position * group_size + done)
      }

      spec before = @ends
      waits[at] = serve_slot(edit @ends, @by_hour, line.hour, group[at], proof_only(@plan))
      proof slot_is_plain(before, @plan, days, line, position, at, waits[at], @ends)
      watch(position * group_size + at, waits[at])
    }

    spec earlier = tally.added.by_lane
    tally.add(waits)
    proof group_is_tallied(
      earlier,
      waits,
      tally.added.by_lane,
      @plan,
      days,
      line,
      position * group_size,
    )
  }

  proof line_is_tallied(tally.added.by_lane, @plan, days, line, patience)
  tally.add_to(edit @totals.hours[line.hour])
}

// Returns the waits. An empty place is started at opening time, so it neither waits nor delays
// anyone.
inline fn serve_slot(
  edit ends: [WideRow],
  by_hour: [HourlyStaff],
  hour: Hour,
  slot: Slot,
  plan: ProofOnly<Plan>,
) -> WideRow {
  proved require has_rows_for(plan, ends.size), lists_staff(by_hour, plan)
  claim ends.size == old ends.size and is_slot_served(old ends, plan, hour, slot, result, ends)

  var arrival = wide_zeros, start = wide_zeros, waits = wide_zeros, end = wide_zeros
  room = room_in(ends, by_hour, hour)
  for lane in 0..width {
    arrival[lane] = u32(hour * seconds_per_hour) + u32(slot.arrival[lane])
    start[lane] = if slot.arrival[lane] < hour_end { max(arrival[lane], room[lane]) } else { 0 }
  }

  put_off(edit start, ends, by_hour, hour, plan)
  prove every lane in 0..width {
    start[lane] == start_for(column(ends, lane), plan, hour, slot.visit(lane))
  }

  for lane in 0..width {
    waits[lane] = start[lane].saturating_sub(arrival[lane])
    end[lane] = start[lane] + u32(slot.soonest_finish[lane] - slot.arrival[lane])
  }

  sort_in(edit ends, end, arrival)
  waits
}

// When there's room, going by this hour's number. With no servers, there's none before it's over.
inline fn room_in(ends: [WideRow], by_hour: [HourlyStaff], hour: Size) -> WideRow {
  staff = by_hour[min(hour, by_hour.size - 1)]
  if staff == 0 { [u32((hour + 1) * seconds_per_hour); width] } else { ends[staff - 1] }
}

// Whoever finds no room before an hour is over has to go by the next hour's number.
inline fn put_off(
  edit start: WideRow,
  ends: [WideRow],
  by_hour: [HourlyStaff],
  hour: Hour,
  plan: ProofOnly<Plan>,
) {
  proved require has_rows_for(plan, ends.size), lists_staff(by_hour, plan)
  claim every lane in 0..width {
    start[lane] == put_off_from((old start)[lane], column(ends, lane), plan, hour + 1)
  }

  for next in hour + 1..by_hour.size {
    invariant every lane in 0..width {
      put_off_from(start[lane], column(ends, lane), plan, next)
        == put_off_from((old start)[lane], column(ends, lane), plan, hour + 1)
    }

    begins = u32(next * seconds_per_hour)
    if not in_any_lane(lane => start[lane] >= begins) { break }
    room = room_in(ends, by_hour, next)
    for lane in 0..width {
      start[lane] = if start[lane] >= begins { max(begins, room[lane]) } else { start[lane] }
    }
  }
}

// Sorts an order's end into place, and drops the earliest. Orders that have ended by `now` delay
// nobody, so a large plan can stop when it comes to those.
inline fn sort_in(edit ends: [WideRow], end: WideRow, now: WideRow) {
  claim ends.size == old ends.size and every lane in 0..width {
    is_sorted_in(column(old ends, lane), end[lane], now[lane], column(ends, lane))
  }

  var earlier = end
  for at in 0..ends.size {
    invariant every lane in 0..width {
      earlier[lane] == passed_to(column(old ends, lane), end[lane], at)
    }

    invariant every row in 0..at {
      every lane in 0..width {
        ends[row][lane]
          == max((old ends)[row][lane], passed_to(column(old ends, lane), end[lane], row))
      }
    }

    if at % 8 == 7 and not in_any_lane(lane => earlier[lane] > now[lane]) {
      prove every lane in 0..width {
        every row in at..ends.size {
          passed_to(column(old ends, lane), end[lane], row) <= now[lane]
        }
      }

      break
    }

    (earlier, ends[at]) = servers.in_order(earlier, ends[at])
  }
}

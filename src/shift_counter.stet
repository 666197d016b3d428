// A shift plan's orders, on each day of a batch, and the waits of the customers that it has served.
//
// With n servers there's room for a customer once the nth latest order has ended. So each lane
// keeps its orders' ends in order, by minimums and maximums, and an hour's number picks the row to
// wait for. Times are in seconds since opening, since a customer may be started in any later hour.
import ./cafe { Hour, Plan, seconds_per_hour, staff_in }
import ./lanes { Line, Slot, WideRow, group_size, hour_end, in_any_lane, wide_zeros, width }
import ./servers
import ./tally { WideTally }
import ./totals { HourlyTotals }

pub type ShiftCounter {
  pub readonly plan: Plan,
  ends: List<WideRow>,  // latest first, with as many as the plan's largest number
  pub readonly totals: HourlyTotals = HourlyTotals {},  // with no count of customers
}

pub fn ShiftCounter.new(plan: Plan) -> ShiftCounter {
  ShiftCounter { plan, ends: List.filled(cafe.most_staff(plan), wide_zeros) }
}

pub inline fn ShiftCounter.start_day(edit self) {
  for edit row in @ends { row = wide_zeros }
}

// A wait of more than `patience` seconds is too long. `watch` gets each slot's position in the
// line, and its waits.
pub simd fn ShiftCounter.serve(edit self, line: Line, patience: u32, watch: fn(Int, WideRow)) {
  var tally = WideTally(patience)
  for position, group in line.groups[..line.size] {
    var waits = [wide_zeros; group_size]
    for at in 0..group_size {
      waits[at] = serve_slot(edit @ends, @plan, line.hour, group[at])
      watch(position * group_size + at, waits[at])
    }

    tally.add(waits)
  }

  tally.add_to(edit @totals.hours[line.hour])
}

// Returns the waits. An empty place is started at opening time, so it neither waits nor delays
// anyone.
inline fn serve_slot(edit ends: [WideRow], plan: Plan, hour: Hour, slot: Slot) -> WideRow {
  var arrival = wide_zeros, start = wide_zeros, waits = wide_zeros, end = wide_zeros
  room = ends[staff_in(plan, hour) - 1]
  for lane in 0..width {
    arrival[lane] = u32(hour * seconds_per_hour) + u32(slot.arrival[lane])
    start[lane] = if slot.arrival[lane] < hour_end { max(arrival[lane], room[lane]) } else { 0 }
  }

  put_off(edit start, ends, plan, hour)
  for lane in 0..width {
    waits[lane] = start[lane].saturating_sub(arrival[lane])
    end[lane] = start[lane] + u32(slot.soonest_finish[lane] - slot.arrival[lane])
  }

  sort_in(edit ends, end, arrival)
  waits
}

// Whoever finds no room before an hour is over has to go by the next hour's number.
inline fn put_off(edit start: WideRow, ends: [WideRow], plan: Plan, hour: Hour) {
  for next in hour + 1..plan.size {
    begins = u32(next * seconds_per_hour)
    if not in_any_lane(lane => start[lane] >= begins) { break }
    room = ends[plan[next] - 1]
    for lane in 0..width {
      start[lane] = if start[lane] >= begins { max(begins, room[lane]) } else { start[lane] }
    }
  }
}

// Sorts an order's end into place, and drops the earliest. Orders that have ended by `now` delay
// nobody, so a large plan can stop when it comes to those.
inline fn sort_in(edit ends: [WideRow], end: WideRow, now: WideRow) {
  var earlier = end
  for at in 0..ends.size {
    if at % 8 == 7 and not in_any_lane(lane => earlier[lane] > now[lane]) { break }
    (earlier, ends[at]) = servers.in_order(earlier, ends[at])
  }
}

// Awkward days, laid out in lines as the vector code gets them.
import random
import ./cafe { Hour, seconds_per_hour }
import ./lanes { Line, Slot, group_size, hour_end, max_groups, width }
import ./odds { max_service }
import ./plain { Customer }
import ./totals { HourlyTotals }

// Lays out an hour of a day in each lane, in lines of `groups` groups.
pub fn lines_of(days: [List<Customer>], hour: Hour, groups: Size) -> List<Line> {
  came = days.map(day => day.filter(customer => customer.arrival / seconds_per_hour == hour))
  longest = came.map(day => day.size).max() else panic("there's a day in each lane")
  var lines = List<Line>()
  for first in 0..=longest by groups * group_size {
    lines.push(Line { ..line_from(came, first, groups), hour })
  }

  lines
}

// Lays out an hour's customers from the one at `first` on.
fn line_from(days: [List<Customer>], first: Size, groups: Size) -> Line {
  empty = Slot { arrival: [hour_end; width], soonest_finish: [hour_end; width] }
  var line = Line { groups: [[empty; group_size]; max_groups], size: groups }
  for lane, day in days {
    for at, customer in day[min(first, day.size)..].first_items(groups * group_size) {
      edit slot = line.groups[at / group_size][at % group_size]
      slot.arrival[lane] = u16(customer.arrival % seconds_per_hour)
      slot.soonest_finish[lane] = slot.arrival[lane] + u16(customer.service)
      line.customers[lane] += 1
    }
  }

  line
}

// Nobody comes in the other lanes.
pub fn only_day(take day: List<Customer>, lane: Size = 0) -> List<List<Customer>> {
  var days = List.filled(width, List<Customer>())
  days[lane] = day
  days
}

pub const crowded_hours = 3

// Small gaps and service times make many ties, between arrivals and between finishing times. The
// crowds come just before the hour, so that a line often lasts into the next.
fn crowded_day(edit rng: random.Rng, longest_service: Int) -> List<Customer> {
  var day = List<Customer>(), arrival = seconds_per_hour - 30
  longest = [2, 8, 40, longest_service][rng.below(4)]
  lull_at = rng.below(80)
  for at in 0..rng.below(60) {
    arrival += if at == lull_at { seconds_per_hour - 20 } else { rng.below(3) }
    day.push(Customer { arrival: u32(arrival), service: u32(rng.between(0, longest)) })
  }

  day
}

pub fn crowded_days(edit rng: random.Rng) -> List<List<Customer>> {
  longest_service = [40, 1000, 4000, max_service][rng.below(4)]
  var days = List<List<Customer>>()
  for _ in 0..width { days.push(crowded_day(edit rng, longest_service)) }
  days
}

pub fn totals_of(days: [List<Customer>], waits: [List<Int>], patience: u32) -> HourlyTotals {
  var hourly = HourlyTotals {}
  for lane, day in days {
    for at, wait in waits[lane] {
      edit totals = hourly.hours[day[at].arrival / seconds_per_hour]
      totals.customers += 1
      totals.seconds_waited += wait
      if wait > patience { totals.kept_too_long += 1 }
    }
  }

  hourly
}

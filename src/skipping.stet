// Why a batch may skip its larger plans. These are facts about the plain simulation, for the proof
// of `Batch.serve`. Nothing here runs.
import ./cafe { Hour, Staff, seconds_per_hour }
import ./counter { overnight }
import ./lanes { Line, Row, width }
import ./plain { free_after, free_by, waits_of }
import ./queue { Instant, Visit }
import ./servers { column }
import ./so_far { DaySoFar, DaysSoFar, customer_of, is_customer }
import ./tally { Findings }

// From now on, the larger plan has just the smaller one's finishing times, and idle servers.
spec fn extra_are_idle_on(day: DaySoFar, fewer: Staff, more: Staff) -> Bool {
  opaque
  every at: Instant {
    at.time < day.now or day.busy(more, at.time) == day.busy(fewer, at.time)
  }
}

pub spec fn extra_are_idle(days: DaysSoFar, fewer: Staff, more: Staff) -> Bool {
  opaque
  every day in days.by_lane { extra_are_idle_on(day, fewer, more) }
}

pub spec fn nobody_waits(days: DaysSoFar, line: Line, staff: Staff) -> Bool {
  every waits in days.all_day_waits(line, staff) {
    every wait in waits { wait == 0 }
  }
}

// All the customers before this line have left by its end.
pub spec fn is_cleared(days: DaysSoFar, line: Line, staff: Staff) -> Bool {
  opaque
  every lane, day in days.by_lane { day.busy(staff, days.after(line).by_lane[lane].now) == 0 }
}

// What a smaller plan's waits rule out, a larger plan's do too.
pub proof fn findings_carry_over(
  findings: Findings,
  days: DaysSoFar,
  line: Line,
  fewer: Staff,
  more: Staff,
  patience: Int,
) {
  require fewer <= more, counter.are_true_of(findings, days, line, fewer, patience)
  claim counter.are_true_of(findings, days, line, more, patience)

  prove every lane in 0..width {
    findings.allow(days.all_day_waits(line, more)[lane], patience)
  } by {
    waits_shrink(days.by_lane[lane], line.visits(lane), fewer, more)
  }
}

proof fn waits_shrink(day: DaySoFar, visits: [Visit], fewer: Staff, more: Staff) {
  require fewer <= more

  spec longer = day.all_day_waits(visits, fewer)
  spec shorter = day.all_day_waits(visits, more)
  claim shorter.size == longer.size, every at in 0..shorter.size { 0 <= shorter[at] <= longer[at] }
  claim shorter.sum() <= longer.sum()

  all = day.after(visits).customers
  prove every at in 0..all.size { 0 <= waits_of(all, more)[at] <= waits_of(all, fewer)[at] } by {
    plain.wait_is_no_longer(all[..at], all[at], fewer, more)
  }
}

// If nobody in a line waits with `enough` servers, then nobody does with more, and the extra ones
// are idle afterward. That needs them to have been idle before, or the earlier lines to have left.
pub proof fn may_be_skipped(days: DaysSoFar, line: Line, enough: Staff, fewer: Staff, more: Staff) {
  require enough <= fewer <= more, days.lead_to(line), nobody_waits(days, line, enough)
  require extra_are_idle(days, fewer, more) or is_cleared(days, line, enough)
  claim extra_are_idle(days.after(line), fewer, more), nobody_waits(days, line, more)

  prove every lane in 0..width {
    extra_are_idle_on(days.after(line).by_lane[lane], fewer, more)
      and every wait in days.all_day_waits(line, more)[lane] { wait == 0 }
  } by {
    stay_idle(days.by_lane[lane], line.visits(lane), enough, fewer, more)
  }
}

proof fn stay_idle(day: DaySoFar, visits: [Visit], enough: Staff, fewer: Staff, more: Staff) {
  require enough <= fewer <= more, day.leads_to(visits)
  require every wait in day.all_day_waits(visits, enough) { wait == 0 }

  spec next = day.after(visits)

  require extra_are_idle_on(day, fewer, more) or day.busy(enough, next.now) == 0

  claim extra_are_idle_on(next, fewer, more)
  claim every wait in day.all_day_waits(visits, more) { wait == 0 }

  waits_shrink(day, visits, enough, fewer)
  waits_shrink(day, visits, enough, more)
  so_far.customers_come_first(day, visits)
  prove every at: Instant {
    at.time < next.now or next.busy(more, at.time) == next.busy(fewer, at.time)
  } by {
    if day.busy(enough, next.now) == 0 {
      start = day.hour * seconds_per_hour
      plain.all_finish_no_later(day.customers, enough, fewer, start + next.now)
      plain.all_finish_no_later(day.customers, enough, more, start + next.now)
    }

    prove day.busy(more, at.time) == day.busy(fewer, at.time)
    each_takes_a_server(day, visits, fewer, at.time)
  }
}

// A customer who doesn't wait keeps one more server busy, until the soonest finish.
proof fn each_takes_a_server(day: DaySoFar, visits: [Visit], staff: Staff, time: Int) {
  require every visit in visits { so_far.is_sound(visit) and visit.arrival <= time }
  require every wait in day.all_day_waits(visits, staff) { wait == 0 }
  decreases visits.size
  claim day.after(visits).busy(staff, time)
    == day.busy(staff, time) + visits.count(visit => visit.soonest_finish > time)

  if visits.last() is some(last) {
    earlier = visits[..visits.size - 1]
    before = day.after(earlier).customers
    customer = customer_of(last, day.hour)
    plain.waits_grow(before, customer, staff)

    each_takes_a_server(day, earlier, staff, time)
    plain.serving_counts(before, customer, staff, day.hour * seconds_per_hour + time)
  }
}

pub proof fn nothing_to_add(days: DaysSoFar, line: Line, staff: Staff, patience: u32) {
  require nobody_waits(days, line, staff)
  claim days.all_day_amount(line, staff, :seconds_waited, patience) == 0
  claim days.all_day_amount(line, staff, :kept_too_long, patience) == 0
}

pub proof fn idle_at_first(fewer: Staff, more: Staff) {
  claim extra_are_idle(so_far.no_days(), fewer, more)
}

pub proof fn idle_later(days: DaysSoFar, elapsed: u32, hour: Hour, fewer: Staff, more: Staff) {
  require days.can_reach(elapsed, hour), extra_are_idle(days, fewer, more) or elapsed == overnight
  claim extra_are_idle(days.later(elapsed, hour), fewer, more)

  unfold extra_are_idle(days, fewer, more)
}

// So a skipped plan can start again from the smaller one's times, with zeros in front.
pub proof fn taking_over(days: DaysSoFar, small: [Row], fewer: Staff, large: [Row], more: Staff) {
  require days.are_in(small, fewer),
    extra_are_idle(days, fewer, more),
    fewer <= more,
    large.size == more
  require every server in 0..more {
    large[server]
      == if server < more - fewer { lanes.zeros } else { small[server - (more - fewer)] }
  }

  claim days.are_in(large, more)

  prove every lane, day in days.by_lane {
    day.matches(column(large, lane), more, u16.max_value())
  } by {
    times = column(large, lane)
    prove every at: Instant {
      at.time < day.now or more - free_by(times, at.time) == day.busy(more, at.time)
    } by {
      prove free_by(times[..more - fewer], at.time) == more - fewer
    }
  }
}

pub proof fn clearing(days: DaysSoFar, line: Line, free: [Row], staff: Staff) {
  require days.are_in(free, staff), days.lead_to(line)
  require every lane in 0..width {
    free[staff - 1][lane] <= line.groups[line.size - 1][lanes.group_size - 1].arrival[lane]
  }

  claim is_cleared(days, line, staff)

  prove every lane, day in days.by_lane {
    day.busy(staff, days.after(line).by_lane[lane].now) == 0
  } by {
    so_far.customers_come_first(day, line.visits(lane))
    unfold day.matches(column(free, lane), staff, u16.max_value())
  }
}

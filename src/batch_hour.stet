// An hour of a batch's days, as a model for proofs. It says what the lanes of a line have to hold.
// Nothing here runs.
import ./cafe { Hour, seconds_per_hour }
import ./counter { overnight }
import ./lanes { Group, Line, Row, Slot, group_size, hour_end, width }
import ./made_up { Question, Source, Stream }
import ./odds { max_service, ticks_per_second }
import ./plain { Customer }
import ./queue { Visit }
import ./so_far { DaySoFar, DaysSoFar }

// The first `count` lanes have the days from `first_day` on, and nobody comes in the others.
pub spec data BatchHour { source: Source, first_day: Int, count: Int, hour: Hour, mean_gap: F32 }

pub spec fn BatchHour.stream(self, lane: Int) -> Stream {
  opaque

  claim identical(result.source, @source) and identical(result.mean_gap, @mean_gap)
  claim result.hour == @hour and result.is_open == (lane < @count)

  @source.stream(@first_day + lane, @hour, @mean_gap, lane < @count)
}

// A customer, or an empty place for an arrival that's too late.
pub spec fn place_for(arrival: Int, service: Int) -> Visit {
  if arrival >= hour_end { return Visit { arrival: hour_end, soonest_finish: hour_end } }
  Visit { arrival: u16.wrap(arrival), soonest_finish: u16.wrap(arrival + service) }
}

pub spec fn visit_of(stream: Stream, throw: Int) -> Visit {
  opaque
  place_for(stream.ticks_after(throw + 1) / ticks_per_second, stream.service(throw))
}

// How many customers the throws from `first` up to `end` bring.
pub spec fn count_arrivals(stream: Stream, first: Int, end: Int) -> Int {
  stream.customers_after(end).size - stream.customers_after(first).size
}

// The lane's arrival and service time are good enough to stand for this throw's.
pub spec fn stands_for(arrival: Int, service: Int, stream: Stream, throw: Int) -> Bool {
  0 <= service <= max_service
    and if stream.is_over_after(throw + 1) {
      arrival >= hour_end
    } else {
      arrival == stream.ticks_after(throw + 1) / ticks_per_second
        and service == stream.service(throw)
    }
}

pub spec fn BatchHour.has_slot(self, slot: Slot, throw: Int) -> Bool {
  opaque
  every lane in 0..width { slot.visit(lane) == visit_of(@stream(lane), throw) }
}

pub spec fn BatchHour.has_group(self, group: Group, first: Int) -> Bool {
  every at in 0..group_size { @has_slot(group[at], first + at) }
}

// Each lane has the number of its customers among these throws.
pub spec fn BatchHour.has_counts(self, customers: Row, first: Int, end: Int) -> Bool {
  opaque
  every lane in 0..width {
    customers[lane] == count_arrivals(@stream(lane), first, end) and customers[lane] <= end - first
  }
}

pub spec fn BatchHour.has_groups(self, line: Line, first: Int) -> Bool {
  every position in 0..line.size {
    @has_group(line.groups[position], first + position * group_size)
  }
}

// The line has each lane's throws from `first` up to `end`.
pub spec fn BatchHour.has_line(self, line: Line, first: Int, end: Int) -> Bool {
  0 <= first
    and end == first + line.size * group_size
    and @has_groups(line, first)
    and @has_counts(line.customers, first, end)
}

pub spec fn BatchHour.is_over_after(self, throws: Int) -> Bool {
  every lane in 0..width { @stream(lane).is_over_after(throws) }
}

// The days that are played side by side.
pub spec data BatchDays { source: Source, first_day: Int, count: Int }

pub spec fn BatchHour.days(self) -> BatchDays {
  BatchDays { source: @source, first_day: @first_day, count: @count }
}

pub spec fn BatchHour.is_as_planned(self) -> Bool {
  @hour < @source.chances.mean_gaps.size
    and @source.chances.mean_gaps[@hour] is some(planned)
    and identical(planned, @mean_gap)
}

// Each lane's customers in the first hours.
pub spec fn BatchDays.customers_by(self, hours: Int) -> [[Customer]] {
  opaque

  claim result.size == width
  claim every lane in 0..width {
    result[lane] == if lane < @count { @source.customers_by(@first_day + lane, hours) } else { [] }
  }

  range_list(0, width).map(lane => {
    if lane < @count { @source.customers_by(@first_day + lane, hours) } else { [] }
  })
}

// The earlier hours have been played, and `hour` begins `elapsed` seconds after the last line's
// did.
pub spec fn BatchDays.are_due(self, days: DaysSoFar, elapsed: u32, hour: Int) -> Bool {
  opaque
  every lane, day in days.by_lane {
    if elapsed == overnight {
      @customers_by(hour)[lane].is_empty()
    } else {
      day.customers == @customers_by(hour)[lane]
        and day.now <= hour_end <= elapsed
        and elapsed == (hour - day.hour) * seconds_per_hour
    }
  }
}

// The earlier hours have been played, and this one's first throws.
pub spec fn BatchHour.has_days(self, days: DaysSoFar, throws: Int) -> Bool {
  opaque
  every lane, day in days.by_lane {
    is_day_after(day, @days().customers_by(@hour)[lane], @stream(lane), throws)
  }
}

spec fn is_day_after(day: DaySoFar, earlier: [Customer], stream: Stream, throws: Int) -> Bool {
  day.hour == stream.hour
    and day.now <= stream.ticks_after(throws) / ticks_per_second
    and day.customers == earlier + stream.customers_after(throws)
}

// From opening to closing, the lanes gain the totals of just their days.
pub spec fn BatchDays.add_up(self, question: Question) -> Bool {
  question.answer_for_all(@customers_by(@source.chances.mean_gaps.size))
      - question.answer_for_all(@customers_by(0))
    == @source.total(question, @first_day + @count) - @source.total(question, @first_day)
}

pub proof fn opens(batch: BatchDays, days: DaysSoFar) { claim batch.are_due(days, overnight, 0) }

pub proof fn nobody_comes(batch: BatchDays, days: DaysSoFar, elapsed: u32, hour: Hour) {
  require hour < batch.source.chances.mean_gaps.size, batch.source.chances.mean_gaps[hour] is none
  require batch.are_due(days, elapsed, hour)
  claim batch.customers_by(hour + 1) == batch.customers_by(hour)
  claim elapsed == overnight or elapsed <= hour * seconds_per_hour
  claim batch.are_due(
    days,
    if elapsed == overnight { elapsed } else { u32.wrap(elapsed + seconds_per_hour) },
    hour + 1,
  )
}

pub proof fn begins(hour: BatchHour, days: DaysSoFar, elapsed: u32) {
  require hour.days().are_due(days, elapsed, hour.hour)

  spec next = days.later(elapsed, hour.hour)
  claim days.can_reach(elapsed, hour.hour), hour.has_days(next, 0)
  claim next.customers() == hour.days().customers_by(hour.hour)
}

// A drawn line is fit to be served, and takes each day on by just its throws.
pub proof fn goes_on(hour: BatchHour, days: DaysSoFar, line: Line, first: Int, end: Int) {
  require hour.has_days(days, first), hour.has_line(line, first, end), line.size > 0

  spec next = days.after(line)
  claim days.lead_to(line), hour.has_days(next, end)
  claim next.can_reach(0, hour.hour) and next.later(0, hour.hour) == next

  prove every lane in 0..width {
    every at in 0..end - first {
      line.visits(lane)[at] == visit_of(hour.stream(lane), first + at)
    }
  } by {
    prove hour.has_slot(line.groups[at / group_size][at % group_size], first + at)
  }

  prove every lane, day in days.by_lane {
    day.leads_to(line.visits(lane))
      and line.customers[lane] == so_far.came(line.visits(lane))
      and is_day_after(
        next.by_lane[lane],
        hour.days().customers_by(hour.hour)[lane],
        hour.stream(lane),
        end,
      )
  } by {
    lane_goes_on(
      day,
      hour.days().customers_by(hour.hour)[lane],
      hour.stream(lane),
      line.visits(lane),
      first,
    )
  }
}

proof fn lane_goes_on(
  day: DaySoFar,
  earlier: [Customer],
  stream: Stream,
  visits: [Visit],
  first: Int,
) {
  require first >= 0, is_day_after(day, earlier, stream, first)
  require every at, visit in visits { visit == visit_of(stream, first + at) }
  decreases visits.size
  claim day.leads_to(visits), is_day_after(day.after(visits), earlier, stream, first + visits.size)

  unfold day.after(visits)
  if visits.last() is some(last) {
    lane_goes_on(day, earlier, stream, visits[..visits.size - 1], first)
  }
}

pub proof fn ends(hour: BatchHour, days: DaysSoFar, throws: Int) {
  spec now = days.later(0, hour.hour)

  require hour.is_as_planned(), days.can_reach(0, hour.hour), hour.has_days(now, throws)
  require 0 <= throws <= made_up.max_throws, hour.is_over_after(throws)

  claim now.customers() == hour.days().customers_by(hour.hour + 1)
  claim hour.days().are_due(days, seconds_per_hour, hour.hour + 1)

  prove every lane in 0..width {
    now.customers()[lane] == hour.days().customers_by(hour.hour + 1)[lane]
  } by {
    stream = hour.stream(lane)
    made_up.nobody_comes_later(stream, throws)
    if lane >= hour.count { made_up.nobody_comes_later(stream, 0) }
  }
}

pub proof fn lanes_add_up(batch: BatchDays, question: Question) {
  require batch.first_day >= 0, 0 <= batch.count <= width
  claim batch.add_up(question)

  prove every lane in 0..width { question.answer_for(batch.customers_by(0)[lane]) == 0 }

  first_lanes_add_up(batch, question, width)
}

proof fn first_lanes_add_up(batch: BatchDays, question: Question, lanes_done: Int) {
  require batch.first_day >= 0, batch.count >= 0, 0 <= lanes_done <= width
  decreases lanes_done

  spec closing = batch.customers_by(batch.source.chances.mean_gaps.size)
  spec end = batch.first_day + min(lanes_done, batch.count)
  claim closing[..lanes_done].sum(customers => question.answer_for(customers))
    == batch.source.total(question, end) - batch.source.total(question, batch.first_day)

  if lanes_done > 0 { first_lanes_add_up(batch, question, lanes_done - 1) }
}

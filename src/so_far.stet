// A day so far, as a model for proofs. It ties the lanes' queues, whose times count from the start
// of the hour, to the plain simulation of the same customers. Nothing here runs.
//
// The words that begin with `all_day` take a number of servers and follow plain.stet, for the
// proofs of counter.stet. Those that end with `under` take any plan and follow shifts.stet.
// `gains_agree` joins the two.
part proofs/so_far

import ./cafe { Hour, Plan, Staff, seconds_per_hour }
import ./counter { overnight }
import ./lanes { Line, Row, WideRow, group_size, hour_end, width }
import ./made_up { Question }
import ./odds { max_service }
import ./plain { Customer, free_after, free_by, waits_of }
import ./queue { Instant, Visit, is_queue }
import ./servers { Time, column }
import ./shifts { waits_under }
import ./tally { Added }
import ./totals { Figure, Measure }

// `now` is in seconds since `hour` began. Nobody who is still to come arrives before it.
pub spec data DaySoFar { customers: [Customer], hour: Hour, now: u16 }

pub spec fn is_customer(visit: Visit) -> Bool { visit.arrival < hour_end }

// A customer, or else an empty place.
pub spec fn is_sound(visit: Visit) -> Bool {
  if is_customer(visit) {
    visit.arrival <= visit.soonest_finish <= visit.arrival + max_service
  } else {
    visit.arrival == hour_end and visit.soonest_finish == hour_end
  }
}

pub spec fn customer_of(visit: Visit, hour: Hour) -> Customer {
  Customer {
    arrival: u32(hour * seconds_per_hour + visit.arrival),
    service: u32(max(visit.soonest_finish - visit.arrival, 0)),
  }
}

// Whether these visits can come next. Any empty places are at the end, as they're the latest.
pub spec fn DaySoFar.leads_to(self, visits: [Visit]) -> Bool {
  every at, visit in visits {
    is_sound(visit) and visit.arrival >= if at == 0 { @now } else { visits[at - 1].arrival }
  }
}

pub spec fn came(visits: [Visit]) -> Int { visits.count(visit => is_customer(visit)) }

pub spec fn DaySoFar.after(self, visits: [Visit]) -> DaySoFar {
  opaque

  decreases visits.size
  claim result.hour == @hour
  claim result.now == if visits.size == 0 { @now } else { visits[visits.size - 1].arrival }
  claim result.customers.size == @customers.size + came(visits)
  claim result.customers[..@customers.size] == @customers

  last = visits.last() else return self
  before = @after(visits[..visits.size - 1]).customers
  customers = if is_customer(last) { before + [customer_of(last, @hour)] } else { before }
  DaySoFar { customers, hour: @hour, now: last.arrival }
}

// The plain simulation's waits for the customers among these visits.
pub spec fn DaySoFar.all_day_waits(self, visits: [Visit], staff: Staff) -> [Int] {
  waits_of(@after(visits).customers, staff)[@customers.size..]
}

// The same under any plan.
pub spec fn DaySoFar.waits_under(self, visits: [Visit], plan: Plan) -> [Int] {
  waits_under(@after(visits).customers, plan)[@customers.size..]
}

// How many servers the plain simulation has busy, at a time that counts from the hour's start.
pub spec fn DaySoFar.busy(self, staff: Staff, time: Int) -> Int {
  staff - free_by(free_after(@customers, staff), @hour * seconds_per_hour + time)
}

// From now on, this queue has as many servers busy as the plain simulation has.
pub spec fn DaySoFar.matches(self, free: [Int], staff: Staff, limit: Int) -> Bool {
  opaque
  free.size == staff
    and is_queue(free, limit)
    and free[staff - 1] <= hour_end + max_service * @customers.size
    and every at: Instant {
      at.time < @now or staff - free_by(free, at.time) == @busy(staff, at.time)
    }
}

// The same day in an hour that begins `elapsed` seconds later, or else a new day.
pub spec fn DaySoFar.later(self, elapsed: u32, hour: Hour) -> DaySoFar {
  if elapsed == overnight { return DaySoFar { customers: [], hour, now: 0 } }
  DaySoFar { customers: @customers, hour, now: u16(max(@now - elapsed, 0)) }
}

pub spec fn DaySoFar.can_reach(self, elapsed: u32, hour: Hour) -> Bool {
  elapsed == overnight or elapsed == (hour - @hour) * seconds_per_hour
}

// The day in each lane of a batch.
pub spec data DaysSoFar { by_lane: [DaySoFar] } where by_lane.size == width

pub spec fn DaysSoFar.lead_to(self, line: Line) -> Bool {
  line.size > 0 and every lane in 0..width {
    @by_lane[lane].leads_to(line.visits(lane)) and line.customers[lane] == came(line.visits(lane))
  }
}

pub spec fn DaysSoFar.after(self, line: Line) -> DaysSoFar {
  opaque

  claim every lane in 0..width {
    result.by_lane[lane] == @by_lane[lane].after(line.visits(lane))
  }

  DaysSoFar { by_lane: range_list(0, width).map(lane => @by_lane[lane].after(line.visits(lane))) }
}

pub spec fn DaysSoFar.later(self, elapsed: u32, hour: Hour) -> DaysSoFar {
  opaque

  claim every lane in 0..width { result.by_lane[lane] == @by_lane[lane].later(elapsed, hour) }

  DaysSoFar { by_lane: @by_lane.map(day => day.later(elapsed, hour)) }
}

pub spec fn DaysSoFar.can_reach(self, elapsed: u32, hour: Hour) -> Bool {
  every day in @by_lane { day.can_reach(elapsed, hour) }
}

// The plain simulation's waits for each lane's customers in this line.
pub spec fn DaysSoFar.all_day_waits(self, line: Line, staff: Staff) -> [[Int]] {
  opaque

  claim result.size == width
  claim every lane in 0..width {
    result[lane] == @by_lane[lane].all_day_waits(line.visits(lane), staff)
  }

  range_list(0, width).map(lane => @by_lane[lane].all_day_waits(line.visits(lane), staff))
}

// What those waits should add to a total.
pub spec fn DaysSoFar.all_day_amount(
  self,
  line: Line,
  staff: Staff,
  measure: Measure,
  patience: Int,
) -> Int {
  @all_day_waits(line, staff).sum(waits => totals.amount(measure, waits, patience))
}

// They add to the totals of the line's own hour, and to no other's.
pub spec fn DaysSoFar.all_day_gain(
  self,
  line: Line,
  staff: Staff,
  figure: Figure,
  patience: Int,
) -> Int {
  if figure.hour == line.hour { @all_day_amount(line, staff, figure.measure, patience) } else { 0 }
}

// The same under any plan.
pub spec fn DaysSoFar.gain_under(
  self,
  line: Line,
  plan: Plan,
  figure: Figure,
  patience: Int,
) -> Int {
  opaque

  if figure.hour != line.hour { return 0 }
  range_list(0, width).sum(lane => {
    totals.amount(figure.measure, @by_lane[lane].waits_under(line.visits(lane), plan), patience)
  })
}

pub spec fn DaysSoFar.are_in_hour(self, hour: Hour) -> Bool {
  every day in @by_lane { day.hour == hour }
}

pub spec fn DaysSoFar.are_in<T: Time + Addable>(self, rows: [[T; width]], staff: Staff) -> Bool {
  rows.size == staff
    and every lane in 0..width { @by_lane[lane].matches(column(rows, lane), staff, T.limit()) }
}

// Serving visits in a lane gives each customer the plain simulation's wait, unless a time reaches
// the limit.
pub proof fn serving_is_plain(
  day: DaySoFar,
  free: [Int],
  staff: Staff,
  visits: [Visit],
  limit: Int,
) {
  require day.matches(free, staff, limit), free.size == staff, day.leads_to(visits)

  spec after = queue.after(free, visits, limit, visits.size)
  spec waits = queue.waits(free, visits, limit)

  require after[staff - 1] < limit

  claim day.after(visits).matches(after, staff, limit)
  claim waits[..came(visits)] == day.all_day_waits(visits, staff)
  claim every wait in waits[came(visits)..] { wait == max(after[0] - hour_end, 0) }

  serving_some(day, free, staff, visits, limit, visits.size)
}

// The same, for a whole line in all the lanes.
pub proof fn line_is_plain<T: Time + Addable>(
  days: DaysSoFar,
  before: [[T; width]],
  staff: Staff,
  line: Line,
  after: [[T; width]],
  added: Added,
) {
  require servers.has_tallied(before, line.groups[..line.size], line.size, added.by_lane),
    added.by_lane.size == width
  require days.are_in(before, staff), days.lead_to(line)
  require servers.has_served(before, line.groups[..line.size], line.size, after),
    after.size == staff
  require every lane in 0..width { after[staff - 1][lane].seconds() < T.limit() }
  claim days.after(line).are_in(after, staff)
  claim added.ends_with_empty_places(line, after[0])
    and added.of_customers(line).by_lane == days.all_day_waits(line, staff)

  prove every lane in 0..width {
    waits = queue.waits(column(before, lane), line.visits(lane), T.limit())
    days.after(line).by_lane[lane].matches(column(after, lane), staff, T.limit())
      and waits[..line.customers[lane]] == days.all_day_waits(line, staff)[lane]
      and every wait in waits[line.customers[lane]..] {
        wait == max(after[0][lane].seconds() - hour_end, 0)
      }
  } by {
    serving_is_plain(days.by_lane[lane], column(before, lane), staff, line.visits(lane), T.limit())
  }
}

pub proof fn can_be_served<T: Time + Addable>(
  days: DaysSoFar,
  rows: [[T; width]],
  staff: Staff,
  line: Line,
) {
  require days.are_in(rows, staff), days.lead_to(line)
  claim servers.are_queues(rows), servers.take_time(line.groups[..line.size])

  prove every position in 0..line.size {
    every at in 0..group_size {
      every lane in 0..width { is_sound(line.groups[position][at].visit(lane)) }
    }
  } by {
    prove line.groups[position][at].visit(lane) == line.visits(lane)[position * group_size + at]
  }
}

pub proof fn widening(days: DaysSoFar, narrow: [Row], wide: [WideRow], staff: Staff) {
  require days.are_in(narrow, staff), wide.size == staff
  require every server in 0..staff {
    every lane in 0..width { wide[server][lane] == narrow[server][lane] }
  }

  claim days.are_in(wide, staff)
}

pub spec fn no_days() -> DaysSoFar {
  DaysSoFar { by_lane: range_list(0, width).map(_ => DaySoFar { customers: [], hour: 0, now: 0 }) }
}

// Taking the time that has passed off each finishing time leaves the same servers busy.
pub proof fn time_passes<T: Time + Addable>(
  days: DaysSoFar,
  before: [[T; width]],
  staff: Staff,
  elapsed: u32,
  hour: Hour,
  after: [[T; width]],
) {
  require days.can_reach(elapsed, hour), days.are_in(before, staff) or elapsed == overnight
  require before.size == staff, after.size == staff
  require every server in 0..staff {
    every lane in 0..width {
      after[server][lane].seconds() == max(before[server][lane].seconds() - elapsed, 0)
    }
  }

  claim days.later(elapsed, hour).are_in(after, staff)

  prove every lane in 0..width {
    days.by_lane[lane].later(elapsed, hour).matches(column(after, lane), staff, T.limit())
  } by {
    time_passes_in_lane(
      days.by_lane[lane],
      column(before, lane),
      staff,
      elapsed,
      hour,
      column(after, lane),
      T.limit(),
    )
  }
}

// However a line is served, no time gets further than all of the day's orders put end to end.
pub proof fn line_is_bounded(
  days: DaysSoFar,
  before: [WideRow],
  staff: Staff,
  line: Line,
  after: [WideRow],
) {
  require days.are_in(before, staff), days.lead_to(line)
  require servers.has_served(before, line.groups[..line.size], line.size, after),
    after.size == staff
  claim every lane in 0..width {
    after[staff - 1][lane] <= hour_end + max_service * days.after(line).by_lane[lane].customers.size
  }

  prove every lane in 0..width {
    column(after, lane)[staff - 1]
      <= hour_end + max_service * days.after(line).by_lane[lane].customers.size
  } by {
    visits = line.visits(lane)
    times_are_bounded(
      days.by_lane[lane],
      column(before, lane),
      staff,
      visits,
      u32.max_value(),
      visits.size,
    )
  }
}

pub proof fn customers_are_counted(
  days: DaysSoFar,
  line: Line,
  plan: Plan,
  figure: Figure,
  patience: Int,
) {
  require days.lead_to(line)
  claim if figure.measure is :customers {
    days.gain_under(line, plan, figure, patience)
      == if figure.hour == line.hour { line.customers.sum() } else { 0 }
  }
}

pub proof fn gains_agree(days: DaysSoFar, line: Line, staff: Staff, figure: Figure, patience: Int) {
  claim days.gain_under(line, :all_day(staff), figure, patience)
    == days.all_day_gain(line, staff, figure, patience)

  prove every lane in 0..width {
    days.by_lane[lane].waits_under(line.visits(lane), :all_day(staff))
      == days.all_day_waits(line, staff)[lane]
  } by {
    shifts.steady_is_all_day(
      days.by_lane[lane].after(line.visits(lane)).customers,
      :all_day(staff),
      staff,
    )
  }
}

pub spec fn DaysSoFar.customers(self) -> [[Customer]] {
  opaque

  claim result.size == width
  claim every lane in 0..width { result[lane] == @by_lane[lane].customers }

  @by_lane.map(day => day.customers)
}

// Later customers don't change earlier ones' waits, so a line adds just its own.
pub proof fn answers_grow(days: DaysSoFar, line: Line, plan: Plan, figure: Figure, patience: u32) {
  require days.are_in_hour(line.hour)

  spec question = made_up.question_for(plan, figure, patience)
  claim question.answer_for_all(days.after(line).customers())
    == question.answer_for_all(days.customers()) + days.gain_under(line, plan, figure, patience)

  before = days.customers()
  after = days.after(line).customers()
  prove every lane in 0..width {
    waits = days.by_lane[lane].waits_under(line.visits(lane), plan)
    question.answer_for(after[lane])
      == question.answer_for(before[lane])
        + if figure.hour == line.hour { totals.amount(figure.measure, waits, patience) } else { 0 }
  } by {
    come_in_the_hour(days.by_lane[lane], line.visits(lane))
    answer_grows(before[lane], after[lane], question, line.hour)
  }
}

// Which customers a seed makes up for each day, and what their waits add up to. The plain
// simulation and the vector one are both proved to follow this model. Only `Source` is built.
part proofs/made_up

import ./cafe { Hour, Plan, max_hours, seconds_per_hour }
import ./dice { Day }
import ./odds { Kind, Odds, max_service, ticks_per_hour, ticks_per_second }
import ./plain { Customer }
import ./service_table { ServiceTable, look_up }
import ./shifts { waits_under }
import ./totals { Figure, HourlyTotals, Measure }

// What the days are drawn from. `services` only makes it faster, and is for the kinds in `chances`.
pub data Source { chances: Odds, seed: u64, services: ServiceTable? = none }

// The scale of the last kind that starts at or before this ticket.
pub spec fn scale_for(kinds: [Kind], ticket: u32) -> F32 {
  opaque
  last = kinds.last() else return 0.0
  if last.first_ticket <= ticket { last.scale } else { scale_for(kinds[..kinds.size - 1], ticket) }
}

pub proof fn last_kind_has_the_scale(kinds: [Kind], ticket: u32, at: Int) {
  require 0 <= at < kinds.size, kinds[at].first_ticket <= ticket
  require every later in at + 1..kinds.size { kinds[later].first_ticket > ticket }
  decreases kinds.size
  claim identical(scale_for(kinds, ticket), kinds[at].scale)

  if at < kinds.size - 1 { last_kind_has_the_scale(kinds[..kinds.size - 1], ticket, at) }
}

pub spec fn by_formula(kinds: [Kind], gap_roll: u32, service_roll: u32) -> u32 {
  opaque

  claim result <= max_service

  odds.service(service_roll, scale_for(kinds, odds.ticket(gap_roll, service_roll)))
}

pub spec fn Source.service(self, gap_roll: u32, service_roll: u32) -> u32 {
  opaque

  claim result <= max_service

  match @services {
    some(services) => look_up(services.bands, services.entries, gap_roll, service_roll)
    none => by_formula(@chances.kinds, gap_roll, service_roll)
  }
}

// It has no table, or else one that gives the formula's time for every pair of rolls.
pub spec fn Source.has_exact_times(self) -> Bool {
  @services is none or every gap_roll: u32 {
    every service_roll: u32 {
      @service(gap_roll, service_roll) == by_formula(@chances.kinds, gap_roll, service_roll)
    }
  }
}

pub spec data Dice { a: u32, b: u32, c: u32 }

// One customer's two rolls, and the dice after them.
pub spec data Throw { gap_roll: u32, service_roll: u32, next: Dice }

pub spec fn Dice.throw(self, rolls: u32) -> Throw {
  opaque

  var a = @a, b = @b, c = @c
  gap_roll = dice.roll(edit a, edit b, edit c, rolls)
  service_roll = dice.roll(edit a, edit b, edit c, rolls +% 1)
  Throw { gap_roll, service_roll, next: Dice { a, b, c } }
}

pub spec fn variate_for(gap_roll: u32) -> F32 {
  opaque
  dice.exponential(gap_roll)
}

pub spec fn gap_for(variate: F32, mean_gap: F32) -> u32 {
  opaque

  claim result <= ticks_per_hour

  odds.gap(variate, mean_gap)
}

// The throws of one hour of one day, numbered from 0. Nobody comes if the door isn't open.
pub spec data Stream { source: Source, first: Dice, hour: Hour, mean_gap: F32, is_open: Bool }

pub spec fn Source.stream(self, day: Int, hour: Hour, mean_gap: F32, is_open: Bool) -> Stream {
  (a, b, c) = dice.start(@seed, u32.wrap(day), hour)
  Stream { source: self, first: Dice { a, b, c }, hour, mean_gap, is_open }
}

pub spec fn Stream.dice_after(self, throws: Int) -> Dice {
  opaque

  decreases throws

  if throws <= 0 { return @first }
  @dice_after(throws - 1).throw(u32.wrap(2 * (throws - 1))).next
}

pub spec fn Stream.throw(self, number: Int) -> Throw {
  @dice_after(number).throw(u32.wrap(2 * number))
}

// The clock stops at the end of the hour.
pub spec fn Stream.ticks_after(self, throws: Int) -> Int {
  opaque

  decreases throws
  claim 0 <= result <= ticks_per_hour

  if throws <= 0 {
    return if @is_open { 0 } else { ticks_per_hour }
  }

  gap = gap_for(variate_for(@throw(throws - 1).gap_roll), @mean_gap)
  min(@ticks_after(throws - 1) + gap, ticks_per_hour)
}

pub spec fn Stream.is_over_after(self, throws: Int) -> Bool {
  @ticks_after(throws) == ticks_per_hour
}

pub spec fn Stream.service(self, number: Int) -> u32 {
  @source.service(@throw(number).gap_roll, @throw(number).service_roll)
}

pub spec fn Stream.customers_after(self, throws: Int) -> [Customer] {
  opaque

  decreases throws

  if throws <= 0 { return [] }
  earlier = @customers_after(throws - 1)
  if @is_over_after(throws) { return earlier }
  arrival = u32(@hour * seconds_per_hour + @ticks_after(throws) / ticks_per_second)
  earlier + [Customer { arrival, service: @service(throws - 1) }]
}

pub proof fn next_throw(stream: Stream, rolls: u32) {
  require rolls % 2 == 0

  spec done = rolls / 2
  spec throw = stream.dice_after(done).throw(rolls)
  spec ticks = stream.ticks_after(done) + gap_for(variate_for(throw.gap_roll), stream.mean_gap)
  claim stream.throw(done) == throw and stream.dice_after(done + 1) == throw.next
  claim stream.ticks_after(done + 1) == min(ticks, ticks_per_hour)
}

// Both simulations count an hour's rolls in 32 bits, and would panic before they made this many
// throws.
pub const max_throws = 1 << 31

pub spec fn Stream.customers(self) -> [Customer] {
  opaque
  @customers_after(max_throws)
}

pub proof fn nobody_comes_later(stream: Stream, throws: Int) {
  require 0 <= throws <= max_throws, stream.is_over_after(throws)
  claim stream.customers() == stream.customers_after(throws)

  stays_over(stream, throws, max_throws)
}

proof fn stays_over(stream: Stream, throws: Int, later: Int) {
  require 0 <= throws <= later, stream.is_over_after(throws)
  decreases later
  claim stream.is_over_after(later), stream.customers_after(later) == stream.customers_after(throws)

  if later > throws { stays_over(stream, throws, later - 1) }
}

// Those who come in a day's first hours.
pub spec fn Source.customers_by(self, day: Int, hours: Int) -> [Customer] {
  opaque

  decreases hours

  if hours <= 0 or hours > @chances.mean_gaps.size { return [] }
  earlier = @customers_by(day, hours - 1)
  mean_gap = @chances.mean_gaps[hours - 1] else return earlier
  earlier + @stream(day, hours - 1, mean_gap, true).customers()
}

pub spec fn Source.customers(self, day: Int) -> [Customer] {
  @customers_by(day, @chances.mean_gaps.size)
}

// One of the totals of one plan, for those who came in `hour`, or else for the whole day.
pub spec data Question { plan: Plan, hour: Hour?, measure: Measure, patience: u32 }

pub spec fn question_for(plan: Plan, figure: Figure, patience: u32) -> Question {
  Question { plan, hour: figure.hour, measure: figure.measure, patience }
}

pub spec fn Question.counts(self, customer: Customer) -> Bool {
  @hour is none or @hour == customer.arrival / seconds_per_hour
}

// Picks the waits of the customers that it counts.
pub spec fn Question.pick(self, customers: [Customer], waits: [Int]) -> [Int] {
  opaque

  require waits.size == customers.size
  decreases customers.size
  claim if @hour is none { result == waits }

  last = customers.size - 1
  if last < 0 { return [] }
  earlier = @pick(customers[..last], waits[..last])
  if @counts(customers[last]) { earlier + [waits[last]] } else { earlier }
}

pub spec fn all_arrive_in(customers: [Customer], hour: Int) -> Bool {
  every customer in customers { customer.arrival / seconds_per_hour == hour }
}

pub spec fn Question.answer_for(self, customers: [Customer]) -> Int {
  opaque
  totals.amount(@measure, @pick(customers, waits_under(customers, @plan)), @patience)
}

pub spec fn Question.answer_for_all(self, days: [[Customer]]) -> Int {
  opaque
  days.sum(customers => @answer_for(customers))
}

// Counts each of the days before `end` once, and each of a day's customers once.
pub spec fn Source.total(self, question: Question, end: Int) -> Int {
  opaque

  decreases end

  if end <= 0 { return 0 }
  @total(question, end - 1) + question.answer_for(@customers(end - 1))
}

// These are the totals of the days from `first_day` up to `end`.
pub spec fn Source.gives(
  self,
  found: HourlyTotals,
  plan: Plan,
  patience: u32,
  first_day: Int,
  end: Int,
) -> Bool {
  every figure: Figure {
    question = question_for(plan, figure, patience)
    found.of(figure) == @total(question, end) - @total(question, first_day)
  }
}

pub proof fn exact_times_change_nothing(
  source: Source,
  plain_source: Source,
  question: Question,
  end: Int,
) {
  require is_exact_for(source, plain_source), end >= 0
  decreases end
  claim source.total(question, end) == plain_source.total(question, end)

  if end > 0 {
    exact_times_change_nothing(source, plain_source, question, end - 1)
    days_agree(source, plain_source, end - 1, source.chances.mean_gaps.size)
  }
}

// The plain queue serves customers in the list's order, which is the order that they came in.
pub proof fn customers_are_in_order(source: Source, day: Int, hours: Int) {
  require 0 <= hours <= source.chances.mean_gaps.size
  decreases hours
  claim arrive_in_order(source.customers_by(day, hours), 0, hours * seconds_per_hour)

  if hours > 0 {
    customers_are_in_order(source, day, hours - 1)
    if source.chances.mean_gaps[hours - 1] is some(mean_gap) {
      stream = source.stream(day, hours - 1, mean_gap, true)
      an_hour_is_in_order(stream, max_throws)
    }
  }
}

pub spec fn arrive_in_order(customers: [Customer], from: Int, end: Int) -> Bool {
  every later, customer in customers {
    from <= customer.arrival < end
      and every earlier in 0..later { customers[earlier].arrival <= customer.arrival }
  }
}

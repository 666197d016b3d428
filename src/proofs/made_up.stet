part of made_up

pub spec fn is_exact_for(source: Source, plain_source: Source) -> Bool {
  source.has_exact_times() and identical(plain_source, Source { ..source, services: none })
}

proof fn days_agree(source: Source, plain_source: Source, day: Int, hours: Int) {
  require is_exact_for(source, plain_source), 0 <= hours <= source.chances.mean_gaps.size
  decreases hours
  claim source.customers_by(day, hours) == plain_source.customers_by(day, hours)

  unfold source.customers_by(day, hours)
  unfold plain_source.customers_by(day, hours)
  if hours > 0 {
    days_agree(source, plain_source, day, hours - 1)
    if source.chances.mean_gaps[hours - 1] is some(mean_gap) {
      one = source.stream(day, hours - 1, mean_gap, true)
      other = plain_source.stream(day, hours - 1, mean_gap, true)
      streams_agree(one, other, max_throws)
    }
  }
}

proof fn streams_agree(one: Stream, other: Stream, throws: Int) {
  require is_exact_for(one.source, other.source), throws >= 0
  require identical(other, Stream { ..one, source: other.source })
  decreases throws
  claim one.dice_after(throws) == other.dice_after(throws)
  claim one.ticks_after(throws) == other.ticks_after(throws)
  claim one.customers_after(throws) == other.customers_after(throws)

  if throws > 0 {
    streams_agree(one, other, throws - 1)
    throw = one.throw(throws - 1)
    unfold other.source.service(throw.gap_roll, throw.service_roll)
  }
}

proof fn an_hour_is_in_order(stream: Stream, throws: Int) {
  require throws >= 0
  decreases throws

  spec start = stream.hour * seconds_per_hour
  spec end = min(stream.ticks_after(throws) / ticks_per_second + 1, seconds_per_hour)
  claim arrive_in_order(stream.customers_after(throws), start, start + end)

  if throws > 0 { an_hour_is_in_order(stream, throws - 1) }
}

// If the customers from `first` on came in one hour, their waits are picked for just that hour.
pub proof fn picks_an_hour(
  question: Question,
  customers: [Customer],
  waits: [Int],
  first: Int,
  hour: Int,
) {
  require waits.size == customers.size, 0 <= first <= customers.size
  require all_arrive_in(customers[first..], hour), question.hour is not none
  decreases customers.size

  spec earlier = question.pick(customers[..first], waits[..first])
  claim question.pick(customers, waits)
    == if question.hour == hour { earlier + waits[first..] } else { earlier }

  last = customers.size - 1
  if first <= last {
    picks_an_hour(question, customers[..last], waits[..last], first, hour)
  }
}

// What the first hours' questions get from these waits, between them.
spec fn Question.sum_of_hours(self, customers: [Customer], waits: [Int], hours: Int) -> Int {
  require waits.size == customers.size, hours <= max_hours
  decreases hours

  if hours <= 0 { return 0 }
  picked = Question { ..self, hour: hours - 1 }.pick(customers, waits)
  @sum_of_hours(customers, waits, hours - 1) + totals.amount(@measure, picked, @patience)
}

proof fn one_hour_counts_the_last(
  question: Question,
  customers: [Customer],
  waits: [Int],
  hours: Int,
) {
  require waits.size == customers.size > 0, 0 <= hours <= max_hours
  decreases hours

  spec last = customers.size - 1
  spec share = totals.amount(question.measure, [waits[last]], question.patience)
  claim question.sum_of_hours(customers, waits, hours)
    == question.sum_of_hours(customers[..last], waits[..last], hours)
      + if customers[last].arrival < hours * seconds_per_hour { share } else { 0 }

  if hours > 0 {
    one_hour_counts_the_last(question, customers, waits, hours - 1)
  }
}

proof fn a_day_adds_up(question: Question, customers: [Customer], waits: [Int], hours: Int) {
  require waits.size == customers.size, 0 <= hours <= max_hours, question.hour is none
  require every customer in customers { customer.arrival < hours * seconds_per_hour }
  decreases customers.size
  claim question.sum_of_hours(customers, waits, hours)
    == totals.amount(question.measure, waits, question.patience)

  last = customers.size - 1
  if last >= 0 {
    a_day_adds_up(question, customers[..last], waits[..last], hours)
    one_hour_counts_the_last(question, customers, waits, hours)
  }
}

pub spec fn Source.sum_of_hours(self, question: Question, end: Int, hours: Int) -> Int {
  require hours <= max_hours
  decreases hours

  if hours <= 0 { return 0 }
  @sum_of_hours(question, end, hours - 1) + @total(Question { ..question, hour: hours - 1 }, end)
}

proof fn hours_gain_a_day(source: Source, question: Question, end: Int, hours: Int) {
  require end >= 0, 0 <= hours <= max_hours
  decreases hours

  spec customers = source.customers(end - 1)
  claim source.sum_of_hours(question, end, hours)
    == if end == 0 {
      0
    } else {
      source.sum_of_hours(question, end - 1, hours)
        + question.sum_of_hours(customers, waits_under(customers, question.plan), hours)
    }

  if hours > 0 { hours_gain_a_day(source, question, end, hours - 1) }
}

// Any hours that include the café's add up to the whole day.
pub proof fn hours_add_up(source: Source, question: Question, end: Int, hours: Int) {
  require end >= 0, source.chances.mean_gaps.size <= hours <= max_hours, question.hour is none
  decreases end
  claim source.sum_of_hours(question, end, hours) == source.total(question, end)

  hours_gain_a_day(source, question, end, hours)
  if end > 0 {
    customers = source.customers(end - 1)
    hours_add_up(source, question, end - 1, hours)
    customers_are_in_order(source, end - 1, source.chances.mean_gaps.size)
    a_day_adds_up(question, customers, waits_under(customers, question.plan), hours)
  }
}

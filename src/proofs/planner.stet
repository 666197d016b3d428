part of planner

spec fn is_rising(plans: [Staff]) -> Bool {
  every larger in 0..plans.size {
    every smaller in 0..larger { plans[smaller] <= plans[larger] }
  }
}

// A larger plan's totals, beside a smaller one's.
spec fn is_no_worse(larger: Outcome, smaller: Outcome) -> Bool {
  larger.customers == smaller.customers
    and 0 <= larger.kept_too_long <= min(larger.seconds_waited, smaller.kept_too_long)
    and larger.kept_too_long <= larger.customers
    and larger.seconds_waited <= smaller.seconds_waited
}

spec data Outcome { customers: Int, seconds_waited: Int, kept_too_long: Int }

spec fn outcome_of(answer: fn(Measure) -> Int) -> Outcome {
  Outcome {
    customers: answer(:customers),
    seconds_waited: answer(:seconds_waited),
    kept_too_long: answer(:kept_too_long),
  }
}

spec fn day_outcome(customers: [Customer], plan: Plan, hour: Hour?, patience: u32) -> Outcome {
  outcome_of(measure => Question { plan, hour, measure, patience }.answer_for(customers))
}

spec fn outcome(source: Source, plan: Plan, hour: Hour?, patience: u32, days: Int) -> Outcome {
  outcome_of(measure => source.total(Question { plan, hour, measure, patience }, days))
}

spec fn outcome_in(found: Totals) -> Outcome { outcome_of(measure => found.of(measure)) }

spec fn picked_outcome(
  customers: [Customer],
  waits: [Int],
  plan: Plan,
  hour: Hour?,
  patience: u32,
) -> Outcome {
  require waits.size == customers.size

  outcome_of(measure => {
    totals.amount(
      measure,
      Question { plan, hour, measure, patience }.pick(customers, waits),
      patience,
    )
  })
}

proof fn picks_are_no_worse(
  customers: [Customer],
  longer: [Int],
  shorter: [Int],
  fewer: Plan,
  more: Plan,
  hour: Hour?,
  patience: u32,
) {
  require longer.size == customers.size, shorter.size == customers.size
  require every at in 0..customers.size { 0 <= shorter[at] <= longer[at] }
  decreases customers.size
  claim is_no_worse(
    picked_outcome(customers, shorter, more, hour, patience),
    picked_outcome(customers, longer, fewer, hour, patience),
  )

  last = customers.size - 1
  if last >= 0 {
    picks_are_no_worse(
      customers[..last],
      longer[..last],
      shorter[..last],
      fewer,
      more,
      hour,
      patience,
    )
  }
}

proof fn a_day_is_no_worse(
  customers: [Customer],
  fewer: Plan,
  more: Plan,
  hour: Hour?,
  patience: u32,
) {
  require shifts.covers(more, fewer)
  claim is_no_worse(
    day_outcome(customers, more, hour, patience),
    day_outcome(customers, fewer, hour, patience),
  )

  shifts.more_staff_never_lengthens_a_wait(customers, fewer, more)
  picks_are_no_worse(
    customers,
    shifts.waits_under(customers, fewer),
    shifts.waits_under(customers, more),
    fewer,
    more,
    hour,
    patience,
  )
}

proof fn days_are_no_worse(
  source: Source,
  fewer: Plan,
  more: Plan,
  hour: Hour?,
  patience: u32,
  days: Int,
) {
  require shifts.covers(more, fewer), days >= 0
  decreases days
  claim is_no_worse(
    outcome(source, more, hour, patience, days),
    outcome(source, fewer, hour, patience, days),
  )

  if days > 0 {
    days_are_no_worse(source, fewer, more, hour, patience, days - 1)
    a_day_is_no_worse(source.customers(days - 1), fewer, more, hour, patience)
  }
}

proof fn hour_has_outcome(
  source: Source,
  found: HourlyTotals,
  plan: Plan,
  hour: Hour,
  patience: u32,
  days: Int,
) {
  require source.gives(found, plan, patience, 0, days)
  claim outcome_in(found.hours[hour]) == outcome(source, plan, hour, patience, days)

  prove every measure: Measure {
    found.of(Figure { hour, measure })
      == source.total(Question { plan, hour, measure, patience }, days)
  }
}

proof fn first_hours_add_up(
  source: Source,
  found: HourlyTotals,
  question: Question,
  first_day: Int,
  end: Int,
  hours: Int,
) {
  require source.gives(found, question.plan, question.patience, first_day, end),
    0 <= hours <= max_hours
  decreases hours
  claim found.hours[..hours].sum(hour => hour.of(question.measure))
    == source.sum_of_hours(question, end, hours) - source.sum_of_hours(question, first_day, hours)

  if hours > 0 {
    first_hours_add_up(source, found, question, first_day, end, hours - 1)
    last = Question { ..question, hour: hours - 1 }
    prove found.of(Figure { hour: hours - 1, measure: question.measure })
      == source.total(last, end) - source.total(last, first_day)
  }
}

proof fn add_up_to_the_day(
  source: Source,
  found: HourlyTotals,
  plan: Plan,
  patience: u32,
  days: Days,
  hours: Int,
) {
  require source.gives(found, plan, patience, 0, days),
    source.chances.mean_gaps.size <= hours <= max_hours
  claim every measure: Measure {
    found.hours[..hours].sum(hour => hour.of(measure))
      == source.total(Question { plan, hour: none, measure, patience }, days)
  } by {
    question = Question { plan, hour: none, measure, patience }
    first_hours_add_up(source, found, question, 0, days, hours)
    made_up.hours_add_up(source, question, days, hours)
  }
}

proof fn day_has_outcome(
  source: Source,
  found: HourlyTotals,
  day: Totals,
  plan: Plan,
  patience: u32,
  days: Days,
) {
  require source.gives(found, plan, patience, 0, days), found.add_up_to(day)
  claim outcome_in(day) == outcome(source, plan, none, patience, days)

  add_up_to_the_day(source, found, plan, patience, days, max_hours)
}

proof fn more_change_nothing(
  source: Source,
  found: HourlyTotals,
  fewer: Plan,
  more: Plan,
  patience: u32,
  days: Days,
) {
  require shifts.covers(more, fewer), source.gives(found, fewer, patience, 0, days)
  require found.hours.sum(hour => hour.of(:seconds_waited)) == 0
  claim source.gives(found, more, patience, 0, days)

  prove every hour in 0..max_hours { found.hours[hour].seconds_waited >= 0 } by {
    hour_has_outcome(source, found, fewer, hour, patience, days)
    days_are_no_worse(source, fewer, fewer, hour, patience, days)
  }

  prove every figure: Figure {
    found.of(figure) == source.total(made_up.question_for(more, figure, patience), days)
  } by {
    hour_has_outcome(source, found, fewer, figure.hour, patience, days)
    days_are_no_worse(source, fewer, fewer, figure.hour, patience, days)
    days_are_no_worse(source, fewer, more, figure.hour, patience, days)
  }
}

proof fn exact_totals_are_equal(
  study: Study,
  source: Source,
  fast: [HourlyTotals],
  slow: [HourlyTotals],
) {
  spec plain_source = Source { ..source, services: none }

  require source.has_exact_times()
  require are_totals(fast, source, study.plans, study.patience, 0, study.days)
  require are_totals(slow, plain_source, study.plans, study.patience, 0, study.days)

  claim fast == slow

  prove every at, plan in study.plans {
    every hour in 0..max_hours { fast[at].hours[hour] == slow[at].hours[hour] }
  } by {
    hour_has_outcome(source, fast[at], plan, hour, study.patience, study.days)
    hour_has_outcome(plain_source, slow[at], plan, hour, study.patience, study.days)
    prove every measure: Measure {
      question = Question { plan, hour, measure, patience: study.patience }
      source.total(question, study.days) == plain_source.total(question, study.days)
    } by {
      question = Question { plan, hour, measure, patience: study.patience }
      made_up.exact_times_change_nothing(source, plain_source, question, study.days)
    }
  }
}

// Since `before`, each total has gained just these waits of the customers who came in its hour.
spec fn has_counted(
  now: HourlyTotals,
  before: HourlyTotals,
  customers: [Customer],
  waits: [Int],
  plan: Plan,
  patience: u32,
) -> Bool {
  opaque
  waits.size == customers.size and every figure: Figure {
    picked = made_up.question_for(plan, figure, patience).pick(customers, waits)
    now.of(figure) == before.of(figure) + totals.amount(figure.measure, picked, patience)
  }
}

proof fn counts_an_hour(
  first_totals: HourlyTotals,
  before: HourlyTotals,
  now: HourlyTotals,
  customers: [Customer],
  waits: [Int],
  plan: Plan,
  patience: u32,
  first: Int,
  hour: Int,
) {
  require waits.size == customers.size,
    0 <= first <= customers.size,
    made_up.came_in(customers[first..], hour)
  require has_counted(before, first_totals, customers[..first], waits[..first], plan, patience)
  require every figure: Figure {
    now.of(figure)
      == before.of(figure)
        + if figure.hour == hour {
          totals.amount(figure.measure, waits[first..], patience)
        } else {
          0
        }
  }

  claim has_counted(now, first_totals, customers, waits, plan, patience)

  prove every figure: Figure {
    picked = made_up.question_for(plan, figure, patience).pick(customers, waits)
    now.of(figure) == first_totals.of(figure) + totals.amount(figure.measure, picked, patience)
  } by {
    made_up.picks_an_hour(
      made_up.question_for(plan, figure, patience),
      customers,
      waits,
      first,
      hour,
    )
  }
}

proof fn the_left_wait_a_day(customers: [Customer], plan: Plan, hours: Int) {
  spec closing = hours * seconds_per_hour

  require 1 <= hours <= max_hours, made_up.arrive_in_order(customers, 0, closing)
  require plan.size > cafe.rescue_hour, every hour in hours..cafe.rescue_hour { plan[hour] == 0 }

  spec question = Question { plan, hour: none, measure: :kept_too_long, patience: longest_day }
  claim question.answer_for(customers) >= 0
  claim (question.answer_for(customers) > 0) == is_anyone_left(customers, plan, closing)

  // Nobody is started between closing and the rescue hour, which is at least a day later.
  waits = shifts.waits_under(customers, plan)
  prove every at in 0..customers.size {
    (waits[at] > longest_day) == (customers[at].arrival + waits[at] >= closing)
  }
}

proof fn long_waits_grow(source: Source, plan: Plan, days: Int, later: Int) {
  require 0 <= days <= later
  decreases later
  claim 0 <= waits_over_a_day(source, plan, days) <= waits_over_a_day(source, plan, later)

  if later > 0 {
    long_waits_grow(source, plan, min(days, later - 1), later - 1)
  }
}

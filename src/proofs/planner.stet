part of planner

spec fn is_rising(plans: [Staff]) -> Bool {
  every larger in 0..plans.size {
    every smaller in 0..larger { plans[smaller] <= plans[larger] }
  }
}

// A larger plan's totals, beside a smaller one's.
spec fn is_no_worse(larger: Outcome, smaller: Outcome) -> Bool {
  larger.customers == smaller.customers
    and 0 <= larger.kept_too_long <= min(larger.seconds_waited, smaller.kept_too_long)
    and larger.kept_too_long <= larger.customers
    and larger.seconds_waited <= smaller.seconds_waited
}

spec data Outcome { customers: Int, seconds_waited: Int, kept_too_long: Int }

spec fn outcome_of(answer: fn(Measure) -> Int) -> Outcome {
  Outcome {
    customers: answer(:customers),
    seconds_waited: answer(:seconds_waited),
    kept_too_long: answer(:kept_too_long),
  }
}

spec fn day_outcome(customers: [plain.Customer], plan: Plan, patience: u32) -> Outcome {
  outcome_of(measure => Question { plan, hour: none, measure, patience }.answer_for(customers))
}

spec fn outcome(source: Source, plan: Plan, patience: u32, days: Int) -> Outcome {
  outcome_of(measure => source.total(Question { plan, hour: none, measure, patience }, days))
}

proof fn a_day_is_no_worse(customers: [plain.Customer], fewer: Plan, more: Plan, patience: u32) {
  require shifts.covers(more, fewer)
  claim is_no_worse(day_outcome(customers, more, patience), day_outcome(customers, fewer, patience))

  shorter = shifts.waits_under(customers, more)
  longer = shifts.waits_under(customers, fewer)
  prove every at in 0..customers.size { 0 <= shorter[at] <= longer[at] }
}

proof fn days_are_no_worse(source: Source, fewer: Plan, more: Plan, patience: u32, days: Int) {
  require shifts.covers(more, fewer), days >= 0
  decreases days
  claim is_no_worse(outcome(source, more, patience, days), outcome(source, fewer, patience, days))

  if days > 0 {
    days_are_no_worse(source, fewer, more, patience, days - 1)
    a_day_is_no_worse(source.customers(days - 1), fewer, more, patience)
  }
}

proof fn has_outcome(source: Source, found: HourlyTotals, plan: Plan, patience: u32, days: Int) {
  spec expected = outcome(source, plan, patience, days)
  claim source.gives(found, plan, patience, 0, days)
    == (found.whole_day().customers == expected.customers
      and found.whole_day().seconds_waited == expected.seconds_waited
      and found.whole_day().kept_too_long == expected.kept_too_long)
}

proof fn more_change_nothing(
  source: Source,
  found: HourlyTotals,
  fewer: Plan,
  more: Plan,
  patience: u32,
  days: Days,
) {
  require shifts.covers(more, fewer),
    source.gives(found, fewer, patience, 0, days),
    found.whole_day().seconds_waited == 0
  claim source.gives(found, more, patience, 0, days)

  days_are_no_worse(source, fewer, fewer, patience, days)
  days_are_no_worse(source, fewer, more, patience, days)
}

proof fn exact_totals_are_equal(
  study: Study,
  source: Source,
  fast: [HourlyTotals],
  slow: [HourlyTotals],
) {
  spec plain_source = Source { ..source, services: none }

  require source.has_exact_times()
  require are_totals(fast, source, study.plans, study.patience, 0, study.days)
  require are_totals(slow, plain_source, study.plans, study.patience, 0, study.days)

  claim fast == slow

  prove every at, plan in study.plans { fast[at] == slow[at] } by {
    prove every figure: Figure {
      question = made_up.question_for(plan, figure, study.patience)
      source.total(question, study.days) == plain_source.total(question, study.days)
    } by {
      question = made_up.question_for(plan, figure, study.patience)
      made_up.exact_times_change_nothing(source, plain_source, question, study.days)
    }
  }
}

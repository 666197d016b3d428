part of theorems

proof fn add_up_to_the_day(
  source: Source,
  found: HourlyTotals,
  plan: Plan,
  patience: u32,
  days: Days,
  hours: Int,
) {
  require source.gives(found, plan, patience, 0, days),
    source.chances.mean_gaps.size <= hours <= max_hours
  claim every measure: Measure {
    found.hours[..hours].sum(hour => hour.of(measure))
      == source.total(Question { plan, hour: none, measure, patience }, days)
  } by {
    question = Question { plan, hour: none, measure, patience }
    outcomes.first_hours_add_up(source, found, question, 0, days, hours)
    made_up.hours_add_up(source, question, days, hours)
  }
}

proof fn day_has_outcome(
  source: Source,
  found: HourlyTotals,
  day: Totals,
  plan: Plan,
  patience: u32,
  days: Days,
) {
  require source.gives(found, plan, patience, 0, days), found.add_up_to(day)
  claim outcome_in(day) == outcome(source, plan, none, patience, days)

  add_up_to_the_day(source, found, plan, patience, days, max_hours)
}

proof fn exact_totals_are_equal(
  study: Study,
  source: Source,
  fast: [HourlyTotals],
  slow: [HourlyTotals],
) {
  spec plain_source = Source { ..source, services: none }

  require source.has_exact_times()
  require are_totals(fast, source, study.plans, study.patience, 0, study.days)
  require are_totals(slow, plain_source, study.plans, study.patience, 0, study.days)

  claim fast == slow

  prove every at, plan in study.plans {
    every hour in 0..max_hours { fast[at].hours[hour] == slow[at].hours[hour] }
  } by {
    hour_has_outcome(source, fast[at], plan, hour, study.patience, study.days)
    hour_has_outcome(plain_source, slow[at], plan, hour, study.patience, study.days)
    prove every measure: Measure {
      question = Question { plan, hour, measure, patience: study.patience }
      source.total(question, study.days) == plain_source.total(question, study.days)
    } by {
      question = Question { plan, hour, measure, patience: study.patience }
      made_up.exact_times_change_nothing(source, plain_source, question, study.days)
    }
  }
}

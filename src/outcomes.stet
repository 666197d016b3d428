// How the model's totals compare from one plan to another, and add up over the hours. These are
// lemmas for the proofs about whole runs. Nothing here runs.
import ./cafe { Hour, Plan, max_hours }
import ./made_up { Question, Source }
import ./plain { Customer }
import ./planner { Days }
import ./shifts
import ./totals { Figure, HourlyTotals, Measure, Totals }

// The numbers of a `Totals`, with no limit on their size. The model adds up any number of days, so
// its sums aren't known to fit a `Totals`, whose fields are the machine's integers.
pub spec data Outcome { customers: Int, seconds_waited: Int, kept_too_long: Int }

// A larger plan's totals, beside a smaller one's. This is `theorems.looks_no_worse` for an Outcome,
// with one more fact, which `more_change_nothing` needs: nobody is kept too long without waiting.
pub spec fn is_no_worse(larger: Outcome, smaller: Outcome) -> Bool {
  larger.customers == smaller.customers
    and 0 <= larger.kept_too_long <= min(larger.seconds_waited, smaller.kept_too_long)
    and larger.kept_too_long <= larger.customers
    and larger.seconds_waited <= smaller.seconds_waited
}

spec fn outcome_of(answer: fn(Measure) -> Int) -> Outcome {
  Outcome {
    customers: answer(:customers),
    seconds_waited: answer(:seconds_waited),
    kept_too_long: answer(:kept_too_long),
  }
}

spec fn day_outcome(customers: [Customer], plan: Plan, hour: Hour?, patience: u32) -> Outcome {
  outcome_of(measure => Question { plan, hour, measure, patience }.answer_for(customers))
}

pub spec fn outcome(source: Source, plan: Plan, hour: Hour?, patience: u32, days: Int) -> Outcome {
  outcome_of(measure => source.total(Question { plan, hour, measure, patience }, days))
}

pub spec fn outcome_in(found: Totals) -> Outcome { outcome_of(measure => found.of(measure)) }

spec fn picked_outcome(
  customers: [Customer],
  waits: [Int],
  plan: Plan,
  hour: Hour?,
  patience: u32,
) -> Outcome {
  require waits.size == customers.size

  outcome_of(measure => {
    totals.amount(
      measure,
      Question { plan, hour, measure, patience }.pick(customers, waits),
      patience,
    )
  })
}

proof fn picks_are_no_worse(
  customers: [Customer],
  longer: [Int],
  shorter: [Int],
  fewer: Plan,
  more: Plan,
  hour: Hour?,
  patience: u32,
) {
  require longer.size == customers.size, shorter.size == customers.size
  require every at in 0..customers.size { 0 <= shorter[at] <= longer[at] }
  decreases customers.size
  claim is_no_worse(
    picked_outcome(customers, shorter, more, hour, patience),
    picked_outcome(customers, longer, fewer, hour, patience),
  )

  last = customers.size - 1
  if last >= 0 {
    picks_are_no_worse(
      customers[..last],
      longer[..last],
      shorter[..last],
      fewer,
      more,
      hour,
      patience,
    )
  }
}

proof fn a_day_is_no_worse(
  customers: [Customer],
  fewer: Plan,
  more: Plan,
  hour: Hour?,
  patience: u32,
) {
  require shifts.covers(more, fewer)
  claim is_no_worse(
    day_outcome(customers, more, hour, patience),
    day_outcome(customers, fewer, hour, patience),
  )

  shifts.more_staff_never_lengthens_a_wait(customers, fewer, more)
  picks_are_no_worse(
    customers,
    shifts.waits_under(customers, fewer),
    shifts.waits_under(customers, more),
    fewer,
    more,
    hour,
    patience,
  )
}

pub proof fn days_are_no_worse(
  source: Source,
  fewer: Plan,
  more: Plan,
  hour: Hour?,
  patience: u32,
  days: Int,
) {
  require shifts.covers(more, fewer), days >= 0
  decreases days
  claim is_no_worse(
    outcome(source, more, hour, patience, days),
    outcome(source, fewer, hour, patience, days),
  )

  if days > 0 {
    days_are_no_worse(source, fewer, more, hour, patience, days - 1)
    a_day_is_no_worse(source.customers(days - 1), fewer, more, hour, patience)
  }
}

pub proof fn hour_has_outcome(
  source: Source,
  found: HourlyTotals,
  plan: Plan,
  hour: Hour,
  patience: u32,
  days: Int,
) {
  require source.gives(found, plan, patience, 0, days)
  claim outcome_in(found.hours[hour]) == outcome(source, plan, hour, patience, days)

  prove every measure: Measure {
    found.of(Figure { hour, measure })
      == source.total(Question { plan, hour, measure, patience }, days)
  }
}

pub proof fn first_hours_add_up(
  source: Source,
  found: HourlyTotals,
  question: Question,
  first_day: Int,
  end: Int,
  hours: Int,
) {
  require source.gives(found, question.plan, question.patience, first_day, end),
    0 <= hours <= max_hours
  decreases hours
  claim found.hours[..hours].sum(hour => hour.of(question.measure))
    == source.sum_of_hours(question, end, hours) - source.sum_of_hours(question, first_day, hours)

  if hours > 0 {
    first_hours_add_up(source, found, question, first_day, end, hours - 1)
    last = Question { ..question, hour: hours - 1 }
    prove found.of(Figure { hour: hours - 1, measure: question.measure })
      == source.total(last, end) - source.total(last, first_day)
  }
}

pub proof fn more_change_nothing(
  source: Source,
  found: HourlyTotals,
  fewer: Plan,
  more: Plan,
  patience: u32,
  days: Days,
) {
  require shifts.covers(more, fewer), source.gives(found, fewer, patience, 0, days)
  require found.hours.sum(hour => hour.of(:seconds_waited)) == 0
  claim source.gives(found, more, patience, 0, days)

  prove every hour in 0..max_hours { found.hours[hour].seconds_waited >= 0 } by {
    hour_has_outcome(source, found, fewer, hour, patience, days)
    days_are_no_worse(source, fewer, fewer, hour, patience, days)
  }

  prove every figure: Figure {
    found.of(figure) == source.total(made_up.question_for(more, figure, patience), days)
  } by {
    hour_has_outcome(source, found, fewer, figure.hour, patience, days)
    days_are_no_worse(source, fewer, fewer, figure.hour, patience, days)
    days_are_no_worse(source, fewer, more, figure.hour, patience, days)
  }
}

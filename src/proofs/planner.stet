part of planner

spec fn is_rising(plans: [Staff]) -> Bool {
  every larger in 0..plans.size {
    every smaller in 0..larger { plans[smaller] <= plans[larger] }
  }
}

// Since `before`, each total has gained just these waits of the customers who came in its hour.
spec fn has_counted(
  now: HourlyTotals,
  before: HourlyTotals,
  customers: [Customer],
  waits: [Int],
  plan: Plan,
  patience: u32,
) -> Bool {
  opaque
  waits.size == customers.size and every figure: Figure {
    picked = made_up.question_for(plan, figure, patience).pick(customers, waits)
    now.of(figure) == before.of(figure) + totals.amount(figure.measure, picked, patience)
  }
}

proof fn counts_an_hour(
  first_totals: HourlyTotals,
  before: HourlyTotals,
  now: HourlyTotals,
  customers: [Customer],
  waits: [Int],
  plan: Plan,
  patience: u32,
  first: Int,
  hour: Int,
) {
  require waits.size == customers.size,
    0 <= first <= customers.size,
    made_up.came_in(customers[first..], hour)
  require has_counted(before, first_totals, customers[..first], waits[..first], plan, patience)
  require every figure: Figure {
    now.of(figure)
      == before.of(figure)
        + if figure.hour == hour {
          totals.amount(figure.measure, waits[first..], patience)
        } else {
          0
        }
  }

  claim has_counted(now, first_totals, customers, waits, plan, patience)

  prove every figure: Figure {
    picked = made_up.question_for(plan, figure, patience).pick(customers, waits)
    now.of(figure) == first_totals.of(figure) + totals.amount(figure.measure, picked, patience)
  } by {
    made_up.picks_an_hour(
      made_up.question_for(plan, figure, patience),
      customers,
      waits,
      first,
      hour,
    )
  }
}

proof fn the_left_wait_a_day(customers: [Customer], plan: Plan, hours: Int) {
  spec closing = hours * seconds_per_hour

  require 1 <= hours <= max_hours, made_up.arrive_in_order(customers, 0, closing)
  require plan.size > cafe.rescue_hour, every hour in hours..cafe.rescue_hour { plan[hour] == 0 }

  spec question = Question { plan, hour: none, measure: :kept_too_long, patience: longest_day }
  claim question.answer_for(customers) >= 0
  claim (question.answer_for(customers) > 0) == is_anyone_left(customers, plan, closing)

  // Nobody is started between closing and the rescue hour, which is at least a day later.
  waits = shifts.waits_under(customers, plan)
  prove every at in 0..customers.size {
    (waits[at] > longest_day) == (customers[at].arrival + waits[at] >= closing)
  }
}

proof fn long_waits_grow(source: Source, plan: Plan, days: Int, later: Int) {
  require 0 <= days <= later
  decreases later
  claim 0 <= waits_over_a_day(source, plan, days) <= waits_over_a_day(source, plan, later)

  if later > 0 {
    long_waits_grow(source, plan, min(days, later - 1), later - 1)
  }
}

part of unserved

proof fn the_left_wait_a_day(customers: [Customer], plan: Plan, hours: Int) {
  spec closing = hours * seconds_per_hour

  require 1 <= hours <= max_hours, made_up.arrive_in_order(customers, 0, closing)
  require plan.size > cafe.rescue_hour, every hour in hours..cafe.rescue_hour { plan[hour] == 0 }

  spec question = Question { plan, hour: none, measure: :kept_too_long, patience: longest_day }
  claim question.answer_for(customers) >= 0
  claim (question.answer_for(customers) > 0) == is_anyone_left(customers, plan, closing)

  // Nobody is started between closing and the rescue hour, which is at least a day later.
  waits = shifts.waits_under(customers, plan)
  prove every at in 0..customers.size {
    (waits[at] > longest_day) == (customers[at].arrival + waits[at] >= closing)
  }
}

proof fn long_waits_grow(source: Source, plan: Plan, days: Int, later: Int) {
  require 0 <= days <= later
  decreases later
  claim 0 <= waits_over_a_day(source, plan, days) <= waits_over_a_day(source, plan, later)

  if later > 0 {
    long_waits_grow(source, plan, min(days, later - 1), later - 1)
  }
}

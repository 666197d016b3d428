part of unserved

proof fn one_day_finds_the_unserved(customers: [Customer], plan: Plan, hours: Int) {
  spec closing = hours * seconds_per_hour

  require 1 <= hours <= max_hours, made_up.arrive_in_order(customers, 0, closing)
  require plan is :shifts(rota) and rota.size == hours and rota[hours - 1] == 0

  spec question = unserved_question(plan)
  claim question.answer_for(customers) >= 0
  claim (question.answer_for(customers) > 0) == is_anyone_unserved(customers, plan, closing)

  // Nobody is started between closing and the rescue hour, which is at least a day later.
  waits = shifts.waits_under(customers, plan)
  prove every at in 0..customers.size {
    (waits[at] > longest_day) == (customers[at].arrival + waits[at] >= closing)
  }
}

proof fn unserved_grow(source: Source, plan: Plan, days: Int, later: Int) {
  require 0 <= days <= later
  decreases later
  claim 0 <= count_unserved(source, plan, days) <= count_unserved(source, plan, later)

  if later > 0 { unserved_grow(source, plan, min(days, later - 1), later - 1) }
}

proof fn hours_have_the_unserved(
  source: Source,
  found: HourlyTotals,
  plan: Plan,
  first_day: Int,
  end: Int,
) {
  require source.gives(found, plan, longest_day, first_day, end), 0 <= first_day <= end
  claim found.hours.sum(hour => hour.of(:kept_too_long))
    == count_unserved(source, plan, end) - count_unserved(source, plan, first_day)

  question = unserved_question(plan)
  outcomes.first_hours_add_up(source, found, question, first_day, end, max_hours)
  made_up.hours_add_up(source, question, first_day, max_hours)
  made_up.hours_add_up(source, question, end, max_hours)
}

// Looks for unserved customers. Those are the ones who haven't been started by closing time, under
// a plan that ends with nobody on the counter.
part proofs/unserved

import ./cafe { Cafe, Plan, Rota, ends_with_nobody, max_hours, seconds_per_hour }
import ./lanes { width }
import ./made_up { Question, Source }
import ./odds { Odds }
import ./outcomes
import ./plain { Customer }
import ./planner { Days, Study }
import ./shifts
import ./totals { HourlyTotals }
import ./vector_run { source_for }

// The simulations only report waits, so we know an unserved customer by a wait of more than this.
// Anyone who is served is started by closing, which is within a day of arriving. The others wait
// for the made-up server of `cafe.rescue_hour`, who comes at least a day after closing.
const longest_day: u32 = max_hours * seconds_per_hour

// With fewer customers than this, sharing a stretch of days among the cores costs a noticeable part
// of playing it.
const min_customers_for_stretch = 500_000

// Finds the first plan that leaves someone unserved, and so has no true totals.
pub fn find_plan(study: Study, is_plain: Bool) -> Plan? {
  claim if source_of(study, is_plain) returns run_source {
    result == study.plans.first_where(plan => {
      ends_with_nobody(plan) and count_unserved(run_source, plan, study.days) > 0
    })
  }

  if not study.plans.any(plan => ends_with_nobody(plan)) { return none }
  if is_plain {
    source = Source { chances: Odds(study.cafe), seed: study.seed }
    return study.plans.first_where(
      plan => ends_with_nobody(plan) and leaves_unserved_plainly(source, plan, study.days)
    )
  }

  (source, first_stretch) = (source_for(study), first_stretch_for(study.cafe))
  study.plans.first_where(
    plan => ends_with_nobody(plan) and leaves_unserved(source, plan, study.days, first_stretch)
  )
}

// Even the busiest café gets four batches, so that it doesn't begin on one core.
fn first_stretch_for(cafe: Cafe) -> Days {
  daily = cafe.hours.sum(hourly => Int(hourly))
  min_customers_for_stretch.ceil_div(max(daily, 1)).round_up(4 * width)
}

// Plays each day once, in stretches that double. So it stops soon after the first day that leaves
// someone unserved, and the cores seldom have to wait for each other.
fn leaves_unserved(source: Source, plan: Plan, days: Days, first_stretch: Days) -> Bool {
  claim result == (count_unserved(source, plan, days) > 0)

  plans: List<Plan> = [plan]
  var played = 0
  while played < days {
    // A stretch is begun only if everyone was served on all the days before it.
    invariant 0 <= played <= days and count_unserved(source, plan, played) == 0

    end = min(2 * played + first_stretch, days)
    found = vector_run.play_plans(source, plans, longest_day, played, end)[0]
    proof hours_have_the_unserved(source, found, plan, played, end)
    proof unserved_grow(source, plan, end, days)
    if found.whole_day().kept_too_long > 0 { return true }
    played = end
  }

  false
}

fn leaves_unserved_plainly(source: Source, plan: Plan, days: Days) -> Bool {
  proved require source.services is none
  claim result == (count_unserved(source, plan, days) > 0)

  for day in 0..days {
    invariant count_unserved(source, plan, day) == 0

    waits = shifts.waits(plain.customers_of(source.chances, source.seed, day), plan)
    proof unserved_grow(source, plan, day + 1, days)
    if waits.count(wait => wait > longest_day) > 0 { return true }
  }

  false
}

// Where `planner.play` gets its customers.
spec fn source_of(study: Study, is_plain: Bool) -> Source {
  if is_plain { Source { chances: Odds(study.cafe), seed: study.seed } } else { source_for(study) }
}

// Asks how many wait for over a day.
spec fn unserved_question(plan: Plan) -> Question {
  Question { plan, hour: none, measure: :kept_too_long, patience: longest_day }
}

// The theorem below says why this counts the unserved, if the plan ends with nobody.
spec fn count_unserved(source: Source, plan: Plan, days: Int) -> Int {
  source.total(unserved_question(plan), days)
}

// Counting the waits of over a day finds someone just when someone isn't started by closing.
pub proof fn only_the_unserved_wait_over_a_day(source: Source, rota: Rota, plan: Plan, days: Int) {
  require rota[rota.size - 1] == 0, plan == cafe.plan_for(rota)
  require source.chances.mean_gaps.size == rota.size, days >= 0
  decreases days
  claim (count_unserved(source, plan, days) > 0) == any day in 0..days {
    is_anyone_unserved(source.customers(day), plan, rota.size * seconds_per_hour)
  }

  if days > 0 {
    only_the_unserved_wait_over_a_day(source, rota, plan, days - 1)
    made_up.customers_are_in_order(source, days - 1, rota.size)
    one_day_finds_the_unserved(source.customers(days - 1), plan, rota.size)
  }
}

spec fn is_anyone_unserved(customers: [Customer], plan: Plan, closing: Int) -> Bool {
  any at in 0..customers.size {
    customers[at].arrival + shifts.waits_under(customers, plan)[at] >= closing
  }
}

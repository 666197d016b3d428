// Looks for customers whom a plan would never serve, because its last hour has no servers.
part proofs/unserved

import parallel
import ./cafe { Cafe, Plan, Rota, max_hours, seconds_per_hour }
import ./lanes { width }
import ./made_up { Question, Source }
import ./odds { Odds }
import ./outcomes
import ./plain { Customer }
import ./planner { Days, Study }
import ./shifts
import ./vector_run { source_for }

// With fewer customers than this, sharing a stretch of days among the cores costs a noticeable part
// of playing it.
const min_customers_for_stretch = 500_000

const longest_day: u32 = max_hours * seconds_per_hour

// Finds the first plan that leaves someone unserved, and so has no true totals.
pub fn plan_that_strands(study: Study, is_plain: Bool) -> Plan? {
  claim if source_of(study, is_plain) returns run_source {
    result == study.plans.first_where(plan => {
      cafe.ends_with_nobody(plan) and has_wait_over_a_day(run_source, plan, study.days)
    })
  }

  if not study.plans.any(plan => cafe.ends_with_nobody(plan)) { return none }
  source = if is_plain {
    Source { chances: Odds(study.cafe), seed: study.seed }
  } else {
    source_for(study)
  }

  first_stretch = first_stretch_for(study.cafe)
  for plan in study.plans {
    if not cafe.ends_with_nobody(plan) { continue }
    is_stranding = if is_plain {
      strands_plainly(source, plan, study.days)
    } else {
      strands(source, plan, study.days, first_stretch)
    }

    if is_stranding { return plan }
  }

  none
}

// Even the busiest café gets four batches, so that it doesn't begin on one core.
fn first_stretch_for(cafe: Cafe) -> Days {
  daily = cafe.hours.sum(hourly => Int(hourly))
  min_customers_for_stretch.ceil_div(max(daily, 1)).round_up(4 * width)
}

// Plays each day once, in stretches that double. So it stops soon after the first day that leaves
// someone unserved, and the cores seldom have to wait for each other.
fn strands(source: Source, plan: Plan, days: Days, first_stretch: Days) -> Bool {
  claim result == has_wait_over_a_day(source, plan, days)

  var played = 0
  while played < days {
    // A stretch is begun only if everyone was served on all the days before it.
    invariant 0 <= played <= days and waits_over_a_day(source, plan, played) == 0

    end = min(2 * played + first_stretch, days)
    starts = vector_run.part_starts(end - played).map(start => played + start)
    counts = parallel.filled_by(starts.size - 1, part => {
      count_stranded(source, plan, starts[part], starts[part + 1])
    })

    for part, count in counts {
      invariant waits_over_a_day(source, plan, starts[part]) == 0

      proof long_waits_grow(source, plan, starts[part + 1], days)
      if count > 0 { return true }
    }

    played = end
  }

  false
}

fn count_stranded(source: Source, plan: Plan, first_day: Size, end: Size) -> Int {
  claim result == waits_over_a_day(source, plan, end) - waits_over_a_day(source, plan, first_day)

  found = vector_run.play_part(source, [plan], longest_day, first_day, end)[0]
  spec question = Question { plan, hour: none, measure: :kept_too_long, patience: longest_day }
  proof outcomes.first_hours_add_up(source, found, question, first_day, end, max_hours)
  proof made_up.hours_add_up(source, question, first_day, max_hours)
  proof made_up.hours_add_up(source, question, end, max_hours)
  found.whole_day().kept_too_long
}

fn strands_plainly(source: Source, plan: Plan, days: Days) -> Bool {
  proved require source.services is none
  claim result == has_wait_over_a_day(source, plan, days)

  for day in 0..days {
    invariant waits_over_a_day(source, plan, day) == 0

    waits = shifts.waits(plain.customers_of(source.chances, source.seed, day), plan)
    proof long_waits_grow(source, plan, day + 1, days)
    if waits.count(wait => wait > longest_day) > 0 { return true }
  }

  false
}

// Where `play` gets its customers.
spec fn source_of(study: Study, is_plain: Bool) -> Source {
  if is_plain { Source { chances: Odds(study.cafe), seed: study.seed } } else { source_for(study) }
}

spec fn waits_over_a_day(source: Source, plan: Plan, days: Int) -> Int {
  source.total(Question { plan, hour: none, measure: :kept_too_long, patience: longest_day }, days)
}

spec fn has_wait_over_a_day(source: Source, plan: Plan, days: Int) -> Bool {
  waits_over_a_day(source, plan, days) > 0
}

// If a day ends with nobody, someone waits over a day just when someone isn't started by closing.
pub proof fn only_the_stranded_wait_a_day(source: Source, rota: Rota, plan: Plan, days: Int) {
  require rota[rota.size - 1] == 0, plan == cafe.plan_for(rota)
  require source.chances.mean_gaps.size == rota.size, days >= 0
  decreases days
  claim has_wait_over_a_day(source, plan, days) == any day in 0..days {
    is_anyone_left(source.customers(day), plan, rota.size * seconds_per_hour)
  }

  if days > 0 {
    only_the_stranded_wait_a_day(source, rota, plan, days - 1)
    made_up.customers_are_in_order(source, days - 1, rota.size)
    the_left_wait_a_day(source.customers(days - 1), plan, rota.size)
  }
}

spec fn is_anyone_left(customers: [Customer], plan: Plan, closing: Int) -> Bool {
  any at in 0..customers.size {
    customers[at].arrival + shifts.waits_under(customers, plan)[at] >= closing
  }
}

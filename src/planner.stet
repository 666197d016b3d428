// Plays every plan over all the days, and adds up the waits.
part proofs/planner

import parallel
import ./batch { Batch, are_in_playing_order }
import ./cafe {
  Cafe, Hour, Plan, Rota, Staff, max_hours, all_day_plans, is_all_day, seconds_per_hour,
}
import ./made_up { Question, Source }
import ./lanes { width }
import ./odds { Odds }
import ./outcomes
import ./plain { Customer }
import ./service_table { ServiceTable }
import ./shifts
import ./totals { Figure, HourlyTotals, Measure, Totals }

pub const max_days = 1_000_000_000

pub type Days = Int where 1 <= it <= max_days

// A customer is kept too long by a wait of more than `patience` seconds.
pub data Study { cafe: Cafe, plans: List<Plan>, patience: u32, days: Days, seed: u64 }

// The totals for each plan, in the study's order. A plan that's listed again shares them.
pub type Results = List<Frozen<HourlyTotals>>

pub spec fn values_of(results: [Frozen<HourlyTotals>]) -> [HourlyTotals] {
  results.map(found => found.value)
}

// Each plan's totals are those of the days from `first_day` up to `end`.
pub spec fn are_totals(
  found: [HourlyTotals],
  source: Source,
  plans: [Plan],
  patience: u32,
  first_day: Int,
  end: Int,
) -> Bool {
  found.size == plans.size
    and every at, plan in plans { source.gives(found[at], plan, patience, first_day, end) }
}

// The days are split into this many parts, which the cores share.
const part_count = 64

// Plans are played together, on one draw of the days, as long as they have no more servers than
// this between them. With so many, drawing the days again costs little beside serving them, and it
// keeps their finishing times in the processor's cache.
const max_servers_together = 2000

// With fewer customers than this for each kind of order, a ServiceTable takes longer to make than
// it saves.
const min_customers_for_table = 3_000_000

// With fewer customers than this, sharing a stretch of days among the cores costs a noticeable part
// of playing it.
const min_customers_for_stretch = 500_000

const longest_day: u32 = max_hours * seconds_per_hour

pub fn compare(study: Study) -> Results {
  claim are_totals(values_of(result), source_for(study), study.plans, study.patience, 0, study.days)

  var levels = study.plans.filter_map(plan => if is_all_day(plan) { Staff(plan[0]) } else { none })
  levels.sort()
  levels.dedup()
  shift_plans = study.plans.filter(plan => not is_all_day(plan))
  totals = play_in_rounds(study, source_for(study), all_day_plans(levels) + shift_plans)
    .map(found => Frozen.of(found))
  study.plans.map(plan => {
    if is_all_day(plan) { return totals[position_of(plan[0], levels)] }
    at = shift_plans.find(plan) else panic("every shift plan was played")
    totals[levels.size + at]
  })
}

fn position_of(staff: Staff, levels: [Staff]) -> Size {
  proved require is_rising(levels), levels.has(staff)
  claim result < levels.size and levels[result] == staff

  levels.partition_point(other => other < staff)
}

fn play_in_rounds(study: Study, source: Source, plans: [Plan]) -> List<HourlyTotals> {
  proved require are_in_playing_order(plans)
  claim are_totals(result, source, plans, study.patience, 0, study.days)

  all_day_count = plans.partition_point(plan => is_all_day(plan))
  var totals = List<HourlyTotals>()
  while totals.size < plans.size {
    totals.append(play_plans(study, source, first_together(plans[totals.size..])))

    // If nobody ever waited, then nobody would under the larger all-day plans.
    largest = totals[totals.size - 1]
    if totals.size < all_day_count and largest.whole_day().seconds_waited == 0 {
      prove every plan in totals.size..all_day_count {
        source.gives(largest, plans[plan], study.patience, 0, study.days)
      } by {
        outcomes.more_change_nothing(
          source,
          largest,
          plans[totals.size - 1],
          plans[plan],
          study.patience,
          study.days,
        )
      }

      totals.grow_to(all_day_count, largest)
    }
  }

  totals
}

pub fn source_for(study: Study) -> Source {
  claim identical(result.chances, Odds(study.cafe)) and result.seed == study.seed

  // Any table is the one for this menu, which is what the tests of tables compare with the formula.
  claim result.services is none or identical(result.services, ServiceTable.of(result.chances.kinds))

  chances = Odds(study.cafe)
  customers = study.days * study.cafe.hours.sum(hourly => Int(hourly))
  is_worth_a_table = customers / chances.kinds.size >= min_customers_for_table
  services = if is_worth_a_table { ServiceTable.of(chances.kinds) } else { none }
  Source { chances, seed: study.seed, services }
}

fn first_together(plans: [Plan]) -> [Plan] {
  claim result.is_prefix_of(plans) and (result.size > 0 or plans.size == 0)

  var servers = 0
  for at, plan in plans {
    servers += cafe.most_staff(plan)
    if servers > max_servers_together { return plans[..at] }
  }

  plans
}

fn play_plans(study: Study, source: Source, plans: [Plan]) -> List<HourlyTotals> {
  proved require are_in_playing_order(plans)
  claim are_totals(result, source, plans, study.patience, 0, study.days)

  starts = part_starts(study.days)
  parts = parallel.filled_by(starts.size - 1, part => {
    play_part(source, plans, study.patience, starts[part], starts[part + 1])
  })

  var totals = List.filled(plans.size, HourlyTotals {})
  for at, part in parts {
    // Each part begins on the day that the one before it stopped at.
    invariant are_totals(totals, source, plans, study.patience, 0, starts[at])

    for plan, found in part {
      invariant totals.size == plans.size and every other in 0..totals.size {
        end = if other < plan { starts[at + 1] } else { starts[at] }
        source.gives(totals[other], plans[other], study.patience, 0, end)
      }

      totals[plan].add(found)
    }
  }

  totals
}

fn play_part(
  source: Source,
  plans: [Plan],
  patience: u32,
  first_day: Int,
  end: Int,
) -> List<HourlyTotals> {
  proved require are_in_playing_order(plans)
  claim are_totals(result, source, plans, patience, first_day, end)

  var batch = Batch(plans, patience)
  batch.play(source, first_day, end - first_day)
  batch.totals()
}

// Returns the first day of each part, and then `days`. Parts are whole batches, and get smaller
// toward the end, so that the cores finish together.
fn part_starts(days: Days) -> List<Int> {
  claim result.size > 0 and result[0] == 0 and result[result.size - 1] == days

  var starts = List.filled_by(part_count + 1, part => {
    days_left = days * (part_count - part).pow(2) / part_count.pow(2)
    min((days - days_left).round_up(width), days)
  })

  starts.dedup()
  starts
}

// Gives the same totals as `compare`, one day at a time.
pub fn compare_plainly(study: Study) -> Results {
  spec source = Source { chances: Odds(study.cafe), seed: study.seed }
  claim are_totals(values_of(result), source, study.plans, study.patience, 0, study.days)

  chances = Odds(study.cafe)
  var totals = List.filled(study.plans.size, HourlyTotals {})
  for day in 0..study.days {
    customers = plain.customers_of(chances, study.seed, day)
    for at, plan in study.plans {
      invariant totals.size == study.plans.size and every other in 0..totals.size {
        end = if other < at { day + 1 } else { day }
        source.gives(totals[other], study.plans[other], study.patience, 0, end)
      }

      waits = if is_all_day(plan) {
        plain.waits(customers, plan[0])
      } else {
        shifts.waits(customers, plan)
      }

      proof if is_all_day(plan) { shifts.steady_is_all_day(customers, plan, plan[0]) }
      add_day(edit totals[at], customers, waits, study.patience, proof_only(plan))
    }
  }

  totals.map(found => Frozen.of(found))
}

// Counts each customer in the hour in which they arrived.
fn add_day(
  edit totals: HourlyTotals,
  customers: [Customer],
  waits: [Int],
  patience: u32,
  plan: ProofOnly<Plan>,
) {
  proved require shifts.are_in_order(customers), waits == shifts.waits_under(customers, plan)
  claim every figure: Figure {
    totals.of(figure)
      == (old totals).of(figure)
        + made_up.question_for(plan, figure, patience).answer_for(customers)
  }

  var first: Size = 0
  while first < customers.size {
    // Each customer before `first` has been counted once, in their own hour.
    invariant first <= customers.size
      and has_counted(totals, old totals, customers[..first], waits[..first], plan, patience)

    hour = customers[first].arrival / seconds_per_hour
    end = customers.partition_point(customer => customer.arrival / seconds_per_hour <= hour)
    spec before = totals
    totals.hours[hour].add(Totals {
      customers: end - first,
      seconds_waited: waits[first..end].sum(),
      kept_too_long: waits[first..end].count(wait => wait > patience),
    })

    proof counts_an_hour(
      old totals,
      before,
      totals,
      customers[..end],
      waits[..end],
      plan,
      patience,
      first,
      hour,
    )
    first = end
  }
}

pub fn play(study: Study, is_plain: Bool) -> Results {
  if is_plain { compare_plainly(study) } else { compare(study) }
}

// Finds the first plan that leaves someone unserved, and so has no true totals.
pub fn plan_that_strands(study: Study, is_plain: Bool) -> Plan? {
  claim if source_of(study, is_plain) returns run_source {
    result == study.plans.first_where(plan => {
      cafe.ends_with_nobody(plan) and has_wait_over_a_day(run_source, plan, study.days)
    })
  }

  if not study.plans.any(plan => cafe.ends_with_nobody(plan)) { return none }
  source = if is_plain {
    Source { chances: Odds(study.cafe), seed: study.seed }
  } else {
    source_for(study)
  }

  first_stretch = first_stretch_for(study.cafe)
  for plan in study.plans {
    if not cafe.ends_with_nobody(plan) { continue }
    is_stranding = if is_plain {
      strands_plainly(source, plan, study.days)
    } else {
      strands(source, plan, study.days, first_stretch)
    }

    if is_stranding { return plan }
  }

  none
}

// Even the busiest café gets four batches, so that it doesn't begin on one core.
fn first_stretch_for(cafe: Cafe) -> Days {
  daily = cafe.hours.sum(hourly => Int(hourly))
  min_customers_for_stretch.ceil_div(max(daily, 1)).round_up(4 * width)
}

// Plays each day once, in stretches that double. So it stops soon after the first day that leaves
// someone unserved, and the cores seldom have to wait for each other.
fn strands(source: Source, plan: Plan, days: Days, first_stretch: Days) -> Bool {
  claim result == has_wait_over_a_day(source, plan, days)

  var played = 0
  while played < days {
    // A stretch is begun only if everyone was served on all the days before it.
    invariant 0 <= played <= days and waits_over_a_day(source, plan, played) == 0

    end = min(2 * played + first_stretch, days)
    starts = part_starts(end - played).map(start => played + start)
    counts = parallel.filled_by(starts.size - 1, part => {
      count_stranded(source, plan, starts[part], starts[part + 1])
    })

    for part, count in counts {
      invariant waits_over_a_day(source, plan, starts[part]) == 0

      proof long_waits_grow(source, plan, starts[part + 1], days)
      if count > 0 { return true }
    }

    played = end
  }

  false
}

fn count_stranded(source: Source, plan: Plan, first_day: Size, end: Size) -> Int {
  claim result == waits_over_a_day(source, plan, end) - waits_over_a_day(source, plan, first_day)

  found = play_part(source, [plan], longest_day, first_day, end)[0]
  spec question = Question { plan, hour: none, measure: :kept_too_long, patience: longest_day }
  proof outcomes.first_hours_add_up(source, found, question, first_day, end, max_hours)
  proof made_up.hours_add_up(source, question, first_day, max_hours)
  proof made_up.hours_add_up(source, question, end, max_hours)
  found.whole_day().kept_too_long
}

fn strands_plainly(source: Source, plan: Plan, days: Days) -> Bool {
  proved require source.services is none
  claim result == has_wait_over_a_day(source, plan, days)

  for day in 0..days {
    invariant waits_over_a_day(source, plan, day) == 0

    waits = shifts.waits(plain.customers_of(source.chances, source.seed, day), plan)
    proof long_waits_grow(source, plan, day + 1, days)
    if waits.count(wait => wait > longest_day) > 0 { return true }
  }

  false
}

// Where `play` gets its customers.
spec fn source_of(study: Study, is_plain: Bool) -> Source {
  if is_plain { Source { chances: Odds(study.cafe), seed: study.seed } } else { source_for(study) }
}

spec fn waits_over_a_day(source: Source, plan: Plan, days: Int) -> Int {
  source.total(Question { plan, hour: none, measure: :kept_too_long, patience: longest_day }, days)
}

spec fn has_wait_over_a_day(source: Source, plan: Plan, days: Int) -> Bool {
  waits_over_a_day(source, plan, days) > 0
}

// If a day ends with nobody, someone waits over a day just when someone isn't started by closing.
pub proof fn only_the_stranded_wait_a_day(source: Source, rota: Rota, plan: Plan, days: Int) {
  require rota[rota.size - 1] == 0, plan == cafe.plan_for(rota)
  require source.chances.mean_gaps.size == rota.size, days >= 0
  decreases days
  claim has_wait_over_a_day(source, plan, days) == any day in 0..days {
    is_anyone_left(source.customers(day), plan, rota.size * seconds_per_hour)
  }

  if days > 0 {
    only_the_stranded_wait_a_day(source, rota, plan, days - 1)
    made_up.customers_are_in_order(source, days - 1, rota.size)
    the_left_wait_a_day(source.customers(days - 1), plan, rota.size)
  }
}

spec fn is_anyone_left(customers: [Customer], plan: Plan, closing: Int) -> Bool {
  any at in 0..customers.size {
    customers[at].arrival + shifts.waits_under(customers, plan)[at] >= closing
  }
}

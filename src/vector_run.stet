// Runs a study on the vector simulation. It puts the plans in the order that a batch needs, shares
// the days among the cores, and adds up their totals.
import parallel
import ./batch { Batch, are_in_playing_order }
import ./cafe { Plan, Staff, all_day_plans }
import ./lanes { width }
import ./made_up { Source }
import ./odds { Odds }
import ./outcomes
import ./planner { Days, Results, Study, are_totals, values_of }
import ./service_table { ServiceTable }
import ./totals { HourlyTotals }

// The days are split into this many parts, which the cores share.
const part_count = 64

// Plans are played together, on one draw of the days, as long as they have no more servers than
// this between them. With so many, drawing the days again costs little beside serving them, and it
// keeps their finishing times in the processor's cache.
const max_servers_together = 2000

// With fewer customers than this for each kind of order, a ServiceTable takes longer to make than
// it saves.
const min_customers_for_table = 3_000_000

pub fn compare(study: Study) -> Results {
  claim are_totals(values_of(result), source_for(study), study.plans, study.patience, 0, study.days)

  var levels = study.plans.filter_map(plan => if plan is :all_day(staff) { staff } else { none })
  levels.sort()
  levels.dedup()
  shift_plans = study.plans.filter(plan => plan is :shifts(_))
  totals = play_in_rounds(study, source_for(study), all_day_plans(levels) + shift_plans)
    .map(found => Frozen.of(found))
  playing_positions(study.plans, levels).map(at => totals[at])
}

// Where each plan comes among those that are played, which are the levels and then the shift plans.
fn playing_positions(plans: [Plan], levels: [Staff]) -> List<Size> {
  spec shift_plans = plans.filter(plan => plan is :shifts(_))
  proved require is_rising(levels)
  proved require every plan in plans {
    if plan is :all_day(staff) { levels.has(staff) }
  }

  claim result.size == plans.size
    and every at, plan in plans { is_played_at(plan, result[at], levels, shift_plans) }

  var positions = List<Size>(), next_shift = levels.size
  for at, plan in plans {
    invariant next_shift == levels.size + plans[..at].filter(done => done is :shifts(_)).size

    match plan {
      :all_day(staff) => positions.push(position_of(staff, levels))
      :shifts(_) => {
        positions.push(next_shift)
        next_shift += 1
      }
    }
  }

  positions
}

spec fn is_played_at(plan: Plan, at: Int, levels: [Staff], shift_plans: [Plan]) -> Bool {
  match plan {
    :all_day(staff) => 0 <= at < levels.size and levels[at] == staff
    :shifts(_) => shift_plans.get(at - levels.size) == plan
  }
}

spec fn is_rising(levels: [Staff]) -> Bool {
  every larger in 0..levels.size {
    every smaller in 0..larger { levels[smaller] <= levels[larger] }
  }
}

fn position_of(staff: Staff, levels: [Staff]) -> Size {
  proved require is_rising(levels), levels.has(staff)
  claim result < levels.size and levels[result] == staff

  levels.partition_point(other => other < staff)
}

fn play_in_rounds(study: Study, source: Source, plans: [Plan]) -> List<HourlyTotals> {
  proved require are_in_playing_order(plans)
  claim are_totals(result, source, plans, study.patience, 0, study.days)

  all_day_count = plans.partition_point(plan => plan is :all_day(_))
  var totals = List<HourlyTotals>()
  while totals.size < plans.size {
    together = first_together(plans[totals.size..])
    totals.append(play_plans(source, together, study.patience, 0, study.days))

    // If nobody ever waited, then nobody would under the larger all-day plans.
    largest = totals[totals.size - 1]
    if totals.size < all_day_count and largest.whole_day().seconds_waited == 0 {
      prove every plan in totals.size..all_day_count {
        source.gives(largest, plans[plan], study.patience, 0, study.days)
      } by {
        outcomes.more_change_nothing(
          source,
          largest,
          plans[totals.size - 1],
          plans[plan],
          study.patience,
          study.days,
        )
      }

      totals.grow_to(all_day_count, largest)
    }
  }

  totals
}

pub fn source_for(study: Study) -> Source {
  claim identical(result.chances, Odds(study.cafe)) and result.seed == study.seed

  // Any table is the one for this menu, which is what the tests of tables compare with the formula.
  claim result.services is none or identical(result.services, ServiceTable.of(result.chances.kinds))

  chances = Odds(study.cafe)
  customers = study.days * study.cafe.hours.sum(hourly => Int(hourly))
  is_worth_a_table = customers / chances.kinds.size >= min_customers_for_table
  services = if is_worth_a_table { ServiceTable.of(chances.kinds) } else { none }
  Source { chances, seed: study.seed, services }
}

fn first_together(plans: [Plan]) -> [Plan] {
  claim result.is_prefix_of(plans) and (result.size > 0 or plans.size == 0)

  var servers = 0
  for at, plan in plans {
    servers += cafe.most_staff(plan)
    if servers > max_servers_together { return plans[..at] }
  }

  plans
}

// Plays the days from `first_day` up to `end`, in parts that the cores share.
pub fn play_plans(
  source: Source,
  plans: [Plan],
  patience: u32,
  first_day: Size,
  end: Days,
) -> List<HourlyTotals> {
  proved require are_in_playing_order(plans), first_day < end
  claim are_totals(result, source, plans, patience, first_day, end)

  starts = part_starts(end - first_day).map(start => first_day + start)
  parts = parallel.filled_by(starts.size - 1, part => {
    play_part(source, plans, patience, starts[part], starts[part + 1])
  })

  var totals = List.filled(plans.size, HourlyTotals {})
  for at, part in parts {
    // Each part begins on the day that the one before it stopped at.
    invariant are_totals(totals, source, plans, patience, first_day, starts[at])

    for plan, found in part {
      invariant totals.size == plans.size and every other in 0..totals.size {
        reached = if other < plan { starts[at + 1] } else { starts[at] }
        source.gives(totals[other], plans[other], patience, first_day, reached)
      }

      totals[plan].add(found)
    }
  }

  totals
}

fn play_part(
  source: Source,
  plans: [Plan],
  patience: u32,
  first_day: Int,
  end: Int,
) -> List<HourlyTotals> {
  proved require are_in_playing_order(plans)
  claim are_totals(result, source, plans, patience, first_day, end)

  var batch = Batch(plans, patience)
  batch.play(source, first_day, end - first_day)
  batch.totals()
}

// Returns the first day of each part, and then `days`. Parts are whole batches, and get smaller
// toward the end, so that the cores finish together.
fn part_starts(days: Days) -> List<Int> {
  claim result.size > 0 and result[0] == 0 and result[result.size - 1] == days

  var starts = List.filled_by(part_count + 1, part => {
    days_left = days * (part_count - part).pow(2) / part_count.pow(2)
    min((days - days_left).round_up(width), days)
  })

  starts.dedup()
  starts
}

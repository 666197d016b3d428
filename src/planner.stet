// Plays every plan over all the days, and adds up the waits.
import parallel
import ./batch { Batch }
import ./cafe { Cafe, Staff }
import ./made_up { Question, Source }
import ./lanes { width }
import ./odds { Odds }
import ./plain
import ./service_table { ServiceTable }
import ./totals { Measure, Totals }

pub const max_days = 1_000_000_000

pub type Days = Int where 1 <= it <= max_days

// A customer is kept too long by a wait of more than `patience` seconds.
pub data Study { cafe: Cafe, plans: List<Staff>, patience: u32, days: Days, seed: u64 }

// Each plan's totals are those of the days from `first_day` up to `end`.
spec fn are_totals(
  found: [Totals],
  source: Source,
  plans: [Staff],
  patience: u32,
  first_day: Int,
  end: Int,
) -> Bool {
  found.size == plans.size
    and every plan, staff in plans { source.gives(found[plan], staff, patience, first_day, end) }
}

// The days are split into this many parts, which the cores share.
const part_count = 64

// Plans are played together, on one draw of the days, as long as they have no more servers than
// this between them. With so many, drawing the days again costs little beside serving them, and it
// keeps their finishing times in the processor's cache.
const max_servers_together = 2000

// With fewer customers than this for each kind of order, a ServiceTable takes longer to make than
// it saves.
const min_customers_for_table = 3_000_000

// Returns the totals for each plan, in the study's order.
pub fn compare(study: Study) -> List<Totals> {
  source = source_for(study)
  var plans = study.plans.sorted(), totals = List<Totals>()
  plans.dedup()
  while totals.size < plans.size {
    totals.append(play_plans(study, source, first_together(plans[totals.size..])))

    // If nobody ever waited, then nobody would under the larger plans.
    largest = totals[totals.size - 1]
    if largest.seconds_waited == 0 { totals.grow_to(plans.size, largest) }
  }

  study.plans.map(staff => totals[plans.partition_point(other => other < staff)])
}

fn source_for(study: Study) -> Source {
  chances = Odds(study.cafe)
  customers = study.days * study.cafe.hours.sum(hourly => Int(hourly))
  is_worth_a_table = customers / chances.kinds.size >= min_customers_for_table
  services = if is_worth_a_table { ServiceTable.of(chances.kinds) } else { none }
  Source { chances, seed: study.seed, services }
}

fn first_together(plans: [Staff]) -> [Staff] {
  var servers = 0
  for at, staff in plans {
    servers += staff
    if servers > max_servers_together { return plans[..at] }
  }

  plans
}

fn play_plans(study: Study, source: Source, plans: [Staff]) -> List<Totals> {
  starts = part_starts(study.days)
  parts = parallel.filled_by(starts.size - 1, part => {
    // allow(slow-guard): checking that a few plans are in order is nothing beside playing them
    var batch = Batch(plans, study.patience)
    batch.play(source, starts[part], starts[part + 1] - starts[part])
    batch.totals()
  })

  var totals = List.filled(plans.size, Totals {})
  for part in parts {
    for plan, found in part { totals[plan].add(found) }
  }

  totals
}

// Returns the first day of each part, and then `days`. Parts are whole batches, and get smaller
// toward the end, so that the cores finish together.
fn part_starts(days: Days) -> List<Int> {
  var starts = List.filled_by(part_count + 1, part => {
    days_left = days * (part_count - part).pow(2) / part_count.pow(2)
    min((days - days_left).round_up(width), days)
  })

  starts.dedup()
  starts
}

// Gives the same totals as `compare`, one day at a time.
pub fn compare_plainly(study: Study) -> List<Totals> {
  spec source = Source { chances: Odds(study.cafe), seed: study.seed }
  claim are_totals(result, source, study.plans, study.patience, 0, study.days)

  chances = Odds(study.cafe)
  var totals = List.filled(study.plans.size, Totals {})
  for day in 0..study.days {
    invariant are_totals(totals, source, study.plans, study.patience, 0, day)

    customers = plain.customers_of(chances, study.seed, day)
    for plan, staff in study.plans {
      invariant totals.size == study.plans.size and every other in 0..totals.size {
        end = if other < plan { day + 1 } else { day }
        source.gives(totals[other], study.plans[other], study.patience, 0, end)
      }

      waits = plain.waits(customers, staff)
      totals[plan].add(Totals {
        customers: waits.size,
        seconds_waited: waits.sum(),
        kept_too_long: waits.count(wait => wait > study.patience),
      })
    }
  }

  totals
}

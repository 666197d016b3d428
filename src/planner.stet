// Plays every plan over all the days, and adds up the waits.
import parallel
import ./cafe { Cafe, Staff }
import ./lanes { Batch, width }
import ./odds { Odds }
import ./plain
import ./totals { Totals }

pub const max_days = 1_000_000_000

pub type Days = Int where 1 <= it <= max_days

// A customer is kept too long by a wait of more than `patience` seconds.
pub data Study { cafe: Cafe, plans: List<Staff>, patience: u32, days: Days, seed: u64 }

// The batches are dealt out to this many parts, which the cores share.
const part_count = 64

// Returns the totals for each plan, in the study's order.
pub fn compare(study: Study) -> List<Totals> {
  chances = Odds(study.cafe)
  var totals = List.filled(study.plans.size, Totals {})
  for part in parallel.filled_by(part_count, part => play_part(study, chances, part)) {
    for plan, found in part { totals[plan].add(found) }
  }

  totals
}

// Each batch is drawn once and then served under every plan, so all plans face the same customers.
fn play_part(study: Study, chances: Odds, part: Int) -> List<Totals> {
  var totals = List.filled(study.plans.size, Totals {}), batch = Batch()
  for first_day in part * width..study.days by part_count * width {
    batch.draw(chances, study.seed, first_day, min(width, study.days - first_day))
    for plan, staff in study.plans { totals[plan].add(batch.totals(staff, study.patience)) }
  }

  totals
}

// Gives the same totals as `compare`, one day at a time.
pub fn compare_plainly(study: Study) -> List<Totals> {
  chances = Odds(study.cafe)
  var totals = List.filled(study.plans.size, Totals {})
  for day in 0..study.days {
    customers = plain.customers_of(chances, study.seed, day)
    for plan, staff in study.plans {
      waits = plain.waits(customers, staff)
      totals[plan].add(Totals {
        customers: waits.size,
        seconds_waited: waits.sum(),
        kept_too_long: waits.count(wait => wait > study.patience),
      })
    }
  }

  totals
}

// Plays every plan over all the days, and adds up the waits.
import ./cafe { Cafe, Staff }
import ./odds { Odds }
import ./plain
import ./totals { Totals }

pub const max_days = 1_000_000_000

pub type Days = Int where 1 <= it <= max_days

// A customer is kept too long by a wait of more than `patience` seconds.
pub data Study { cafe: Cafe, plans: List<Staff>, patience: u32, days: Days, seed: u64 }

// Returns the totals for each plan, in the study's order.
pub fn compare_plainly(study: Study) -> List<Totals> {
  chances = Odds(study.cafe)
  var totals = List.filled(study.plans.size, Totals {})
  for day in 0..study.days {
    customers = plain.customers_of(chances, study.seed, day)
    for plan, staff in study.plans {
      waits = plain.waits(customers, staff)
      totals[plan].add(Totals {
        customers: waits.size,
        seconds_waited: waits.sum(),
        kept_too_long: waits.count(wait => wait > study.patience),
      })
    }
  }

  totals
}

// A study of staffing plans, and what its results have to be. vector_run.stet and plain_run.stet
// each work those out, and theorems.stet proves that they agree.
import ./cafe { Cafe, Plan }
import ./made_up { Source }
import ./plain_run { compare_plainly }
import ./totals { HourlyTotals }
import ./vector_run { compare }

pub const max_days = 1_000_000_000

pub type Days = Int where 1 <= it <= max_days

// A customer is kept too long by a wait of more than `patience` seconds.
pub data Study { cafe: Cafe, plans: List<Plan>, patience: u32, days: Days, seed: u64 }

// The totals for each plan, in the study's order. An all-day plan that's listed again shares them.
pub type Results = List<Frozen<HourlyTotals>>

pub spec fn values_of(results: [Frozen<HourlyTotals>]) -> [HourlyTotals] {
  results.map(found => found.value)
}

// Each plan's totals are those of the days from `first_day` up to `end`.
pub spec fn are_totals(
  found: [HourlyTotals],
  source: Source,
  plans: [Plan],
  patience: u32,
  first_day: Int,
  end: Int,
) -> Bool {
  found.size == plans.size
    and every at, plan in plans { source.gives(found[at], plan, patience, first_day, end) }
}

pub fn play(study: Study, is_plain: Bool) -> Results {
  if is_plain { compare_plainly(study) } else { compare(study) }
}

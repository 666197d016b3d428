// Runs a study on the plain simulation, one day at a time, for `--plain`. It gives the same totals
// as vector_run.stet, and is there to check them, so keep it obvious and not fast.
part proofs/plain_run

import ./cafe { Plan, seconds_per_hour }
import ./made_up { Source }
import ./odds { Odds }
import ./plain { Customer }
import ./planner { Results, Study, are_totals, values_of }
import ./shifts
import ./totals { Figure, HourlyTotals, Totals }

pub fn compare_plainly(study: Study) -> Results {
  spec source = Source { chances: Odds(study.cafe), seed: study.seed }
  claim are_totals(values_of(result), source, study.plans, study.patience, 0, study.days)

  chances = Odds(study.cafe)
  var totals = List.filled(study.plans.size, HourlyTotals {})
  for day in 0..study.days {
    customers = plain.customers_of(chances, study.seed, day)
    for at, plan in study.plans {
      invariant totals.size == study.plans.size and every other in 0..totals.size {
        end = if other < at { day + 1 } else { day }
        source.gives(totals[other], study.plans[other], study.patience, 0, end)
      }

      waits = match plan {
        :all_day(staff) => plain.waits(customers, staff)
        :shifts(_) => shifts.waits(customers, plan)
      }

      proof if plan is :all_day(staff) { shifts.steady_is_all_day(customers, plan, staff) }
      add_day(edit totals[at], customers, waits, study.patience, proof_only(plan))
    }
  }

  totals.map(found => Frozen.of(found))
}

// Counts each customer in the hour in which they arrived.
fn add_day(
  edit totals: HourlyTotals,
  customers: [Customer],
  waits: [Int],
  patience: u32,
  plan: ProofOnly<Plan>,
) {
  proved require shifts.are_in_order(customers), waits == shifts.waits_under(customers, plan)
  claim every figure: Figure {
    totals.of(figure)
      == (old totals).of(figure)
        + made_up.question_for(plan, figure, patience).answer_for(customers)
  }

  var first: Size = 0
  while first < customers.size {
    // Each customer before `first` has been counted once, in their own hour.
    invariant first <= customers.size
      and has_counted(totals, old totals, customers[..first], waits[..first], plan, patience)

    hour = customers[first].arrival / seconds_per_hour
    end = customers.partition_point(customer => customer.arrival / seconds_per_hour <= hour)
    spec before = totals
    totals.hours[hour].add(Totals {
      customers: end - first,
      seconds_waited: waits[first..end].sum(),
      kept_too_long: waits[first..end].count(wait => wait > patience),
    })

    proof counts_an_hour(
      old totals,
      before,
      totals,
      customers[..end],
      waits[..end],
      plan,
      patience,
      first,
      hour,
    )
    first = end
  }
}

// What's proved of a whole run, which README.md gives in plain words. Nothing here runs.
part proofs/theorems

import ./cafe { Plan, max_hours }
import ./made_up { Question, Source }
import ./outcomes { days_are_no_worse, hour_has_outcome, outcome, outcome_in }
import ./plain_run { compare_plainly }
import ./planner { Days, Study, are_totals, values_of }
import ./shifts
import ./totals { HourlyTotals, Measure, Totals }
import ./vector_run { compare, source_for }

// The table of service times is the one part of `compare` that's only tested.
pub proof fn the_simulations_agree(study: Study) {
  claim if source_for(study) returns source
      and source.has_exact_times()
      and compare(study) returns fast
      and compare_plainly(study) returns slow {
    fast == slow
  }

  if source_for(study) returns source
      and source.has_exact_times()
      and compare(study) returns fast
      and compare_plainly(study) returns slow {
    exact_totals_are_equal(study, source, values_of(fast), values_of(slow))
  }
}

// A larger plan's totals beside a smaller one's, as a run returns them.
spec fn looks_no_worse(more: Totals, fewer: Totals) -> Bool {
  more.customers == fewer.customers
    and 0 <= more.seconds_waited <= fewer.seconds_waited
    and 0 <= more.kept_too_long <= fewer.kept_too_long <= fewer.customers
}

// Take a plan from each of two runs that differ only in their lists of plans. They have the same
// customers in each hour, and the larger plan never looks worse. So equal plans get equal totals.
pub proof fn more_staff_never_looks_worse(
  study: Study,
  other_plans: List<Plan>,
  at: Size,
  other_at: Size,
) {
  require at < study.plans.size, other_at < other_plans.size
  require shifts.covers(other_plans[other_at], study.plans[at])

  spec other = Study { ..study, plans: other_plans }
  claim if source_for(study) returns _
      and compare(study) returns fewer
      and compare(other) returns more {
    looks_no_worse(more[other_at].whole_day(), fewer[at].whole_day())
      and every hour, totals in more[other_at].hours {
        looks_no_worse(totals, fewer[at].hours[hour])
      }
  }

  if source_for(study) returns source
      and compare(study) returns fewer
      and compare(other) returns more {
    (small, large) = (study.plans[at], other_plans[other_at])
    if fewer[at].whole_day() returns small_day and more[other_at].whole_day() returns large_day {
      day_has_outcome(source, fewer[at].value, small_day, small, study.patience, study.days)
      day_has_outcome(source, more[other_at].value, large_day, large, study.patience, study.days)
      days_are_no_worse(source, small, small, none, study.patience, study.days)
      days_are_no_worse(source, small, large, none, study.patience, study.days)
    }

    prove every hour in 0..max_hours {
      looks_no_worse(more[other_at].hours[hour], fewer[at].hours[hour])
    } by {
      hour_has_outcome(source, fewer[at].value, small, hour, study.patience, study.days)
      hour_has_outcome(source, more[other_at].value, large, hour, study.patience, study.days)
      days_are_no_worse(source, small, small, hour, study.patience, study.days)
      days_are_no_worse(source, small, large, hour, study.patience, study.days)
    }
  }
}

// A plan's row in the main table counts every customer once, and so do the café's hours between
// them.
pub proof fn the_hours_add_up_to_the_day(study: Study, at: Size, measure: Measure) {
  require at < study.plans.size

  spec question = Question { plan: study.plans[at], hour: none, measure, patience: study.patience }
  claim if source_for(study) returns source
      and compare(study) returns results
      and results[at].whole_day() returns day {
    day.of(measure) == source.total(question, study.days)
      and day.of(measure)
        == results[at].hours[..study.cafe.hours.size].sum(hour => hour.of(measure))
  }

  if source_for(study) returns source and compare(study) returns results {
    add_up_to_the_day(
      source,
      results[at].value,
      question.plan,
      study.patience,
      study.days,
      max_hours,
    )
    add_up_to_the_day(
      source,
      results[at].value,
      question.plan,
      study.patience,
      study.days,
      study.cafe.hours.size,
    )
  }
}

import random
import ./cafe { Order }
import ./cafes { small_study }
import ./planner { max_days }

test "a plan that ends with nobody leaves those who come in its last hour unserved" {
  closed = cafe.plan_for([1000, 0])
  study = Study {
    ..small_study,
    plans: [:all_day(1), :shifts([0, 1]), closed, cafe.plan_for([0, 0])],
  }

  expect find_plan(study, each(false, true)) == closed
}

test "those who are still in the line are unserved too, though nobody else comes" {
  (enough, too_few) = (cafe.plan_for([9, 9, 0]), cafe.plan_for([1, 1, 0]))
  var study = Study { ..small_study, plans: [enough, too_few] }
  study.cafe.hours = [90, 0, 0]
  expect find_plan(study, each(false, true)) == too_few
}

test "a customer who is served isn't taken for unserved, however long the wait" {
  menu = [Order { seconds: 3600, weight: 1 }]
  plans: List<Plan> = [:all_day(1), :shifts([0, 1]), cafe.plan_for(List.filled(22, 0) + [1000, 0])]
  study = Study { ..small_study, cafe: Cafe { hours: [90] + List.filled(23, 0), menu }, plans }
  expect find_plan(study, each(false, true)) is none
}

// The last hour has nobody, so the unserved are those whom the hour before it didn't get to.
test "one customer on one day is enough, and only the days asked for count" {
  var study = Study { ..small_study, plans: [cafe.plan_for([1, 1, 0])] }
  study.cafe.hours = [40, 0, 0]
  first = List
      .filled_by(1000, day => plain.customers_of(Odds(study.cafe), 1, day))
      .find_where(day => {
        day[day.size - 1].arrival + plain.waits(day, 1)[day.size - 1] >= 7200
      })
    else panic("some day's line lasts that long")
  expect first > width

  is_plain = each(false, true)
  expect find_plan(Study { ..study, days: first }, is_plain) is none
  expect find_plan(Study { ..study, days: first + 1 }, is_plain) == study.plans[0]
}

// Returns the first day on which the plan would start someone at or after closing.
fn first_day_with_unserved(study: Study, plan: Plan) -> Int? {
  (chances, closing) = (Odds(study.cafe), study.cafe.hours.size * seconds_per_hour)
  for day in 0..study.days {
    customers = plain.customers_of(chances, study.seed, day)
    for at, wait in shifts.waits(customers, plan) {
      if customers[at].arrival + wait >= closing { return day }
    }
  }

  none
}

// Playing all of `max_days` would pass the test's time limit many times over.
test "the first such plan is found on its day, however many days follow" (seed: u64) {
  var rng = random.new(seed)
  menu = [Order { seconds: rng.between(1000, 1600), weight: 1 }]
  (late, at_once) = (cafe.plan_for([1, 1, 0]), cafe.plan_for([0, 0, 0]))
  study = Study {
    cafe: Cafe { hours: [2, 0, 0], menu },
    plans: [late],
    patience: 0,
    days: max_days,
    seed,
  }

  day = first_day_with_unserved(study, late) else panic("some day's line lasts that long")

  // So quiet a café has a long first stretch, and shorter ones put the day in a later one.
  for first_stretch in [1, width, max(day, 1), day + 1] {
    if day > 0 {
      expect not leaves_unserved(source_for(study), late, day, first_stretch)
    }

    expect leaves_unserved(source_for(study), late, max_days, first_stretch)
  }

  for is_plain in [false, true] {
    if day > 0 {
      expect find_plan(Study { ..study, days: day }, is_plain) is none
    }

    for days in [day + 1, max_days] {
      expect find_plan(Study { ..study, plans: [late, at_once], days }, is_plain) == late
    }
  }
}

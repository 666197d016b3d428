// What one plan's customers went through. The sums are whole numbers, so the order in which days
// are added makes no difference.
import ./cafe { Hour, max_hours }

pub data Totals { customers: Int = 0, seconds_waited: i128 = 0, kept_too_long: Int = 0 }

pub fn Totals.add(edit self, other: Totals) {
  claim every measure: Measure { @of(measure) == (old self).of(measure) + other.of(measure) }

  @customers += other.customers
  @seconds_waited += other.seconds_waited
  @kept_too_long += other.kept_too_long
}

// One of the three totals, so that a claim can be about them all at once.
pub spec type Measure = customers | seconds_waited | kept_too_long

pub spec fn Totals.of(self, measure: Measure) -> Int {
  match measure {
    :customers => @customers
    :seconds_waited => @seconds_waited
    :kept_too_long => @kept_too_long
  }
}

// What these waits should add to a total.
pub spec fn amount(measure: Measure, waits: [Int], patience: Int) -> Int {
  match measure {
    :customers => waits.size
    :seconds_waited => waits.sum()
    :kept_too_long => waits.count(wait => wait > patience)
  }
}

// One plan's totals, by the hour in which the customers arrived.
pub data HourlyTotals { hours: [Totals; max_hours] = [Totals {}; max_hours] }

pub fn HourlyTotals.add(edit self, other: HourlyTotals) {
  claim every figure: Figure { @of(figure) == (old self).of(figure) + other.of(figure) }

  for hour in 0..max_hours { @hours[hour].add(other.hours[hour]) }
}

pub fn HourlyTotals.with_customers(self, customers: [Int; max_hours]) -> HourlyTotals {
  claim every hour in 0..max_hours {
    result.hours[hour] == Totals { ..@hours[hour], customers: customers[hour] }
  }

  var counted = copy self
  for hour in 0..max_hours { counted.hours[hour].customers = customers[hour] }
  counted
}

pub fn HourlyTotals.whole_day(self) -> Totals {
  claim @add_up_to(result)

  var day = Totals {}
  for at, hour in @hours {
    invariant every measure: Measure {
      day.of(measure) == @hours[..at].sum(done => done.of(measure))
    }

    day.add(hour)
  }

  day
}

pub spec fn HourlyTotals.add_up_to(self, day: Totals) -> Bool {
  every measure: Measure { day.of(measure) == @hours.sum(hour => hour.of(measure)) }
}

// One of the totals of one hour.
pub spec data Figure { hour: Hour, measure: Measure }

pub spec fn HourlyTotals.of(self, figure: Figure) -> Int { @hours[figure.hour].of(figure.measure) }

// Since `before`, this hour has gained these waits, and nothing else has changed.
pub spec fn HourlyTotals.has_gained(
  self,
  before: HourlyTotals,
  hour: Hour,
  seconds_waited: Int,
  kept_too_long: Int,
) -> Bool {
  @hours[hour].seconds_waited == before.hours[hour].seconds_waited + seconds_waited
    and @hours[hour].kept_too_long == before.hours[hour].kept_too_long + kept_too_long
    and every other in 0..max_hours { other == hour or @hours[other] == before.hours[other] }
}

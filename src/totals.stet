// What one plan's customers went through. The sums are whole numbers, so the order in which days
// are added makes no difference.
pub data Totals { customers: Int = 0, seconds_waited: i128 = 0, kept_too_long: Int = 0 }

pub fn Totals.add(edit self, other: Totals) {
  claim every measure: Measure { @of(measure) == (old self).of(measure) + other.of(measure) }

  @customers += other.customers
  @seconds_waited += other.seconds_waited
  @kept_too_long += other.kept_too_long
}

// One of the three totals, so that a claim can be about them all at once.
pub spec type Measure = customers | seconds_waited | kept_too_long

pub spec fn Totals.of(self, measure: Measure) -> Int {
  match measure {
    :customers => @customers
    :seconds_waited => @seconds_waited
    :kept_too_long => @kept_too_long
  }
}

// What these waits should add to a total.
pub spec fn amount(measure: Measure, waits: [Int], patience: Int) -> Int {
  match measure {
    :customers => waits.size
    :seconds_waited => waits.sum()
    :kept_too_long => waits.count(wait => wait > patience)
  }
}

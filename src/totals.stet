// What one plan's customers went through. The sums are whole numbers, so the order in which days
// are added makes no difference.
pub data Totals { customers: Int = 0, seconds_waited: i128 = 0, kept_too_long: Int = 0 }

pub fn Totals.add(edit self, other: Totals) {
  @customers += other.customers
  @seconds_waited += other.seconds_waited
  @kept_too_long += other.kept_too_long
}

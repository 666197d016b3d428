// How rolls of the dice become customers. Arrivals are a Poisson process whose rate changes on the
// hour. An order's time follows a Rayleigh distribution around the typical time for its kind.
import math { pi }
import ./cafe { Cafe, max_hours, max_typical_seconds, seconds_per_hour }
import ./dice

// Arrivals are placed by a finer clock and then rounded down, since rounding each gap to a whole
// second would change the number of customers.
pub const ticks_per_second = 4096
pub const ticks_per_hour = ticks_per_second * seconds_per_hour

// The unluckiest roll gives 4.61 times the typical time.
pub const max_service = 5 * max_typical_seconds

// A kind of order takes the tickets from its first up to the next kind's first.
pub const ticket_count = 1 << 16

pub data Kind { first_ticket: u32, scale: F32 }

// A café's numbers, in the form that the draws need. `mean_gaps` has the ticks between customers
// for each hour, or none if nobody comes then.
pub data Odds { mean_gaps: List<F32?>, kinds: List<Kind> } where mean_gaps.size <= max_hours

pub fn Odds.new(cafe: Cafe) -> Odds {
  mean_gaps = cafe.hours.map(customers => mean_gap(customers))
  total_weight = cafe.menu.sum(order => Int(order.weight))
  var kinds = List<Kind>(), weight_before = 0
  for order in cafe.menu {
    // The square root of an exponential variate has a mean of sqrt(pi) / 2.
    scale = F32(F64(order.seconds) * 2.0 / pi.sqrt())
    kinds.push(Kind { first_ticket: u32(i128(weight_before) * ticket_count / total_weight), scale })
    weight_before += order.weight
  }

  Odds { mean_gaps, kinds }
}

fn mean_gap(hourly_customers: Int) -> F32? {
  if hourly_customers == 0 { none } else { F32(ticks_per_hour) / F32(hourly_customers) }
}

// Returns the ticks until the next customer, given an exponential variate. Any gap of an hour or
// more just ends the hour.
pub inline fn gap(variate: F32, mean_gap: F32) -> u32 {
  u32((variate * mean_gap + 0.5).to_int_clamped(0, ticks_per_hour))
}

// Chooses the kind of order, by the low bytes of a customer's rolls, which nothing else uses.
pub inline fn ticket(gap_roll: u32, service_roll: u32) -> u32 {
  ((gap_roll & 0xff) << 8) | (service_roll & 0xff)
}

// Returns the seconds that an order takes, which is at least one.
pub inline fn service(service_roll: u32, scale: F32) -> u32 {
  u32((dice.exponential(service_roll).sqrt() * scale + 0.5).to_int_clamped(1, max_service))
}

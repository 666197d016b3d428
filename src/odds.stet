// How rolls of the dice become customers. Arrivals are a Poisson process whose rate changes on the
// hour. An order's time follows a Rayleigh distribution around the typical time for its kind.
import math { pi }
import ./cafe { Cafe, Order, max_hours, max_typical_seconds, seconds_per_hour }
import ./dice

// Arrivals are placed by a finer clock and then rounded down, since rounding each gap to a whole
// second would change the number of customers.
pub const ticks_per_second = 4096
pub const ticks_per_hour = ticks_per_second * seconds_per_hour

// The unluckiest roll gives 4.61 times the typical time.
pub const max_service = 5 * max_typical_seconds

// A kind of order takes the tickets from its first up to the next kind's first.
pub const ticket_count = 1 << 16

pub data Kind { first_ticket: u32, scale: F32 }

// A café's numbers, in the form that the draws need. `mean_gaps` has the ticks between customers
// for each hour, or none if nobody comes then.
pub data Odds { mean_gaps: List<F32?>, kinds: List<Kind> } where mean_gaps.size <= max_hours

pub fn Odds.new(cafe: Cafe) -> Odds {
  claim result.mean_gaps.size == cafe.hours.size and result.kinds.size == cafe.menu.size
  claim every hour, customers in cafe.hours { (result.mean_gaps[hour] is none) == (customers == 0) }
  claim result.kinds[0].first_ticket == 0

  // Each kind's share of the tickets is its share of the weights, to within one ticket.
  claim every at, order in cafe.menu {
    total = weight_of(cafe.menu)
    (tickets_of(result.kinds, at) * total - order.weight * ticket_count).abs() < total
  }

  mean_gaps = cafe.hours.map(customers => mean_gap(customers))
  total_weight = cafe.menu.sum(order => Int(order.weight))
  var kinds = List<Kind>(), weight_before = 0
  for at, order in cafe.menu {
    invariant kinds.size == at and weight_before == weight_of(cafe.menu[..at])
    invariant every done in 0..at { kinds[done].first_ticket == first_ticket_of(cafe.menu, done) }

    // The square root of an exponential variate has a mean of sqrt(pi) / 2.
    scale = F32(F64(order.seconds) * 2.0 / pi.sqrt())
    kinds.push(Kind { first_ticket: u32(i128(weight_before) * ticket_count / total_weight), scale })
    weight_before += order.weight
  }

  prove every at, order in cafe.menu {
    tickets_of(kinds, at) == first_ticket_of(cafe.menu, at + 1) - first_ticket_of(cafe.menu, at)
      and (tickets_of(kinds, at) * total_weight - order.weight * ticket_count).abs() < total_weight
  } by {
    shares_are_close(cafe.menu, at)
  }

  Odds { mean_gaps, kinds }
}

pub spec fn weight_of(menu: [Order]) -> Int { menu.sum(order => order.weight) }

pub spec fn tickets_of(kinds: [Kind], at: Int) -> Int {
  require 0 <= at < kinds.size

  end = if at + 1 < kinds.size { kinds[at + 1].first_ticket } else { ticket_count }
  end - kinds[at].first_ticket
}

spec fn first_ticket_of(menu: [Order], at: Int) -> Int {
  require 0 <= at <= menu.size

  weight_of(menu[..at]) * ticket_count / max(weight_of(menu), 1)
}

proof fn shares_are_close(menu: [Order], at: Int) {
  require 0 <= at < menu.size

  spec tickets = first_ticket_of(menu, at + 1) - first_ticket_of(menu, at)
  claim (tickets * weight_of(menu) - menu[at].weight * ticket_count).abs() < weight_of(menu)
  claim first_ticket_of(menu, menu.size) == ticket_count
}

fn mean_gap(hourly_customers: Int) -> F32? {
  if hourly_customers == 0 { none } else { F32(ticks_per_hour) / F32(hourly_customers) }
}

// Returns the ticks until the next customer, given an exponential variate. Any gap of an hour or
// more just ends the hour.
pub inline fn gap(variate: F32, mean_gap: F32) -> u32 {
  u32((variate * mean_gap + 0.5).to_int_clamped(0, ticks_per_hour))
}

// Chooses the kind of order, by the low bytes of a customer's rolls, which nothing else uses.
pub inline fn ticket(gap_roll: u32, service_roll: u32) -> u32 {
  ((gap_roll & 0xff) << 8) | (service_roll & 0xff)
}

// Returns the seconds that an order takes, to the nearest. That can be 0, since rounding the
// quickest orders up would raise the average.
pub inline fn service(service_roll: u32, scale: F32) -> u32 {
  u32((dice.exponential(service_roll).sqrt() * scale + 0.5).to_int_clamped(0, max_service))
}

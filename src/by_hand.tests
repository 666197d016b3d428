// Days that are written out by hand, and a slow model that shares no code with the simulations.
import ./cafe { Rota }
import ./plain { Customer }

// Each pair is an arrival and a service time.
pub fn day_of(pairs: [(u32, u32)]) -> List<Customer> {
  pairs.map(((arrival, service)) => Customer { arrival, service })
}

// Watches the counter as each second passes, with no finishing times at all. The rota's last number
// applies from then on, so a rota of one hour has that many servers all day.
pub fn waits_by_the_clock(customers: [Customer], rota: Rota) -> List<Int> {
  var work_left = List<Int>(), waited = List<Int>(), now = 0
  while customers.get(waited.size) is some(next) {
    staff = rota.get(now / 3600) else rota[rota.size - 1]
    if next.arrival <= now and work_left.size < staff {
      waited.push(now - next.arrival)
      if next.service > 0 { work_left.push(next.service) }
    } else {
      now += 1
      for edit left in work_left { left -= 1 }
      work_left.retain(left => left > 0)
    }
  }

  waited
}

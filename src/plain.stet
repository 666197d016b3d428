// The plain simulation: one day at a time, and one customer at a time. It says what every wait
// should be, so keep it obvious and not fast.
import ./cafe { Staff }

// `arrival` is in seconds since opening, and `service` is how many seconds the order takes.
pub data Customer { arrival: u32, service: u32 }

// Returns each customer's wait, from arriving until a server starts on the order.
pub fn waits(customers: [Customer], staff: Staff) -> List<Int> {
  var free_at = List.filled(staff, 0), waited = List<Int>()
  for customer in customers {
    server = first_free(free_at)
    start = max(free_at[server], Int(customer.arrival))
    waited.push(start - customer.arrival)
    free_at[server] = start + customer.service
  }

  waited
}

fn first_free(free_at: [Int]) -> Size {
  free_at.find_min_by(time => time) else panic("every plan has a server")
}

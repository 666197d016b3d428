fn line_of(pairs: [(u32, u32)]) -> List<Customer> {
  pairs.map(((arrival, service)) => Customer { arrival, service })
}

test "a day with no customers has no waits" { expect waits([], 1) == [] }

test "one server takes customers in turn" {
  expect waits(line_of([(0, 60), (10, 30), (20, 5), (95, 5), (500, 5)]), 1) == [0, 50, 70, 0, 0]
}

test "a customer goes to the first server who is free, and not the first who started" {
  expect waits(line_of([(0, 100), (1, 10), (2, 10), (3, 200), (4, 1)]), 2) == [0, 0, 9, 18, 96]
}

test "customers who arrive in the same second keep their order" {
  expect waits(line_of([(7, 30), (7, 20), (7, 10), (7, 10)]), 2) == [0, 0, 20, 30]
}

// Watches the counter as each second passes, with no finishing times at all.
fn waits_by_the_clock(customers: [Customer], staff: Int) -> List<Int> {
  var work_left = List<Int>(), waited = List<Int>(), now = 0
  while customers.get(waited.size) is some(next) {
    if next.arrival <= now and work_left.size < staff {
      waited.push(now - next.arrival)
      work_left.push(next.service)
    } else {
      now += 1
      work_left = work_left.map(left => left - 1).filter(left => left > 0)
    }
  }

  waited
}

type Gap = u32 where it <= 8
type Work = u32 where 1 <= it <= 30
type FewStaff = Int where 1 <= it <= 5

test "the waits are those seen by watching the clock" (steps: List<(Gap, Work)>, staff: FewStaff) {
  var customers = List<Customer>(), arrival: u32 = 0
  for (gap, service) in steps {
    arrival += gap
    customers.push(Customer { arrival, service })
  }

  expect waits(customers, staff) == waits_by_the_clock(customers, staff)
}

import ./by_hand { day_of, waits_by_the_clock }
import ./cafe { Cafe, Hours, Menu, Order }

test "a day with no customers has no waits" { expect waits([], 1) == [] }

test "one server takes customers in turn" {
  expect waits(day_of([(0, 60), (10, 30), (20, 5), (95, 5), (500, 5)]), 1) == [0, 50, 70, 0, 0]
}

test "a customer goes to the first server who is free, and not the first who started" {
  expect waits(day_of([(0, 100), (1, 10), (2, 10), (3, 200), (4, 1)]), 2) == [0, 0, 9, 18, 96]
}

test "customers who arrive in the same second keep their order" {
  expect waits(day_of([(7, 30), (7, 20), (7, 10), (7, 10)]), 2) == [0, 0, 20, 30]
}

test "an order that takes no time still waits its turn, and holds nobody up" {
  expect waits(day_of([(0, 10), (4, 0), (4, 5), (20, 0), (20, 5)]), 1) == [0, 6, 6, 0, 0]
}

type Gap = u32 where it <= 8
type Work = u32 where it <= 30
type FewStaff = Int where 1 <= it <= 5

test "the waits are those seen by watching the clock" (steps: List<(Gap, Work)>, staff: FewStaff) {
  var customers = List<Customer>(), arrival: u32 = 0
  for (gap, service) in steps {
    arrival += gap
    customers.push(Customer { arrival, service })
  }

  expect waits(customers, staff) == waits_by_the_clock(customers, [staff])
}

fn days_of(hours: Hours, menu: Menu, count: Size) -> List<List<Customer>> {
  chances = Odds(Cafe { hours, menu })
  List.filled_by(count, day => customers_of(chances, 1, day))
}

fn mean(values: [Int]) -> F64 { F64(values.sum()) / F64(values.size) }

fn variance(values: [Int]) -> F64 {
  mean(values.map(value => value * value)) - mean(values).powi(2)
}

const minute_orders: Menu = [Order { seconds: 60, weight: 1 }]

// Each tolerance in these tests is four standard errors.
test "each hour has a Poisson number of customers, at its own rate" {
  hours: Hours = [1, 90, 0, 20]
  days = days_of(hours, minute_orders, 2000)
  for hour, expected in hours {
    counts = days.map(day => Int(day.count(customer => customer.arrival / 3600 == hour)))
    rate = F64(expected)
    expect (mean(counts) - rate).abs() <= 4.0 * (rate / 2000.0).sqrt()
    expect (variance(counts) - rate).abs() <= 4.0 * ((rate + 2.0 * rate * rate) / 2000.0).sqrt()
  }
}

test "customers arrive in order, and only while the door is open" {
  for day in days_of([3600, 0, 1, 500], minute_orders, 10) {
    expect day.map(customer => customer.arrival).is_sorted()
    expect day.all(customer => customer.arrival < 4 * 3600)
  }
}

fn services_of(menu: Menu) -> List<Int> {
  days_of([1000], menu, 100).flat_map(day => day.map(customer => Int(customer.service)))
}

test "orders average their typical time, and spread by about half of it" {
  services = services_of(minute_orders)
  expect (mean(services) - 60.0).abs() < 0.4
  expect (variance(services).sqrt() - 60.0 * 0.5227).abs() < 0.3
}

test "kinds of order are as common as their weights say" {
  services = services_of([Order { seconds: 1, weight: 3 }, Order { seconds: 3600, weight: 1 }])
  expect (mean(services.map(seconds => Int(seconds > 5))) - 0.25).abs() < 0.0055
}

test "a busier first hour leaves the later customers as they were" {
  quiet = days_of([0, 40], minute_orders, 1)[0]
  busy = days_of([90, 40], minute_orders, 1)[0]
  expect busy.filter(customer => customer.arrival >= 3600) == quiet
}

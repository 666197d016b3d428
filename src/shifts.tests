import random
import ./by_hand { day_of, waits_by_the_clock }

test "when the number rises, the newcomers start on the line at once" {
  expect waits(day_of([(3000, 900), (3100, 50), (3200, 50), (3300, 50)]), :shifts([1, 3]))
    == [0, 500, 400, 350]
}

test "when it falls, nobody is started until fewer orders are under way" {
  expect waits(day_of([(3500, 200), (3500, 300), (3500, 400), (3550, 10)]), :shifts([3, 1]))
    == [0, 0, 0, 350]
}

test "an idle server leaves first, on the hour's first second" {
  expect waits(day_of([(3000, 1000), (3599, 0), (3600, 0)]), :shifts([2, 1])) == [0, 0, 400]
}

test "an order that ends as the number falls makes no room" {
  expect waits(day_of([(3000, 600), (3000, 700), (3001, 5)]), :shifts([2, 1])) == [0, 0, 699]
}

test "a server who is still finishing counts when the number rises again" {
  expect waits(day_of([(0, 8000), (0, 9000), (4000, 5)]), :shifts([2, 1, 2])) == [0, 0, 4000]
}

test "after closing, the last hour's number applies" {
  expect waits(day_of(List.filled(5, (3600, 10_000))), :shifts([4, 2]))
    == [0, 0, 10_000, 10_000, 20_000]
}

test "with no servers, not even an order that takes no time is started" {
  expect waits(day_of([(3599, 0), (3600, 0), (7199, 0), (7200, 0)]), :shifts([1, 0, 1]))
    == [0, 3600, 1, 0]
}

test "an order is finished during a break, and the line behind it waits until the break is over" {
  expect waits(day_of([(3000, each(600, 900)), (3100, 50), (5000, 5)]), :shifts([1, 0, 1]))
    == [0, 4100, 2250]
}

test "an order that outlasts a break is still under way after it" {
  expect waits(day_of([(3000, 5000), (4000, 5)]), :shifts([1, 0, 1])) == [0, 4000]
}

test "a day may begin with several hours of nobody" {
  expect waits(day_of([(0, 60), (10, 60), (3600, 60)]), :shifts([0, 0, 2])) == [7200, 7190, 3660]
}

// Times are within a second of a multiple of five minutes, so many fall on or beside the hour.
fn any_day(edit rng: random.Rng) -> List<Customer> {
  var day = List<Customer>()
  for _ in 0..rng.below(20) {
    arrival = max(rng.below(36) * 300 + rng.between(-1, 1), 0)
    day.push(Customer { arrival: u32(arrival), service: u32(rng.below(14) * 300 + rng.below(2)) })
  }

  day.sorted_by(customer => customer.arrival)
}

fn three_hour_rota(edit rng: random.Rng) -> Rota {
  [rng.between(0, 5), rng.between(0, 5), rng.between(1, 5)]
}

test "the waits are those seen by watching the clock" (seed: u64) {
  var rng = random.new(seed)
  (day, rota) = (any_day(edit rng), three_hour_rota(edit rng))
  expect waits(day, :shifts(rota)) == waits_by_the_clock(day, rota)
}

test "a plan that never changes gives the waits of that many servers all day" (seed: u64) {
  var rng = random.new(seed)
  (day, staff) = (any_day(edit rng), rng.between(1, 5))
  expect waits(day, :shifts([staff, staff, staff])) == plain.waits(day, staff)
}

test "another server in any hour never makes anyone wait longer" (seed: u64) {
  var rng = random.new(seed)
  (day, fewer) = (any_day(edit rng), three_hour_rota(edit rng))
  var more = copy fewer
  more[rng.below(3)] += 1
  longer = waits(day, :shifts(fewer))
  for at, wait in waits(day, :shifts(more)) { expect wait <= longer[at] }
}

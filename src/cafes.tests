import random
import ./cafe { Cafe, Order }

pub fn any_cafe(edit rng: random.Rng) -> Cafe {
  var hours = List<cafe.HourlyCustomers>(), menu = List<Order>()
  for _ in 0..rng.between(1, 24) { hours.push([0, 1, rng.below(30)][rng.below(3)]) }
  for _ in 0..rng.between(1, 6) {
    seconds = [1, 3600, rng.between(1, 3600)][rng.below(3)]
    menu.push(Order { seconds, weight: u32([1, 3, 10, 1_000_000][rng.below(4)]) })
  }

  Cafe { hours, menu }
}

import random
import ./cafe { Cafe, Order }
import ./odds { Odds }

fn kinds_of(orders: [(Int, Int)]) -> List<Kind> {
  menu = orders.map(((seconds, weight)) => Order { seconds, weight: u32(weight) })
  Odds(Cafe { hours: [1], menu }).kinds
}

fn ServiceTable.expect_exact(self, kinds: [Kind], gap_roll: u32, service_roll: u32) {
  ticket = odds.ticket(gap_roll, service_roll)
  kind = kinds.last_where(kind => kind.first_ticket <= ticket) else panic("a kind has ticket 0")
  expect look_up(@bands, @entries, gap_roll, service_roll) == odds.service(service_roll, kind.scale)
}

test "a table gives the formula's times" (seed: u64) {
  var rng = random.new(seed), orders = List<(Int, Int)>()
  for _ in 0..rng.between(1, 4) { orders.push((rng.between(1, 500), rng.between(1, 8))) }
  kinds = kinds_of(orders)
  services = ServiceTable.of(kinds) else panic("the menu fits")
  for _ in 0..2000 {
    services.expect_exact(kinds, u32.wrap(rng.next()), u32.wrap(rng.next()))
  }

  // A float's exponent changes at each power of two, on both sides of 0.
  for power in 0..32 {
    for roll in [1 << power, (1 << power) - 1, -(1 << power), -(1 << power) - 1] {
      services.expect_exact(kinds, u32.wrap(rng.next()), u32.wrap(roll))
    }
  }
}

// Kinds start at the edges of bands, inside them, and at the first and last tickets.
const weightings: List<List<Int>> = [
  [1, 1, 1, 1, 1, 1, 1, 1],
  [4, 6, 5, 4, 2, 1],
  [1, 2, 131_067, 2],
]

test "every ticket gets its own kind" {
  weights = weightings[each(0..weightings.size)]
  kinds = kinds_of(List.filled_by(weights.size, at => (10 + 10 * at, weights[at])))
  services = ServiceTable.of(kinds) else panic("the menu fits")
  for gap_roll in 0..512 {
    for low_byte in 0..256 {
      services.expect_exact(kinds, u32(gap_roll), u32(0x4000_0000 + low_byte))
    }
  }
}

test "a menu that doesn't fit has no table" {
  expect ServiceTable.of(kinds_of(List.filled(max_kinds + 1, (60, 1)))) is none
  expect ServiceTable.of(kinds_of([(600, 1)])) is none
  expect ServiceTable.of(kinds_of([(60, 1000), (90, 1), (120, 1)])) is none
}

// Compares the table of service times with the formula, which the proofs can't do. It tries every
// ticket of generated menus, and every typical time that the options allow. A few times get every
// roll that can make a difference, and the others a sample. With --all, they all get every roll.
import parallel
import random
import cpu/simd
import /src/cafe { Cafe, Order, TypicalSeconds, max_typical_seconds }
import /src/dice
import /src/odds { Kind, Odds }
import /src/service_table { ServiceTable, look_up }

// Every typical time up to this has a table, so that refusing them all wouldn't pass.
const always_fits = 530

const usual_times = [1, 30, 60, 90, 150, 240, 300, 360, 530]
const sample_step = 61

const kind_count = 8
const menu_count = 1000

fn main() -> u8 {
  // The rest of `odds.service` keeps this order, so the table can rely on it for any typical time.
  for roll in 512..1 << 32 by 512 {
    if dice.exponential(u32(roll)) > dice.exponential(u32(roll - 1)) {
      Log.line("roll {roll} gives a larger variate than the one before it")
      return 1
    }
  }

  tries_all = Env.args().any(arg => arg == "--all")
  are_right = parallel.filled_by(max_typical_seconds, at => {
    is_right(at + 1, if tries_all or usual_times.has(at + 1) { 1 } else { sample_step })
  })

  if are_right.find(false) is some(at) {
    Log.line("the table for {at + 1}s is wrong or missing")
    return 1
  }

  if parallel.filled_by(menu_count, seed => has_right_kinds(seed)).find(false) is some(seed) {
    Log.line("the table for menu {seed} is wrong or missing")
    return 1
  }

  0
}

// The times take turns at each of the table's places for a kind.
fn is_right(seconds: TypicalSeconds, step: u32) -> Bool {
  place = seconds % kind_count
  menu = List.filled_by(place + 1, at => Order {
    seconds: if at == place { seconds } else { 1 },
    weight: 1,
  })

  kinds = Odds(Cafe { hours: [1], menu }).kinds
  services = ServiceTable.of(kinds) else return seconds > always_fits
  count_wrong(services, kinds[place], step) == 0
}

// A gap roll of 255 chooses the last kind. A service roll's low seven bits only help to choose it.
simd fn count_wrong(services: ServiceTable, kind: Kind, step: u32) -> Int {
  simd.enable_gathers()
  var wrong = [u32(0); 16]
  for first in 0..(1 << 25) / Int(step) by 16 {
    for lane in 0..16 {
      roll = (u32.wrap(first + lane) *% step) <<% 7
      looked_up = look_up(services.bands, services.entries, 255, roll)
      wrong[lane] = wrong[lane] +% u32(looked_up != odds.service(roll, kind.scale))
    }
  }

  wrong.sum(count => Int(count))
}

// The weights put kinds at the edges of bands and inside them, and leave some with no ticket.
fn has_right_kinds(seed: Int) -> Bool {
  var rng = random.new(seed), menu = List<Order>()
  for _ in 0..rng.between(2, kind_count) {
    weight = [1, 2048, rng.between(1, 9) * 2048, rng.between(1, 65_536)][rng.below(4)]
    menu.push(Order { seconds: rng.between(1, always_fits), weight: u32(weight) })
  }

  kinds = Odds(Cafe { hours: [1], menu }).kinds
  services = ServiceTable.of(kinds) else return has_a_rare_kind(menu)
  for ticket in 0..odds.ticket_count {
    gap_roll = (u32.wrap(rng.next()) <<% 8) | u32(ticket >> 8)
    roll = (u32.wrap(rng.next()) <<% 8) | u32(ticket & 0xff)
    kind = kinds.last_where(kind => kind.first_ticket <= ticket) else panic("a kind has ticket 0")
    if look_up(services.bands, services.entries, gap_roll, roll) != odds.service(roll, kind.scale) {
      return false
    }
  }

  true
}

// Three kinds can only share one of the table's 32 bands if one of them is this rare.
fn has_a_rare_kind(menu: [Order]) -> Bool {
  total = menu.sum(order => Int(order.weight))
  menu.any(order => 32 * Int(order.weight) < total)
}

// Tries the table of service times on every roll that can make a difference.
import /src/cafe { Cafe, Order }
import /src/dice
import /src/odds { Odds }
import /src/service_table { ServiceTable, look_up }

fn main() -> u8 {
  // The rest of `odds.service` keeps this order, so the table can rely on it for any typical time.
  for roll in 512..1 << 32 by 512 {
    if dice.exponential(u32(roll)) > dice.exponential(u32(roll - 1)) {
      Log.line("roll {roll} gives a larger variate than the one before it")
      return 1
    }
  }

  for seconds in [1, 30, 60, 90, 150, 240, 300, 360, 530] {
    kinds = Odds(Cafe { hours: [1], menu: [Order { seconds, weight: 1 }] }).kinds
    services = ServiceTable.of(kinds) else panic("each of these times fits a table")
    for roll in 0..1 << 32 by 128 {
      looked_up = look_up(services.bands, services.entries, 0, u32(roll))
      if looked_up != odds.service(u32(roll), kinds[0].scale) {
        Log.line("the table for {seconds}s is wrong at roll {roll}")
        return 1
      }
    }
  }

  0
}

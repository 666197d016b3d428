// Compares each of the sample run's sixty million waits with the plain simulation's, and with the
// same customer's wait under one server fewer, and then each wait under four shift plans. Unlike
// the tests in src/, this uses the processor's real vector instructions.
import /src/batch { Batch }
import /src/cafe { Cafe, Order, Plan }
import /src/made_up { Source }
import /src/lanes { width }
import /src/odds { Odds }
import /src/plain
import /src/service_table { ServiceTable }
import /src/shifts

const sample = Cafe {
  hours: [40, 95, 80, 45, 40, 60, 55, 35, 30, 20],
  menu: [
    Order { seconds: 60, weight: 5 },
    Order { seconds: 150, weight: 4 },
    Order { seconds: 300, weight: 1 },
  ],
}

const seed = 1

const shift_plans: List<Plan> = [
  :shifts([2, 5, 4, 3, 3, 3, 3, 2, 2, 2]),
  :shifts([1, 2, 1, 2, 1, 2, 1, 2, 1, 1]),
  :shifts([20, 1, 9, 2, 2, 2, 2, 2, 1, 30]),
  :shifts([0, 5, 4, 0, 0, 9, 3, 2, 0, 2]),
]

fn main() -> u8 {
  chances = Odds(sample)
  services = ServiceTable.of(chances.kinds) else panic("the sample's menu fits a table")
  source = Source { chances, seed, services }
  var batch = Batch(cafe.all_day_plans([1, 2, 3, 4, 5, 6]), 300), compared = 0
  for first_day in 0..20_000 by width {
    by_plan = batch.waits(source, first_day, width)
    for lane in 0..width {
      day = first_day + lane
      customers = plain.customers_of(chances, seed, day)
      for plan, days in by_plan {
        staff = plan + 1
        waits = days[lane]
        if waits != plain.waits(customers, staff) {
          Log.line("day {day} with {staff} staff differs from the plain simulation")
          return 1
        }

        if plan > 0 and is_any_longer(waits, by_plan[plan - 1][lane]) {
          Log.line("on day {day}, someone waits longer with {staff} staff than with one fewer")
          return 1
        }

        compared += waits.size
      }
    }
  }

  if not have_plain_waits(source, shift_plans) { return 1 }

  Console.print("{compared.with_commas()} waits match, as do the shift plans'")
  0
}

fn have_plain_waits(source: Source, plans: [Plan]) -> Bool {
  proved require every plan in plans { plan is :shifts(_) }

  var batch = Batch(plans, 300)
  for first_day in 0..20_000 by width {
    by_plan = batch.waits(source, first_day, width)
    for lane in 0..width {
      customers = plain.customers_of(source.chances, seed, first_day + lane)
      for at, plan in plans {
        if by_plan[at][lane] != shifts.waits(customers, plan) {
          Log.line("day {first_day + lane} differs from the plain simulation in shift plan {at}")
          return false
        }
      }
    }
  }

  true
}

fn is_any_longer(waits: [Int], before: [Int]) -> Bool {
  for at, wait in waits {
    if wait > before[at] { return true }
  }

  false
}

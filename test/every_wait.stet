// Compares each of the sample run's sixty million waits with the plain simulation's, and with the
// same customer's wait under one server fewer, and then each wait under four shift plans. Unlike
// the tests in src/, this uses the processor's real vector instructions.
import /src/batch { Batch, are_in_playing_order }
import /src/cafe { Cafe, Order, Plan }
import /src/made_up { Source }
import /src/lanes { width }
import /src/odds { Odds }
import /src/plain { Customer }
import /src/service_table { ServiceTable }
import /src/shifts

const sample = Cafe {
  hours: [40, 95, 80, 45, 40, 60, 55, 35, 30, 20],
  menu: [
    Order { seconds: 60, weight: 5 },
    Order { seconds: 150, weight: 4 },
    Order { seconds: 300, weight: 1 },
  ],
}

const seed = 1

const shift_plans: List<Plan> = [
  :shifts([2, 5, 4, 3, 3, 3, 3, 2, 2, 2]),
  :shifts([1, 2, 1, 2, 1, 2, 1, 2, 1, 1]),
  :shifts([20, 1, 9, 2, 2, 2, 2, 2, 1, 30]),
  :shifts([0, 5, 4, 0, 0, 9, 3, 2, 0, 2]),
]

fn main() -> u8 {
  chances = Odds(sample)
  services = ServiceTable.of(chances.kinds) else panic("the sample's menu fits a table")
  source = Source { chances, seed, services }
  all_day = count_checked_waits(source, cafe.all_day_plans([1, 2, 3, 4, 5, 6])) else return 1
  by_shift = count_checked_waits(source, shift_plans) else return 1
  Console.print("{(all_day + by_shift).with_commas()} waits match")
  0
}

// Logs the first wait that's wrong, and then returns none.
fn count_checked_waits(source: Source, plans: [Plan]) -> Int? {
  proved require are_in_playing_order(plans)

  var batch = Batch(plans, 300), checked = 0
  for first_day in 0..20_000 by width {
    by_plan = batch.waits(source, first_day, width)
    for lane in 0..width {
      day = first_day + lane
      customers = plain.customers_of(source.chances, seed, day)
      for at, plan in plans {
        waits = by_plan[at][lane]
        if waits != plain_waits(customers, plan) {
          Log.line("day {day} differs from the plain simulation under {plan}")
          return none
        }

        if plan is :all_day(staff) and at > 0 and is_any_longer(waits, by_plan[at - 1][lane]) {
          Log.line("on day {day}, someone waits longer with {staff} staff than with one fewer")
          return none
        }

        checked += waits.size
      }
    }
  }

  checked
}

fn plain_waits(customers: [Customer], plan: Plan) -> List<Int> {
  proved require shifts.are_in_order(customers)

  match plan {
    :all_day(staff) => plain.waits(customers, staff)
    :shifts(_) => shifts.waits(customers, plan)
  }
}

fn is_any_longer(waits: [Int], before: [Int]) -> Bool {
  for at, wait in waits {
    if wait > before[at] { return true }
  }

  false
}

import random
import ./cafe { Cafe, HourlyStaff, Order, Plan, Staff }
import ./planner { Study }

pub const small_study = Study {
  cafe: Cafe { hours: [40, 10], menu: [Order { seconds: 120, weight: 1 }] },
  plans: cafe.all_day_plans([1, 2, 3]),
  patience: 60,
  days: 20,
  seed: 1,
}

pub fn any_cafe(edit rng: random.Rng) -> Cafe {
  var hours = List<cafe.HourlyCustomers>(), menu = List<Order>()
  for _ in 0..rng.between(1, 24) { hours.push([0, 1, rng.below(30)][rng.below(3)]) }
  for _ in 0..rng.between(1, 6) {
    seconds = [1, 3600, rng.between(1, 3600)][rng.below(3)]
    menu.push(Order { seconds, weight: u32([1, 3, 10, 1_000_000][rng.below(4)]) })
  }

  Cafe { hours, menu }
}

pub fn any_plan(edit rng: random.Rng, hours: Int, most: Staff) -> Plan {
  var rota = List<HourlyStaff>()
  least = rng.below(2)
  for _ in 1..hours { rota.push(rng.between(least, most)) }
  rota.push(rng.between(1, most))
  cafe.plan_for(rota)
}

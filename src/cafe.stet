// What the owner tells us about the café. All times are in whole seconds.

pub const seconds_per_hour = 3600
pub const max_hours = 24
pub const max_staff = 1000

// These two limits keep the end of the longest possible line inside 32 bits.
pub const max_hourly_customers = 3600
pub const max_typical_seconds = 3600

// The number of servers behind the counter.
pub type Staff = Int where 1 <= it <= max_staff

// A shift plan may have nobody there for an hour.
pub type HourlyStaff = Int where 0 <= it <= max_staff

// An hour of the day, counted from opening time.
pub type Hour = Int where 0 <= it < max_hours

pub type HourlyCustomers = Int where 0 <= it <= max_hourly_customers
pub type TypicalSeconds = Int where 1 <= it <= max_typical_seconds
pub type Weight = u32 where it >= 1

// A kind of order, such as a filter coffee. Kinds are chosen in proportion to their weights.
pub data Order { seconds: TypicalSeconds, weight: Weight }

// The expected customers in each hour, from opening to closing.
pub type Hours = List<HourlyCustomers> where 1 <= it.size <= max_hours
pub type Menu = List<Order> where it.size >= 1

pub data Cafe { hours: Hours, menu: Menu }

pub type Money = Decimal(2)

// One server's pay for an hour.
pub type Wage = Money where 0 <= it <= 1_000_000

// The servers in each of the café's hours, just as `--shifts` gave them.
pub type Rota = List<HourlyStaff> where 1 <= it.size <= max_hours

// What the simulations play. A Rota stops at closing time, but a Plan has a number of servers for
// every later hour too, since the line may go on. `staff_in` gives that number.
pub type Plan =
  | all_day(Staff)  // the same number in every hour
  | shifts(Rota)    // the rota's last number also applies after closing

// A shift plan that ends with nobody may leave customers unserved. So that every wait comes to an
// end, the simulations make up a server who comes at this hour. unserved.stet finds anyone who
// waits for that server, and the plan is then refused.
pub const rescue_hour = 2 * max_hours

pub fn all_day_plans(levels: [Staff]) -> List<Plan> { levels.map(staff => Plan.all_day(staff)) }

// One staffed hour is the same as an all-day plan, which is quicker to play.
pub fn plan_for(take rota: Rota) -> Plan {
  claim ends_with_nobody(result) == (rota[rota.size - 1] == 0)
  claim every hour in 0..rescue_hour { staff_in(result, hour) == rota[min(hour, rota.size - 1)] }
  claim staff_in(result, rescue_hour) == max(rota[rota.size - 1], 1)

  if rota.size == 1 and rota[0] > 0 { :all_day(rota[0]) } else { :shifts(rota) }
}

pub fn ends_with_nobody(plan: Plan) -> Bool { plan is :shifts(rota) and rota[rota.size - 1] == 0 }

pub fn staff_in(plan: Plan, hour: Size) -> HourlyStaff {
  match plan {
    :all_day(staff) => staff
    :shifts(_) if hour >= rescue_hour and ends_with_nobody(plan) => 1
    :shifts(rota) => rota[min(hour, rota.size - 1)]
  }
}

// From this hour on, the number of servers stays the same, and isn't 0.
pub fn settled_hour(plan: Plan) -> Size {
  match plan {
    :all_day(_) => 0
    :shifts(rota) => if ends_with_nobody(plan) { rescue_hour } else { rota.size - 1 }
  }
}

// This counts the made-up server, so it's never 0.
pub fn most_staff(plan: Plan) -> Staff {
  match plan {
    :all_day(staff) => staff
    :shifts(rota) => max(rota.max() else panic("a rota has an hour"), 1)
  }
}

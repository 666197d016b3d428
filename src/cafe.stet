// What the owner tells us about the café. All times are in whole seconds.

pub const seconds_per_hour = 3600
pub const max_hours = 24
pub const max_staff = 1000

// These two limits keep the end of the longest possible line inside 32 bits.
pub const max_hourly_customers = 3600
pub const max_typical_seconds = 3600

// The number of servers behind the counter.
pub type Staff = Int where 1 <= it <= max_staff

// A shift plan may have nobody there for an hour.
pub type HourlyStaff = Int where 0 <= it <= max_staff

// An hour of the day, counted from opening time.
pub type Hour = Int where 0 <= it < max_hours

// If a day ends with nobody on the counter, whoever is left is never served. To find them, its plan
// has a server come at this hour. So they wait for over a day, as nobody else under that plan can.
pub const rescue_hour = 2 * max_hours

// The servers in each hour from opening. The last number applies from then on, so a plan with just
// one has that many servers all day. It's never 0, so every wait comes to an end.
pub type Plan = List<HourlyStaff> where 1 <= it.size <= rescue_hour + 1 and it[it.size - 1] >= 1

// The servers in each of the café's hours.
pub type Rota = List<HourlyStaff> where 1 <= it.size <= max_hours

pub fn plan_for(take rota: Rota) -> Plan {
  claim ends_with_nobody(result) == (rota[rota.size - 1] == 0)
  claim every hour in 0..rescue_hour { staff_in(result, hour) == rota[min(hour, rota.size - 1)] }
  claim staff_in(result, rescue_hour) == max(rota[rota.size - 1], 1)

  if rota[rota.size - 1] > 0 { return rota }
  rota + List.filled(rescue_hour - rota.size, HourlyStaff(0)) + [1]
}

pub fn ends_with_nobody(plan: Plan) -> Bool { plan.size > rescue_hour }

pub fn is_all_day(plan: Plan) -> Bool { plan.size == 1 }

pub fn all_day_plans(levels: [Staff]) -> List<Plan> { levels.map(staff => [staff]) }

pub fn staff_in(plan: Plan, hour: Size) -> HourlyStaff { plan[min(hour, plan.size - 1)] }

pub fn most_staff(plan: Plan) -> Staff { plan.max() else panic("a plan has an hour") }

pub type HourlyCustomers = Int where 0 <= it <= max_hourly_customers
pub type TypicalSeconds = Int where 1 <= it <= max_typical_seconds
pub type Weight = u32 where it >= 1

// A kind of order, such as a filter coffee. Kinds are chosen in proportion to their weights.
pub data Order { seconds: TypicalSeconds, weight: Weight }

// The expected customers in each hour, from opening to closing.
pub type Hours = List<HourlyCustomers> where 1 <= it.size <= max_hours
pub type Menu = List<Order> where it.size >= 1

pub data Cafe { hours: Hours, menu: Menu }

pub type Money = Decimal(2)

// One server's pay for an hour.
pub type Wage = Money where 0 <= it <= 1_000_000

// The command line. Every number's range is checked here, once.
import cli
import time
import ./cafe {
  Cafe, HourlyCustomers, HourlyStaff, Hours, Menu, Order, Plan, Rota, Staff, TypicalSeconds, Wage,
  Weight, Money, max_hourly_customers, max_hours, max_staff,
}
import ./planner { Days, Study }
import ./report { Extras }

// Simulates café days, to show how long customers would wait under each staffing plan.
pub data Options {
  customers: Text,  // customers expected in each hour, as in 30,80,45x6 (45 for six hours)
  service: Text,  // typical time for an order, as in 2m, or times with weights, as in 1m:3,4m:1
  staff: Text?,  // numbers of servers to compare, as in 2,3,5 or 1-6
  shifts: Text?,  // plans to compare that give the servers for each hour, as in 2,5,3x6/3x8
  wage: Text?,  // one server's pay for an hour, as in 15.50, to show each plan's wages
  by_hour: Bool,  // also show each plan's waits, by the hour in which the customers came
  too_long: Text = "5m",  // a wait of more than this is too long
  days: Days = 20_000,  // how many days to simulate
  seed: u64 = 1,  // another seed gives other days
  plain: Bool,  // play one day at a time, which is slower and gives the same table
}

pub Options is cli.Cli {
  customers as "--customers LIST",
  service as "--service LIST",
  staff as "--staff LIST",
  shifts as "--shifts PLANS",
  wage as "--wage AMOUNT",
  too_long as "--too-long TIME"
}

pub table Mistake | message: LogLine {
  customers       | "--customers takes whole numbers from 0 to 3600, as in 30,80,45x6"
  customers_comma | "--customers takes no number like 050 or 000: write a thousand as 1000, with no comma"
  hours           | "--customers can cover at most 24 hours"
  service         | "--service takes times in whole seconds from 1s to 1h, as in 90s or 1m:3,4m:1"
  weight          | "--service takes weights that are whole numbers from 1 to 4294967295, as in 1m:3,4m:1"
  lone_weight     | "--service takes no weight for just one kind of order: write two and a half minutes as 2m30s"
  staff           | "--staff takes whole numbers or rising ranges from 1 to 1000, as in 2,3,5 or 1-6"
  shifts          | "--shifts takes whole numbers from 0 to 1000, with / between plans, as in 2,5,3x6/3x8"
  shifts_comma    | "--shifts takes no number like 050 or 000: write a thousand as 1000, with no comma"
  shift_hours     | "--shifts takes plans with just as many hours as --customers"
  no_plans        | "--staff or --shifts is needed"
  wage            | "--wage takes an amount from 0 to 1000000 with up to two decimals, as in 15.50"
  too_long        | "--too-long takes a time in whole seconds from 0s to 4294967295s, as in 90s or 5m"
}

// Fails with the first Mistake.
pub fn Options.study(self) -> Study {
  if @staff is none and @shifts is none { fail Mistake.no_plans }
  (hours, menu) = (read_hours(@customers), read_menu(@service))
  var plans = List<Plan>()
  if @staff is some(text) { plans = cafe.all_day_plans(read_levels(text)) }
  if @shifts is some(text) {
    plans.append(read_shifts(text, hours.size).map(rota => cafe.plan_for(rota)))
  }

  Study {
    cafe: Cafe { hours, menu },
    plans,
    patience: read_patience(@too_long) else fail Mistake.too_long,
    days: @days,
    seed: @seed,
  }
}

pub fn Options.extras(self) -> Extras {
  var extras = Extras { staff_hours: @shifts is not none, by_hour: @by_hour }
  if @wage is some(text) { extras.wage = read_wage(text) else fail Mistake.wage }
  extras
}

// The options that give a number for each hour, with the largest that they take and their mistakes.
table Hourly | largest: Int         | unreadable: Mistake | leading_zero: Mistake | wrong_length: Mistake {
  customers  | max_hourly_customers | :customers          | :customers_comma      | :hours
  shifts     | max_staff            | :shifts             | :shifts_comma         | :shift_hours
}

fn read_hours(text: Str) -> Hours {
  Hourly.customers.read_lists([text], 1, max_hours)[0].map(number => HourlyCustomers(number))
}

fn read_shifts(text: Str, hours: Size) -> List<Rota> {
  lists = Hourly.shifts.read_lists(text.split('/').list(), hours, hours)
  lists.map(list => Rota(list.map(number => HourlyStaff(number))))
}

// Reads lists such as "30,80,45x6", and returns each one's number for every hour.
fn Hourly.read_lists(self, texts: [Str], fewest_hours: Size, most_hours: Size) -> List<List<Int>> {
  lists = texts.map(text => text.split(',').map(part => read_run(part)))

  // A thousands comma makes the count of hours wrong too, so it's reported first, wherever it is.
  if lists.any(runs => runs.has(:leading_zero)) { fail @leading_zero }

  lists.map(runs => {
    var by_hour = List<Int>()
    for run in runs {
      :hours(number, count) = run else fail @unreadable
      if number > @largest { fail @unreadable }
      if count > most_hours - by_hour.size { fail @wrong_length }
      by_hour.grow_by(count, number)
    }

    if by_hour.size < fewest_hours { fail @wrong_length }
    by_hour
  })
}

// A number and how many hours it lasts, as in "45" or "45x6", or else what's wrong with it.
type Run = hours(number: Int, count: Int) | leading_zero | unreadable

// A slash gets this far only in --customers. It's a mistake there, but it still ends a number.
const between_numbers = ascii_set("x/")

fn read_run(text: Str) -> Run {
  numbers = text.split_in(between_numbers)
  if numbers.any(number => has_leading_zero(number)) { return :leading_zero }
  if numbers.size > 2 or text.has('/') { return :unreadable }
  number = whole_number(numbers[0]) else return :unreadable
  count = whole_number(numbers.get(1) else "1") else return :unreadable
  if count == 0 { :unreadable } else { :hours(number, count) }
}

// A number such as 050 is what a thousands comma leaves, as in 1,050.
fn has_leading_zero(number: Str) -> Bool {
  digits = number.trim().trim_prefix("+").trim()
  is_digits(digits) and digits.size >= 2 and digits.starts_with("0")
}

fn read_menu(text: Str) -> Menu {
  kinds = text.split(',').map(part => part.cut(':'))

  // A lone kind's weight would change nothing, so 2m:30 is a slip for 2m30s.
  if kinds is [(_, some(_))] { fail Mistake.lone_weight }

  var menu = List<Order>()
  for (time_text, weight_text) in kinds {
    seconds = whole_seconds(time_text) else fail Mistake.service
    weight = whole_number(weight_text else "1") else fail Mistake.weight
    menu.push(Order {
      seconds: TypicalSeconds.of(seconds) else fail Mistake.service,
      weight: Weight.of(weight) else fail Mistake.weight,
    })
  }

  menu
}

fn read_levels(text: Str) -> List<Staff> {
  var levels = List<Staff>()
  for part in text.split(',') {
    (first_text, last_text) = part.cut('-')
    first = read_staff(first_text) else fail Mistake.staff
    last = read_staff(last_text else first_text) else fail Mistake.staff
    if last < first { fail Mistake.staff }
    for staff in first..=last { levels.push(staff) }
  }

  levels
}

fn read_staff(text: Str) -> Staff? { Staff.of(try whole_number(text)) }

fn read_wage(text: Str) -> Wage? {
  (whole, decimals) = text.cut('.')
  if not is_digits(whole) { return none }
  if decimals is some(digits) and not (is_digits(digits) and digits.size <= 2) { return none }
  Wage.of(try Money.read(text))
}

fn is_digits(text: Str) -> Bool {
  not text.is_empty() and text.bytes.all(byte => byte.is_digit())
}

fn read_patience(text: Str) -> u32? { u32.of(try whole_seconds(text)) }

fn whole_number(text: Str) -> Int? { Int.of(try text.trim().to_u64()) }

fn whole_seconds(text: Str) -> Int? {
  duration = try time.parse_duration(text.trim())
  if duration == Duration.from_seconds(duration.seconds()) { duration.seconds() } else { none }
}

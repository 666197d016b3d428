// The text that the command prints. It's all worked out in whole numbers, rounding halves up.
import unicode
import ./cafe { Money, Plan, Rota, Wage, staff_in }
import ./planner { Study }
import ./totals { HourlyTotals, Totals }

// What to show beside the waits. The simulation never sees these.
pub data Extras { staff_hours: Bool = false, wage: Wage? = none, by_hour: Bool = false }

// `results` has the totals for each of the study's plans.
pub fn text(study: Study, results: [Frozen<HourlyTotals>], extras: Extras = Extras {}) -> Text {
  require results.size == study.plans.size, results.size > 0

  customers = results[0].whole_day().customers
  days = "{study.days.with_commas()} {if study.days == 1 { "day" } else { "days" }}"
  if customers == 0 { return "No customers came in {days}.\n" }

  hours = study.cafe.hours.size.with_noun("hour", "hours")
  var out = "{days} of {hours}, with {per_day(customers, study.days)} customers a day\n\n"
  out.add(main_table(study, results, extras))
  if extras.by_hour {
    for at, plan in study.plans {
      name = plan_name(plan)
      out.add("\nStaff {name}, by the hour\n{hourly_table(study, plan, results[at])}")
    }
  }

  out
}

pub fn unserved_message(plan: Plan) -> Text {
  "--shifts {plan_name(plan)} never serves some customers, as its last hour has no servers"
}

fn main_table(study: Study, results: [Frozen<HourlyTotals>], extras: Extras) -> Text {
  var titles = wait_titles(["Staff"], study.patience)
  if extras.staff_hours { titles.push("Staff hours") }
  if extras.wage is not none { titles.push("Wages a day") }

  var rows: List<List<Text>> = [titles]
  for at, plan in study.plans {
    var row = wait_cells([plan_name(plan)], results[at].whole_day())
    hours = staff_hours(plan, study.cafe.hours.size)
    if extras.staff_hours { row.push(hours.with_commas()) }
    if extras.wage is some(wage) { row.push(wages_text(wage, hours)) }

    rows.push(row)
  }

  table_text(rows)
}

fn hourly_table(study: Study, plan: Plan, hourly: HourlyTotals) -> Text {
  var rows: List<List<Text>> = [wait_titles(["Hour", "Customers", "Staff"], study.patience)]
  for hour, totals in hourly.hours[..study.cafe.hours.size] {
    customers = per_day(totals.customers, study.days)
    rows.push(wait_cells(["{hour + 1}", customers, "{staff_in(plan, hour)}"], totals))
  }

  table_text(rows)
}

// These two add the columns of waits to the start of a row.
fn wait_titles(take start: List<Text>, patience: u32) -> List<Text> {
  start + ["Average wait", "Waited over {short_time(patience)}"]
}

fn wait_cells(take start: List<Text>, totals: Totals) -> List<Text> {
  if totals.customers == 0 { return start + ["-", "-"] }
  start + [average_wait(totals), percent(totals.kept_too_long, totals.customers)]
}

fn table_text(rows: [List<Text>]) -> Text { unicode.format_table(rows, rows[0].map(_ => :right)) }

fn plan_name(plan: Plan) -> Text {
  match plan {
    :all_day(staff) => "{staff}"
    :shifts(rota) => rota_text(rota)
  }
}

// Shows a rota hour by hour, with three or more equal hours joined, as in "3,5,5,2x7".
fn rota_text(rota: Rota) -> Text {
  var parts = List<Text>()
  for run in rota.chunks_by(staff => staff) {
    if run.size >= 3 {
      parts.push("{run[0]}x{run.size}")
    } else {
      parts.grow_by(run.size, "{run[0]}")
    }
  }

  parts.join(",")
}

fn staff_hours(plan: Plan, hours: Size) -> Int {
  var total = 0
  for hour in 0..hours { total += staff_in(plan, hour) }
  total
}

fn wages_text(wage: Wage, hours: Int) -> Text {
  wages: Money = wage * hours
  wages.text().with_commas()
}

fn per_day(customers: Int, days: Int) -> Text { tenths_text(rounded(i128(customers) * 10, days)) }

fn rounded(amount: i128, divisor: Int) -> Int {
  require amount >= 0, divisor > 0
  claim -divisor < 2 * (result * divisor - amount) <= divisor

  Int((2 * amount + divisor) / (2 * i128(divisor)))
}

fn tenths_text(tenths: Int) -> Text { "{(tenths / 10).with_commas()}.{tenths % 10}" }

// Shows a tenth of a second, as in "4.5s", "2m 04.5s" or "1h 02m 04.5s".
fn average_wait(totals: Totals) -> Text {
  tenths = rounded(totals.seconds_waited * 10, totals.customers)
  minutes = tenths / 600
  seconds = tenths_text(tenths % 600)
  if minutes == 0 { return "{seconds}s" }
  leading = if minutes < 60 {
    "{minutes}m"
  } else {
    "{minutes / 60}h {(minutes % 60).zero_pad(2)}m"
  }

  "{leading} {seconds.pad_start(4, '0')}s"
}

// Shows "0.0%" only for nobody, and "100.0%" only for everybody.
fn percent(part: Int, whole: Int) -> Text {
  claim if 0 <= part <= whole {
    (result == "0.0%") == (part == 0) and (result == "100.0%") == (part == whole)
  }

  tenths = rounded(i128(part) * 1000, whole)
  if tenths == 0 and part > 0 { return "<0.1%" }
  if tenths == 1000 and part < whole { return ">99.9%" }
  "{tenths_text(tenths)}%"
}

// Shows a time as it would be typed, as in "45s", "5m" or "2m30s".
fn short_time(seconds: u32) -> Text {
  if seconds < 60 { return "{seconds}s" }
  if seconds % 60 == 0 { "{seconds / 60}m" } else { "{seconds / 60}m{seconds % 60}s" }
}

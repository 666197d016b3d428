// The text that the command prints. It's all worked out in whole numbers, rounding halves up.
import unicode
import ./cafe { Money, Wage }
import ./planner { Study }
import ./totals { HourlyTotals, Totals }

// What to show beside the waits. The simulation never sees these.
pub data Extras { wage: Wage? = none }

// `results` has the totals for each of the study's plans.
pub fn text(study: Study, results: [HourlyTotals], extras: Extras = Extras {}) -> Text {
  require results.size == study.plans.size, results.size > 0

  customers = results[0].whole_day().customers
  days = "{study.days.with_commas()} {if study.days == 1 { "day" } else { "days" }}"
  if customers == 0 { return "No customers came in {days}.\n" }

  hours = study.cafe.hours.size.with_noun("hour", "hours")
  daily = tenths_text(rounded(i128(customers) * 10, study.days))
  "{days} of {hours}, with {daily} customers a day\n\n" + main_table(study, results, extras)
}

fn main_table(study: Study, results: [HourlyTotals], extras: Extras) -> Text {
  var titles: List<Text> = ["Staff", "Average wait", "Waited over {short_time(study.patience)}"]
  if extras.wage is not none { titles.push("Wages a day") }

  var rows: List<List<Text>> = [titles]
  for at, hourly in results {
    totals = hourly.whole_day()
    staff = study.plans[at]
    var row: List<Text> = [
      "{staff}",
      average_wait(totals),
      percent(totals.kept_too_long, totals.customers),
    ]
    if extras.wage is some(wage) { row.push(wages_text(wage, staff * study.cafe.hours.size)) }
    rows.push(row)
  }

  table_text(rows)
}

fn table_text(rows: [List<Text>]) -> Text { unicode.format_table(rows, rows[0].map(_ => :right)) }

fn wages_text(wage: Wage, staff_hours: Int) -> Text {
  wages: Money = wage * staff_hours
  wages.text().with_commas()
}

fn rounded(amount: i128, divisor: Int) -> Int {
  require amount >= 0, divisor > 0
  claim -divisor < 2 * (result * divisor - amount) <= divisor

  Int((2 * amount + divisor) / (2 * i128(divisor)))
}

fn tenths_text(tenths: Int) -> Text { "{(tenths / 10).with_commas()}.{tenths % 10}" }

// Shows a tenth of a second, as in "4.5s", "2m 04.5s" or "1h 02m 04.5s".
fn average_wait(totals: Totals) -> Text {
  tenths = rounded(totals.seconds_waited * 10, totals.customers)
  minutes = tenths / 600
  seconds = tenths_text(tenths % 600)
  if minutes == 0 { return "{seconds}s" }
  leading = if minutes < 60 {
    "{minutes}m"
  } else {
    "{minutes / 60}h {(minutes % 60).zero_pad(2)}m"
  }

  "{leading} {seconds.pad_start(4, '0')}s"
}

// Shows "0.0%" only for nobody, and "100.0%" only for everybody.
fn percent(part: Int, whole: Int) -> Text {
  claim if 0 <= part <= whole {
    (result == "0.0%") == (part == 0) and (result == "100.0%") == (part == whole)
  }

  tenths = rounded(i128(part) * 1000, whole)
  if tenths == 0 and part > 0 { return "<0.1%" }
  if tenths == 1000 and part < whole { return ">99.9%" }
  "{tenths_text(tenths)}%"
}

// Shows a time as it would be typed, as in "45s", "5m" or "2m30s".
fn short_time(seconds: u32) -> Text {
  if seconds < 60 { return "{seconds}s" }
  if seconds % 60 == 0 { "{seconds / 60}m" } else { "{seconds / 60}m{seconds % 60}s" }
}

import ./cafe { Cafe, Order }

test average_wait {
  Totals { customers: 3, seconds_waited: 0 }                   => "0.0s"
  Totals { customers: 4, seconds_waited: 1 }                   => "0.3s"
  Totals { customers: 100, seconds_waited: 5994 }              => "59.9s"
  Totals { customers: 100, seconds_waited: 5995 }              => "1m 00.0s"
  Totals { customers: 2, seconds_waited: 249 }                 => "2m 04.5s"
  Totals { customers: 100, seconds_waited: 359_995 }           => "1h 00m 00.0s"
  Totals { customers: 1 << 46, seconds_waited: i128(1) << 74 } => "74565h 24m 16.0s"
}

test percent {
  0, 7       => "0.0%"
  1, 2001    => "<0.1%"
  1, 2000    => "0.1%"
  2, 3       => "66.7%"
  1999, 2000 => ">99.9%"
  7, 7       => "100.0%"
}

test short_time {
  0   => "0s"
  59  => "59s"
  60  => "1m"
  150 => "2m30s"
}

const study = Study {
  cafe: Cafe { hours: [1, 1], menu: [Order { seconds: 60, weight: 1 }] },
  plans: [:all_day(12), :all_day(2)],
  patience: 300,
  days: 1000,
  seed: 1,
}

fn by_hour(hours: [Totals]) -> Frozen<HourlyTotals> {
  var hourly = HourlyTotals {}
  for hour, totals in hours { hourly.hours[hour] = totals }
  Frozen.of(hourly)
}

test "each plan gets a row, in the order given" {
  results = [
    by_hour([Totals { customers: 2050, seconds_waited: 4100, kept_too_long: 0 }]),
    by_hour([Totals { customers: 2050, seconds_waited: 205_000, kept_too_long: 410 }]),
  ]
  expect text(study, results) == """
    1,000 days of 2 hours, with 2.1 customers a day

    Staff  Average wait  Waited over 5m
       12          2.0s            0.0%
        2      1m 40.0s           20.0%

    """
}

test "with no customers there's no average to print" {
  expect text(Study { ..study, days: 1 }, [by_hour([]), by_hour([])])
    == "No customers came in 1 day.\n"
}

test wages_text {
  0, 24              => "0.00"
  0.01, 7            => "0.07"
  15.5, 30           => "465.00"
  1234.05, 6         => "7,404.30"
  999_999.99, 23_999 => "23,998,999,760.01"
  1_000_000, 24_000  => "24,000,000,000.00"
}

test "a wage adds a last column" {
  results = List.filled(2, by_hour([Totals { customers: 2050, seconds_waited: 4100 }]))
  expect text(study, results, Extras { wage: 50.25 }) == """
    1,000 days of 2 hours, with 2.1 customers a day

    Staff  Average wait  Waited over 5m  Wages a day
       12          2.0s            0.0%     1,206.00
        2          2.0s            0.0%       201.00

    """
}

test "by the hour, each plan gets a table, with no waits for an hour that nobody came in" {
  results = [
    by_hour([Totals {}, Totals { customers: 1_234_560, seconds_waited: 0 }]),
    by_hour([
      Totals {},
      Totals { customers: 1_234_560, seconds_waited: 1_234_560, kept_too_long: 1 },
    ]),
  ]
  expect text(study, results, Extras { by_hour: true }) == text(study, results) + """

    Staff 12, by the hour
    Hour  Customers  Staff  Average wait  Waited over 5m
       1        0.0     12             -               -
       2    1,234.6     12          0.0s            0.0%

    Staff 2, by the hour
    Hour  Customers  Staff  Average wait  Waited over 5m
       1        0.0      2             -               -
       2    1,234.6      2          1.0s           <0.1%

    """
}

test rota_text {
  [3]                         => "3"
  [3, 3]                      => "3,3"
  [1000, 1000, 1000]          => "1000x3"
  [3, 5, 5, 2, 2, 2, 2, 3, 3] => "3,5,5,2x4,3,3"
}

test staff_hours {
  :all_day(3), 10       => 30
  :shifts([2, 5, 4]), 3 => 11
}

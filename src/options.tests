test read_hours {
  "50"            => [50]
  "30, 80,45x3,0" => [30, 80, 45, 45, 45, 0]
  "3600x24"       => List.filled(24, 3600)
}

test "hours that can't be read are refused" {
  expect read_hours(
    each("", "5,", "-1", "2.5", "3601", "5x0", "5x", "x2", "5x2x2", "99999999999999999999")
  ) fails :customers
}

test "a day has at most 24 hours" {
  expect read_hours(each("1x25", "1x24,1", "1,1x9223372036854775807")) fails :hours
}

test read_menu {
  "1.5m"    => [Order { seconds: 90, weight: 1 }]
  "1s:3,1h" => [Order { seconds: 1, weight: 3 }, Order { seconds: 3600, weight: 1 }]
}

test "service times need a unit, and whole seconds in range" {
  expect read_menu(each("", "90", "0s", "-5s", "1.5s", "1h1s", "1m,", ":3")) fails :service
}

test "weights are positive whole numbers" {
  expect read_menu(each("1m:", "1m:0", "1m:0.5", "1m:-1", "1m:4294967296")) fails :weight
}

test read_plans {
  "3"          => [3]
  "5,1-3,1000" => [5, 1, 2, 3, 1000]
}

test "plans that can't be read are refused" {
  expect read_plans(each("", "0", "1001", "3-2", "-2", "2-", "1-2-3", "two")) fails :staff
}

test read_patience {
  "0s"          => 0
  "2m30s"       => 150
  "5"           => none
  "-1s"         => none
  "500ms"       => none
  "4294967296s" => none
}

test read_wage {
  "0"                          => 0
  "15.5"                       => 15.50
  "15.05"                      => 15.05
  "1000000.00"                 => 1_000_000
  "00000000000000000000000015" => 15
}

test "a wage is digits with up to two decimals, and at most a million" {
  expect read_wage(
    each(
      "",
      ".",
      ".5",
      "15.",
      "15.505",
      "15.500",
      "1.2.3",
      "1.-5",
      "-0",
      "+1",
      " 1",
      "1,000",
      "1e3",
    )
  ) is none
  expect read_wage(each("1000000.01", "99999999999999999999")) is none
}

test read_shifts {
  "7", 1             => [[7]]
  "2, 5,4/1000x3", 3 => [[2, 5, 4], [1000, 1000, 1000]]
  "2,0,3/0x2,1", 3   => [[2, 0, 3], [0, 0, 1]]
  "1x2,3x1/1,1,3", 3 => [[1, 1, 3], [1, 1, 3]]
}

test "shifts that can't be read are refused" {
  expect read_shifts(
    each("", "2,2/", "/2,2", "2,", "1001,2", "2x0,2,2", "0x0,2,2", "2x", "1-2", "2,-1", "2x1x2"),
    2,
  ) fails :shifts
}

test "a shift plan has exactly the day's hours" {
  expect read_shifts(
    each("2", "2x3", "2,2,2", "2,2/3", "1,1x9223372036854775807"),
    2,
  ) fails :shift_hours
}

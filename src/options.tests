import random

test read_hours {
  "50"            => [50]
  "30, 80,45x3,0" => [30, 80, 45, 45, 45, 0]
  "3600x24"       => List.filled(24, 3600)
}

test "hours that can't be read are refused" {
  expect read_hours(
    each("", "5,", "-1", "2.5", "3601", "5x0", "5x", "x2", "5x2x2", "99999999999999999999")
  ) fails :customers
}

test "a day has at most 24 hours" {
  expect read_hours(each("1x25", "1x24,1", "1,1x9223372036854775807")) fails :hours
}

test read_menu {
  "1.5m"    => [Order { seconds: 90, weight: 1 }]
  "1s:3,1h" => [Order { seconds: 1, weight: 3 }, Order { seconds: 3600, weight: 1 }]
}

test "service times need a unit, and whole seconds in range" {
  expect read_menu(each("", "90", "0s", "-5s", "1.5s", "1h1s", "1m,", ":3,1m")) fails :service
  expect read_menu(":3") fails :lone_weight
}

test "weights are positive whole numbers" {
  kind = each("1m:", "1m:0", "1m:0.5", "1m:-1", "1m:4294967296")
  expect read_menu("{kind},2m") fails :weight
  expect read_menu(kind) fails :lone_weight
}

test "a time that's typed with a colon is never taken for another time" (first: u8, second: u8) {
  (large, small) = (1 + Int(first) % 59, Int(second) % 60)
  for after in ["{small}", small.zero_pad(2), " {small}", "{small}s"] {
    for text in ["{large}m:{after}", "{large}:{after}", "{large}s:{after}", "1h:{after}"] {
      expect read_menu(text) fails mistake and "{mistake.message}".contains("2m30s")
      expect read_patience(text) is none
    }
  }

  expect read_menu("{large}m{small}s") == [Order { seconds: large * 60 + small, weight: 1 }]
}

type TypedOrder { seconds: TypicalSeconds, weight: Weight? }
type TypedMenu = List<TypedOrder> where 1 <= it.size <= 3

test "a menu is read as it was typed, unless it has a weight that would change nothing" (
  typed: TypedMenu,
) {
  text = typed
    .map(order => {
      if order.weight is some(weight) { "{order.seconds}s:{weight}" } else { "{order.seconds}s" }
    })
    .join(",")
  if typed is [TypedOrder { weight: some(_), .. }] {
    expect read_menu(text) fails _
  } else {
    expect read_menu(text)
      == typed.map(order => Order { seconds: order.seconds, weight: order.weight else 1 })
  }
}

test read_levels {
  "3"          => [3]
  "5,1-3,1000" => [5, 1, 2, 3, 1000]
}

test "numbers of servers that can't be read are refused" {
  expect read_levels(each("", "0", "1001", "3-2", "-2", "2-", "1-2-3", "two")) fails :staff
}

test read_patience {
  "0s"          => 0
  "2m30s"       => 150
  "5"           => none
  "-1s"         => none
  "500ms"       => none
  "4294967296s" => none
}

test read_wage {
  "0"                          => 0
  "15.5"                       => 15.50
  "15.05"                      => 15.05
  "1000000.00"                 => 1_000_000
  "00000000000000000000000015" => 15
}

test "a wage is digits with up to two decimals, and at most a million" {
  expect read_wage(
    each(
      "",
      ".",
      ".5",
      "15.",
      "15.505",
      "15.500",
      "1.2.3",
      "1.-5",
      "-0",
      "+1",
      " 1",
      "1,000",
      "1e3",
    )
  ) is none
  expect read_wage(each("1000000.01", "99999999999999999999")) is none
}

test read_shifts {
  "7", 1             => [[7]]
  "2, 5,4/1000x3", 3 => [[2, 5, 4], [1000, 1000, 1000]]
  "2,0,3/0x2,1", 3   => [[2, 0, 3], [0, 0, 1]]
  "1x2,3x1/1,1,3", 3 => [[1, 1, 3], [1, 1, 3]]
}

test "shifts that can't be read are refused" {
  expect read_shifts(
    each("", "2,2/", "/2,2", "2,", "1001,2", "2x0,2,2", "0x0,2,2", "2x", "1-2", "2,-1", "2x1x2"),
    2,
  ) fails :shifts
}

test "a shift plan has exactly the day's hours" {
  expect read_shifts(
    each("2", "2x3", "2,2,2", "2,2/3", "1,1x9223372036854775807"),
    2,
  ) fails :shift_hours
}

test "a thousands comma is reported ahead of the wrong count of hours that it makes" {
  expect read_hours("9x23,1,200,1,000") fails :customers_comma
  expect read_shifts("2,2,2/1,000,3", 2) fails :shifts_comma
}

test "it's reported ahead of a stray slash too, and other mistakes in the order typed" {
  expect read_hours(each("1/05", "x,1x2x03", "9x25,3/04")) fails :customers_comma
  expect read_hours(each("3/4", "1x24,3/4", "3601,1x24", "1x24,3601")) fails :customers
  expect read_hours("1x25,3/4") fails :hours
  expect read_shifts("2/two,2", 2) fails :shift_hours
  expect read_shifts("two,2/2", 2) fails :shifts
}

test "other options may have zeros before a number" {
  expect read_levels("1,050,02-03") == [1, 50, 2, 3]
  expect read_menu("02m:03,1m")[0] == Order { seconds: 120, weight: 3 }
}

// From 1,100 on, the digits after the comma are an hour that could have been meant.
test "a number up to 1,099 that's typed as the tables print it is never taken for two hours" {
  for number in 1..1000 {
    expect read_hours(number.with_commas()) == [number]
    expect read_shifts(number.with_commas(), 1) == [[number]]
  }

  for number in 1000..1100 {
    expect read_hours(number.with_commas()) fails _
    expect read_shifts(number.with_commas(), 2) fails _
  }
}

// Types the number with spaces around it at random, and sometimes with zeros before it.
fn type_number(edit rng: random.Rng, number: Int, edit has_zeros: Bool) -> Text {
  zeros = if rng.below(8) == 0 { ["0", "00", "+0", "0".repeat(30)][rng.below(4)] } else { "" }
  if not zeros.is_empty() { has_zeros = true }
  "{" ".repeat(rng.below(3))}{zeros}{number}{" ".repeat(rng.below(3))}"
}

test "hours are read just as they were meant, unless a number has zeros before it" (seed: u64) {
  var rng = random.new(seed), meant = List<Int>(), parts = List<Text>(), has_zeros = false
  for _ in 0..rng.between(1, 4) {
    (count, repeats) = ([0, 1, 10, 1000, rng.below(1000)][rng.below(5)], rng.between(1, 3))
    var part = type_number(edit rng, count, edit has_zeros)
    if repeats > 1 {
      part.add("x{type_number(edit rng, repeats, edit has_zeros)}")
    }

    parts.push(part)
    meant.grow_by(repeats, count)
  }

  text = parts.join(",")
  shifts = "1x{meant.size}/{text}"
  if has_zeros {
    expect read_hours(text) fails mistake and says_to_leave_out_the_comma(mistake, "--customers")
    expect read_shifts(shifts, meant.size) fails mistake
      and says_to_leave_out_the_comma(mistake, "--shifts")
  } else {
    expect read_hours(text) == meant
    expect read_shifts(shifts, meant.size)[1] == meant
  }
}

fn says_to_leave_out_the_comma(mistake: Mistake, option: Str) -> Bool {
  message = "{mistake.message}"
  message.starts_with(option) and message.contains("1000, with no comma")
}

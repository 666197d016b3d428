import random
import ./cafe { HourlyStaff, max_hours }
import ./cafes { any_plan }
import ./crowds { crowded_days, crowded_hours, lines_of, only_day, totals_of }
import ./odds { max_service }
import ./plain { Customer }
import ./shifts
import ./totals { Totals }
import ./watching { Recorder }

fn expect_plain_waits(days: [List<Customer>], plan: Plan, patience: u32, groups: Size) {
  var counter = ShiftCounter(plan), recorder = Recorder(1)
  for hour in 0..crowded_hours {
    for line in lines_of(days, hour, groups) {
      counter.serve(
        line,
        patience,
        proof_only(so_far.no_days()),
        (slot, waits) => recorder.see(0, slot, waits),
      )
      recorder.end_line(line)
    }
  }

  expected = days.map(day => shifts.waits(day, plan))
  expect recorder.waits[0] == expected
  totals = totals_of(days, expected, patience)
  for hour, found in counter.totals.hours {
    expect found == Totals { ..totals.hours[hour], customers: 0 }
  }
}

// The plan may end before the customers do, or go on long after them.
test "every wait, and each total, is the plain simulation's" (seed: u64, patience: u8) {
  var rng = random.new(seed)
  most = [2, 5, 30][rng.below(3)]
  hours = rng.between(2, [4, max_hours][rng.below(2)])
  plan = any_plan(edit rng, hours, most)
  expect_plain_waits(crowded_days(edit rng), plan, patience, rng.between(1, 8))
}

test "a start on either side of the hour goes by the right hour's number" {
  end = u32(each(3599, 3600, 3601, 7199, 7200, 7201))
  day = [end, 9000, 0, 5, 5].map(service => Customer { arrival: 0, service })
  expect_plain_waits(only_day(day, lane: width - 1), :shifts([2, each(1, 3), each(1, 3)]), 3600, 1)
}

test "nobody is started in an hour with no servers, from its first second to its last" {
  arrival = u32(each(0, 3599, 3600, 7199, 7200))
  day = [0, u32(each(1, 3601, 9000)), 0, 5].map(service => Customer { arrival, service })
  expect_plain_waits(
    only_day(day, lane: width - 1),
    :shifts([each(0, 1), 0, each(0, 1), 9]),
    3600,
    1,
  )
}

test "a line that outlasts 16 bits waits through every hour of the day" {
  day = List.filled(40, Customer { arrival: 3599, service: max_service })
  var rota = List.filled(max_hours, HourlyStaff(1))
  rota[each(1, 12, 22, 23)] = 9
  expect_plain_waits(only_day(day), :shifts(rota), 65_536, 4)
}

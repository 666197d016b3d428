part of plain_run

// Since `before`, each total has gained just these waits of the customers who came in its hour.
spec fn has_counted(
  now: HourlyTotals,
  before: HourlyTotals,
  customers: [Customer],
  waits: [Int],
  plan: Plan,
  patience: u32,
) -> Bool {
  opaque
  waits.size == customers.size and every figure: Figure {
    picked = made_up.question_for(plan, figure, patience).pick(customers, waits)
    now.of(figure) == before.of(figure) + totals.amount(figure.measure, picked, patience)
  }
}

proof fn counts_an_hour(
  first_totals: HourlyTotals,
  before: HourlyTotals,
  now: HourlyTotals,
  customers: [Customer],
  waits: [Int],
  plan: Plan,
  patience: u32,
  first: Int,
  hour: Int,
) {
  require waits.size == customers.size,
    0 <= first <= customers.size,
    made_up.all_arrive_in(customers[first..], hour)
  require has_counted(before, first_totals, customers[..first], waits[..first], plan, patience)
  require every figure: Figure {
    now.of(figure)
      == before.of(figure)
        + if figure.hour == hour {
          totals.amount(figure.measure, waits[first..], patience)
        } else {
          0
        }
  }

  claim has_counted(now, first_totals, customers, waits, plan, patience)

  prove every figure: Figure {
    picked = made_up.question_for(plan, figure, patience).pick(customers, waits)
    now.of(figure) == first_totals.of(figure) + totals.amount(figure.measure, picked, patience)
  } by {
    made_up.picks_an_hour(
      made_up.question_for(plan, figure, patience),
      customers,
      waits,
      first,
      hour,
    )
  }
}

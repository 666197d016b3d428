# Notes

## Rules that must always hold
1. Every plan faces the same customers with the same service times, and every wait is the one that
   I'd get by playing that day by itself with the same seed. So the same command always prints the
   same numbers, on any number of cores, and no plan's numbers depend on which others I list.
2. A plan with at least as many servers as another in every hour never makes anyone wait longer, and
   a shift plan that never changes gives just the waits of that `--staff` plan.
3. Customers are served in the order they came. The one at the front of the line is started at the
   first second when fewer orders are under way than that hour's number of servers. An order that
   ends at a second is no longer under way then, and no order is dropped or handed over. After
   closing, the last hour's number applies. No order is started during an hour with 0 servers, not
   even one that takes no time.
4. Everyone who came in is counted once, however long the line gets, and nobody else is. Each is
   counted in the hour in which they arrived, so the hours add up to the day, and `--by-hour` never
   changes the main table.
5. The made-up days have, on average, the customers and the service times that I asked for, with
   each kind's share of the orders kept to within 1 in 65,536.

## Other rules
- A day has 1 to 24 hours, an hour a whole number of expected customers up to 3,600, and an order a
  typical time of up to an hour. A `--staff` plan has 1 to 1,000 servers, a shift plan 0 to 1,000 in
  each hour, and a run up to a billion days. Anything more is refused.
- A wage is from 0 to 1000000, written as digits, which a point and one or two more digits may
  follow. So `.5`, `15.`, `+15` and one with spaces around it are refused.
- Times need a unit and have to be whole seconds, so `90` and `1.5s` are refused.
- Only `--customers` and `--shifts` refuse a number like `050`. They do so on either side of an `x`,
  even with spaces or a plus sign, and ahead of that option's other mistakes.
- A weight that's left out is 1. A `--service` with one kind and a colon is refused with the hint to
  write `2m30s`, whatever is on either side, so `2:30` and `2m:00` get that hint too.
- An option with a value is refused if it's given twice, but `--by-hour` and `--plain` aren't.
- An order's time is rounded to the nearest second, so a very quick one can take no time. Its
  customer still waits for a free server.
- Changing one hour's rate doesn't change the other hours' customers, and asking for more days
  doesn't change the earlier days.
- The `--staff` plans are printed first and then the shift plans, each in the order given. The Staff
  column joins three or more equal hours in a row with `x`, however they were typed.
- Averages and shares are over all the customers of all the days, so busy days count for more.
- If no customer comes on any day, the command says so in place of all the tables. An hour in which
  nobody came on any day shows `-` for its waits.
- Each hour's customers are rounded by themselves, so the printed ones may not add up to the
  heading's exactly.
- A mistake on the command line exits with 2 and prints no table. A table that can't be written
  exits with 1, and help that can't be written with 101.

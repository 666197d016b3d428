# Notes

## Rules that must always hold
1. Every wait is the one that I'd get by playing that day by itself, with the same seed, whatever
   other plans I list.
2. A plan with at least as many servers as another in every hour never makes anyone wait longer, and
   a shift plan that never changes gives just the waits of that `--staff` plan.
3. Every plan faces the same customers with the same service times, whichever plans I list.
4. Customers are served in the order they came. The one at the front of the line is started at the
   first second when fewer orders are under way than that hour's number of servers. An order that
   ends at a second is no longer under way then, and no order is dropped or handed over. After
   closing, the last hour's number applies. No order is started during an hour with 0 servers, not
   even one that takes no time.
5. Everyone who came in is counted once, however long the line gets, and nobody else is. Each is
   counted in the hour in which they arrived, so the hours add up to the day, and `--by-hour` never
   changes the main table.
6. The made-up days have, on average, the customers and the service times that I asked for, with
   each kind's share of the orders kept to within 1 in 65,536.
7. The same command prints the same numbers every time, on any number of cores.

## Other rules
- A day has up to 24 hours, an hour up to 3,600 expected customers, and an order a typical time of
  up to an hour. Anything more is refused. These keep every time inside a 32-bit lane, unless a day
  draws over 238,000 customers, when the command would stop rather than print a wrong table.
- A `--staff` plan has 1 to 1,000 servers, a shift plan 0 to 1,000 in each hour, and a run up to a
  billion days.
- Nobody stays on after a last hour of 0, since the wages wouldn't show that work. A plan that leaves
  someone unserved on any day is a mistake on the command line, so one that passes may be refused
  with more days or another seed. The message names the first such plan, and no table is printed.
- The time to refuse a plan depends on how early it leaves someone unserved, and not on the days
  asked for after that.
- A wage is from 0 to 1000000, written as digits, which a point and one or two more digits may
  follow. So `.5`, `15.`, `+15` and one with spaces around it are refused.
- `Staff hours` is shown only with `--shifts`. `--wage` by itself adds just `Wages a day`.
- The Staff column joins three or more equal hours in a row with `x`, however they were typed.
- Expected customers are whole numbers, and a single number is a day of one hour.
- A number like `050` is refused in `--customers` and `--shifts` on either side of an `x`, even with
  spaces or a plus sign, and ahead of that option's other mistakes. Other options accept it.
- Times need a unit and have to be whole seconds, so `90` and `1.5s` are refused.
- An order's time is rounded to the nearest second, so a very quick one can take no time. Its
  customer still waits for a free server.
- A weight that's left out is 1. A `--service` with one kind and a colon is refused with the hint to
  write `2m30s`, whatever is on either side, so `2:30` and `2m:00` get that hint too.
- Averages and shares are over all the customers of all the days, so busy days count for more.
- A share shows as 0.0% only for nobody, and as 100.0% only for everybody.
- If no customer comes on any day, the command says so in place of all the tables. An hour in which
  nobody came on any day shows `-` for its waits.
- Each hour's customers are rounded by themselves, so the printed ones may not add up to the
  heading's exactly.
- The `--staff` plans are printed first and then the shift plans, each in the order given.
- An option with a value is refused if it's given twice. `--by-hour` and `--plain` may be repeated.
- Changing one hour's rate leaves the other hours' customers as they were, and more days leave the
  earlier days as they were.
- A mistake on the command line exits with 2, and a table that can't be written with 1. Help that
  can't be written exits with 101.

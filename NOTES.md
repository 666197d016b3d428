# Notes

## Open questions
- SPEC.md asks whether another server is "worth the wages", but lists no wages among the inputs.
  The command prints waits, and leaves the money to the owner.
- A plan is taken to be one number of servers for the whole day. There are no shifts or breaks.
- Do very rare, very long orders matter? Shares are kept in steps of 1 in 65,536, which falls short
  of rule 6 for such a kind, and the menu's order decides which way it's rounded. With
  `--customers 40x10 --staff 1 --days 1000000`, `--service 1h:1,1m:5000` gives 2m 03.4s, and
  `1m:5000,1h:1` gives 2m 07.6s. In `1h:1,1m:100000` the long order never comes. Finer shares would
  take a third roll for each customer, which would be slower and change every seed's days.

## Rules that must always hold
1. Every wait is the one that I'd get by playing that day by itself, with the same seed.
2. Adding a server for the day never makes anyone wait longer.
3. Every plan faces the same customers with the same service times, whichever plans I list.
4. Customers are served in the order they came, each by the first server who is free.
5. Everyone who came in is counted once, however long the line gets, and nobody else is.
6. The made-up days have, on average, the customers and the service times that I asked for.
7. The same command prints the same numbers every time, on any number of cores.

## Other rules
- A day has up to 24 hours, an hour up to 3,600 expected customers, and an order a typical time of
  up to an hour. Anything more is refused. These keep every time inside a 32-bit lane, unless a day
  draws over 238,000 customers, when the command would stop rather than print a wrong table.
- A plan has 1 to 1,000 servers, and a run up to a billion days.
- Expected customers are whole numbers, and a single number is a day of one hour.
- Times need a unit and have to be whole seconds, so `90` and `1.5s` are refused.
- An order's time is rounded to the nearest second, so a very quick one can take no time. Its
  customer still waits for a free server.
- A weight that's left out is 1. Each kind's share of the orders is kept to within 1 in 65,536.
- Averages and shares are over all the customers of all the days, so busy days count for more.
- A share shows as 0.0% only for nobody, and as 100.0% only for everybody.
- If no customer comes on any day, the command says so in place of the table.
- Plans are printed in the order given. An option that's given twice is refused.
- Changing one hour's rate leaves the other hours' customers as they were, and more days leave the
  earlier days as they were.
- A mistake on the command line exits with 2, and a table that can't be written with 1. Help that
  can't be written exits with 101.

# Café wait time planner

Simulates thousands of café days, to show how long customers would wait under each staffing plan.

    stet build -o cafe-waits
    ./cafe-waits --customers 40,95,80,45,40,60,55,35,30,20 --service 1m:5,2m30s:4,5m:1 --staff 1-6

```text
20,000 days of 10 hours, with 500.3 customers a day

Staff  Average wait  Waited over 5m
    1  4h 13m 23.4s           97.6%
    2     25m 17.5s           72.5%
    3      2m 16.5s           16.2%
    4         19.5s            0.9%
    5          4.6s           <0.1%
    6          1.3s           <0.1%
```

In this café, a third person cuts the average wait from 25 minutes to a little over two.

Three servers keep 16% waiting too long, but `--by-hour` shows that in the third hour it's nearly
half. `--shifts` tries extra people for just the rush, and `--wage` shows what each plan costs.

    ./cafe-waits --customers 40,95,80,45,40,60,55,35,30,20 --service 1m:5,2m30s:4,5m:1 \
      --staff 3 --shifts 2,5,4,3x4,2x3 --wage 15.50 --by-hour

```text
20,000 days of 10 hours, with 500.3 customers a day

        Staff  Average wait  Waited over 5m  Staff hours  Wages a day
            3      2m 16.5s           16.2%           30       465.00
2,5,4,3x4,2x3         31.6s            1.5%           29       449.50

Staff 3, by the hour
Hour  Customers  Staff  Average wait  Waited over 5m
   1       40.0      3         10.5s            0.1%
   2       95.0      3      4m 42.7s           37.3%
   3       80.1      3      6m 32.9s           48.6%
   4       45.0      3      1m 32.0s           10.1%
   5       40.1      3         12.0s            0.2%
   6       60.0      3         42.2s            2.0%
   7       55.0      3         34.5s            1.4%
   8       35.0      3          9.1s            0.2%
   9       30.1      3          4.8s           <0.1%
  10       20.0      3          1.6s           <0.1%

Staff 2,5,4,3x4,2x3, by the hour
Hour  Customers  Staff  Average wait  Waited over 5m
   1       40.0      2      1m 06.9s            5.4%
   2       95.0      5         15.6s            0.2%
   3       80.1      4         30.5s            0.9%
   4       45.0      3         19.9s            0.6%
   5       40.1      3         11.6s            0.1%
   6       60.0      3         42.2s            2.0%
   7       55.0      3         35.3s            1.6%
   8       35.0      2         56.9s            4.3%
   9       30.1      2         36.6s            2.1%
  10       20.0      2         14.5s            0.5%
```

| Option | Meaning |
|-|-|
| `--customers 30,80,45x6` | The customers expected in each hour from opening, which is how you give a morning rush. `45x6` is 45 an hour for six hours. A comma always starts a new hour, so write a thousand as `1000`. A number like `050` or `000` is refused, which catches `1,050`, but `1,200` is an hour of 1 and an hour of 200. |
| `--service 1m:3,4m:1` | The typical time for each kind of order, with a weight: here three quick orders for each slow one. One time, such as `2m` or `2m30s`, will do, and is refused if it has a weight. With two or more kinds, what follows a colon is always a weight, so `2m:30,1m` has no order of two and a half minutes. |
| `--staff 2,3,5` | The numbers of servers to compare, each for the whole day. `1-6` is a range. |
| `--shifts 2,5,3x6/3x8` | Plans to compare, separated by `/`. Each gives the servers for every hour of the day, written as in `--customers`. An hour may have 0, for nobody on the counter, as in `3,4,3,0x2,3,3`. This adds the column `Staff hours`. Give `--staff`, `--shifts` or both. |
| `--wage 15.50` | One server's pay for an hour. This adds the column `Wages a day`, which is the plan's staff hours times the wage. Staying on to finish orders, after a shift or after closing, isn't counted. |
| `--by-hour` | Adds a table of each plan's hours. Customers belong to the hour in which they arrived, whenever they're served. |
| `--too-long 5m` | A wait of more than this is too long. The default is 5m. |
| `--days 20000` | How many days to simulate. The default is 20,000. |
| `--seed 1` | Another seed gives other days. The default is 1. |
| `--plain` | Plays one day at a time. It's slower, and prints the same table. |

## The café that it simulates
Customers arrive at random, at each hour's rate, and stand in one line. A wait runs from arriving
until a server starts on the order. Orders average their typical time, but about one in six takes
under half of it, and one in 23 over double (a Rayleigh distribution). At closing time the door
shuts, and everyone in the line is still served. Nobody gives up, so a plan that can't keep up shows
waits of hours. Time is kept in whole seconds.

The customer at the front of the line is started at the first second when fewer orders are under way
than that hour's number of servers. So when the number rises, the newcomers start on the line at once.
When it falls, idle servers leave first, and then those who finish first. After closing, the last
hour's number applies until everyone is served.

In an hour with 0 servers, no order is started, not even one that takes no time, but those under way
are finished. Customers still come at that hour's rate, so put 0 in `--customers` too if the door is
shut. They wait until the counter is staffed again, with anyone left from before, and that's part of
their wait. The hour adds no staff hours or wages.

A plan may end with 0 only if every customer has been started by then, on every day that's simulated.
Otherwise someone would never be served, so the command names the first such plan and exits with 2.

To find that out, each plan that ends with 0 is played by itself before the run, in the order given.
That stops soon after the first day that leaves someone unserved, however many days you asked for: it
plays at most twice the days up to that one, and a short first stretch. But a plan that serves everyone
is played on all the days, and its customers are drawn afresh, where the run draws them once for many
plans. So one such plan takes about twice as long as if it ended with 1, six take about three times as
long, and hundreds or more take three to five times. Any that come before a refused plan delay its
refusal too.

## How it works
Thirty-two days run side by side, one in each 16-bit lane. A short line of their customers is drawn
and then served under every plan (src/batch.stet), and the batches of days are shared among the cores.

- **Drawing** is vector code too (src/draws.stet). A long run looks up service times in a table that
  gives the formula's exact answers. A menu with over eight kinds, very rare kinds or a typical time
  of over about nine minutes uses the formula, which is slower.
- **Serving** keeps each lane's finishing times in order by minimums and maximums, so the first
  server free is always at hand (src/servers.stet). Times count from the start of the hour, and
  move to 32 bits only for a line that would last over 18 hours (src/counter.stet).
- **A shift plan** keeps the ends of each lane's latest orders in order, in 32 bits. With n servers
  there's room once the nth latest has ended, and whoever finds none within the hour goes by the next
  hour's number (src/shift_counter.stet). That's slower than `--staff`, and no shift plan is skipped.
- **Larger all-day plans are skipped** while a smaller one keeps nobody waiting, since more servers never
  make anyone wait longer.

On four cores of a 2.7 GHz Xeon with AVX-512:

| Run | Waits | Time | Memory |
|-|-|-|-|
| The one above | 60 million | 8 ms, or 0.6 s with `--plain` | |
| The same, with `--days 10000000` | 30 billion | 1.9 s | 2.1 MB |
| The station café below | 22 billion | 1.1 s | 2.3 MB |

    ./cafe-waits --customers 90,220,260,150,90,130,210,170,90,80,100,110,70,30 \
      --service 30s:4,1m:6,1m30s:5,2m30s:4,4m:2,6m:1 --staff 3-14 --days 1000000

Six shift plans for the first café, by the hour, take about 1.2 s for a million days. With only AVX2,
a long run takes two or three times as long.

## What's checked
There are two simulations: the vector one, which plays many days side by side, and the plain one,
which `--plain` runs. A plan's totals are its customers, the sum of their waits, and how many of them
waited too long.

**Proved,** for any café, plans, days and seed, of a run that finishes:
- **Both simulations give the same totals, hour by hour** (`the_simulations_agree` in
  src/theorems.stet). A long run may look up its service times in a table, and then this relies on the
  table being right, which is only tested.
- **Given the same customers, both give each one the same wait,** under `--staff` and `--shifts`.
  That includes very long lines, and the larger plans that the vector one skips.
- **Each day and each customer is counted once,** and nobody else is. The totals are exact.
- **Each customer is counted in the hour in which they arrived,** and the hours add up to the day
  (`the_hours_add_up_to_the_day` in src/theorems.stet).
- **A plan's totals don't depend on the other plans listed,** or on which core plays which days. All
  plans face the same customers, with the same service times.
- **A plan with at least as many servers in every hour never makes anyone wait longer,** so it never
  has a larger total wait, or more customers kept too long, in any hour or over the day.
- **A shift plan that never changes gives just the waits of that `--staff` plan** (`steady_is_all_day`
  in src/shifts.stet).
- **Customers are served in the order that they came.** Each waits until the first second when fewer
  orders are under way than the plan has servers (`the_line_is_kept` in src/shifts.stet).
- **No order is started during an hour with 0 servers** (`nobody_is_started_without_servers` in
  src/shifts.stet).
- **If plans that end with 0 leave someone unserved, a check finds the first of them in the list,** and
  it never blames a plan that serves everyone on the days asked for (`find_plan` and
  `only_the_unserved_wait_over_a_day` in src/unserved.stet). Refusing the command then, and how soon, is only
  tested. Such a plan's totals would be false, since the simulations have a server come 48 hours after
  opening.
- **Each kind of order is allotted its share of the weights,** to within 1 in 65,536. So a kind that's
  rarer than that may never be ordered, or be ordered too often. That the random orders follow those
  shares is only tested.
- **The division behind each average and share rounds to the nearest,** and a share shows as 0.0% only
  for nobody and as 100.0% only for everybody.
- **AVX-512's shortcut for logarithms changes no customer.** It looks up just the numbers that other
  processors work out.

Both simulations and their proofs share the random numbers (src/dice.stet) and the formulas that turn
those into customers (src/odds.stet), so the proofs wouldn't notice a mistake in either. The proofs
begin once the options have been read, and apart from the rounding they end at each plan's totals.
They don't show that a run finishes, or that it never crashes.

**Only tested:**
- The table of service times. slow/every_time.sh, which has to be run by hand, compares it with the
  formula on every random number that can change a time, for every typical time that gets a table.
  test/every_roll.stet does so for nine typical times, and tries one number in 61 for the rest. It
  also checks that the table picks the right kind of order, for some 450 generated menus. It's proved
  only that a run's table was made for its menu, and that no table can give an order of over five hours.
- The random numbers and the formulas. Every hourly rate and typical time that the options allow
  averages what was asked for, to within 0.02%, and one server's average wait is what queueing theory
  predicts. One run's averages also vary by chance.
- Reading the options, the staff hours and wages, and the rest of printing the tables.
- The built program, with the processor's real vector instructions. Each wait of the whole first run
  above, and of four shift plans for that café, is compared with the plain one's. The printed tables
  are compared on 10,001 days of the station café, for six shift plans by the hour, at the options'
  limits, and on one core.

**Checked as it runs:** if a line lasted too long for the vector simulation's 32-bit clock, the program
would stop. It's proved that such a line takes a day of over 238,000 customers, where the busiest day
that the options allow expects 86,400. That the check never stops a smaller day is proved for
`--staff`, and only tested for `--shifts`.

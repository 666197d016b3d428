# Café wait time planner

Would a third person behind the counter be worth the wages? Tell this command how many customers you
expect in each hour, how long orders take, and which staffing plans you're considering. It simulates
thousands of days, and shows how long customers would wait under each plan.

## Comparing plans
Build the command once, in this folder, and then run it. This example tries one to six servers in a
café that's open for ten hours, where orders typically take one, two and a half or five minutes.

    stet build -o cafe-waits
    ./cafe-waits --customers 40,95,80,45,40,60,55,35,30,20 --service 1m:5,2m30s:4,5m:1 --staff 1-6

```text
20,000 days of 10 hours, with 500.3 customers a day

Staff  Average wait  Waited over 5m
    1  4h 13m 23.4s           97.6%
    2     25m 17.5s           72.5%
    3      2m 16.5s           16.2%
    4         19.5s            0.9%
    5          4.6s           <0.1%
    6          1.3s           <0.1%
```

In this café, a third person cuts the average wait from 25 minutes to a little over two.

Three servers keep 16% waiting too long, but `--by-hour` shows that in the third hour it's nearly
half. `--shifts` tries extra people for just the rush, and `--wage` shows what each plan costs.

    ./cafe-waits --customers 40,95,80,45,40,60,55,35,30,20 --service 1m:5,2m30s:4,5m:1 \
      --staff 3 --shifts 2,5,4,3x4,2x3 --wage 15.50 --by-hour

```text
20,000 days of 10 hours, with 500.3 customers a day

        Staff  Average wait  Waited over 5m  Staff hours  Wages a day
            3      2m 16.5s           16.2%           30       465.00
2,5,4,3x4,2x3         31.6s            1.5%           29       449.50

Staff 3, by the hour
Hour  Customers  Staff  Average wait  Waited over 5m
   1       40.0      3         10.5s            0.1%
   2       95.0      3      4m 42.7s           37.3%
   3       80.1      3      6m 32.9s           48.6%
   4       45.0      3      1m 32.0s           10.1%
   5       40.1      3         12.0s            0.2%
   6       60.0      3         42.2s            2.0%
   7       55.0      3         34.5s            1.4%
   8       35.0      3          9.1s            0.2%
   9       30.1      3          4.8s           <0.1%
  10       20.0      3          1.6s           <0.1%

Staff 2,5,4,3x4,2x3, by the hour
Hour  Customers  Staff  Average wait  Waited over 5m
   1       40.0      2      1m 06.9s            5.4%
   2       95.0      5         15.6s            0.2%
   3       80.1      4         30.5s            0.9%
   4       45.0      3         19.9s            0.6%
   5       40.1      3         11.6s            0.1%
   6       60.0      3         42.2s            2.0%
   7       55.0      3         35.3s            1.6%
   8       35.0      2         56.9s            4.3%
   9       30.1      2         36.6s            2.1%
  10       20.0      2         14.5s            0.5%
```

## Options
You have to give `--customers`, `--service`, and one or both of `--staff` and `--shifts`.

| Option | Meaning |
|-|-|
| `--customers 30,80,45x6` | The customers that you expect in each hour from opening. |
| `--service 1m:3,4m:1` | The typical time for each kind of order, and how common it is. |
| `--staff 2,3,5` | The numbers of servers to compare, each for the whole day. |
| `--shifts 2,5,3x6/3x8` | Plans that give the servers for each hour. This adds the column `Staff hours`. |
| `--wage 15.50` | One server's pay for an hour. This adds the column `Wages a day`. |
| `--by-hour` | Adds a table of each plan's hours. |
| `--too-long 5m` | A wait of more than this is too long. The default is 5m. |
| `--days 20000` | How many days to simulate. The default is 20,000. |
| `--seed 1` | Another seed gives other days. The default is 1. |
| `--plain` | Plays one day at a time. It's slower, and prints the same table. |

### Typing the numbers
**Hours.** In `--customers`, write a number for each hour, with commas between them. That's how you
give a morning rush. `45x6` means 45 an hour for six hours.

A comma always starts a new hour, so write a thousand as `1000`. A number like `050` or `000` is
refused, which catches `1,050`. But `1,200` is read as an hour of 1 and an hour of 200.

**Plans.** In `--staff`, `1-6` means every number from 1 to 6. In `--shifts`, put `/` between plans,
and write each one just as you write `--customers`, with a number for every hour of the day. An hour
may have 0, for nobody on the counter, as in `3,4,3,0x2,3,3`.

**Orders.** One time, such as `2m` or `2m30s`, will do for `--service`. If you list several kinds of
order, you can give each a weight after a colon, so `1m:3,4m:1` means three quick orders for each slow
one. A single kind with a weight is refused. With two or more kinds, what follows a colon is always a
weight, so `2m:30,1m` has no order of two and a half minutes.

## The café that it simulates
Customers arrive at random, at each hour's rate, and stand in one line. A wait runs from arriving
until a server starts on the order, and belongs to the hour in which the customer arrived. Orders
average their typical time, but about one in six takes under half of it, and one in 23 over double (a
Rayleigh distribution). Nobody gives up, so a plan that can't keep up shows waits of hours. Time is
kept in whole seconds.

The customer at the front of the line is started at the first second when fewer orders are under way
than that hour's number of servers. So when the number rises, the newcomers start on the line at once.
When it falls, idle servers leave first, and then those who finish first. At closing time the door
shuts, and the last hour's number applies until everyone in the line is served.

A plan's wages are its staff hours times the wage. Staying on to finish orders, after a shift or after
closing, isn't counted.

### Hours with no servers
In an hour with 0 servers, no order is started, not even one that takes no time, but those under way
are finished. Customers still come at that hour's rate, so put 0 in `--customers` too if the door is
shut. They wait until the counter is staffed again, with anyone left from before, and that's part of
their wait. The hour adds no staff hours or wages.

Nobody stays on after a last hour of 0. So a plan may end with 0 only if every customer has been
started by then, on every day that's simulated. Otherwise someone would be unserved, and the command
names the first such plan and exits with 2. A plan that passes may still be refused with more days or
another seed.

## What's proved, and what's only tested
A rule that's proved holds for any café, plans, days and seed. One that's tested has been tried on
examples. The proofs are about a run that finishes, from when the options have been read until each
plan's waits are added up. They don't show that a run finishes, or that it never crashes.

**These are proved:**
- All plans face the same customers with the same service times. A plan's results don't depend on the
  other plans that you list, or on how your computer shares out the work.
- Customers are served in the order that they came, each at the first second when the plan has a
  server free. No order is started during an hour with 0 servers.
- A plan with at least as many servers in every hour never makes anyone wait longer. So it never has
  more waiting, or more customers kept too long, in any hour or over the day.
- A shift plan that never changes gives just the waits of that `--staff` plan.
- Each day and each customer is counted once, and nobody else is. A customer counts in the hour in
  which they arrived, the hours add up to the day, and the sums are exact.
- Given the same customers, the usual run and `--plain` give each one the same wait. They also get the
  same sums in every hour, so long as the table of service times that a long run may use is right.
- If plans that end with 0 leave someone unserved, a check finds the first of them in your list. It
  never blames a plan that serves everyone on the days that you asked for.
- Each kind of order is allotted its share of the weights, to within 1 in 65,536. So a kind that's
  rarer than that may never be ordered, or be ordered too often.
- The division behind each average and share rounds to the nearest. A share shows as 0.0% only for
  nobody, and as 100.0% only for everybody.

**These are only tested:**
- The made-up days are like the ones that you described. Every hourly rate and typical time that the
  options allow averages what was asked for, to within 0.02%, and the random orders follow their
  shares. One server's average wait is what queueing theory predicts. One run's averages also vary by
  chance.
- The table of service times is right.
- The options are read as you meant them, the staff hours and wages are right, and the tables show
  what was worked out.
- The command is refused, and soon, when the check finds a plan that leaves someone unserved.

**One limit is checked as it runs.** If a line lasted too long for the program's 32-bit clock, it would stop
and print no table. It's proved that such a line takes a day of over 238,000 customers, where the
busiest day that the options allow expects 86,400. That it never stops on a smaller day is proved for
`--staff`, and only tested for `--shifts`.

## For programmers
There are two simulations. The vector one plays many days side by side, and the plain one, which
`--plain` runs, says what every wait should be. Run `stet prove --thorough` and then
`stet test --thorough --scripts` to check a change. NOTES.md has the rules that it must keep.

| To find | Read, in src/ |
|-|-|
| The command line and the printed tables | options.stet and report.stet |
| The café, and the kinds of plan | cafe.stet |
| A study and its results | planner.stet |
| The plain simulation | plain_run.stet, then plain.stet and shifts.stet |
| The vector simulation | vector_run.stet, then batch.stet |
| The check for unserved customers | unserved.stet |
| The model that both simulations follow | made_up.stet |

### How the vector simulation works
Thirty-two days run side by side, one in each 16-bit lane. A short line of their customers is drawn
and then served under every plan (src/batch.stet), and the batches of days are shared among the cores.

- **Drawing** is vector code too (src/draws.stet). A long run looks up service times in a table that
  gives the formula's exact answers. A menu with over eight kinds, very rare kinds or a typical time
  of over about nine minutes uses the formula, which is slower.
- **Serving** keeps each lane's finishing times in order by minimums and maximums, so the first
  server free is always at hand (src/servers.stet). Times count from the start of the hour, and
  move to 32 bits only for a line that would last over 18 hours (src/counter.stet).
- **A shift plan** keeps the ends of each lane's latest orders in order, in 32 bits. With n servers
  there's room once the nth latest has ended, and whoever finds none within the hour goes by the next
  hour's number (src/shift_counter.stet). That's slower than `--staff`, and no shift plan is skipped.
- **Larger all-day plans are skipped** while a smaller one keeps nobody waiting, since more servers never
  make anyone wait longer.

### Speed
These times are from four cores of a 2.7 GHz Xeon with AVX-512.

| Run | Waits | Time | Memory |
|-|-|-|-|
| The first example | 60 million | 8 ms, or 0.6 s with `--plain` | |
| The same, with `--days 10000000` | 30 billion | 1.9 s | 2.1 MB |
| The station café below | 22 billion | 1.1 s | 2.3 MB |

    ./cafe-waits --customers 90,220,260,150,90,130,210,170,90,80,100,110,70,30 \
      --service 30s:4,1m:6,1m30s:5,2m30s:4,4m:2,6m:1 --staff 3-14 --days 1000000

Six shift plans for the first café, by the hour, take about 1.2 s for a million days. With only AVX2,
a long run takes two or three times as long.

Plans that end with 0 take longer, because each is played by itself before the run, in the order
given, to look for unserved customers. That stops soon after the first day that has one, however many
days were asked for: it plays at most twice the days up to that one, and a short first stretch. But a
plan that serves everyone is played on all the days, and its customers are drawn afresh, where the run
draws them once for many plans. So one such plan takes about twice as long as if it ended with 1, six
take about three times as long, and hundreds or more take three to five times. Any that come before a
refused plan delay its refusal too.

### Where the proofs are, and where they stop
- src/theorems.stet has the claims about a whole run: `the_simulations_agree`,
  `more_staff_never_looks_worse` and `the_hours_add_up_to_the_day`. They cover very long lines, and
  the larger plans that the vector simulation skips.
- src/shifts.stet has the rules of the line: `the_line_is_kept`, `nobody_is_started_without_servers`,
  `more_staff_never_lengthens_a_wait` and `steady_is_all_day`.
- src/unserved.stet has `find_plan` and `only_the_unserved_wait_over_a_day`. The totals of a plan that
  it finds would be false, since the simulations have a server come 48 hours after opening.

Both simulations and their proofs share the random numbers (src/dice.stet) and the formulas that turn
those into customers (src/odds.stet), so the proofs wouldn't notice a mistake in either. It's proved
that AVX-512's shortcut for logarithms changes no customer, as it looks up just the numbers that other
processors work out.

Of the table of service times, it's proved only that a run's table was made for its menu, and that no
table can give an order of over five hours. slow/every_time.sh, which has to be run by hand, compares
it with the formula on every random number that can change a time, for every typical time that gets a
table. test/every_roll.stet does so for nine typical times, and tries one number in 61 for the rest.
It also checks that the table picks the right kind of order, for some 450 generated menus.

The built program, with the processor's real vector instructions, is only tested. test/every_wait.stet
compares each wait of the first example, and of four shift plans for that café, with the plain one's.
test/run.sh compares the printed tables on 10,001 days of the station café, for six shift plans by the
hour, at the options' limits, and on one core.

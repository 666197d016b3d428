# Reviews

## 2027-01-06, at b1ff4c3: no bug found

### What I tried
- 3,000 random commands against a separately written queue and report, which were given the
  program's own customers. They had hours with no servers or no customers, up to 1,000 servers,
  orders that take no time, lines of many days, partly filled batches, repeated plans, extreme seeds
  and wages, and `--too-long` around 16 and 32 bits. Every cell and every refusal matched, with
  AVX-512, with only AVX2, and with `--plain`.
- 100 runs just over or under the length that uses the table of service times, against `--plain`,
  on both builds. They matched, and slow/every_time.sh passed.
- The README's café on 20,000 days made with other random numbers. Its waits were close to the
  program's, as in 2m 15.2s against 2m 16.5s for three servers.
- Odd, empty and oversized option values, and an output that's full or closed.
- Large runs: a billion one-hour days of one customer (3 s), a million listed plans (0.6 s), 20,000
  kinds of order (3 s), and the busiest café with 1 and 1,000 servers (12 s).

### For the owner to decide
Below, CAFE is `--customers 40,95,80,45,40,60,55,35,30,20,0 --service 1m:5,2m30s:4,5m:1`, which is
the README's café and then an hour with the door shut.

1. **One customer on one day can get a plan that ends with 0 refused,** and then no other plan's
   row is printed either. `CAFE --staff 3 --shifts 5x10,0` exits with 2, though five servers keep the
   average wait under 5 seconds. `CAFE --shifts 6x10,0` prints a table, but exits with 2 given
   `--days 1000000`. This is the open question in NOTES.md, and the ticket says "any hour". Should
   someone stay on, or should the table show how many were left unserved?
2. **Plans that end with 0 take three to five times as long,** where README.md's "a second time"
   suggests twice. With two shut hours after that café, six plans over a million days took 2.5 s,
   against 0.8 s when they ended with 1. 4,096 plans over 20,000 days took 41 s, against 9 s.
3. **A thousands comma starts a new hour.** `--customers 1,200 --service 10s --staff 4` is read as
   hours of 1 and 200, and shows a wait of 0.0s, where `1200` shows 6.3s. The heading does say
   "2 hours". `1,000` is accepted too, as 1 and 0. Should a number with leading zeros be refused?
4. **The order of a menu with a very rare kind can move the waits.** With `--customers 60x10
   --staff 1`, `--service 1h:1,30s:70000` shows 19.0s and `--service 30s:70000,1h:1` shows 22.4s. So
   does `30s:4000000000,1h:1`. That's within the 1 in 65,536 that you've accepted for shares.

## 2027-01-07, at 8c21249: no bug found

### What I tried
The last review used the program's own customers, and other random numbers for just one café. So I
looked most at how the customers are made up.

- 120 random cafés with shift plans, hour by hour, against a separately written second-by-second
  simulation with its own random numbers. Customers, waits and shares agreed within chance.
- 3,000 seeds, small and large. The hourly counts had the right mean and spread, weren't correlated,
  and never repeated. Seeds that are picked to overlap can: 8709371129873690708 gives seed 0's
  counts an hour earlier.
- The last ticket's second rule, against c466cfa. 600 random commands printed the same there, here
  and in the release build. Long runs of `--staff` and `--shifts` were as fast, to within 1%.
- About 60 ways to write a time or a menu, with fractions, other units and numbers that overflow.
- 6,000 different shift plans by the hour (2 s), `--staff 1-1000` over a million days (0.6 s), and
  a canteen that overloads half of 100 plans (3 s).
- Two and three cores, a small stack, little memory, a slow non-blocking pipe, an output file that
  hits its size limit, and Ctrl-C during a run.

### For the owner to decide
Below, CAFE is `--customers 40,95,80,45,40,60,55,35,30,20 --service 1m:5,2m30s:4,5m:1`.

1. **Wages leave out the time that servers stay on, which flatters a plan that can't keep up.**
   `CAFE --shifts 1x10/0x9,1 --wage 15.50` shows 155.00 and 15.50 a day. Under either, the one server
   has about 16.7 hours of orders to make, or 258.00 of pay. README.md says that staying on isn't
   counted, but the table doesn't. Should it show the hours worked after closing?
2. **A refusal can take as long as the whole run.** Add an hour of 0 customers to CAFE, and
   `--shifts 5x10,0` is refused in 0.01 s at 20,000 days. With `--days 100000000` the same refusal
   takes 49 s, though those first 20,000 days have already settled it.
3. **`--service 2m:30` is two minutes with a weight of 30,** and nothing that's printed shows the
   times that were read. With `--customers 20x8 --staff 1` it gives a wait of 2m 29.5s, where `2m30s`
   gives 7m 04.5s. `2:30` and `2m:30s` are refused. Should the heading give the average order's time?
4. **`--by-hour` and `--plain` may be given twice,** though NOTES.md says that an option that's given
   twice is refused. That holds for options with a value. The table is right, so it may be just the
   note that should change.

# Reviews

## 2027-01-06, at b1ff4c3: no bug found

### What I tried
- 3,000 random commands against a separately written queue and report, which were given the
  program's own customers. They had hours with no servers or no customers, up to 1,000 servers,
  orders that take no time, lines of many days, partly filled batches, repeated plans, extreme seeds
  and wages, and `--too-long` around 16 and 32 bits. Every cell and every refusal matched, with
  AVX-512, with only AVX2, and with `--plain`.
- 100 runs just over or under the length that uses the table of service times, against `--plain`,
  on both builds. They matched, and slow/every_time.sh passed.
- The README's café on 20,000 days made with other random numbers. Its waits were close to the
  program's, as in 2m 15.2s against 2m 16.5s for three servers.
- Odd, empty and oversized option values, and an output that's full or closed.
- Large runs: a billion one-hour days of one customer (3 s), a million listed plans (0.6 s), 20,000
  kinds of order (3 s), and the busiest café with 1 and 1,000 servers (12 s).

### For the owner to decide
Below, CAFE is `--customers 40,95,80,45,40,60,55,35,30,20,0 --service 1m:5,2m30s:4,5m:1`, which is
the README's café and then an hour with the door shut.

1. **One customer on one day can get a plan that ends with 0 refused,** and then no other plan's
   row is printed either. `CAFE --staff 3 --shifts 5x10,0` exits with 2, though five servers keep the
   average wait under 5 seconds. `CAFE --shifts 6x10,0` prints a table, but exits with 2 given
   `--days 1000000`. This is the open question in NOTES.md, and the ticket says "any hour". Should
   someone stay on, or should the table show how many were left unserved?
2. **Plans that end with 0 take three to five times as long,** where README.md's "a second time"
   suggests twice. With two shut hours after that café, six plans over a million days took 2.5 s,
   against 0.8 s when they ended with 1. 4,096 plans over 20,000 days took 41 s, against 9 s.
3. **A thousands comma starts a new hour.** `--customers 1,200 --service 10s --staff 4` is read as
   hours of 1 and 200, and shows a wait of 0.0s, where `1200` shows 6.3s. The heading does say
   "2 hours". `1,000` is accepted too, as 1 and 0. Should a number with leading zeros be refused?
4. **The order of a menu with a very rare kind can move the waits.** With `--customers 60x10
   --staff 1`, `--service 1h:1,30s:70000` shows 19.0s and `--service 30s:70000,1h:1` shows 22.4s. So
   does `30s:4000000000,1h:1`. That's within the 1 in 65,536 that you've accepted for shares.

# Café wait time planner

Simulates thousands of café days, to show how long customers would wait under each staffing plan.

    stet build -o cafe-waits
    ./cafe-waits --customers 40,95,80,45,40,60,55,35,30,20 --service 1m:5,2m30s:4,5m:1 --staff 1-6

```text
20,000 days of 10 hours, with 500.3 customers a day

Staff  Average wait  Waited over 5m
    1  4h 13m 23.4s           97.6%
    2     25m 17.5s           72.5%
    3      2m 16.5s           16.2%
    4         19.5s            0.9%
    5          4.6s           <0.1%
    6          1.3s           <0.1%
```

In this café, a third person cuts the average wait from 25 minutes to a little over two.

| Option | Meaning |
|-|-|
| `--customers 30,80,45x6` | The customers expected in each hour from opening, which is how you give a morning rush. `45x6` is 45 an hour for six hours. |
| `--service 1m:3,4m:1` | The typical time for each kind of order, with a weight: here three quick orders for each slow one. One time, such as `2m`, will do. |
| `--staff 2,3,5` | The numbers of servers to compare. `1-6` is a range. |
| `--too-long 5m` | A wait of more than this is too long. The default is 5m. |
| `--days 20000` | How many days to simulate. The default is 20,000. |
| `--seed 1` | Another seed gives other days. The default is 1. |
| `--plain` | Plays one day at a time. It's slower, and prints the same table. |

## The café that it simulates
Customers arrive at random, at each hour's rate, and stand in one line. A wait runs from arriving
until a server starts on the order. Orders average their typical time, but about one in six takes
under half of it, and one in 23 over double (a Rayleigh distribution). At closing time the door
shuts, and everyone in the line is still served. Nobody gives up, so a plan that can't keep up shows
waits of hours. Time is kept in whole seconds.

## How it works
Thirty-two days run side by side, one in each 16-bit lane. A short line of their customers is drawn
and then served under every plan (src/batch.stet), and the batches of days are shared among the cores.

- **Drawing** is vector code too (src/draws.stet). A long run looks up service times in a table that
  gives the formula's exact answers. A menu with over eight kinds, very rare kinds or a typical time
  of over about nine minutes uses the formula, which is slower.
- **Serving** keeps each lane's finishing times in order by minimums and maximums, so the first
  server free is always at hand (src/servers.stet). Times count from the start of the hour, and
  move to 32 bits only for a line that would last over 18 hours (src/counter.stet).
- **Larger plans are skipped** while a smaller one keeps nobody waiting, since more servers never
  make anyone wait longer.

On four cores of a 2.7 GHz Xeon with AVX-512:

| Run | Waits | Time | Memory |
|-|-|-|-|
| The one above | 60 million | 8 ms, or 0.6 s with `--plain` | |
| The same, with `--days 10000000` | 30 billion | 1.9 s | 2.1 MB |
| The station café below | 22 billion | 1.1 s | 2.3 MB |

    ./cafe-waits --customers 90,220,260,150,90,130,210,170,90,80,100,110,70,30 \
      --service 30s:4,1m:6,1m30s:5,2m30s:4,4m:2,6m:1 --staff 3-14 --days 1000000

With only AVX2, a long run takes about twice as long.

## What's checked
**Proved,** of the plain simulation's queue (src/plain.stet), for any customers and any two plans:
- Each customer gets exactly one wait, which lasts until the first server is free.
- No wait is negative, and more servers never make anyone wait longer.

It's also proved that the small table of logarithms that AVX-512 reads (src/dice.stet) gives just
what other processors get by multiplying.

**Only tested:**
- The vector simulation, which is the one that normally runs, and its skipping of larger plans. Each
  of its waits is compared with the plain one's, and with the wait under one server fewer, on
  generated days and on the whole first run above. Its printed table is compared with the plain
  one's on 10,001 days of the station café, and at the options' limits.
- The table of service times. It's compared with the formula on every roll for nine typical times,
  and on some rolls for generated menus.
- A plan's numbers don't depend on the other plans listed, or on the number of cores.
- The made-up days have the rates and service times asked for, and one server's average wait is what
  queueing theory predicts.
- Adding up the waits, reading the options and printing the table.

**Checked as it runs:** no finishing time passes 32 bits.

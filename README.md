# Café wait time planner

Simulates thousands of café days, to show how long customers would wait under each staffing plan.

    stet build -o cafe-waits
    ./cafe-waits --customers 40,95,80,45,40,60,55,35,30,20 --service 1m:5,2m30s:4,5m:1 --staff 1-6

```text
20,000 days of 10 hours, with 500.3 customers a day

Staff  Average wait  Waited over 5m
    1  4h 13m 23.4s           97.6%
    2     25m 17.5s           72.5%
    3      2m 16.5s           16.2%
    4         19.5s            0.9%
    5          4.6s           <0.1%
    6          1.3s           <0.1%
```

In this café, a third person cuts the average wait from 25 minutes to a little over two.

| Option | Meaning |
|-|-|
| `--customers 30,80,45x6` | The customers expected in each hour from opening, which is how you give a morning rush. `45x6` is 45 an hour for six hours. |
| `--service 1m:3,4m:1` | The typical time for each kind of order, with a weight: here three quick orders for each slow one. One time, such as `2m`, will do. |
| `--staff 2,3,5` | The numbers of servers to compare. `1-6` is a range. |
| `--too-long 5m` | A wait of more than this is too long. The default is 5m. |
| `--days 20000` | How many days to simulate. The default is 20,000. |
| `--seed 1` | Another seed gives other days. The default is 1. |
| `--plain` | Plays one day at a time. It's slower, and prints the same table. |

## The café that it simulates
Customers arrive at random, at each hour's rate, and stand in one line. A wait runs from arriving
until a server starts on the order. Orders average their typical time, but about one in six takes
under half of it, and one in 23 over double (a Rayleigh distribution). At closing time the door
shuts, and everyone in the line is still served. Nobody gives up, so a plan that can't keep up shows
waits of hours. Time is kept in whole seconds.

## How it works
Sixteen days run side by side, one in each 32-bit lane (src/lanes.stet). A lane keeps its servers'
finishing times in order, by one minimum and one maximum for each other server, so the first one
free is always at hand and nothing branches. The random draws are vector code too. Each batch of
days is drawn once and served under every plan, and the batches are shared among the cores.

The run above works out 60 million waits. On a 2.1 GHz Xeon with AVX-512 it takes about 13 ms on
four cores, 45 ms on one, and 750 ms with `--plain`. With only AVX2, it takes about 1.6 times as long.

## What's checked
**Proved,** of the plain simulation's queue (src/plain.stet), for any customers and any two plans:
- Each customer gets exactly one wait, which lasts until the first server is free.
- No wait is negative, and more servers never make anyone wait longer.

**Only tested:**
- The vector simulation, which is the one that normally runs. Each of its waits is compared with the
  plain one's, and with the wait under one server fewer, on generated days and on the whole run above.
- A plan's numbers don't depend on the other plans listed, or on the number of cores.
- The made-up days have the rates and service times asked for, and one server's average wait is what
  queueing theory predicts.
- Adding up the waits, reading the options and printing the table.

**Checked as it runs:** no day has so many customers that a finishing time could pass 32 bits.

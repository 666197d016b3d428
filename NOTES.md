# Notes

## Open questions
- SPEC.md asks whether another server is "worth the wages", but lists no wages among the inputs.
  The command prints waits, and leaves the money to the owner.
- A plan is taken to be one number of servers for the whole day. There are no shifts or breaks.

## Rules that must always hold
1. Every wait is the one that I'd get by playing that day by itself, with the same seed.
2. Adding a server for the day never makes anyone wait longer.
3. Every plan faces the same customers with the same service times, whichever plans I list.
4. Customers are served in the order they came, each by the first server who is free.
5. Everyone who came in is counted once, however long the line gets, and nobody else is.
6. The made-up days have, on average, the customers and the service times that I asked for.
7. The same command prints the same numbers every time, on any number of cores.

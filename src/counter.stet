// One plan's servers, on each day of a batch, and the waits of the customers that they've served.
//
// Finishing times are kept in 16 bits, which reach 18 hours past the start of the hour. If a line
// outlasts that, it's served again with 32-bit times, as is the rest of the day.
import ./cafe { Staff }
import ./lanes { Line, Row, WideRow, group_size, hour_end, in_any_lane, width, zeros }
import ./servers
import ./tally { Findings, Tally }
import ./totals { Totals }

// After this many seconds every server is free, so it's the time from one day to the next.
pub const overnight = u32.max_value()

const wide_zeros: WideRow = [0; width]

// The lists have the times when the servers are free, earliest first.
pub type Counter {
  free: List<Row>,
  free_before: List<Row>,                   // as they were before the latest line
  wide_free: List<WideRow> = [],            // in place of the others, unless it's empty
  pub readonly totals: Totals = Totals {},  // with no count of customers, which the plans share
}

pub fn Counter.new(staff: Staff) -> Counter {
  Counter { free: List.filled(staff, zeros), free_before: List.filled(staff, zeros) }
}

// Moves on to an hour that begins `elapsed` seconds later. Call this or `take_over` before each
// line.
pub inline fn Counter.pass_time(edit self, elapsed: u32) {
  if elapsed == overnight { @wide_free.clear() }
  for edit free in @wide_free {
    for lane in 0..width { free[lane] = free[lane].saturating_sub(elapsed) }
  }

  for server in 0..@free.size {
    var times = @free[server]
    for lane in 0..width { times[lane] = times[lane].saturating_sub(narrow(elapsed)) }
    (@free[server], @free_before[server]) = (times, times)
  }
}

// Starts from where a smaller plan was before its latest line, with the extra servers idle.
pub inline fn Counter.take_over(edit self, smaller: Counter) {
  extra = @free.size - smaller.free.size
  @wide_free.clear()
  for server in 0..extra { (@free[server], @free_before[server]) = (zeros, zeros) }
  for server, times in smaller.free_before {
    (@free[extra + server], @free_before[extra + server]) = (times, times)
  }
}

// Returns whether all the customers before the line that was just served have left by its end.
pub inline fn Counter.is_clear_of_earlier_lines(self, line: Line) -> Bool {
  now = line.groups[line.size - 1][group_size - 1].arrival
  last_free = @free_before[@free_before.size - 1]
  not in_any_lane(lane => last_free[lane] > now[lane])
}

// Serves a line, given the findings of a smaller plan. A wait of more than `patience` seconds is
// too long. `watch` gets each slot's position in the line, and its waits. If it gets a slot twice,
// the second time is right.
pub inline fn Counter.serve(
  edit self,
  line: Line,
  patience: u32,
  possible: Findings,
  watch: fn(Int, WideRow),
) -> Findings {
  if @wide_free.is_empty() {
    if @serve_narrow(line, narrow(patience), possible, watch) is some(findings) { return findings }
    @wide_free = @free_before.map(free => widen(free))
  }

  @serve_wide(line, patience, watch)
  Findings {}
}

// Beside a 16-bit time, any longer one acts just as the largest u16 does.
fn narrow(seconds: u32) -> u16 { u16(min(seconds, u16.max_value())) }

inline fn widen(row: Row) -> WideRow {
  var wide = wide_zeros
  for lane in 0..width { wide[lane] = row[lane] }
  wide
}

// Returns none, with nothing added to the totals, if a time didn't fit in 16 bits.
simd fn Counter.serve_narrow(
  edit self,
  line: Line,
  patience: u16,
  possible: Findings,
  watch: fn(Int, WideRow),
) -> Findings? {
  var tally = Tally(patience, possible)
  servers.serve(line.groups[..line.size], edit @free, (position, waits) => {
    for at in 0..group_size { watch(position * group_size + at, widen(waits[at])) }
    tally.add(waits)
  })

  last_free = @free[@free.size - 1]
  if in_any_lane(lane => last_free[lane] == u16.max_value()) { return none }

  tally.remove_empty_places(line, @free[0])
  tally.add_to(edit @totals)
}

simd fn Counter.serve_wide(edit self, line: Line, patience: u32, watch: fn(Int, WideRow)) {
  // A line has too few slots for any of these to wrap.
  var low_halves = wide_zeros, high_halves = wide_zeros, too_long = wide_zeros
  groups = line.groups[..line.size]
  servers.serve(groups, edit @wide_free, (position, waits) => {
    for at in 0..group_size {
      watch(position * group_size + at, waits[at])
      arrival = widen(groups[position][at].arrival)
      for lane in 0..width {
        wait = if arrival[lane] < hour_end { waits[at][lane] } else { 0 }
        low_halves[lane] = low_halves[lane] +% (wait & 0xffff)
        high_halves[lane] = high_halves[lane] +% (wait >> 16)
        too_long[lane] = if wait > patience { too_long[lane] +% 1 } else { too_long[lane] }
      }
    }
  })

  last_free = @wide_free[@wide_free.size - 1]
  if in_any_lane(lane => last_free[lane] == u32.max_value()) {
    panic("the limits in cafe.stet keep a line far short of 2^32 seconds")
  }

  @totals.seconds_waited += 65_536 * wide_sum(high_halves) + wide_sum(low_halves)
  @totals.kept_too_long += wide_sum(too_long)
}

inline fn wide_sum(row: WideRow) -> Int { row.sum(number => Int(number)) }

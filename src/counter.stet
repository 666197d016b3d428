// One plan's servers, on each day of a batch, and the waits of the customers that they've served.
//
// Finishing times are kept in 16 bits, which reach 18 hours past the start of the hour. If a line
// outlasts that, it's served again with 32-bit times, as is the rest of the day.
import ./cafe { Staff }
import ./lanes { Line, Row, WideRow, group_size, hour_end, in_any_lane, width, zeros }
import ./servers
import ./totals { Totals }

// After this many seconds every server is free, so it's the time from one day to the next.
pub const overnight = u32.max_value()

const wide_zeros: WideRow = [0; width]

// The lists have the times when the servers are free, earliest first.
pub type Counter {
  free: List<Row>,
  free_before: List<Row>,                   // as they were before the latest line
  wide_free: List<WideRow> = [],            // in place of the others, unless it's empty
  pub readonly totals: Totals = Totals {},  // with no count of customers, which the plans share
}

pub fn Counter.new(staff: Staff) -> Counter {
  Counter { free: List.filled(staff, zeros), free_before: List.filled(staff, zeros) }
}

// Serves a line whose hour began `elapsed` seconds after the last line's. A wait of more than
// `patience` seconds is too long. `watch` gets each slot's position in the line, and its waits. If
// it gets a slot twice, the second time is right.
pub inline fn Counter.serve(
  edit self,
  line: Line,
  elapsed: u32,
  patience: u32,
  watch: fn(Int, WideRow),
) {
  if elapsed == overnight { @wide_free.clear() }
  if @wide_free.is_empty() {
    pass_time(edit @free, edit @free_before, narrow(elapsed))
    if @serve_narrow(line, narrow(patience), watch) { return }
    for free in @free_before { @wide_free.push(widen(free)) }
  } else {
    for edit free in @wide_free {
      for lane in 0..width { free[lane] = free[lane].saturating_sub(elapsed) }
    }
  }

  @serve_wide(line, patience, watch)
}

// Beside a 16-bit time, any longer one acts just as the largest u16 does.
fn narrow(seconds: u32) -> u16 { u16(min(seconds, u16.max_value())) }

inline fn widen(row: Row) -> WideRow {
  var wide = wide_zeros
  for lane in 0..width { wide[lane] = row[lane] }
  wide
}

inline fn pass_time(edit free: [Row], edit saved: [Row], elapsed: u16) {
  require saved.size == free.size

  for server in 0..free.size {
    var times = free[server]
    for lane in 0..width { times[lane] = times[lane].saturating_sub(elapsed) }
    (free[server], saved[server]) = (times, times)
  }
}

// Returns false, with nothing added to the totals, if a time didn't fit in 16 bits.
simd fn Counter.serve_narrow(
  edit self,
  line: Line,
  patience: u16,
  watch: fn(Int, WideRow),
) -> Bool {
  // Each lane's waits are added up modulo 2^16, and so are their high bytes, which don't wrap. As a
  // line has at most 256 slots, the low bytes add up to under 2^16, so those two give the true sum.
  var sums = zeros, high_bytes = zeros, too_long = zeros
  servers.serve(line.groups[..line.size], edit @free, (position, waits) => {
    for at in 0..group_size {
      watch(position * group_size + at, widen(waits[at]))
      for lane in 0..width {
        wait = waits[at][lane]
        sums[lane] = sums[lane] +% wait
        high_bytes[lane] = high_bytes[lane] +% (wait >> 8)
        too_long[lane] = if wait > patience { too_long[lane] +% 1 } else { too_long[lane] }
      }
    }
  })

  first_free = @free[0]
  last_free = @free[@free.size - 1]
  if in_any_lane(lane => last_free[lane] == u16.max_value()) { return false }

  // The empty places were counted too, which is quicker than leaving them out. Each waited from the
  // end of the hour until the first server is free.
  slots = u16(line.size * group_size)
  for lane in 0..width {
    empty = slots -% line.customers[lane]
    wait = first_free[lane].saturating_sub(hour_end)
    sums[lane] = sums[lane] -% empty *% wait
    high_bytes[lane] = high_bytes[lane] -% empty *% (wait >> 8)
    too_long[lane] = if wait > patience { too_long[lane] -% empty } else { too_long[lane] }
  }

  var low_bytes = zeros
  for lane in 0..width { low_bytes[lane] = sums[lane] -% (high_bytes[lane] <<% 8) }
  @totals.seconds_waited += 256 * lanes.sum(high_bytes) + lanes.sum(low_bytes)
  @totals.kept_too_long += lanes.sum(too_long)
  true
}

simd fn Counter.serve_wide(edit self, line: Line, patience: u32, watch: fn(Int, WideRow)) {
  // A line has too few slots for any of these to wrap.
  var low_halves = wide_zeros, high_halves = wide_zeros, too_long = wide_zeros
  groups = line.groups[..line.size]
  servers.serve(groups, edit @wide_free, (position, waits) => {
    for at in 0..group_size {
      watch(position * group_size + at, waits[at])
      arrival = widen(groups[position][at].arrival)
      for lane in 0..width {
        wait = if arrival[lane] < hour_end { waits[at][lane] } else { 0 }
        low_halves[lane] = low_halves[lane] +% (wait & 0xffff)
        high_halves[lane] = high_halves[lane] +% (wait >> 16)
        too_long[lane] = if wait > patience { too_long[lane] +% 1 } else { too_long[lane] }
      }
    }
  })

  last_free = @wide_free[@wide_free.size - 1]
  if in_any_lane(lane => last_free[lane] == u32.max_value()) {
    panic("the limits in cafe.stet keep a line far short of 2^32 seconds")
  }

  @totals.seconds_waited += 65_536 * wide_sum(high_halves) + wide_sum(low_halves)
  @totals.kept_too_long += wide_sum(too_long)
}

inline fn wide_sum(row: WideRow) -> Int { row.sum(number => Int(number)) }

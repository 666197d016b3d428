// Adds up the waits of one line of customers under one plan, without leaving 16-bit lanes.
import ./lanes { Line, Row, group_size, hour_end, in_any_lane, width, zeros }
import ./totals { Totals }

// What a line's waits may include. More servers never make anyone wait longer (plain.stet proves
// it), so whatever one plan rules out, the larger plans needn't look for.
pub data Findings {
  any_wait: Bool = true,
  too_long: Bool = true,
  large_sum: Bool = true,  // a lane's waits add up to more than 16 bits
}

// Each lane's waits are added up modulo 2^16, and so are their high bytes, which don't wrap. As a
// line has at most 256 slots, the low bytes add up to under 2^16, so those two give the true sum.
// `high_bytes` and `too_long` are only kept if a smaller plan hasn't ruled out the need for them.
pub data Tally { sums: Row = zeros, high_bytes: Row = zeros, too_long: Row = zeros }

expect lanes.max_groups * group_size <= 256

pub inline fn Tally.add(edit self, waits: [Row; group_size], patience: u16, possible: Findings) {
  for at in 0..group_size {
    for lane in 0..width { @sums[lane] = @sums[lane] +% waits[at][lane] }
  }

  if possible.large_sum {
    for at in 0..group_size {
      for lane in 0..width {
        @high_bytes[lane] = @high_bytes[lane] +% (waits[at][lane] >> 8)
      }
    }
  }

  if possible.too_long {
    // Subtracting all ones adds 1, in fewer instructions than adding it takes here.
    for at in 0..group_size {
      for lane in 0..width {
        ones = if waits[at][lane] > patience { u16.max_value() } else { 0 }
        @too_long[lane] = @too_long[lane] -% ones
      }
    }
  }
}

// The empty places were added too, which is quicker than leaving them out. Each waited from the end
// of the hour until the first server is free.
pub inline fn Tally.remove_empty_places(edit self, line: Line, first_free: Row, patience: u16) {
  slots = u16(line.size * group_size)
  for lane in 0..width {
    empty = slots -% line.customers[lane]
    wait = first_free[lane].saturating_sub(hour_end)
    @sums[lane] = @sums[lane] -% empty *% wait
    @high_bytes[lane] = @high_bytes[lane] -% empty *% (wait >> 8)
    @too_long[lane] = if wait > patience { @too_long[lane] -% empty } else { @too_long[lane] }
  }
}

pub inline fn Tally.add_to(self, edit totals: Totals, possible: Findings) -> Findings {
  var findings = Findings {
    any_wait: in_any_lane(lane => @sums[lane] != 0),
    too_long: false,
    large_sum: false,
  }

  if possible.large_sum {
    var low_bytes = zeros
    for lane in 0..width { low_bytes[lane] = @sums[lane] -% (@high_bytes[lane] <<% 8) }
    totals.seconds_waited += 256 * lanes.sum(@high_bytes) + lanes.sum(low_bytes)
    findings.large_sum =
      in_any_lane(lane => (@high_bytes[lane] >= 256) | (@sums[lane] < low_bytes[lane]))
    findings.any_wait = findings.any_wait or findings.large_sum
  } else {
    totals.seconds_waited += lanes.sum(@sums)
  }

  if possible.too_long {
    totals.kept_too_long += lanes.sum(@too_long)
    findings.too_long = in_any_lane(lane => @too_long[lane] != 0)
  }

  findings
}

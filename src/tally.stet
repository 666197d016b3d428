// Adds up the waits of one line of customers under one plan, in lanes as wide as the waits are. A
// Tally takes 16-bit waits, and a WideTally takes the 32-bit ones of long lines and shift plans.
part proofs/tally

import ./lanes {
  Line, Row, WideRow, group_size, hour_end, in_any_lane, max_slots, wide_zeros, width, zeros,
}
import ./servers { TalliesWaits, Time, column, has_added }
import ./totals { Totals }

// What a line's waits may include. More servers never make anyone wait longer (shifts.stet proves
// it), so whatever one plan rules out, the larger plans needn't look for.
pub data Findings {
  any_wait: Bool = true,
  too_long: Bool = true,
  large_sum: Bool = true,  // a lane's waits add up to more than 16 bits
}

pub spec fn Findings.allow(self, waits: [Int], patience: Int) -> Bool {
  (@any_wait or every wait in waits { wait == 0 })
    and (@too_long or every wait in waits { wait <= patience })
    and (@large_sum or waits.sum() <= u16.max_value())
}

// Each lane's waits are added up modulo 2^16, and so are their high bytes, which don't wrap. As a
// line has at most 256 slots, the low bytes add up to under 2^16, so those two give the true sum.
// `high_bytes` and `too_long` are only kept if a smaller plan hasn't ruled out the need for them.
pub type Tally {
  // The rows come first, so that none lies across a cache line or a page, which is slow to write.
  sums: Row = zeros,
  high_bytes: Row = zeros,
  too_long: Row = zeros,

  pub readonly patience: u16,
  pub readonly possible: Findings,
  pub readonly added: ProofOnly<Added>,
}
  claim @added.by_lane.size == width
  claim every lane in 0..width { are_seconds(@added.by_lane[lane]) }
  claim every lane in 0..width { @sums[lane] == @added.by_lane[lane].sum() % 65_536 }
  claim not @possible.large_sum or every lane in 0..width {
    @high_bytes[lane] == high_bytes_of(@added.by_lane[lane]) % 65_536
  }
  claim not @possible.too_long or every lane in 0..width {
    @too_long[lane] == @added.by_lane[lane].count(wait => wait > @patience) % 65_536
  }

expect max_slots <= 256

// The waits that a Tally stands for.
pub spec data Added { by_lane: [[Int]] }

spec fn nothing_added() -> Added {
  Added { by_lane: range_list(0, width).map(_ => range_list(0, 0)) }
}

spec fn Added.with_rows<T: Time + Addable>(self, rows: [[T; width]]) -> Added {
  require @by_lane.size == width

  Added { by_lane: range_list(0, width).map(lane => @by_lane[lane] + column(rows, lane)) }
}

// Each lane's waits end with its empty places, which wait from the end of the hour until the first
// server is free.
pub spec fn Added.ends_with_empty_places<T: Time + Addable>(
  self,
  line: Line,
  first_free: [T; width],
) -> Bool {
  @by_lane.size == width and every lane, waits in @by_lane {
    line.customers[lane] <= waits.size == line.size * group_size
      and every wait in waits[line.customers[lane]..] {
        wait == max(first_free[lane].seconds() - hour_end, 0)
      }
  }
}

pub spec fn Added.of_customers(self, line: Line) -> Added {
  require @by_lane.size == width

  Added {
    by_lane: range_list(0, width)
      .map(lane => @by_lane[lane][..min(line.customers[lane], @by_lane[lane].size)]),
  }
}

spec fn are_seconds(waits: [Int]) -> Bool {
  every wait in waits { 0 <= wait <= u16.max_value() }
}

spec fn high_bytes_of(waits: [Int]) -> Int { waits.sum(wait => wait / 256) }

// A wait of more than `patience` seconds is too long.
pub inline fn Tally.new(patience: u16, possible: Findings) -> Tally {
  claim result.patience == patience and result.possible == possible
  claim every waits in result.added.by_lane { waits.is_empty() }

  Tally { patience, possible, added: proof_only(nothing_added()) }
}

pub Tally is TalliesWaits<u16> {
  spec fn waits(self) -> [[Int]] { @added.by_lane }

  inline fn add(edit self, waits: [Row; group_size]) {
    claim has_added(old @added.by_lane, waits, @added.by_lane)

    @added = proof_only(@added.with_rows(waits))

    for at in 0..group_size {
      invariant every lane in 0..width {
        @sums[lane] == ((old @added).by_lane[lane].sum() + column(waits, lane)[..at].sum()) % 65_536
      }

      for lane in 0..width { @sums[lane] = @sums[lane] +% waits[at][lane] }
    }

    if @possible.large_sum {
      for at in 0..group_size {
        invariant every lane in 0..width {
          @high_bytes[lane]
            == (
              high_bytes_of((old @added).by_lane[lane]) + high_bytes_of(column(waits, lane)[..at])
            ) % 65_536
        }

        for lane in 0..width {
          @high_bytes[lane] = @high_bytes[lane] +% (waits[at][lane] >> 8)
        }
      }
    }

    if @possible.too_long {
      // Subtracting all ones adds 1, in fewer instructions than adding it takes here.
      for at in 0..group_size {
        invariant every lane in 0..width {
          @too_long[lane]
            == (
              (old @added).by_lane[lane].count(wait => wait > @patience)
                + column(waits, lane)[..at].count(wait => wait > @patience)
            ) % 65_536
        }

        for lane in 0..width {
          ones = if waits[at][lane] > @patience { u16.max_value() } else { 0 }
          @too_long[lane] = @too_long[lane] -% ones
        }
      }
    }
  }
}

// The empty places were added too, which is quicker than leaving them out.
pub inline fn Tally.remove_empty_places(edit self, line: Line, first_free: Row) {
  proved require @added.ends_with_empty_places(line, first_free)
  claim @added == (old @added).of_customers(line)

  @added = proof_only(@added.of_customers(line))
  prove every lane, all in (old @added).by_lane {
    splits(all, line.customers[lane], max(first_free[lane] - hour_end, 0), @patience)
  } by {
    equal_tail(all, line.customers[lane], max(first_free[lane] - hour_end, 0), @patience)
  }

  slots = u16(line.size * group_size)
  for lane in 0..width {
    empty = slots -% line.customers[lane]
    wait = first_free[lane].saturating_sub(hour_end)
    @sums[lane] = @sums[lane] -% empty *% wait
    @high_bytes[lane] = @high_bytes[lane] -% empty *% (wait >> 8)
    @too_long[lane] = if wait > @patience { @too_long[lane] -% empty } else { @too_long[lane] }
  }
}

pub inline fn Tally.add_to(self, edit totals: Totals) -> Findings {
  proved require every waits in @added.by_lane {
    waits.size <= max_slots and @possible.allow(waits, @patience)
  }

  claim totals.customers == old totals.customers
  claim totals.seconds_waited
    == old totals.seconds_waited + @added.by_lane.sum(waits => waits.sum())
  claim totals.kept_too_long
    == old totals.kept_too_long + @added.by_lane.sum(waits => waits.count(wait => wait > @patience))
  claim every waits in @added.by_lane { result.allow(waits, @patience) }

  prove every waits in @added.by_lane { are_sums_in_range(waits, @patience) }

  var findings = Findings {
    any_wait: in_any_lane(lane => @sums[lane] != 0),
    too_long: false,
    large_sum: false,
  }

  if @possible.large_sum {
    findings.large_sum = @add_large_sums_to(edit totals)
    findings.any_wait = findings.any_wait or findings.large_sum
  } else {
    totals.seconds_waited += lanes.sum(@sums)
  }

  if @possible.too_long {
    prove every lane, waits in @added.by_lane {
      @too_long[lane] == waits.count(wait => wait > @patience)
    }

    totals.kept_too_long += lanes.sum(@too_long)
    findings.too_long = in_any_lane(lane => @too_long[lane] != 0)
  }

  findings
}

// Returns whether any lane's sum passes 16 bits.
inline fn Tally.add_large_sums_to(self, edit totals: Totals) -> Bool {
  proved require @possible.large_sum, every waits in @added.by_lane { waits.size <= max_slots }
  claim totals.seconds_waited
    == old totals.seconds_waited + @added.by_lane.sum(waits => waits.sum())
  claim result or every waits in @added.by_lane { waits.sum() <= u16.max_value() }

  prove every waits in @added.by_lane { are_sums_in_range(waits, @patience) }
  prove every lane, waits in @added.by_lane { @high_bytes[lane] == high_bytes_of(waits) }
  var low_bytes = zeros
  for lane in 0..width { low_bytes[lane] = @sums[lane] -% (@high_bytes[lane] <<% 8) }
  prove every lane, waits in @added.by_lane {
    256 * @high_bytes[lane] + low_bytes[lane] == waits.sum()
  }

  totals.seconds_waited += 256 * lanes.sum(@high_bytes) + lanes.sum(low_bytes)
  in_any_lane(lane => (@high_bytes[lane] >= 256) | (@sums[lane] < low_bytes[lane]))
}

// The same for 32-bit waits, which are split into halves so that their sums don't wrap.
pub type WideTally {
  pub readonly patience: u32,
  low_halves: WideRow = wide_zeros,
  high_halves: WideRow = wide_zeros,
  too_long: WideRow = wide_zeros,
  pub readonly added: ProofOnly<Added>,
}
  claim @added.by_lane.size == width
  claim every lane, waits in @added.by_lane {
    @low_halves[lane] == low_halves_of(waits) % (1 << 32)
      and @high_halves[lane] == high_halves_of(waits) % (1 << 32)
      and @too_long[lane] == waits.count(wait => wait > @patience) % (1 << 32)
      and every wait in waits { 0 <= wait <= u32.max_value() }
  }

spec fn low_halves_of(waits: [Int]) -> Int { waits.sum(wait => wait % 65_536) }
spec fn high_halves_of(waits: [Int]) -> Int { waits.sum(wait => wait / 65_536) }

pub inline fn WideTally.new(patience: u32) -> WideTally {
  claim result.patience == patience
  claim every waits in result.added.by_lane { waits.is_empty() }

  WideTally { patience, added: proof_only(nothing_added()) }
}

pub WideTally is TalliesWaits<u32> {
  spec fn waits(self) -> [[Int]] { @added.by_lane }

  inline fn add(edit self, waits: [WideRow; group_size]) {
    claim has_added(old @added.by_lane, waits, @added.by_lane)

    @added = proof_only(@added.with_rows(waits))
    for at in 0..group_size {
      invariant every lane in 0..width {
        done = (old @added).by_lane[lane] + column(waits, lane)[..at]
        @low_halves[lane] == low_halves_of(done) % (1 << 32)
          and @high_halves[lane] == high_halves_of(done) % (1 << 32)
          and @too_long[lane] == done.count(wait => wait > @patience) % (1 << 32)
      }

      for lane in 0..width {
        wait = waits[at][lane]
        @low_halves[lane] = @low_halves[lane] +% (wait & 0xffff)
        @high_halves[lane] = @high_halves[lane] +% (wait >> 16)
        @too_long[lane] = if wait > @patience { @too_long[lane] +% 1 } else { @too_long[lane] }
      }
    }
  }
}

pub inline fn WideTally.remove_empty_places(edit self, line: Line, first_free: WideRow) {
  proved require @added.ends_with_empty_places(line, first_free)
  claim @added == (old @added).of_customers(line)

  @added = proof_only(@added.of_customers(line))
  prove every lane, all in (old @added).by_lane {
    splits(all, line.customers[lane], max(first_free[lane] - hour_end, 0), @patience)
  } by {
    equal_tail(all, line.customers[lane], max(first_free[lane] - hour_end, 0), @patience)
  }

  slots = u32(line.size * group_size)
  customers = lanes.widen(line.customers)
  for lane in 0..width {
    empty = slots -% customers[lane]
    wait = first_free[lane].saturating_sub(hour_end)
    @low_halves[lane] = @low_halves[lane] -% empty *% (wait & 0xffff)
    @high_halves[lane] = @high_halves[lane] -% empty *% (wait >> 16)
    @too_long[lane] = if wait > @patience { @too_long[lane] -% empty } else { @too_long[lane] }
  }
}

pub inline fn WideTally.add_to(self, edit totals: Totals) {
  proved require every waits in @added.by_lane { waits.size <= max_slots }
  claim totals.customers == old totals.customers
  claim totals.seconds_waited
    == old totals.seconds_waited + @added.by_lane.sum(waits => waits.sum())
  claim totals.kept_too_long
    == old totals.kept_too_long + @added.by_lane.sum(waits => waits.count(wait => wait > @patience))

  prove every lane, waits in @added.by_lane {
    65_536 * @high_halves[lane] + @low_halves[lane] == waits.sum()
      and @too_long[lane] == waits.count(wait => wait > @patience)
  } by {
    halves_fit(waits)
  }

  totals.seconds_waited += 65_536 * wide_sum(@high_halves) + wide_sum(@low_halves)
  totals.kept_too_long += wide_sum(@too_long)
}

inline fn wide_sum(row: WideRow) -> Int { row.sum(number => Int(number)) }

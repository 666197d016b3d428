// The fast simulation plays a batch of days side by side, one in each lane of a vector. This is how
// their customers are laid out, between being drawn and being served.
import masks
import ./cafe { Hour, seconds_per_hour }
import ./queue { Visit }

// A row fills one AVX-512 vector, two of AVX2's, or four of NEON's.
pub const width = 32

pub type Row = [u16; width]
pub type WideRow = [u32; width]

pub const zeros: Row = [0; width]
pub const wide_zeros: WideRow = [0; width]

// The dice need 32 bits a lane, so a vector of them has half of the days.
pub const half_width = width / 2

pub type Words = [u32; half_width]

pub const no_words: Words = [0; half_width]

// Times are in seconds since the hour began, so that they fit in 16 bits.
pub const hour_end: u16 = seconds_per_hour

// The next customer of each day, who leaves at `soonest_finish` if there's no wait. A day whose
// hour is over has an empty place, with both times at `hour_end`. Serving that delays nobody, since
// it takes no time and comes before everyone in the next hour.
pub data Slot { arrival: Row, soonest_finish: Row }

// Slots are drawn and served four at a time.
pub const group_size = 4

pub type Group = [Slot; group_size]

// This keeps a line in the processor's fastest cache. A busy hour takes several lines.
pub const max_groups = 64
pub const max_slots = max_groups * group_size

// Some or all of an hour's customers, in the first `size` groups. `customers` counts each lane's.
pub data Line {
  groups: [Group; max_groups] =
    [[Slot { arrival: zeros, soonest_finish: zeros }; group_size]; max_groups],
  customers: Row = zeros,
  size: GroupCount = 0,
  hour: Hour = 0,
}

pub type GroupCount = Int where 0 <= it <= max_groups

pub spec fn Slot.visit(self, lane: Int) -> Visit {
  require 0 <= lane < width

  Visit { arrival: @arrival[lane], soonest_finish: @soonest_finish[lane] }
}

pub spec fn Slot.takes_time(self) -> Bool {
  every lane in 0..width { @arrival[lane] <= @soonest_finish[lane] }
}

// One lane's places in these groups, in order.
pub spec fn visits(groups: [Group], lane: Int) -> [Visit] {
  opaque

  require 0 <= lane < width
  claim result.size == groups.size * group_size
  claim every at in 0..result.size {
    result[at] == groups[at / group_size][at % group_size].visit(lane)
  }

  range_list(0, groups.size * group_size)
    .map(at => groups[at / group_size][at % group_size].visit(lane))
}

pub spec fn Line.visits(self, lane: Int) -> [Visit] {
  require 0 <= lane < width

  visits(@groups[..@size], lane)
}

pub inline fn in_any_lane(test: fn(masks.Lane32) -> Bool) -> Bool { masks.bitmask_x32(test) != 0 }

pub inline fn widen(row: Row) -> WideRow {
  claim every lane in 0..width { result[lane] == row[lane] }

  var wide = wide_zeros
  for lane in 0..width { wide[lane] = row[lane] }
  wide
}

pub inline fn sum(row: Row) -> Int {
  claim result == row.sum()

  var pairs = [u32(0); width / 2], total: u32 = 0
  for at in 0..width / 2 { pairs[at] = u32(row[2 * at]) + u32(row[2 * at + 1]) }
  for at in 0..width / 2 { total += pairs[at] }
  total
}

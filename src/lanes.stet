// The fast simulation, which plays a batch of days side by side, one in each lane of a vector.
import ./cafe { Hour, Staff, max_hours, seconds_per_hour }
import ./dice { Day }
import ./odds { Kind, Odds, max_service, ticks_per_hour, ticks_per_second }
import ./totals { Totals }

// A row fills one AVX-512 vector, two of AVX2's, or four of NEON's.
pub const width = 16

pub type Row = [u32; width]

const zeros: Row = [0; width]

// The next customer of each day. A day that has none has an arrival and a service time of 0, which
// changes nothing: the first free server is busy until the same time as before.
type Slot { arrival: Row, service: Row }

// Every arrival is within a day of opening, and every service is at most max_service. So with no
// more slots than this, no finishing time passes 32 bits, and `+%` and `-%` below never wrap. The
// busiest café that the options allow needs about 89,000, and this is some 500 standard deviations
// above that.
const max_slots = (u32.max_value() - max_hours * seconds_per_hour) / max_service

pub type Batch { slots: List<Slot> }

pub fn Batch.new() -> Batch { Batch { slots: [] } }

// Replaces the batch with `count` days, starting at `first_day`. Any other lanes are left empty.
pub fn Batch.draw(edit self, chances: Odds, seed: u64, first_day: Day, count: Size) {
  require count <= width

  @slots.clear()
  for hour, gap in chances.mean_gaps {
    mean_gap = gap else continue
    @draw_hour(chances.kinds, mean_gap, seed, first_day, count, hour)
  }
}

// The lanes go through an hour together, so they share its rate and need no table lookups. A lane
// whose hour is over gets empty places until the last one is done.
simd fn Batch.draw_hour(
  edit self,
  kinds: [Kind],
  mean_gap: F32,
  seed: u64,
  first_day: Day,
  count: Size,
  hour: Hour,
) {
  require count <= width

  var a = zeros, b = zeros, c = zeros, ticks = [u32(ticks_per_hour); width]
  for lane in 0..count {
    (a[lane], b[lane], c[lane]) = dice.start(seed, first_day + lane, hour)
    ticks[lane] = 0
  }

  hour_start = u32(hour * seconds_per_hour)
  var rolls: u32 = 0
  loop {
    var gap_rolls = zeros, service_rolls = zeros, earliest: u32 = ticks_per_hour
    for lane in 0..width {
      gap_rolls[lane] = dice.roll(edit a[lane], edit b[lane], edit c[lane], rolls)
      service_rolls[lane] = dice.roll(edit a[lane], edit b[lane], edit c[lane], rolls + 1)
    }

    rolls += 2
    for lane in 0..width {
      ticks[lane] = min(ticks[lane], ticks_per_hour) + odds.gap(gap_rolls[lane], mean_gap)
      earliest = min(earliest, ticks[lane])
    }

    if earliest == ticks_per_hour { return }

    var scales = [F32(0); width]
    for kind in kinds {
      for lane in 0..width {
        ticket = odds.ticket(gap_rolls[lane], service_rolls[lane])
        scales[lane] = if kind.first_ticket <= ticket { kind.scale } else { scales[lane] }
      }
    }

    var arrival = zeros, service = zeros
    for lane in 0..width {
      seconds = odds.service(service_rolls[lane], scales[lane])
      came = ticks[lane] < ticks_per_hour
      arrival[lane] = if came { hour_start + ticks[lane] / ticks_per_second } else { 0 }
      service[lane] = if came { seconds } else { 0 }
    }

    @slots.push(Slot { arrival, service })
  }
}

// Passes `on_waits` each slot and its customers' waits, in order. An empty place has a wait of 0.
inline fn Batch.serve(self, staff: Staff, on_waits: fn(Slot, Row)) {
  require @slots.size <= max_slots

  // In each lane, `first_free` is the earliest time that a server is free, and `others` has the
  // rest of the times, from the latest down.
  var first_free = zeros, others = List.filled(staff - 1, zeros)
  for slot in @slots {
    var waits = zeros, finish = zeros
    for lane in 0..width {
      start = max(first_free[lane], slot.arrival[lane])
      waits[lane] = if slot.service[lane] == 0 { 0 } else { start -% slot.arrival[lane] }
      finish[lane] = start +% slot.service[lane]
    }

    on_waits(slot, waits)

    // One pass of an insertion sort, with no branches. Each place keeps the later of two times
    // and hands on the earlier, so the earliest of all comes out at the end.
    for edit free in others {
      for lane in 0..width {
        (free[lane], finish[lane]) = (max(free[lane], finish[lane]), min(free[lane], finish[lane]))
      }
    }

    first_free = finish
  }
}

// Adds up the waits of all the batch's days. One of more than `patience` seconds is too long.
pub simd fn Batch.totals(self, staff: Staff, patience: u32) -> Totals {
  // Each of these adds up at most max_slots numbers, so none of them wraps.
  var customers = zeros, waited = [u64(0); width], too_long = zeros
  @serve(staff, (slot, waits) => {
    for lane in 0..width {
      customers[lane] = customers[lane] +% u32(slot.service[lane] != 0)
      waited[lane] = waited[lane] +% u64(waits[lane])
      too_long[lane] = too_long[lane] +% u32(waits[lane] > patience)
    }
  })

  Totals {
    customers: customers.sum(count => Int(count)),
    seconds_waited: waited.sum(seconds => Int(seconds)),
    kept_too_long: too_long.sum(count => Int(count)),
  }
}

// Returns every wait of each lane's day, for comparing with the plain simulation.
pub simd fn Batch.waits(self, staff: Staff) -> List<List<Int>> {
  var days = List.filled(width, List<Int>())
  @serve(staff, (slot, waits) => {
    for lane in 0..width {
      if slot.service[lane] != 0 { days[lane].push(waits[lane]) }
    }
  })

  days
}

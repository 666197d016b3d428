// Draws an hour's customers for a batch of days. Each day gets just those of `plain.customers_of`.
import cpu/simd
import ./cafe { Hour }
import ./dice { Day }
import ./lanes { Line, Row, Slot, group_size, hour_end, in_any_lane, max_groups, width, zeros }
import ./odds { Kind, Odds, ticks_per_hour, ticks_per_second }
import ./service_table { ServiceTable, look_up }

// What the days are drawn from. `services` only makes it faster, and is for the kinds in `chances`.
pub data Source { chances: Odds, seed: u64, services: ServiceTable? = none }

// The dice need 32 bits a lane, so a vector of them has half of the days.
const half_width = width / 2

type Words = [u32; half_width]

const no_words: Words = [0; half_width]

// Each lane's dice, and the time of its latest arrival.
type Half { a: Words, b: Words, c: Words, ticks: Words }

// The lanes go through an hour together, so they share its rate and their number of rolls.
pub type Draw { even: Half, odd: Half, mean_gap: F32, rolls: u32 = 0 }

// Starts an hour of `count` days from `first_day` on. Any other lanes get no customers.
pub simd fn Draw.new(seed: u64, first_day: Day, count: Size, hour: Hour, mean_gap: F32) -> Draw {
  require first_day + width <= u32.max_value()

  Draw {
    even: start_half(seed, first_day, first_day + count, hour),
    odd: start_half(seed, first_day + 1, first_day + count, hour),
    mean_gap,
  }
}

inline fn start_half(seed: u64, first_day: Day, end_day: Int, hour: Hour) -> Half {
  var half = Half { a: no_words, b: no_words, c: no_words, ticks: no_words }
  for lane in 0..half_width {
    day = first_day + 2 * lane
    (half.a[lane], half.b[lane], half.c[lane]) = dice.start(seed, day, hour)
    half.ticks[lane] = if day < end_day { 0 } else { ticks_per_hour }
  }

  half
}

// Replaces the line with the hour's next customers, and returns whether there may be more.
pub fn Draw.fill(edit self, edit line: Line, source: Source) -> Bool {
  match source.services {
    some(services) => @fill_by_table(edit line, services)
    none => @fill_by_formula(edit line, source.chances.kinds)
  }
}

simd fn Draw.fill_by_table(edit self, edit line: Line, services: ServiceTable) -> Bool {
  simd.enable_gathers()
  bands = copy services.bands
  @fill_with(edit line, (gap_rolls, service_rolls) => {
    var seconds = no_words
    for lane in 0..half_width {
      seconds[lane] = look_up(bands, services.entries, gap_rolls[lane], service_rolls[lane])
    }

    seconds
  })
}

simd fn Draw.fill_by_formula(edit self, edit line: Line, kinds: [Kind]) -> Bool {
  @fill_with(
    edit line,
    (gap_rolls, service_rolls) => work_out_services(kinds, gap_rolls, service_rolls),
  )
}

inline fn Draw.fill_with(edit self, edit line: Line, services: fn(Words, Words) -> Words) -> Bool {
  var even = @even, odd = @odd, rolls = @rolls, customers = zeros, size = 0, has_more = true
  mean_gap = @mean_gap
  while has_more and size < max_groups {
    rolls_after = rolls + 2 * group_size
    even.stop_clocks()
    odd.stop_clocks()
    for at in 0..group_size {
      (even_arrival, even_service) = even.next(rolls + u32(2 * at), mean_gap, services)
      (odd_arrival, odd_service) = odd.next(rolls + u32(2 * at), mean_gap, services)
      arrival = interleave(even_arrival, odd_arrival)
      line.groups[size][at] = admit(arrival, interleave(even_service, odd_service), edit customers)
      has_more = in_any_lane(lane => arrival[lane] < hour_end)
    }

    rolls = rolls_after
    size += 1
  }

  (@even, @odd, @rolls) = (even, odd, rolls)
  (line.customers, line.size) = (customers, size)
  has_more
}

// A lane whose hour is over rolls on with the others. This sets its clock back before each group,
// and a gap is at most an hour, so no clock passes five hours. That fits a u16 as seconds.
inline fn Half.stop_clocks(edit self) {
  for lane in 0..half_width { @ticks[lane] = min(@ticks[lane], ticks_per_hour) }
}

// Returns each lane's next arrival and service time, in seconds.
inline fn Half.next(
  edit self,
  rolls: u32,
  mean_gap: F32,
  services: fn(Words, Words) -> Words,
) -> (Words, Words) {
  var gap_rolls = no_words, service_rolls = no_words, arrival = no_words
  for lane in 0..half_width {
    gap_rolls[lane] = dice.roll(edit @a[lane], edit @b[lane], edit @c[lane], rolls)
    service_rolls[lane] = dice.roll(edit @a[lane], edit @b[lane], edit @c[lane], rolls + 1)
  }

  for lane in 0..half_width {
    @ticks[lane] += odds.gap(gap_rolls[lane], mean_gap)
    arrival[lane] = @ticks[lane] / ticks_per_second
  }

  (arrival, services(gap_rolls, service_rolls))
}

inline fn work_out_services(kinds: [Kind], gap_rolls: Words, service_rolls: Words) -> Words {
  var scales = [F32(0); half_width], services = no_words
  for kind in kinds {
    for lane in 0..half_width {
      ticket = odds.ticket(gap_rolls[lane], service_rolls[lane])
      scales[lane] = if kind.first_ticket <= ticket { kind.scale } else { scales[lane] }
    }
  }

  for lane in 0..half_width {
    services[lane] = odds.service(service_rolls[lane], scales[lane])
  }

  services
}

// Both halves' numbers have to fit in 16 bits. Joining them as words takes no shuffle.
inline fn interleave(even: Words, odd: Words) -> Row {
  var pairs = no_words, row = zeros
  for lane in 0..half_width { pairs[lane] = even[lane] | (odd[lane] <<% 16) }
  for lane in 0..half_width {
    row[2 * lane] = u16.wrap(pairs[lane])
    row[2 * lane + 1] = u16(pairs[lane] >> 16)
  }

  row
}

// Counts those who came within the hour, and leaves the other places empty.
inline fn admit(arrival: Row, service: Row, edit customers: Row) -> Slot {
  var slot = Slot { arrival: zeros, soonest_finish: zeros }
  for lane in 0..width {
    came = arrival[lane] < hour_end
    time = min(arrival[lane], hour_end)
    slot.arrival[lane] = time

    // Neither sum wraps: an order takes at most five hours, and a line has few slots.
    slot.soonest_finish[lane] = if came { time +% service[lane] } else { time }
    customers[lane] = if came { customers[lane] +% 1 } else { customers[lane] }
  }

  slot
}

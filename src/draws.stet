// Draws an hour's customers for a batch of days. Each day gets just those of `plain.customers_of`.
import masks
import cpu/simd
import ./cafe { Hour }
import ./dice { Day }
import ./lanes {
  Line, Row, Slot, Words, group_size, half_width, hour_end, in_any_lane, max_groups, no_words,
  width, zeros,
}
import ./made_up { Source }
import ./odds { Kind, ticks_per_hour, ticks_per_second }
import ./service_table { ServiceTable }
import ./timing { ByFormula, ByTable, TimesOrders }

// Each lane's exponential variate, which becomes the gap before its next customer.
type Variates = [F32; half_width]

const no_variates: Variates = [0; half_width]

// Each lane's dice, and the time of its latest arrival.
type Half { a: Words, b: Words, c: Words, ticks: Words }

// The lanes go through an hour together, so they share its rate and their number of rolls.
//
// Late in the hour most days are done. The rest are then packed into `even`, which halves the work,
// and `places` says where each day's arrival is among that half's interleaved arrivals and
// services.
pub type Draw { even: Half, odd: Half, places: Row? = none, mean_gap: F32, rolls: u32 = 0 }

// Starts an hour of `count` days from `first_day` on. Any other lanes get no customers.
pub simd fn Draw.new(seed: u64, first_day: Day, count: Size, hour: Hour, mean_gap: F32) -> Draw {
  require first_day + width <= u32.max_value()

  Draw {
    even: start_half(seed, first_day, first_day + count, hour),
    odd: start_half(seed, first_day + 1, first_day + count, hour),
    mean_gap,
  }
}

inline fn start_half(seed: u64, first_day: Day, end_day: Int, hour: Hour) -> Half {
  var half = Half { a: no_words, b: no_words, c: no_words, ticks: no_words }
  for lane in 0..half_width {
    day = first_day + 2 * lane
    (half.a[lane], half.b[lane], half.c[lane]) = dice.start(seed, day, hour)
    half.ticks[lane] = if day < end_day { 0 } else { ticks_per_hour }
  }

  half
}

// Replaces the line with the hour's next customers, and returns whether there may be more.
pub fn Draw.fill(edit self, edit line: Line, source: Source) -> Bool {
  match source.services {
    some(services) => @fill_by_table(edit line, services)
    none => @fill_by_formula(edit line, source.chances.kinds)
  }
}

simd fn Draw.fill_by_table(edit self, edit line: Line, services: ServiceTable) -> Bool {
  simd.enable_gathers()
  @fill_with(edit line, ByTable { bands: services.bands, entries: services.entries })
}

simd fn Draw.fill_by_formula(edit self, edit line: Line, kinds: [Kind]) -> Bool {
  @fill_with(edit line, ByFormula { kinds })
}

inline fn Draw.fill_with<T: TimesOrders>(edit self, edit line: Line, timer: T) -> Bool {
  (line.customers, line.size) = (zeros, 0)
  if @places is none {
    busy = @draw_both_halves(edit line, timer)
    if busy == 0 { return false }
    if busy.count_ones() < half_width { @pack(busy) }
  }

  places = @places else return true
  @draw_packed_half(edit line, places, timer)
}

// Draws until the line is full or under half of the lanes are busy, and returns a mask of those.
inline fn Draw.draw_both_halves<T: TimesOrders>(edit self, edit line: Line, timer: T) -> u32 {
  var even = @even, odd = @odd, customers = line.customers, busy = u32.max_value()
  while busy.count_ones() >= half_width and line.size < max_groups {
    rolls = @take_rolls()
    var even_variates = [no_variates; group_size], odd_variates = [no_variates; group_size]
    var seconds = [zeros; group_size]
    for at in 0..group_size {
      even_seconds = even.roll(rolls + u32(2 * at), edit even_variates[at], timer)
      odd_seconds = odd.roll(rolls + u32(2 * at), edit odd_variates[at], timer)
      seconds[at] = interleave(even_seconds, odd_seconds)
    }

    even.stop_clocks()
    odd.stop_clocks()
    for at in 0..group_size {
      even_arrival = even.advance(even_variates[at], @mean_gap)
      arrival = interleave(even_arrival, odd.advance(odd_variates[at], @mean_gap))
      line.groups[line.size][at] = admit(arrival, seconds[at], edit customers)
      busy = masks.bitmask_x32(lane => arrival[lane] < hour_end)
    }

    line.size += 1
  }

  (@even, @odd, line.customers) = (even, odd, customers)
  busy
}

// Draws until the line is full or no lane is busy, and returns whether any is.
inline fn Draw.draw_packed_half<T: TimesOrders>(
  edit self,
  edit line: Line,
  places: Row,
  timer: T,
) -> Bool {
  var half = @even, customers = line.customers, has_more = true
  while has_more and line.size < max_groups {
    rolls = @take_rolls()
    var variates = [no_variates; group_size], seconds = [no_words; group_size]
    for at in 0..group_size {
      seconds[at] = half.roll(rolls + u32(2 * at), edit variates[at], timer)
    }

    half.stop_clocks()
    for at in 0..group_size {
      packed = interleave(half.advance(variates[at], @mean_gap), seconds[at])
      var arrival = zeros, service = zeros
      for lane in 0..width {
        arrival[lane] = packed[Int(places[lane] % width)]
        service[lane] = packed[Int((places[lane] | 1) % width)]
      }

      line.groups[line.size][at] = admit(arrival, service, edit customers)
      has_more = in_any_lane(lane => arrival[lane] < hour_end)
    }

    line.size += 1
  }

  (@even, line.customers) = (half, customers)
  has_more
}

// Counts a group's rolls, and returns the number before them.
inline fn Draw.take_rolls(edit self) -> u32 { replace(edit @rolls, @rolls + 2 * group_size) }

// Moves the busy lanes to the front of `even`, with finished ones after them. Since its last lane
// is a finished one, the days that are left out get their empty places from there.
inline fn Draw.pack(edit self, busy: u32) {
  var picks = no_words, places: Row = [u16(width - 2); width]
  var in_turn = u64(busy) | (u64(~busy) << width)
  for packed_lane in 0..half_width {
    lane = masks.first_set_bit(in_turn) % width
    in_turn = masks.clear_first_set_bit(in_turn)
    picks[packed_lane] = u32(lane)
    places[lane] = u16(2 * packed_lane)
  }

  @places = places
  @even = Half {
    a: pick(@even.a, @odd.a, picks),
    b: pick(@even.b, @odd.b, picks),
    c: pick(@even.c, @odd.c, picks),
    ticks: pick(@even.ticks, @odd.ticks, picks),
  }
}

// Returns the words of the days in `picks`.
inline fn pick(even: Words, odd: Words, picks: Words) -> Words {
  var words = no_words
  for lane in 0..half_width {
    at = Int(picks[lane] / 2 % half_width)
    words[lane] = if picks[lane] % 2 == 0 { even[at] } else { odd[at] }
  }

  words
}

// A lane whose hour is over rolls on with the others. This sets its clock back before each group,
// and a gap is at most an hour, so no clock passes five hours. That fits a u16 as seconds.
inline fn Half.stop_clocks(edit self) {
  for lane in 0..half_width { @ticks[lane] = min(@ticks[lane], ticks_per_hour) }
}

// Rolls each lane's next customer, and returns the service times. A variate takes a long chain of
// steps, so a whole group is rolled before any clock advances, and the chains overlap.
inline fn Half.roll<T: TimesOrders>(
  edit self,
  rolls: u32,
  edit variates: Variates,
  timer: T,
) -> Words {
  var gap_rolls = no_words, service_rolls = no_words
  for lane in 0..half_width {
    gap_rolls[lane] = dice.roll(edit @a[lane], edit @b[lane], edit @c[lane], rolls)
    variates[lane] = dice.exponential(gap_rolls[lane])
    service_rolls[lane] = dice.roll(edit @a[lane], edit @b[lane], edit @c[lane], rolls + 1)
  }

  timer.times(gap_rolls, service_rolls)
}

// Moves each lane's clock on to its next arrival, and returns those in seconds.
inline fn Half.advance(edit self, variates: Variates, mean_gap: F32) -> Words {
  var arrival = no_words
  for lane in 0..half_width {
    @ticks[lane] += odds.gap(variates[lane], mean_gap)
    arrival[lane] = @ticks[lane] / ticks_per_second
  }

  arrival
}

// Both halves' numbers have to fit in 16 bits. Joining them as words takes no shuffle.
inline fn interleave(even: Words, odd: Words) -> Row {
  var pairs = no_words, row = zeros
  for lane in 0..half_width { pairs[lane] = even[lane] | (odd[lane] <<% 16) }
  for lane in 0..half_width {
    row[2 * lane] = u16.wrap(pairs[lane])
    row[2 * lane + 1] = u16(pairs[lane] >> 16)
  }

  row
}

// Counts those who came within the hour, and leaves the other places empty.
inline fn admit(arrival: Row, service: Row, edit customers: Row) -> Slot {
  var slot = Slot { arrival: zeros, soonest_finish: zeros }
  for lane in 0..width {
    came = arrival[lane] < hour_end
    time = min(arrival[lane], hour_end)
    slot.arrival[lane] = time

    // Neither sum wraps: an order takes at most five hours, and a line has few slots.
    slot.soonest_finish[lane] = if came { time +% service[lane] } else { time }
    customers[lane] = if came { customers[lane] +% 1 } else { customers[lane] }
  }

  slot
}

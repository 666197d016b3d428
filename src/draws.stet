// Draws an hour's customers for a batch of days. Each day gets just those of `plain.customers_of`.
part proofs/draws

import masks
import cpu/simd
import ./batch_hour { BatchHour, stands_for }
import ./cafe { Hour }
import ./dice { Day }
import ./lanes {
  Group, Line, Row, Slot, Words, group_size, half_width, hour_end, max_groups, no_words, width,
  zeros,
}
import ./made_up { Dice, Source, gap_for, variate_for }
import ./odds { Kind, max_service, ticks_per_hour, ticks_per_second }
import ./service_table { ServiceTable }
import ./timing { ByFormula, ByTable, TimesOrders }

// Each lane's exponential variate, which becomes the gap before its next customer.
type Variates = [F32; half_width]

const no_variates: Variates = [0; half_width]

// Each lane's dice, and the time of its latest arrival. `days` says which of the batch's it has.
type Half { a: Words, b: Words, c: Words, ticks: Words, days: ProofOnly<DaysOfHalf> }

// The lanes go through an hour together, so they share its rate and their number of rolls.
//
// Late in the hour most days are done. The rest are then packed into `even`, which halves the work,
// and `places` says where each day's arrival is among that half's interleaved arrivals and
// services.
pub type Draw {
  even: Half,
  odd: Half,
  places: Row? = none,
  mean_gap: F32,
  rolls: u32 = 0,
  pub readonly hour: ProofOnly<BatchHour>,
}

pub spec fn Draw.throws(self) -> Int { @rolls / 2 }

// Each day's dice and clock are the model's, after the throws so far.
pub spec fn Draw.is_on_course(self) -> Bool {
  @rolls % 2 == 0 and identical(@mean_gap, @hour.mean_gap) and match @places {
    none => are_halves(@even, @odd, @hour, @throws())
    some(places) => @even.is_packed(places, @hour, @throws())
  }
}

// Since `before`, it has drawn just what the line has from throw `first` on.
pub spec fn Draw.has_drawn(self, line: Line, before: Draw, first: Int) -> Bool {
  @is_on_course() and identical(@hour, before.hour) and @hour.has_line(line, first, @throws())
}

// Starts an hour of `count` days from `first_day` on. Any other lanes get no customers.
pub simd fn Draw.new(
  source: Source,
  first_day: Day,
  count: Size,
  hour: Hour,
  mean_gap: F32,
) -> Draw {
  require first_day + width <= u32.max_value()
  claim identical(result.hour, BatchHour { source, first_day, count, hour, mean_gap })
  claim result.is_on_course() and result.throws() == 0

  spec model = BatchHour { source, first_day, count, hour, mean_gap }
  Draw {
    even: start_half(source.seed, first_day, count, hour, 0, proof_only(model)),
    odd: start_half(source.seed, first_day, count, hour, 1, proof_only(model)),
    mean_gap,
    hour: proof_only(model),
  }
}

// Starts every other day, from the one in lane `parity`.
inline fn start_half(
  seed: u64,
  first_day: Day,
  count: Size,
  hour: Hour,
  parity: Size,
  model: ProofOnly<BatchHour>,
) -> Half {
  proved require (model.source.seed, model.first_day, model.count, model.hour)
    == (seed, first_day, count, hour)
  claim result.days == every_other(parity) and result.is_at(model, 0)

  var a = no_words, b = no_words, c = no_words, ticks = no_words
  for lane in 0..half_width {
    invariant every done in 0..lane {
      stream = model.stream(parity + 2 * done)
      Dice { a: a[done], b: b[done], c: c[done] } == stream.dice_after(0)
        and ticks[done] == stream.ticks_after(0)
    }

    day = parity + 2 * lane
    (a[lane], b[lane], c[lane]) = dice.start(seed, first_day + day, hour)
    ticks[lane] = if day < count { 0 } else { ticks_per_hour }
    proof unfold model.stream(day).dice_after(0)
    proof unfold model.stream(day).ticks_after(0)
  }

  Half { a, b, c, ticks, days: proof_only(every_other(parity)) }
}

// Replaces the line with the hour's next customers, and returns whether there may be more.
pub fn Draw.fill(edit self, edit line: Line, source: Source) -> Bool {
  proved require @is_on_course(), identical(source, @hour.source)
  claim @has_drawn(line, old self, old @throws()) and line.size > 0
  claim result or @hour.is_over_after(@throws())

  match source.services {
    some(services) => @fill_by_table(edit line, services)
    none => @fill_by_formula(edit line, source.chances.kinds)
  }
}

simd fn Draw.fill_by_table(edit self, edit line: Line, services: ServiceTable) -> Bool {
  proved require @is_on_course(), @hour.source.services is some(own) and identical(own, services)
  claim @has_drawn(line, old self, old @throws()) and line.size > 0
  claim result or @hour.is_over_after(@throws())

  simd.enable_gathers()
  @fill_with(edit line, ByTable { bands: services.bands, entries: services.entries })
}

simd fn Draw.fill_by_formula(edit self, edit line: Line, kinds: [Kind]) -> Bool {
  proved require @is_on_course(),
    @hour.source.services is none,
    identical(kinds, @hour.source.chances.kinds)
  claim @has_drawn(line, old self, old @throws()) and line.size > 0
  claim result or @hour.is_over_after(@throws())

  @fill_with(edit line, ByFormula { kinds })
}

inline fn Draw.fill_with<T: TimesOrders>(edit self, edit line: Line, timer: T) -> Bool {
  proved require @is_on_course(), timing.follows(timer, @hour.source)
  claim @has_drawn(line, old self, old @throws()) and line.size > 0
  claim result or @hour.is_over_after(@throws())

  (line.customers, line.size) = (zeros, 0)
  if @places is none {
    busy = @draw_both_halves(edit line, timer)
    if busy == 0 { return false }
    if busy.count_ones() < half_width { @pack(busy) }
  }

  places = @places else return true
  @draw_packed_half(edit line, places, timer, proof_only(old @throws()))
}

// Draws until the line is full or under half of the lanes are busy, and returns a mask of those.
inline fn Draw.draw_both_halves<T: TimesOrders>(edit self, edit line: Line, timer: T) -> u32 {
  spec first = old @throws()
  proved require @is_on_course(), @places is none, timing.follows(timer, @hour.source)
  proved require @hour.has_line(line, @throws(), @throws())
  claim @has_drawn(line, old self, first)
    and line.size > 0
    and is_busy_mask(result, @hour, @throws())

  var even = @even, odd = @odd, customers = line.customers, busy = u32.max_value()
  while busy.count_ones() >= half_width and line.size < max_groups {
    invariant are_halves(even, odd, @hour, @throws())

    rolls = @take_rolls()
    edit group = line.groups[line.size]
    busy = draw_group(
      edit even,
      edit odd,
      rolls,
      @mean_gap,
      timer,
      edit group,
      edit customers,
      @hour,
      proof_only(first),
    )
    line.size += 1
  }

  (@even, @odd, line.customers) = (even, odd, customers)
  busy
}

// Draws until the line is full or no lane is busy, and returns whether any is.
inline fn Draw.draw_packed_half<T: TimesOrders>(
  edit self,
  edit line: Line,
  places: Row,
  timer: T,
  first: ProofOnly<Int>,
) -> Bool {
  proved require @is_on_course(), @places == places, timing.follows(timer, @hour.source)
  proved require @hour.has_line(line, first, @throws())
  claim @has_drawn(line, old self, first) and line.size > 0
  claim result or @hour.is_over_after(@throws())

  var half = @even, customers = line.customers, has_more = true
  while has_more and line.size < max_groups {
    rolls = @take_rolls()
    edit group = line.groups[line.size]
    has_more = draw_packed_group(
      edit half,
      places,
      rolls,
      @mean_gap,
      timer,
      edit group,
      edit customers,
      @hour,
      first,
    )
    line.size += 1
  }

  (@even, line.customers) = (half, customers)
  has_more
}

// Draws a group, and returns a mask of the lanes that are still busy. The line began at throw
// `first`.
inline fn draw_group<T: TimesOrders>(
  edit even: Half,
  edit odd: Half,
  rolls: u32,
  mean_gap: F32,
  timer: T,
  edit group: Group,
  edit customers: Row,
  hour: ProofOnly<BatchHour>,
  first: ProofOnly<Int>,
) -> u32 {
  spec throws = rolls / 2
  proved require can_draw(hour, mean_gap, timer, rolls, customers, first)
  proved require are_halves(even, odd, hour, throws)
  claim are_halves(even, odd, hour, throws + group_size), hour.has_group(group, throws)
  claim hour.has_counts(customers, first, throws + group_size)
  claim is_busy_mask(result, hour, throws + group_size)

  var even_variates = [no_variates; group_size], odd_variates = [no_variates; group_size]
  var seconds = [zeros; group_size], busy: u32 = 0
  for at in 0..group_size {
    invariant every done in 0..at {
      even.days.have_variates(even_variates[done], hour, throws + done)
        and odd.days.have_variates(odd_variates[done], hour, throws + done)
        and are_services(seconds[done], hour, throws + done)
    }

    even_seconds = even.roll(rolls + u32(2 * at), edit even_variates[at], timer, hour)
    odd_seconds = odd.roll(rolls + u32(2 * at), edit odd_variates[at], timer, hour)
    seconds[at] = join_services(even_seconds, odd_seconds, hour, proof_only(throws + at))
  }

  even.stop_clocks()
  odd.stop_clocks()
  for at in 0..group_size {
    invariant at == 0 or is_busy_mask(busy, hour, throws + at)

    spec (even_before, odd_before) = (even.ticks, odd.ticks)
    even_arrival = even.advance(even_variates[at], mean_gap)
    odd_arrival = odd.advance(odd_variates[at], mean_gap)
    proof clocks_advance(
      even.days,
      even_before,
      even_variates[at],
      even.ticks,
      even_arrival,
      hour,
      throws + at,
      at + 1,
    )
    proof clocks_advance(
      odd.days,
      odd_before,
      odd_variates[at],
      odd.ticks,
      odd_arrival,
      hour,
      throws + at,
      at + 1,
    )
    arrival = join_arrivals(even_arrival, odd_arrival, seconds[at], hour, proof_only(throws + at))
    busy = admit_throw(
      arrival,
      seconds[at],
      edit group[at],
      edit customers,
      hour,
      first,
      proof_only(throws + at),
    )
  }

  busy
}

// The same for the packed half. It returns whether any lane is still busy.
inline fn draw_packed_group<T: TimesOrders>(
  edit half: Half,
  places: Row,
  rolls: u32,
  mean_gap: F32,
  timer: T,
  edit group: Group,
  edit customers: Row,
  hour: ProofOnly<BatchHour>,
  first: ProofOnly<Int>,
) -> Bool {
  spec throws = rolls / 2
  proved require can_draw(hour, mean_gap, timer, rolls, customers, first)
  proved require half.is_packed(places, hour, throws)
  claim half.is_packed(places, hour, throws + group_size)
  claim hour.has_group(group, throws), hour.has_counts(customers, first, throws + group_size)
  claim result != hour.is_over_after(throws + group_size)

  var variates = [no_variates; group_size], seconds = [no_words; group_size], busy: u32 = 0
  for at in 0..group_size {
    invariant every done in 0..at {
      half.days.have_variates(variates[done], hour, throws + done)
        and half.days.have_services(seconds[done], hour, throws + done)
    }

    seconds[at] = half.roll(rolls + u32(2 * at), edit variates[at], timer, hour)
  }

  half.stop_clocks()
  for at in 0..group_size {
    invariant at == 0 or is_busy_mask(busy, hour, throws + at)

    spec before = half.ticks
    arrivals = half.advance(variates[at], mean_gap)
    proof clocks_advance(
      half.days,
      before,
      variates[at],
      half.ticks,
      arrivals,
      hour,
      throws + at,
      at + 1,
    )
    proof places_stay(half.days, places, hour, throws + at)
    (arrival, service) =
      unpack(arrivals, seconds[at], places, half.days, hour, proof_only(throws + at))
    busy = admit_throw(
      arrival,
      service,
      edit group[at],
      edit customers,
      hour,
      first,
      proof_only(throws + at),
    )
  }

  busy != 0
}

inline fn join_services(
  even: Words,
  odd: Words,
  hour: ProofOnly<BatchHour>,
  throw: ProofOnly<Int>,
) -> Row {
  proved require every_other(0).have_services(even, hour, throw),
    every_other(1).have_services(odd, hour, throw)
  claim are_services(result, hour, throw)

  interleave(even, odd)
}

inline fn join_arrivals(
  even: Words,
  odd: Words,
  _services: Row,
  hour: ProofOnly<BatchHour>,
  throw: ProofOnly<Int>,
) -> Row {
  proved require every_other(0).have_arrivals(even, hour, throw),
    every_other(1).have_arrivals(odd, hour, throw)
  proved require are_services(_services, hour, throw)
  claim is_throw(result, _services, hour, throw)

  interleave(even, odd)
}

// Returns each day's arrival and service time, from its place in the packed half.
inline fn unpack(
  arrivals: Words,
  seconds: Words,
  places: Row,
  days: ProofOnly<DaysOfHalf>,
  hour: ProofOnly<BatchHour>,
  throw: ProofOnly<Int>,
) -> (Row, Row) {
  proved require days.have_arrivals(arrivals, hour, throw), days.have_services(seconds, hour, throw)
  proved require days.have_places(places, hour, throw + 1)
  claim is_throw(result.0, result.1, hour, throw)

  proof unfold days.have_places(places, hour, throw + 1)
  packed = interleave(arrivals, seconds)
  var arrival = zeros, service = zeros
  for lane in 0..width {
    arrival[lane] = packed[Int(places[lane] % width)]
    service[lane] = packed[Int((places[lane] | 1) % width)]
  }

  prove every lane in 0..width {
    arrival[lane] == arrivals[places[lane] / 2] and service[lane] == seconds[places[lane] / 2]
  }

  (arrival, service)
}

// Fills a slot, and returns a mask of the lanes that got a customer.
inline fn admit_throw(
  arrival: Row,
  service: Row,
  edit slot: Slot,
  edit customers: Row,
  hour: ProofOnly<BatchHour>,
  first: ProofOnly<Int>,
  throw: ProofOnly<Int>,
) -> u32 {
  proved require is_throw(arrival, service, hour, throw), hour.has_counts(customers, first, throw)
  proved require 0 <= first <= throw < first + lanes.max_slots
  claim hour.has_slot(slot, throw), hour.has_counts(customers, first, throw + 1)
  claim is_busy_mask(result, hour, throw + 1)

  slot = admit(arrival, service, edit customers)
  masks.bitmask_x32(lane => arrival[lane] < hour_end)
}

// Counts a group's rolls, and returns the number before them.
inline fn Draw.take_rolls(edit self) -> u32 { replace(edit @rolls, @rolls + 2 * group_size) }

// Moves the busy lanes to the front of `even`, with finished ones after them. Since its last lane
// is a finished one, the days that are left out get their empty places from there.
inline fn Draw.pack(edit self, busy: u32) {
  proved require @is_on_course(), @places is none
  proved require is_busy_mask(busy, @hour, @throws()), busy.count_ones() < half_width
  claim @is_on_course()

  (picks, places) = choose_lanes(busy)
  spec days = DaysOfHalf { by_lane: range_list(0, half_width).map(lane => picks[lane]) }
  packed = Half {
    a: pick(@even.a, @odd.a, picks),
    b: pick(@even.b, @odd.b, picks),
    c: pick(@even.c, @odd.c, picks),
    ticks: pick(@even.ticks, @odd.ticks, picks),
    days: proof_only(days),
  }

  proof picks_follow(@even, @odd, picks, packed, @hour, @throws())
  proof places_follow(days, busy, picks, places, @hour, @throws())
  (@even, @places) = (packed, places)
}

// Returns the day for each lane of the packed half, and the place for each day.
inline fn choose_lanes(busy: u32) -> (Words, Row) {
  proved require busy.count_ones() < half_width
  claim are_chosen(busy, result.0, result.1)

  var picks = no_words, places: Row = [u16(width - 2); width]
  var in_turn = u64(busy) | (u64(~busy) << width)
  proof first_in_turn(busy)
  for packed_lane in 0..half_width {
    // The busy lanes come first, and run out before the last pick.
    invariant are_in_turn(in_turn, busy, packed_lane)
    invariant every done in 0..packed_lane { picks[done] < width }
    invariant every day in 0..width {
      places[day] < 2 * packed_lane and places[day] % 2 == 0 and picks[places[day] / 2] == day
        or places[day] == width - 2 and (has_bit(in_turn, day) or not has_bit(busy, day))
    }

    proof next_in_turn(in_turn, busy, packed_lane)
    lane = masks.first_set_bit(in_turn) % width
    in_turn = masks.clear_first_set_bit(in_turn)
    picks[packed_lane] = u32(lane)
    places[lane] = u16(2 * packed_lane)
  }

  proof none_in_turn(in_turn, busy)
  (picks, places)
}

// Returns the words of the days in `picks`.
inline fn pick(even: Words, odd: Words, picks: Words) -> Words {
  claim are_picked(result, even, odd, picks)

  var words = no_words
  for lane in 0..half_width {
    at = Int(picks[lane] / 2 % half_width)
    words[lane] = if picks[lane] % 2 == 0 { even[at] } else { odd[at] }
  }

  words
}

// A lane whose hour is over rolls on with the others. This sets its clock back before each group,
// and a gap is at most an hour, so no clock passes five hours. That fits a u16 as seconds.
inline fn Half.stop_clocks(edit self) {
  claim every lane in 0..half_width { @ticks[lane] == min((old @ticks)[lane], ticks_per_hour) }

  for lane in 0..half_width { @ticks[lane] = min(@ticks[lane], ticks_per_hour) }
}

// Rolls each lane's next customer, and returns the service times. A variate takes a long chain of
// steps, so a whole group is rolled before any clock advances, and the chains overlap.
inline fn Half.roll<T: TimesOrders>(
  edit self,
  rolls: u32,
  edit variates: Variates,
  timer: T,
  hour: ProofOnly<BatchHour>,
) -> Words {
  proved require rolls % 2 == 0, timing.follows(timer, hour.source)
  proved require @days.have_dice(@a, @b, @c, hour, rolls / 2)
  claim @days.have_dice(@a, @b, @c, hour, rolls / 2 + 1)
  claim @days.have_variates(variates, hour, rolls / 2), @days.have_services(result, hour, rolls / 2)

  var gap_rolls = no_words, service_rolls = no_words
  @throw(rolls, edit gap_rolls, edit variates, edit service_rolls)
  timer.times(gap_rolls, service_rolls)
}

inline fn Half.throw(
  edit self,
  rolls: u32,
  edit gap_rolls: Words,
  edit variates: Variates,
  edit service_rolls: Words,
) {
  claim every lane in 0..half_width {
    thrown = Dice { a: (old @a)[lane], b: (old @b)[lane], c: (old @c)[lane] }.throw(rolls)
    thrown.next == Dice { a: @a[lane], b: @b[lane], c: @c[lane] }
      and thrown.gap_roll == gap_rolls[lane]
      and thrown.service_roll == service_rolls[lane]
      and identical(variates[lane], variate_for(gap_rolls[lane]))
  }

  for lane in 0..half_width {
    gap_rolls[lane] = dice.roll(edit @a[lane], edit @b[lane], edit @c[lane], rolls)
    variates[lane] = dice.exponential(gap_rolls[lane])
    service_rolls[lane] = dice.roll(edit @a[lane], edit @b[lane], edit @c[lane], rolls + 1)
  }
}

// Moves each lane's clock on to its next arrival, and returns those in seconds.
inline fn Half.advance(edit self, variates: Variates, mean_gap: F32) -> Words {
  claim every lane in 0..half_width {
    @ticks[lane] == (old @ticks)[lane] + gap_for(variates[lane], mean_gap)
      and result[lane] == @ticks[lane] / ticks_per_second
  }

  var arrival = no_words
  for lane in 0..half_width {
    @ticks[lane] += odds.gap(variates[lane], mean_gap)
    arrival[lane] = @ticks[lane] / ticks_per_second
  }

  arrival
}

// Joining the halves' numbers as words takes no shuffle.
inline fn interleave(even: Words, odd: Words) -> Row {
  proved require every lane in 0..half_width { max(even[lane], odd[lane]) <= u16.max_value() }
  claim every lane in 0..half_width {
    result[2 * lane] == even[lane] and result[2 * lane + 1] == odd[lane]
  }

  var pairs = no_words, row = zeros
  for lane in 0..half_width { pairs[lane] = even[lane] | (odd[lane] <<% 16) }
  for lane in 0..half_width {
    row[2 * lane] = u16.wrap(pairs[lane])
    row[2 * lane + 1] = u16(pairs[lane] >> 16)
  }

  row
}

// Counts those who came within the hour, and leaves the other places empty.
inline fn admit(arrival: Row, service: Row, edit customers: Row) -> Slot {
  proved require every lane in 0..width {
    service[lane] <= max_service and customers[lane] < u16.max_value()
  }

  claim every lane in 0..width {
    result.visit(lane) == batch_hour.place_for(arrival[lane], service[lane])
      and customers[lane] == (old customers)[lane] + Int(arrival[lane] < hour_end)
  }

  var slot = Slot { arrival: zeros, soonest_finish: zeros }
  for lane in 0..width {
    came = arrival[lane] < hour_end
    time = min(arrival[lane], hour_end)
    slot.arrival[lane] = time
    slot.soonest_finish[lane] = if came { time +% service[lane] } else { time }
    customers[lane] = if came { customers[lane] +% 1 } else { customers[lane] }
  }

  slot
}

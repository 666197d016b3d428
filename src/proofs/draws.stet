part of draws

// Which of the batch's days each lane of a half has.
spec data DaysOfHalf { by_lane: [Int] } where by_lane.size == half_width

spec fn DaysOfHalf.of(self, lane: Int) -> Int {
  require 0 <= lane < half_width

  @by_lane[lane]
}

spec fn every_other(first: Int) -> DaysOfHalf {
  opaque

  claim every lane in 0..half_width { result.of(lane) == first + 2 * lane }

  DaysOfHalf { by_lane: range_list(0, half_width).map(lane => first + 2 * lane) }
}

spec fn DaysOfHalf.have_dice(
  self,
  a: Words,
  b: Words,
  c: Words,
  hour: BatchHour,
  throws: Int,
) -> Bool {
  opaque
  every lane in 0..half_width {
    Dice { a: a[lane], b: b[lane], c: c[lane] } == hour.stream(@of(lane)).dice_after(throws)
  }
}

// A lane's clock runs on past the end of the hour, up to `most_hours`.
spec fn DaysOfHalf.have_clocks(
  self,
  ticks: Words,
  hour: BatchHour,
  throws: Int,
  most_hours: Int,
) -> Bool {
  opaque
  every lane in 0..half_width {
    min(ticks[lane], ticks_per_hour) == hour.stream(@of(lane)).ticks_after(throws)
      and ticks[lane] <= most_hours * ticks_per_hour
  }
}

spec fn DaysOfHalf.have_variates(self, variates: Variates, hour: BatchHour, throw: Int) -> Bool {
  opaque
  every lane in 0..half_width {
    identical(variates[lane], variate_for(hour.stream(@of(lane)).throw(throw).gap_roll))
  }
}

spec fn DaysOfHalf.have_services(self, seconds: Words, hour: BatchHour, throw: Int) -> Bool {
  opaque
  every lane in 0..half_width { seconds[lane] == hour.stream(@of(lane)).service(throw) }
}

spec fn DaysOfHalf.have_arrivals(self, arrivals: Words, hour: BatchHour, throw: Int) -> Bool {
  opaque
  every lane in 0..half_width {
    arrivals[lane] <= u16.max_value()
      and min(arrivals[lane], hour_end)
        == hour.stream(@of(lane)).ticks_after(throw + 1) / ticks_per_second
  }
}

// Each day's place is its own lane, or else the hour is over both for it and for that lane.
spec fn DaysOfHalf.have_places(self, places: Row, hour: BatchHour, throws: Int) -> Bool {
  opaque
  every day in 0..width {
    places[day] < width
      and places[day] % 2 == 0
      and (@of(places[day] / 2) == day
        or hour.stream(day).is_over_after(throws)
          and hour.stream(@of(places[day] / 2)).is_over_after(throws))
  }
}

spec fn Half.is_at(self, hour: BatchHour, throws: Int) -> Bool {
  @days.have_dice(@a, @b, @c, hour, throws)
    and @days.have_clocks(@ticks, hour, throws, group_size + 1)
}

spec fn are_halves(even: Half, odd: Half, hour: BatchHour, throws: Int) -> Bool {
  even.days == every_other(0)
    and odd.days == every_other(1)
    and even.is_at(hour, throws)
    and odd.is_at(hour, throws)
}

spec fn are_services(services: Row, hour: BatchHour, throw: Int) -> Bool {
  opaque
  every lane in 0..width { services[lane] == hour.stream(lane).service(throw) }
}

spec fn is_throw(arrival: Row, service: Row, hour: BatchHour, throw: Int) -> Bool {
  opaque
  every lane in 0..width {
    stands_for(arrival[lane], service[lane], hour.stream(lane), throw)
  }
}

spec fn is_busy_mask(busy: u32, hour: BatchHour, throws: Int) -> Bool {
  opaque
  every lane in 0..width {
    has_bit(busy, lane) != hour.stream(lane).is_over_after(throws)
  }
}

// There's room for another group, in a line that began at throw `first`.
spec fn can_draw<T: TimesOrders>(
  hour: BatchHour,
  mean_gap: F32,
  timer: T,
  rolls: u32,
  customers: Row,
  first: Int,
) -> Bool {
  identical(mean_gap, hour.mean_gap)
    and timing.follows(timer, hour.source)
    and rolls % 2 == 0
    and 0 <= first <= rolls / 2 <= first + lanes.max_slots - group_size
    and hour.has_counts(customers, first, rolls / 2)
}

proof fn clocks_advance(
  days: DaysOfHalf,
  before: Words,
  variates: Variates,
  after: Words,
  arrivals: Words,
  hour: BatchHour,
  throw: Int,
  most_hours: Int,
) {
  require days.have_clocks(before, hour, throw, most_hours),
    days.have_variates(variates, hour, throw)
  require throw >= 0, most_hours <= group_size
  require every lane in 0..half_width {
    after[lane] == before[lane] + gap_for(variates[lane], hour.mean_gap)
      and arrivals[lane] == after[lane] / ticks_per_second
  }

  claim days.have_clocks(after, hour, throw + 1, most_hours + 1),
    days.have_arrivals(arrivals, hour, throw)
}

proof fn places_stay(days: DaysOfHalf, places: Row, hour: BatchHour, throws: Int) {
  require days.have_places(places, hour, throws), throws >= 0
  claim days.have_places(places, hour, throws + 1)
}

spec fn Half.is_packed(self, places: Row, hour: BatchHour, throws: Int) -> Bool {
  @is_at(hour, throws) and @days.have_places(places, hour, throws)
}

spec fn are_picked(words: Words, even: Words, odd: Words, picks: Words) -> Bool {
  every lane in 0..half_width {
    at = picks[lane] / 2 % half_width
    words[lane] == if picks[lane] % 2 == 0 { even[at] } else { odd[at] }
  }
}

// Each day's place is a lane that picks it, unless neither it nor that lane is busy.
spec fn are_chosen(busy: u32, picks: Words, places: Row) -> Bool {
  (every pick in picks { pick < width }) and every day in 0..width {
    places[day] < width
      and places[day] % 2 == 0
      and (picks[places[day] / 2] == day
        or not has_bit(busy, day) and not has_bit(busy, picks[places[day] / 2]))
  }
}

// The low half has the busy lanes that haven't been taken, and the high half the finished ones.
spec fn are_in_turn(in_turn: u64, busy: u32, taken: Int) -> Bool {
  opaque
  low = u32.wrap(in_turn)
  high = u32(in_turn >> width)
  high & busy == 0
    and (low == 0 or low.count_ones() + taken < half_width)
    and (high.count_ones() + taken >= half_width)
}

proof fn first_in_turn(busy: u32) {
  require busy.count_ones() < half_width

  spec in_turn = u64(busy) | (u64(~busy) << width)
  claim are_in_turn(in_turn, busy, 0)
  claim every day in 0..width { has_bit(in_turn, day) == has_bit(busy, day) }
}

proof fn next_in_turn(in_turn: u64, busy: u32, taken: Int) {
  require are_in_turn(in_turn, busy, taken), 0 <= taken < half_width
  claim in_turn != 0 and are_in_turn(masks.clear_first_set_bit(in_turn), busy, taken + 1)
  claim taken < half_width - 1 or not has_bit(busy, masks.first_set_bit(in_turn) % width)

  unfold are_in_turn(in_turn, busy, taken)
  next = masks.clear_first_set_bit(in_turn)
  low = u32.wrap(in_turn)
  high = u32(in_turn >> width)
  prove u32.wrap(next) == low & (low -% 1) by bits
  prove u32(next >> width) == if low == 0 { high & (high -% 1) } else { high } by bits
  one_fewer(low)
  one_fewer(high)
  prove high & busy != 0 or (high & (high -% 1)) & busy == 0 by bits
  prove low != 0
    or high & busy != 0
    or high == 0
    or not has_bit(busy, masks.first_set_bit(in_turn) % width) by bits
}

proof fn one_fewer(mask: u32) {
  claim (mask == 0) == (mask.count_ones() == 0) by bits
  claim mask == 0 or (mask & (mask -% 1)).count_ones() == mask.count_ones() - 1 by bits
}

proof fn none_in_turn(in_turn: u64, busy: u32) {
  require are_in_turn(in_turn, busy, half_width)
  claim every day in 0..width { not has_bit(in_turn, day) }
}

proof fn picks_follow(
  even: Half,
  odd: Half,
  picks: Words,
  packed: Half,
  hour: BatchHour,
  throws: Int,
) {
  require are_halves(even, odd, hour, throws)
  require every lane in 0..half_width {
    picks[lane] < width and packed.days.of(lane) == picks[lane]
  }

  require are_picked(packed.a, even.a, odd.a, picks), are_picked(packed.b, even.b, odd.b, picks)
  require are_picked(packed.c, even.c, odd.c, picks),
    are_picked(packed.ticks, even.ticks, odd.ticks, picks)
  claim packed.is_at(hour, throws)

  prove packed.days.have_dice(packed.a, packed.b, packed.c, hour, throws) by {
    unfold packed.days.have_dice(packed.a, packed.b, packed.c, hour, throws)
  }

  unfold packed.days.have_clocks(packed.ticks, hour, throws, group_size + 1)
}

proof fn places_follow(
  days: DaysOfHalf,
  busy: u32,
  picks: Words,
  places: Row,
  hour: BatchHour,
  throws: Int,
) {
  require are_chosen(busy, picks, places), is_busy_mask(busy, hour, throws)
  require every lane in 0..half_width { days.of(lane) == picks[lane] }
  claim days.have_places(places, hour, throws)
}

part of made_up

pub spec fn is_exact_for(source: Source, plain_source: Source) -> Bool {
  source.has_exact_times() and identical(plain_source, Source { ..source, services: none })
}

proof fn days_agree(source: Source, plain_source: Source, day: Int, hours: Int) {
  require is_exact_for(source, plain_source), 0 <= hours <= source.chances.mean_gaps.size
  decreases hours
  claim source.customers_by(day, hours) == plain_source.customers_by(day, hours)

  unfold source.customers_by(day, hours)
  unfold plain_source.customers_by(day, hours)
  if hours > 0 {
    days_agree(source, plain_source, day, hours - 1)
    if source.chances.mean_gaps[hours - 1] is some(mean_gap) {
      one = source.stream(day, hours - 1, mean_gap, true)
      other = plain_source.stream(day, hours - 1, mean_gap, true)
      streams_agree(one, other, max_throws)
    }
  }
}

proof fn streams_agree(one: Stream, other: Stream, throws: Int) {
  require is_exact_for(one.source, other.source), throws >= 0
  require identical(other, Stream { ..one, source: other.source })
  decreases throws
  claim one.dice_after(throws) == other.dice_after(throws)
  claim one.ticks_after(throws) == other.ticks_after(throws)
  claim one.customers_after(throws) == other.customers_after(throws)

  if throws > 0 {
    streams_agree(one, other, throws - 1)
    throw = one.throw(throws - 1)
    unfold other.source.service(throw.gap_roll, throw.service_roll)
  }
}

proof fn an_hour_is_in_order(stream: Stream, throws: Int) {
  require throws >= 0
  decreases throws

  spec start = stream.hour * seconds_per_hour
  spec end = min(stream.ticks_after(throws) / ticks_per_second + 1, seconds_per_hour)
  claim arrive_in_order(stream.customers_after(throws), start, start + end)

  if throws > 0 { an_hour_is_in_order(stream, throws - 1) }
}

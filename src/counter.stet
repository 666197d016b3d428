// An all-day plan's servers, on each day of a batch, and the waits of the customers that they've
// served. Shift plans use shift_counter.stet.
//
// Finishing times are kept in 16 bits, which reach 18 hours past the start of the hour. If a line
// outlasts that, it's served again with 32-bit times, as is the rest of the day.
import ./cafe { Hour, Staff, max_staff }
import ./lanes { Line, Row, WideRow, group_size, in_any_lane, widen, width, zeros }
import ./servers
import ./skipping
import ./so_far { DaysSoFar }
import ./tally { Added, Findings, Tally, WideTally }
import ./totals { HourlyTotals }

// After this many seconds every server is free, so it's the time from one day to the next.
pub const overnight = u32.max_value()

// The lists have the times when the servers are free, earliest first.
pub type Counter {
  free: List<Row>,
  free_before: List<Row>,         // as they were before the latest line
  wide_free: List<WideRow> = [],  // in place of the others, unless it's empty

  // These have no count of customers, which the plans share.
  pub readonly totals: HourlyTotals = HourlyTotals {},
}
  claim 1 <= @free.size <= max_staff and @free_before.size == @free.size
  claim every hour in @totals.hours { hour.customers == 0 }

pub spec fn Counter.staff(self) -> Staff { @free.size }

pub spec fn Counter.is_narrow(self) -> Bool { @wide_free.is_empty() }

// Its servers are as busy as the plain simulation's are, on these days.
pub spec fn Counter.is_at(self, days: DaysSoFar) -> Bool {
  if @is_narrow() { days.are_in(@free, @staff()) } else { days.are_in(@wide_free, @staff()) }
}

// They were so before the latest line, in 16 bits.
pub spec fn Counter.was_at(self, days: DaysSoFar) -> Bool { days.are_in(@free_before, @staff()) }

pub spec fn Counter.is_ready(self, days: DaysSoFar) -> Bool {
  @is_at(days) and (not @is_narrow() or @was_at(days))
}

// Since `before`, the totals have gained just the plain simulation's waits for this line.
pub spec fn Counter.has_added(
  self,
  before: HourlyTotals,
  days: DaysSoFar,
  line: Line,
  patience: Int,
) -> Bool {
  @totals.has_gained(
    before,
    line.hour,
    days.all_day_amount(line, @staff(), :seconds_waited, patience),
    days.all_day_amount(line, @staff(), :kept_too_long, patience),
  )
}

pub spec fn are_true_of(
  findings: Findings,
  days: DaysSoFar,
  line: Line,
  staff: Staff,
  patience: Int,
) -> Bool {
  every waits in days.all_day_waits(line, staff) { findings.allow(waits, patience) }
}

pub fn Counter.new(staff: Staff) -> Counter {
  claim result.staff() == staff and result.totals == HourlyTotals {} and result.is_narrow()
  claim result.is_at(so_far.no_days())

  free = List.filled(staff, zeros)
  Counter { free, free_before: free }
}

// Moves on to an hour that begins `elapsed` seconds later. Call this or `take_over` before each
// line.
pub inline fn Counter.pass_time(
  edit self,
  elapsed: u32,
  days: ProofOnly<DaysSoFar>,
  hour: ProofOnly<Hour>,
) {
  proved require days.can_reach(elapsed, hour), @is_at(days) or elapsed == overnight
  claim @staff() == old @staff() and @totals == old @totals
  claim @is_ready(days.later(elapsed, hour)) and (@is_narrow() or not old @is_narrow())

  if elapsed == overnight { @wide_free.clear() }
  spec wide_before = @wide_free
  for _done, edit free in @wide_free {
    invariant every server in 0..@wide_free.size {
      every lane in 0..width {
        @wide_free[server][lane]
          == max(wide_before[server][lane] - if server < _done { elapsed } else { 0 }, 0)
      }
    }

    for lane in 0..width { free[lane] = free[lane].saturating_sub(elapsed) }
  }

  for server in 0..@free.size {
    var times = @free[server]
    for lane in 0..width { times[lane] = times[lane].saturating_sub(narrow(elapsed)) }
    (@free[server], @free_before[server]) = (times, times)
  }

  proof if @is_narrow() {
    so_far.time_passes(days, old @free, @staff(), elapsed, hour, @free)
  } else {
    so_far.time_passes(days, old @wide_free, @staff(), elapsed, hour, @wide_free)
  }
}

// Starts from where a smaller plan was before its latest line, with the extra servers idle.
pub inline fn Counter.take_over(edit self, smaller: Counter, days: ProofOnly<DaysSoFar>) {
  proved require smaller.staff() <= @staff(), smaller.was_at(days)
  proved require skipping.extra_are_idle(days, smaller.staff(), @staff())
  claim @staff() == old @staff() and @totals == old @totals and @is_narrow() and @is_ready(days)

  extra = @free.size - smaller.free.size
  @wide_free.clear()
  for server in 0..extra { (@free[server], @free_before[server]) = (zeros, zeros) }
  for server, times in smaller.free_before {
    (@free[extra + server], @free_before[extra + server]) = (times, times)
  }

  proof skipping.taking_over(days, smaller.free_before, smaller.staff(), @free, @staff())
}

// Returns whether all the customers before the line that was just served have left by its end.
pub inline fn Counter.is_clear_of_earlier_lines(
  self,
  line: Line,
  days: ProofOnly<DaysSoFar>,
) -> Bool {
  proved require @was_at(days), days.lead_to(line)
  claim if result { skipping.is_cleared(days, line, @staff()) }

  now = line.groups[line.size - 1][group_size - 1].arrival
  last_free = @free_before[@free_before.size - 1]
  if in_any_lane(lane => last_free[lane] > now[lane]) { return false }
  proof skipping.clearing(days, line, @free_before, @staff())
  true
}

// Serves a line, given the findings of a smaller plan. A wait of more than `patience` seconds is
// too long. `watch` gets each slot's position in the line, and its waits. If it gets a slot twice,
// the second time is right.
pub inline fn Counter.serve(
  edit self,
  line: Line,
  patience: u32,
  possible: Findings,
  days: ProofOnly<DaysSoFar>,
  watch: fn(Int, WideRow),
) -> Findings {
  proved require @is_ready(days),
    days.lead_to(line),
    are_true_of(possible, days, line, @staff(), patience)
  claim @staff() == old @staff() and @is_at(days.after(line))
  claim @has_added(old @totals, days, line, patience)
  claim are_true_of(result, days, line, @staff(), patience)
  claim result.any_wait or @is_narrow()
  claim if old @is_narrow() { @was_at(days) }
  claim old @is_narrow() or not @is_narrow()

  if @wide_free.is_empty() {
    if @serve_narrow(line, patience, possible, days, watch) is some(findings) { return findings }
    @wide_free = @free_before.map(free => widen(free))
    proof so_far.widening(days, @free_before, @wide_free, @staff())
  }

  @serve_wide(line, patience, days, watch)
  Findings {}
}

// Beside a 16-bit time, any longer one acts just as the largest u16 does.
fn narrow(seconds: u32) -> u16 { u16(min(seconds, u16.max_value())) }

// Returns none, with nothing added to the totals, if a time didn't fit in 16 bits.
simd fn Counter.serve_narrow(
  edit self,
  line: Line,
  patience: u32,
  possible: Findings,
  days: ProofOnly<DaysSoFar>,
  watch: fn(Int, WideRow),
) -> Findings? {
  proved require days.are_in(@free, @staff()),
    days.lead_to(line),
    are_true_of(possible, days, line, @staff(), patience)
  claim @staff() == old @staff()
  claim if result is some(findings) {
    days.after(line).are_in(@free, @staff())
      and @has_added(old @totals, days, line, patience)
      and are_true_of(findings, days, line, @staff(), patience)
  } else {
    @totals == old @totals
  }

  spec staff = @staff()
  spec before = @free
  proof so_far.can_be_served(days, before, staff, line)
  var tally = Tally(narrow(patience), possible)
  servers.serve(line.groups[..line.size], edit @free, edit tally, (position, waits) => {
    for at in 0..group_size { watch(position * group_size + at, widen(waits[at])) }
  })

  last_free = @free[@free.size - 1]
  if in_any_lane(lane => last_free[lane] == u16.max_value()) { return none }

  proof so_far.line_is_plain(days, before, staff, line, @free, tally.added)
  tally.remove_empty_places(line, @free[0])
  are_the_plain_waits(tally.added, proof_only(Added { by_lane: days.all_day_waits(line, staff) }))
  tally.add_to(edit @totals.hours[line.hour])
}

// Every wait that goes into the totals is the one that the plain simulation gives that customer.
//
// This has no code, since it's only here to make its callers prove that. Their own claims can speak
// only of sums, as the single waits are gone when they return. A `prove` step could say it too, but
// that's just a hint, which `stet prove --list-claims` and `stet review` don't count as a claim.
inline fn are_the_plain_waits(_added: ProofOnly<Added>, _plain: ProofOnly<Added>) {
  proved require _added.by_lane == _plain.by_lane
}

simd fn Counter.serve_wide(
  edit self,
  line: Line,
  patience: u32,
  days: ProofOnly<DaysSoFar>,
  watch: fn(Int, WideRow),
) {
  proved require days.are_in(@wide_free, @staff()), days.lead_to(line)
  claim days.after(line).are_in(@wide_free, @staff()), @has_added(old @totals, days, line, patience)

  spec staff = @staff()
  spec before = @wide_free
  proof so_far.can_be_served(days, before, staff, line)
  var tally = WideTally(patience)
  servers.serve(line.groups[..line.size], edit @wide_free, edit tally, (position, waits) => {
    for at in 0..group_size { watch(position * group_size + at, waits[at]) }
  })

  last_free = @wide_free[@wide_free.size - 1]
  proof so_far.line_is_bounded(days, before, staff, line, @wide_free)
  if in_any_lane(lane => last_free[lane] == u32.max_value()) {
    outlasts_32_bits(proof_only(days.after(line)))
  }

  proof so_far.line_is_plain(days, before, staff, line, @wide_free, tally.added)
  tally.remove_empty_places(line, @wide_free[0])
  are_the_plain_waits(tally.added, proof_only(Added { by_lane: days.all_day_waits(line, staff) }))
  tally.add_to(edit @totals.hours[line.hour])
}

// The busiest day that the options allow expects 86,400 customers, give or take 300. Nothing but
// luck limits how many come, so this can't be ruled out.
fn outlasts_32_bits(_days: ProofOnly<DaysSoFar>) -> never {
  proved require any day in _days.by_lane { day.customers.size > 238_000 }

  panic("the limits in cafe.stet keep a line far short of 2^32 seconds")
}

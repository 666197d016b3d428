// The fast simulation. It draws a batch of days a line of customers at a time, and serves each line
// under every plan before it draws the next. So all plans face the same customers.
import ./batch_hour { BatchDays, BatchHour }
import ./cafe { Hour, Plan, max_hours, seconds_per_hour }
import ./counter { Counter, are_true_of, overnight }
import ./dice { Day }
import ./draws { Draw }
import ./made_up { Question, Source }
import ./plain { Customer }
import ./lanes { Line, WideRow, width }
import ./shift_counter { ShiftCounter }
import ./skipping { extra_are_idle }
import ./so_far { DaysSoFar }
import ./tally { Findings }
import ./totals { Figure, HourlyTotals }
import ./watching { Nobody, Recorder, Waits, Watcher }

// The all-day plans come first, smallest first, and then the shift plans.
//
// Only the first `in_play` counters are kept up to date. Each of the others would be serving the
// same customers as the last of those, at the same times, with its extra servers idle.
pub type Batch {
  counters: List<Counter>,
  in_play: Size,
  shift_counters: List<ShiftCounter>,
  pub readonly patience: u32,
  customers: [Int; max_hours] = [0; max_hours],
  days: ProofOnly<DaysSoFar> = proof_only(so_far.no_days()),
}
  claim min(1, @counters.size) <= @in_play <= @counters.size and are_sorted(@counters)
  claim every plan in 0..@in_play { @counters[plan].is_at(@days) }
  claim @in_play == @counters.size or @counters[@in_play - 1].is_narrow()
  claim @counters.is_empty() or are_idle(@counters, @in_play, @days)
  claim every counter in @shift_counters { counter.is_at(@days) }

spec fn are_sorted(counters: [Counter]) -> Bool {
  every larger in 0..counters.size {
    every smaller in 0..larger { counters[smaller].staff() <= counters[larger].staff() }
  }
}

// From `first` on, each plan's extra servers are idle.
spec fn are_idle(counters: [Counter], first: Int, days: DaysSoFar) -> Bool {
  first >= 1 and every plan in first..counters.size {
    extra_are_idle(days, counters[plan - 1].staff(), counters[plan].staff())
  }
}

pub spec fn Batch.plan_count(self) -> Int { @counters.size + @shift_counters.size }

pub spec fn Batch.plan(self, at: Int) -> Plan {
  require 0 <= at < @plan_count()

  if at < @counters.size {
    :all_day(@counters[at].staff())
  } else {
    @shift_counters[at - @counters.size].plan
  }
}

pub spec fn Batch.total(self, plan: Int, figure: Figure) -> Int {
  require 0 <= plan < @plan_count()

  if figure.measure is :customers { return @customers[figure.hour] }
  if plan < @counters.size { return @counters[plan].totals.of(figure) }
  @shift_counters[plan - @counters.size].totals.of(figure)
}

pub spec fn Batch.question(self, plan: Int, figure: Figure) -> Question {
  require 0 <= plan < @plan_count()

  made_up.question_for(@plan(plan), figure, @patience)
}

pub spec fn Batch.has_same_plans(self, before: Batch) -> Bool {
  @patience == before.patience
    and @plan_count() == before.plan_count()
    and every plan in 0..@plan_count() { @plan(plan) == before.plan(plan) }
}

// Since `before`, each total has gained just what the days gained in going from `from` to `to`.
spec fn Batch.has_gained(self, before: Batch, from: [[Customer]], to: [[Customer]]) -> Bool {
  @has_same_plans(before) and every plan in 0..@plan_count() {
    every figure: Figure {
      question = @question(plan, figure)
      @total(plan, figure) - before.total(plan, figure)
        == question.answer_for_all(to) - question.answer_for_all(from)
    }
  }
}

// Since `before`, each total has gained just those of the days from `first_day` up to `end`.
pub spec fn Batch.has_played(
  self,
  before: Batch,
  source: Source,
  first_day: Int,
  end: Int,
) -> Bool {
  @has_same_plans(before) and every plan in 0..@plan_count() {
    every figure: Figure {
      question = @question(plan, figure)
      @total(plan, figure) - before.total(plan, figure)
        == source.total(question, end) - source.total(question, first_day)
    }
  }
}

pub spec fn are_in_playing_order(plans: [Plan]) -> Bool {
  every later in 0..plans.size {
    every earlier in 0..later {
      if plans[later] is :all_day(more) { plans[earlier] is :all_day(fewer) and fewer <= more }
    }
  }
}

// A wait of more than `patience` seconds is too long.
pub fn Batch.new(plans: [Plan], patience: u32) -> Batch {
  proved require are_in_playing_order(plans)
  claim result.plan_count() == plans.size and result.patience == patience
  claim every at, plan in plans { result.plan(at) == plan }
  claim every plan in 0..plans.size {
    every figure: Figure { result.total(plan, figure) == 0 }
  }

  first_shift = plans.partition_point(plan => plan is :all_day(_))
  counters = plans[..first_shift].map(plan => Counter(cafe.most_staff(plan)))

  // Before any customer has come, each larger plan's extra servers are idle.
  prove every plan in 1..first_shift {
    extra_are_idle(so_far.no_days(), counters[plan - 1].staff(), counters[plan].staff())
  } by {
    skipping.idle_at_first(counters[plan - 1].staff(), counters[plan].staff())
  }

  shift_counters = plans[first_shift..].map(plan => ShiftCounter(plan))
  Batch { counters, in_play: min(1, first_shift), shift_counters, patience }
}

// Plays `count` days, starting at `first_day`.
pub fn Batch.play(edit self, source: Source, first_day: Day, count: Size) {
  claim @has_played(old self, source, first_day, first_day + count)

  var line = Line {}, nobody = Nobody {}, done: Size = 0
  while done < count {
    // Each day so far has been counted once.
    invariant @has_played(old self, source, first_day, first_day + done)

    days = min(width, count - done)
    @play_side_by_side(source, first_day + done, days, edit line, edit nobody)
    done += days
  }
}

// Plays one batch of days and returns its waits, for comparing with the plain simulation.
pub fn Batch.waits(edit self, source: Source, first_day: Day, count: Size) -> Waits {
  require count <= width

  var line = Line {}, recorder = Recorder(@counters.size + @shift_counters.size)
  @play_side_by_side(source, first_day, count, edit line, edit recorder)
  recorder.waits
}

// Returns each plan's totals, over all the days that have been played.
pub fn Batch.totals(self) -> List<HourlyTotals> {
  claim result.size == @plan_count()
  claim every plan, totals in result {
    every figure: Figure { totals.of(figure) == @total(plan, figure) }
  }

  @counters.map(counter => counter.totals.with_customers(@customers))
    + @shift_counters.map(counter => counter.totals.with_customers(@customers))
}

// Plays a day in each of the first `count` lanes. `line` is only room to draw in.
inline fn Batch.play_side_by_side<W: Watcher>(
  edit self,
  source: Source,
  first_day: Day,
  count: Size,
  edit line: Line,
  edit watcher: W,
) {
  proved require count <= width
  claim @has_played(old self, source, first_day, first_day + count)

  spec days = BatchDays { source, first_day, count }
  var elapsed = overnight

  // Nothing is carried over from the last batch's days.
  proof batch_hour.opens(days, @days)
  for hour, gap in source.chances.mean_gaps {
    // Each lane has its day's customers up to this hour, and the totals have their waits.
    invariant days.are_due(@days, elapsed, hour)
    invariant @has_gained(old self, days.customers_by(0), days.customers_by(hour))

    if gap is some(mean_gap) {
      @play_hour(source, first_day, count, hour, mean_gap, elapsed, edit line, edit watcher)
      elapsed = seconds_per_hour
    } else {
      proof batch_hour.nobody_comes(days, @days, elapsed, hour)
      if elapsed != overnight { elapsed += seconds_per_hour }
    }
  }

  prove every plan in 0..@plan_count() {
    every figure: Figure { days.add_up(@question(plan, figure)) }
  } by {
    batch_hour.lanes_add_up(days, @question(plan, figure))
  }
}

// `elapsed` is the seconds since the start of the last line's hour.
inline fn Batch.play_hour<W: Watcher>(
  edit self,
  source: Source,
  first_day: Day,
  count: Size,
  hour: Hour,
  mean_gap: F32,
  elapsed: u32,
  edit line: Line,
  edit watcher: W,
) {
  spec days = BatchDays { source, first_day, count }
  spec model = BatchHour { source, first_day, count, hour, mean_gap }
  proved require model.is_as_planned(), days.are_due(@days, elapsed, hour)
  claim days.are_due(@days, seconds_per_hour, hour + 1)
  claim @has_gained(old self, days.customers_by(hour), days.customers_by(hour + 1))

  var draw = Draw(source, first_day, count, hour, mean_gap), has_more = true, since = elapsed
  proof batch_hour.begins(model, @days, elapsed)
  while has_more {
    // The customers who have been served are just those who have been drawn.
    invariant model.has_days(@days.later(since, hour), draw.throws())
    invariant has_more or since == 0 and model.is_over_after(draw.throws())
    invariant @has_gained(old self, days.customers_by(hour), @days.later(since, hour).customers())

    spec first = draw.throws()
    line.hour = hour
    has_more = draw.fill(edit line, source)
    proof batch_hour.goes_on(model, @days.later(since, hour), line, first, draw.throws())
    @serve(line, since, edit watcher)
    since = 0
  }

  proof batch_hour.ends(model, @days, draw.throws())
}

simd fn Batch.serve<W: Watcher>(edit self, line: Line, elapsed: u32, edit watcher: W) {
  spec days = (old @days).later(elapsed, line.hour)
  proved require @days.can_reach(elapsed, line.hour), days.lead_to(line)
  claim @days == days.after(line) and @has_gained(old self, days.customers(), @days.customers())

  if not @counters.is_empty() {
    pass_time(edit @counters, @in_play, elapsed, @days, proof_only(line.hour))
    @in_play = serve_plans(
      edit @counters,
      @in_play,
      line,
      @patience,
      proof_only(days),
      (plan, slot, waits) => { watcher.see(plan, slot, waits) },
    )
  }

  serve_shifts(edit @shift_counters, line, elapsed, @patience, @days, (plan, slot, waits) => {
    watcher.see(@counters.size + plan, slot, waits)
  })

  watcher.end_line(line)
  @customers[line.hour] += lanes.sum(line.customers)
  @days = proof_only(days.after(line))
  prove every plan in 0..@plan_count() {
    every figure: Figure {
      question = @question(plan, figure)
      @total(plan, figure) - (old self).total(plan, figure)
        == question.answer_for_all(@days.customers()) - question.answer_for_all(days.customers())
    }
  } by {
    if plan < @counters.size {
      so_far.gains_agree(days, line, @counters[plan].staff(), figure, @patience)
    }

    so_far.customers_are_counted(days, line, @plan(plan), figure, @patience)
    so_far.answers_grow(days, line, @plan(plan), figure, @patience)
  }
}

// No shift plan is skipped, since one may have more servers in one hour and fewer in the next.
inline fn serve_shifts(
  edit counters: [ShiftCounter],
  line: Line,
  elapsed: u32,
  patience: u32,
  earlier: ProofOnly<DaysSoFar>,
  watch: fn(Int, Int, WideRow),
) {
  spec days = earlier.later(elapsed, line.hour)
  proved require earlier.can_reach(elapsed, line.hour), days.lead_to(line)
  proved require every counter in counters { counter.is_at(earlier) }
  claim counters.size == old counters.size and every plan, counter in counters {
    counter.plan == (old counters)[plan].plan
      and counter.is_at(days.after(line))
      and counter.has_added((old counters)[plan].totals, days, line, patience)
  }

  for plan in 0..counters.size {
    edit counter = counters[plan]
    counter.pass_time(elapsed, earlier, proof_only(line.hour))
    counter.serve(line, patience, proof_only(days), (slot, waits) => watch(plan, slot, waits))
  }
}

// The first `in_play` counters are ready for a line, and the others could take over from them.
spec fn are_ready(counters: [Counter], in_play: Int, days: DaysSoFar) -> Bool {
  1 <= in_play <= counters.size
    and are_idle(counters, in_play, days)
    and (every plan in 0..in_play { counters[plan].is_ready(days) })
    and (in_play == counters.size or counters[in_play - 1].is_narrow())
}

spec fn have_same_staff(counters: [Counter], before: [Counter]) -> Bool {
  counters.size == before.size
    and every plan in 0..before.size { counters[plan].staff() == before[plan].staff() }
}

inline fn pass_time(
  edit counters: [Counter],
  in_play: Size,
  elapsed: u32,
  days: ProofOnly<DaysSoFar>,
  hour: ProofOnly<Hour>,
) {
  proved require 1 <= in_play <= counters.size,
    are_idle(counters, in_play, days),
    days.can_reach(elapsed, hour)
  proved require every plan in 0..in_play { counters[plan].is_at(days) }
  proved require in_play == counters.size or counters[in_play - 1].is_narrow()
  claim have_same_staff(counters, old counters),
    are_ready(counters, in_play, days.later(elapsed, hour))
  claim every plan in 0..counters.size { counters[plan].totals == (old counters)[plan].totals }

  for plan in 0..in_play { counters[plan].pass_time(elapsed, days, hour) }

  prove every plan in in_play..counters.size {
    extra_are_idle(days.later(elapsed, hour), counters[plan - 1].staff(), counters[plan].staff())
  } by {
    skipping.idle_later(days, elapsed, hour, counters[plan - 1].staff(), counters[plan].staff())
  }
}

// Serves a line under each plan up to the first that the rest would copy, and returns how many that
// is.
inline fn serve_plans(
  edit counters: [Counter],
  in_play: Size,
  line: Line,
  patience: u32,
  days: ProofOnly<DaysSoFar>,
  watch: fn(Int, Int, WideRow),
) -> Size {
  proved require are_sorted(counters), are_ready(counters, in_play, days), days.lead_to(line)
  claim have_same_staff(counters, old counters), 1 <= result <= counters.size
  claim every plan in 0..result { counters[plan].is_at(days.after(line)) }
  claim result == counters.size or counters[result - 1].is_narrow()
  claim are_idle(counters, result, days.after(line))
  claim every plan in 0..counters.size {
    counters[plan].has_added((old counters)[plan].totals, days, line, patience)
  }

  var findings = Findings {}
  for plan in 0..counters.size {
    invariant every other in 0..plan {
      counters[other].is_at(days.after(line))
        and counters[other].has_added((old counters)[other].totals, days, line, patience)
    }

    invariant every other in plan..counters.size {
      identical(counters[other], (old counters)[other])
    }

    invariant plan == counters.size
      or are_true_of(findings, days, line, counters[plan].staff(), patience)
    invariant plan < in_play or plan == counters.size or counters[plan - 1].was_at(days)

    if plan >= in_play { counters[plan].take_over(counters[plan - 1], days) }
    edit counter = counters[plan]
    findings =
      counter.serve(line, patience, findings, days, (slot, waits) => watch(plan, slot, waits))

    // If nobody waited, more servers would change nothing, except for someone who waited in an
    // earlier line and is still being served.
    if not findings.any_wait
        and (plan + 1 >= in_play or counter.is_clear_of_earlier_lines(line, days)) {
      prove skipping.nobody_waits(days, line, counters[plan].staff())
      prove every other in plan + 1..counters.size {
        extra_are_idle(days.after(line), counters[other - 1].staff(), counters[other].staff())
          and counters[other].has_added((old counters)[other].totals, days, line, patience)
      } by {
        skipping.may_be_skipped(
          days,
          line,
          counters[plan].staff(),
          counters[other - 1].staff(),
          counters[other].staff(),
        )
        skipping.nothing_to_add(days, line, counters[other].staff(), patience)
      }

      return plan + 1
    }

    proof if plan + 1 < counters.size {
      skipping.findings_carry_over(
        findings,
        days,
        line,
        counters[plan].staff(),
        counters[plan + 1].staff(),
        patience,
      )
    }
  }

  counters.size
}

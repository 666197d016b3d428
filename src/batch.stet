// The fast simulation. It draws a batch of days a line of customers at a time, and serves each line
// under every plan before it draws the next. So all plans face the same customers.
import ./cafe { Staff, seconds_per_hour }
import ./counter { Counter, overnight }
import ./dice { Day }
import ./draws { Draw, Source }
import ./lanes { Line, Row, WideRow, group_size, hour_end, width }
import ./so_far { DaysSoFar }
import ./tally { Findings }
import ./totals { Totals }

// Only the first `in_play` counters are kept up to date. Each of the others would be serving the
// same customers as the last of those, at the same times, with its extra servers idle.
pub type Batch { counters: List<Counter>, in_play: Size = 1, patience: u32, customers: Int = 0 }

// A wait of more than `patience` seconds is too long.
pub fn Batch.new(plans: [Staff], patience: u32) -> Batch {
  require plans.is_sorted()

  Batch { counters: plans.map(staff => Counter(staff)), patience }
}

// Plays `count` days, starting at `first_day`.
pub fn Batch.play(edit self, source: Source, first_day: Day, count: Size) {
  each_line(source, first_day, count, (line, elapsed) => {
    @serve(line, elapsed, (_, _, _) => {})
  })
}

// Returns each plan's totals, over all the days that have been played.
pub fn Batch.totals(self) -> List<Totals> {
  @counters.map(counter => Totals { ..counter.totals, customers: @customers })
}

// Passes `on_line` each line, and the seconds from the start of the last line's hour to its own.
inline fn each_line(source: Source, first_day: Day, count: Size, on_line: fn(Line, u32)) {
  var line = Line {}
  for done in 0..count by width {
    var elapsed = overnight
    for hour, gap in source.chances.mean_gaps {
      if gap is some(mean_gap) {
        var draw = Draw(source.seed, first_day + done, min(width, count - done), hour, mean_gap)
        var has_more = true
        while has_more {
          has_more = draw.fill(edit line, source)
          on_line(line, replace(edit elapsed, 0))
        }
      }

      if elapsed != overnight { elapsed += seconds_per_hour }
    }
  }
}

// Passes `watch` the positions of a plan and a slot, and the slot's waits under that plan. Nobody
// in the line waits under a plan that it leaves out.
simd fn Batch.serve(edit self, line: Line, elapsed: u32, watch: fn(Int, Int, WideRow)) {
  @customers += lanes.sum(line.customers)
  days: ProofOnly<DaysSoFar> = proof_only(so_far.no_days())
  for edit counter in @counters[..@in_play] { counter.pass_time(elapsed, days, line.hour) }

  var findings = Findings {}
  for plan in 0..@counters.size {
    if plan == @in_play {
      @counters[plan].take_over(@counters[plan - 1], days)
      @in_play += 1
    }

    edit counter = @counters[plan]
    findings =
      counter.serve(line, @patience, findings, days, (slot, waits) => watch(plan, slot, waits))

    // If nobody waited, more servers would change nothing, except for someone who waited in an
    // earlier line and is still being served.
    if not findings.any_wait
        and (plan + 1 == @in_play or counter.is_clear_of_earlier_lines(line, days)) {
      @in_play = plan + 1
      return
    }
  }
}

// Every wait of a batch, by plan and then by lane.
pub type Waits = List<List<List<Int>>>

// Plays one batch of days and returns its waits, for comparing with the plain simulation.
pub fn Batch.waits(edit self, source: Source, first_day: Day, count: Size) -> Waits {
  require count <= width

  var waits = List.filled(@counters.size, List.filled(width, List<Int>()))
  each_line(source, first_day, count, (line, elapsed) => @record(line, elapsed, edit waits))
  waits
}

fn Batch.record(edit self, line: Line, elapsed: u32, edit waits: Waits) {
  var rows = List.filled(waits.size, List.filled(line.size * group_size, [u32(0); width]))
  @serve(line, elapsed, (plan, slot, row) => { rows[plan][slot] = row })
  for plan, slots in rows {
    for slot, row in slots {
      arrival = line.groups[slot / group_size][slot % group_size].arrival
      for lane in 0..width {
        if arrival[lane] < hour_end { waits[plan][lane].push(row[lane]) }
      }
    }
  }
}

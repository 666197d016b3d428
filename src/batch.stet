// The fast simulation. It draws a batch of days a line of customers at a time, and serves each line
// under every plan before it draws the next. So all plans face the same customers.
import ./cafe { Staff, seconds_per_hour }
import ./counter { Counter, overnight }
import ./dice { Day }
import ./draws { Draw, Source }
import ./lanes { Line, Row, WideRow, group_size, hour_end, width }
import ./totals { Totals }

pub type Batch { counters: List<Counter>, patience: u32, customers: Int = 0 }

// A wait of more than `patience` seconds is too long.
pub fn Batch.new(plans: [Staff], patience: u32) -> Batch {
  Batch { counters: plans.map(staff => Counter(staff)), patience }
}

// Plays `count` days, starting at `first_day`.
pub fn Batch.play(edit self, source: Source, first_day: Day, count: Size) {
  each_line(source, first_day, count, (line, elapsed) => {
    @serve(line, elapsed, (_, _, _) => {})
  })
}

// Returns each plan's totals, over all the days that have been played.
pub fn Batch.totals(self) -> List<Totals> {
  @counters.map(counter => Totals { ..counter.totals, customers: @customers })
}

// Passes `on_line` each line, and the seconds from the start of the last line's hour to its own.
inline fn each_line(source: Source, first_day: Day, count: Size, on_line: fn(Line, u32)) {
  var line = Line {}
  for done in 0..count by width {
    var elapsed = overnight
    for hour, gap in source.chances.mean_gaps {
      if gap is some(mean_gap) {
        var draw = Draw(source.seed, first_day + done, min(width, count - done), hour, mean_gap)
        var has_more = true
        while has_more {
          has_more = draw.fill(edit line, source)
          on_line(line, replace(edit elapsed, 0))
        }
      }

      if elapsed != overnight { elapsed += seconds_per_hour }
    }
  }
}

// Passes `watch` the positions of a plan and a slot, and the slot's waits under that plan.
simd fn Batch.serve(edit self, line: Line, elapsed: u32, watch: fn(Int, Int, WideRow)) {
  @customers += line.customers.sum(count => Int(count))
  for plan in 0..@counters.size {
    @counters[plan].serve(line, elapsed, @patience, (slot, waits) => watch(plan, slot, waits))
  }
}

// Every wait of a batch, by plan and then by lane.
pub type Waits = List<List<List<Int>>>

// Plays one batch of days and returns its waits, for comparing with the plain simulation.
pub fn Batch.waits(edit self, source: Source, first_day: Day, count: Size) -> Waits {
  require count <= width

  var waits = List.filled(@counters.size, List.filled(width, List<Int>()))
  each_line(source, first_day, count, (line, elapsed) => @record(line, elapsed, edit waits))
  waits
}

fn Batch.record(edit self, line: Line, elapsed: u32, edit waits: Waits) {
  var rows = List.filled(waits.size, List.filled(line.size * group_size, [u32(0); width]))
  @serve(line, elapsed, (plan, slot, row) => { rows[plan][slot] = row })
  for plan, slots in rows {
    for slot, row in slots {
      arrival = line.groups[slot / group_size][slot % group_size].arrival
      for lane in 0..width {
        if arrival[lane] < hour_end { waits[plan][lane].push(row[lane]) }
      }
    }
  }
}

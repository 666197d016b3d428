// Lets a test see each wait of the vector simulation, which otherwise only adds them up.
import ./lanes { Line, WideRow, group_size, hour_end, max_slots, wide_zeros, width }

pub trait Watcher {
  // Gets the positions of a plan and a slot, and the slot's waits under that plan. If it gets them
  // twice, the second time is right. Nobody in the line waits under a plan that's left out.
  see(edit self, plan: Int, slot: Int, waits: WideRow)

  end_line(edit self, line: Line)
}

pub data Nobody {}

pub Nobody is Watcher {
  inline fn see(edit self, _plan: Int, _slot: Int, _waits: WideRow) {}
  inline fn end_line(edit self, _line: Line) {}
}

// Every wait of a batch, by plan and then by lane.
pub type Waits = List<List<List<Int>>>

// `rows` has the latest line's waits, by plan and then by slot.
pub type Recorder { pub readonly waits: Waits, rows: List<List<WideRow>> }

pub fn Recorder.new(plan_count: Size) -> Recorder {
  Recorder {
    waits: List.filled(plan_count, List.filled(width, List<Int>())),
    rows: List.filled(plan_count, List.filled(max_slots, wide_zeros)),
  }
}

pub Recorder is Watcher {
  fn see(edit self, plan: Int, slot: Int, waits: WideRow) { @rows[plan][slot] = waits }

  fn end_line(edit self, line: Line) {
    for plan in 0..@rows.size {
      for slot in 0..line.size * group_size {
        row = replace(edit @rows[plan][slot], wide_zeros)
        arrival = line.groups[slot / group_size][slot % group_size].arrival
        for lane in 0..width {
          if arrival[lane] < hour_end { @waits[plan][lane].push(row[lane]) }
        }
      }
    }
  }
}

// One plan's servers, on each day of a batch, and the waits of the customers that they've served.
import ./cafe { Staff }
import ./lanes { Line, WideRow, group_size, hour_end, width }
import ./servers
import ./totals { Totals }

const wide_zeros: WideRow = [0; width]

// `free` has the times when the servers are free, earliest first. `totals` counts no customers,
// since those are the same for every plan.
pub type Counter { free: List<WideRow>, pub readonly totals: Totals = Totals {} }

pub fn Counter.new(staff: Staff) -> Counter { Counter { free: List.filled(staff, wide_zeros) } }

// Serves a line whose hour began `elapsed` seconds after the last line's. A wait of more than
// `patience` seconds is too long. `watch` gets each slot's position in the line, and its waits.
pub simd fn Counter.serve(
  edit self,
  line: Line,
  elapsed: u32,
  patience: u32,
  watch: fn(Size, WideRow),
) {
  for edit free in @free {
    for lane in 0..width { free[lane] = free[lane].saturating_sub(elapsed) }
  }

  // A line has too few slots for either of these to wrap.
  var waited = [u64(0); width], too_long = wide_zeros
  groups = line.groups[..line.size]
  servers.serve(groups, edit @free, (position, waits) => {
    for at in 0..group_size {
      watch(position * group_size + at, waits[at])
      arrival = groups[position][at].arrival
      for lane in 0..width {
        wait = if u32(arrival[lane]) < hour_end { waits[at][lane] } else { 0 }
        waited[lane] = waited[lane] +% u64(wait)
        too_long[lane] = too_long[lane] +% u32(wait > patience)
      }
    }
  })

  if @free[@free.size - 1].has(u32.max_value()) { panic("no café's line lasts for 2^32 seconds") }
  @totals.seconds_waited += waited.sum(seconds => Int(seconds))
  @totals.kept_too_long += too_long.sum(count => Int(count))
}

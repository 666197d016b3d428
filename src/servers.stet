// Gives each customer to the first server who is free. Each lane keeps its servers' finishing times
// in order, earliest first, by minimums and maximums alone, so nothing branches on the times.
import ./lanes { Group, Slot, group_size, width }

// Seconds since the hour began.
pub trait Time {
  wait_since(self, arrival: u16) -> Self
  plus(self, seconds: u16) -> Self
  in_order(self, other: Self) -> (Self, Self)
}

pub u16 is Time {
  fn wait_since(self, arrival: u16) -> u16 { @saturating_sub(arrival) }
  fn plus(self, seconds: u16) -> u16 { @saturating_add(seconds) }

  // The maximum is whichever one the minimum isn't. With AVX-512, Intel's processors have only one
  // unit for minimums and maximums, and can do this exclusive or on another.
  fn in_order(self, other: u16) -> (u16, u16) {
    least = min(self, other)
    (least, self ^ other ^ least)
  }
}

pub u32 is Time {
  fn wait_since(self, arrival: u16) -> u32 { @saturating_sub(arrival) }
  fn plus(self, seconds: u16) -> u32 { @saturating_add(seconds) }

  fn in_order(self, other: u32) -> (u32, u32) {
    least = min(self, other)
    (least, self ^ other ^ least)
  }
}

// Serves the groups in order, and passes `on_waits` each one's position and waits. `free` has the
// times when the servers are free. One that's too late for T stays at T's largest value, and so
// ends up last in `free`. The caller has to look for it there, since the waits are then wrong.
pub inline fn serve<T: Time + Plain>(
  groups: [Group],
  edit free: [[T; width]],
  on_waits: fn(Size, [[T; width]; group_size]),
) {
  require free.size >= 1

  for position, group in groups {
    var waits = [free[0]; group_size]
    for at in 0..group_size {
      waits[at] = start(edit free[0], group[at])
      for server in 1..free.size { order(edit free[server - 1], edit free[server]) }
    }

    on_waits(position, waits)
  }
}

// Gives the slot's customers to the server who is free at `free`, and returns their waits.
inline fn start<T: Time + Plain>(edit free: [T; width], slot: Slot) -> [T; width] {
  var waits = free
  for lane in 0..width {
    waits[lane] = free[lane].wait_since(slot.arrival[lane])
    free[lane] = waits[lane].plus(slot.soonest_finish[lane])
  }

  waits
}

// Leaves the minimum in `early` and the maximum in `late`.
inline fn order<T: Time + Plain>(edit early: [T; width], edit late: [T; width]) {
  for lane in 0..width { (early[lane], late[lane]) = early[lane].in_order(late[lane]) }
}

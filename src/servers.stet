// Gives each customer to the first server who is free. Each lane keeps its servers' finishing times
// in order, earliest first, by minimums and maximums alone, so nothing branches on the times.
import ./lanes { Group, Slot, group_size, width }

// Seconds since the hour began.
pub trait Time {
  wait_since(self, arrival: u16) -> Self
  plus(self, seconds: u16) -> Self
  in_order(self, other: Self) -> (Self, Self)
}

pub u16 is Time {
  fn wait_since(self, arrival: u16) -> u16 { @saturating_sub(arrival) }
  fn plus(self, seconds: u16) -> u16 { @saturating_add(seconds) }

  // The maximum is whichever one the minimum isn't. With AVX-512, Intel's processors have only one
  // unit for minimums and maximums, and can do this exclusive or on another.
  fn in_order(self, other: u16) -> (u16, u16) {
    least = min(self, other)
    (least, self ^ other ^ least)
  }
}

pub u32 is Time {
  fn wait_since(self, arrival: u16) -> u32 { @saturating_sub(arrival) }
  fn plus(self, seconds: u16) -> u32 { @saturating_add(seconds) }

  fn in_order(self, other: u32) -> (u32, u32) {
    least = min(self, other)
    (least, self ^ other ^ least)
  }
}

// Serves the groups in order, and passes `on_waits` each one's position and waits. `free` has the
// times when the servers are free. One that's too late for T stays at T's largest value, and so
// ends up last in `free`. The caller has to look for it there, since the waits are then wrong.
pub inline fn serve<T: Time + Addable>(
  groups: [Group],
  edit free: [[T; width]],
  on_waits: fn(Int, [[T; width]; group_size]),
) {
  require free.size >= 1

  match free.size {
    1 => serve_few<T, 1>(groups, edit free, on_waits)
    2 => serve_few<T, 2>(groups, edit free, on_waits)
    3 => serve_few<T, 3>(groups, edit free, on_waits)
    else => serve_many(groups, edit free, on_waits)
  }
}

// Sorts each finishing time into place as it comes.
inline fn serve_few<T: Time + Addable, staff>(
  groups: [Group],
  edit free: [[T; width]],
  on_waits: fn(Int, [[T; width]; group_size]),
) {
  require free.size == staff

  var times = load<T, staff>(free, 0)
  for position, group in groups {
    var waits: [[T; width]; group_size] = [[0; width]; group_size]
    for at in 0..group_size {
      waits[at] = start(edit times[0], group[at])
      for server in 1..staff {
        (times[server - 1], times[server]) = in_order(times[server - 1], times[server])
      }
    }

    on_waits(position, waits)
  }

  store(times, edit free, 0)
}

// Four customers can only get the four servers who are free first. So they're served by those
// alone, whose new times are then merged with the rest. That takes nine comparisons for every four
// other servers, where sorting the times in one by one would take sixteen.
inline fn serve_many<T: Time + Addable>(
  groups: [Group],
  edit free: [[T; width]],
  on_waits: fn(Int, [[T; width]; group_size]),
) {
  require free.size >= 4

  var first = load<T, 4>(free, 0)
  for position, group in groups {
    var waits: [[T; width]; group_size] = [[0; width]; group_size]
    for at in 0..group_size by 2 {
      waits[at] = start(edit first[0], group[at])
      (first[0], first[1]) = in_order(first[0], first[1])
      waits[at + 1] = start(edit first[0], group[at + 1])
      (first[0], first[1]) = in_order(first[0], first[1])
      merge_pairs(edit first)
    }

    on_waits(position, waits)

    // The later times stay behind at each merge, so the four earliest come out at the end.
    var end = free.size
    while end >= 8 {
      end -= 4
      merge_at<T, 4>(edit first, edit free, end)
    }

    if end == 5 {
      merge_at<T, 1>(edit first, edit free, 4)
    } else if end == 6 {
      merge_at<T, 2>(edit first, edit free, 4)
    } else if end == 7 {
      merge_at<T, 3>(edit first, edit free, 4)
    }
  }

  store(first, edit free, 0)
}

inline fn merge_at<T: Time + Addable, count>(
  edit first: [[T; width]; 4],
  edit free: [[T; width]],
  from: Size,
) {
  require from + count <= free.size

  var later = load<T, count>(free, from)
  merge(edit first, edit later)
  store(later, edit free, from)
}

// Sorts four times, of which the first two are in order and so are the last two.
inline fn merge_pairs<T: Time + Addable>(edit times: [[T; width]; 4]) {
  (times[0], times[2]) = in_order(times[0], times[2])
  (times[1], times[3]) = in_order(times[1], times[3])
  (times[1], times[2]) = in_order(times[1], times[2])
}

// Batcher's odd-even merge of two sorted runs, which leaves the four earliest times in `early`. If
// `late` has fewer than four, the comparisons with its missing times are left out.
inline fn merge<T: Time + Addable, count>(
  edit early: [[T; width]; 4],
  edit late: [[T; width]; count],
) {
  for at in 0..count { (early[at], late[at]) = in_order(early[at], late[at]) }
  (early[2], late[0]) = in_order(early[2], late[0])
  if count > 1 { (early[3], late[1]) = in_order(early[3], late[1]) }
  (early[1], early[2]) = in_order(early[1], early[2])
  (early[3], late[0]) = in_order(early[3], late[0])
  if count > 2 { (late[1], late[2]) = in_order(late[1], late[2]) }
}

// Copies rows to an array, which can stay in registers.
inline fn load<T: Addable, count>(free: [[T; width]], from: Size) -> [[T; width]; count] {
  require from + count <= free.size

  var times: [[T; width]; count] = [[0; width]; count]
  for at in 0..count { times[at] = free[from + at] }
  times
}

inline fn store<T: Addable, count>(
  times: [[T; width]; count],
  edit free: [[T; width]],
  from: Size,
) {
  require from + count <= free.size

  for at in 0..count { free[from + at] = times[at] }
}

// Gives the slot's customers to the server who is free at `free`, and returns their waits.
inline fn start<T: Time + Addable>(edit free: [T; width], slot: Slot) -> [T; width] {
  var waits = free
  for lane in 0..width {
    waits[lane] = free[lane].wait_since(slot.arrival[lane])
    free[lane] = waits[lane].plus(slot.soonest_finish[lane])
  }

  waits
}

// Returns the minimums and the maximums. Editing two rows in place would keep them out of
// registers.
inline fn in_order<T: Time + Addable>(
  one: [T; width],
  other: [T; width],
) -> ([T; width], [T; width]) {
  var early: [T; width] = [0; width], late: [T; width] = [0; width]
  for lane in 0..width { (early[lane], late[lane]) = one[lane].in_order(other[lane]) }
  (early, late)
}

// Gives each customer to the first server who is free. Each lane keeps its servers' finishing times
// in order, earliest first, by minimums and maximums alone, so nothing branches on the times.
part proofs/servers

import ./lanes { Group, Slot, group_size, visits, width }
import ./plain { free_by }
import ./queue { Instant, is_in_order, is_queue }

// A time in seconds, in 16 bits or in 32. A Counter's times count from the start of the hour, as
// `serve` needs. A ShiftCounter's count from opening time.
pub trait Time {
  limit() -> Int
  seconds(self) -> Int
  wait_since(self, arrival: u16) -> Self
  plus(self, seconds: u16) -> Self
  in_order(self, other: Self) -> (Self, Self)
}

pub u16 is Time {
  fn limit() -> Int { u16.max_value() }
  fn seconds(self) -> Int { self }
  fn wait_since(self, arrival: u16) -> u16 { @saturating_sub(arrival) }
  fn plus(self, seconds: u16) -> u16 { @saturating_add(seconds) }

  // The maximum is whichever one the minimum isn't. With AVX-512, Intel's processors have only one
  // unit for minimums and maximums, and can do this exclusive or on another.
  fn in_order(self, other: u16) -> (u16, u16) {
    least = min(self, other)
    (least, self ^ other ^ least)
  }
}

pub u32 is Time {
  fn limit() -> Int { u32.max_value() }
  fn seconds(self) -> Int { self }
  fn wait_since(self, arrival: u16) -> u32 { @saturating_sub(arrival) }
  fn plus(self, seconds: u16) -> u32 { @saturating_add(seconds) }

  fn in_order(self, other: u32) -> (u32, u32) {
    least = min(self, other)
    (least, self ^ other ^ least)
  }
}

pub trait TalliesWaits<T: Time + Addable> {
  // Each lane's waits so far.
  spec waits(self) -> [[Int]]

  add(edit self, waits: [[T; width]; group_size])
}

// One lane's number from each row.
pub spec fn column<T: Time + Addable>(rows: [[T; width]], lane: Int) -> [Int] {
  opaque

  require 0 <= lane < width
  claim result.size == rows.size
  claim every at in 0..rows.size { result[at] == rows[at][lane].seconds() }

  rows.map(row => row[lane].seconds())
}

pub spec fn are_queues<T: Time + Addable>(rows: [[T; width]]) -> Bool {
  every lane in 0..width { is_queue(column(rows, lane), T.limit()) }
}

// `now` has each lane's queue, once the first `count` groups have been served.
pub spec fn has_served<T: Time + Addable>(
  before: [[T; width]],
  groups: [Group],
  count: Int,
  now: [[T; width]],
) -> Bool {
  opaque
  before.size > 0 and 0 <= count <= groups.size and every lane in 0..width {
    column(now, lane)
      == queue.after(column(before, lane), visits(groups, lane), T.limit(), count * group_size)
  }
}

// `tallied` has each lane's waits for the first `count` groups.
pub spec fn has_tallied<T: Time + Addable>(
  before: [[T; width]],
  groups: [Group],
  count: Int,
  tallied: [[Int]],
) -> Bool {
  opaque
  before.size > 0
    and 0 <= count <= groups.size
    and tallied.size == width
    and every lane in 0..width {
      tallied[lane]
        == queue.waits(column(before, lane), visits(groups, lane), T.limit())[..count * group_size]
    }
}

pub spec fn is_empty(tallied: [[Int]]) -> Bool {
  tallied.size == width and every waits in tallied { waits.is_empty() }
}

// `now` is `earlier`, with these rows added to each lane.
pub spec fn has_added<T: Time + Addable>(
  earlier: [[Int]],
  rows: [[T; width]],
  now: [[Int]],
) -> Bool {
  earlier.size == width
    and now.size == width
    and every lane in 0..width { now[lane] == earlier[lane] + column(rows, lane) }
}

pub spec fn take_time(groups: [Group]) -> Bool {
  every group in groups {
    every slot in group { slot.takes_time() }
  }
}

// Serves the groups in order, and adds their waits to `tally`. `watch` gets each group's position
// and waits. `free` has the times when the servers are free. One that's too late for T stays at T's
// largest value, and so ends up last in `free`. The caller has to look for it there, since the
// waits are then wrong.
pub inline fn serve<T: Time + Addable, S: TalliesWaits<T>>(
  groups: [Group],
  edit free: [[T; width]],
  edit tally: S,
  watch: fn(Int, [[T; width]; group_size]),
) {
  require free.size >= 1
  proved require are_queues(free), take_time(groups), is_empty(tally.waits())
  claim free.size == old free.size and has_served(old free, groups, groups.size, free)
  claim has_tallied(old free, groups, groups.size, tally.waits())

  match free.size {
    1 => serve_few<T, S, 1>(groups, edit free, edit tally, watch)
    2 => serve_few<T, S, 2>(groups, edit free, edit tally, watch)
    3 => serve_few<T, S, 3>(groups, edit free, edit tally, watch)
    else => serve_many(groups, edit free, edit tally, watch)
  }
}

// Sorts each finishing time into place as it comes.
inline fn serve_few<T: Time + Addable, S: TalliesWaits<T>, staff>(
  groups: [Group],
  edit free: [[T; width]],
  edit tally: S,
  watch: fn(Int, [[T; width]; group_size]),
) {
  require free.size == staff
  proved require are_queues(free), take_time(groups), is_empty(tally.waits())
  claim free.size == old free.size and has_served(old free, groups, groups.size, free)
  claim has_tallied(old free, groups, groups.size, tally.waits())

  var times = load<T, staff>(free, 0)
  proof none_are_served(free, groups, tally.waits())
  for position, group in groups {
    proof are_still_queues(free, groups, position, times)
    spec before = times
    waits = serve_one_by_one(edit times, group)
    spec earlier = tally.waits()
    watch(position, waits)
    tally.add(waits)
    proof next_is_served(free, groups, position, before, waits, times, earlier, tally.waits())
  }

  store(times, edit free, 0)
}

inline fn serve_one_by_one<T: Time + Addable, staff>(
  edit times: [[T; width]; staff],
  group: Group,
) -> [[T; width]; group_size] {
  proved require are_queues(times), take_time([group])
  claim is_group_served(old times, group, result, times)

  var waits: [[T; width]; group_size] = [[0; width]; group_size]
  for at in 0..group_size {
    invariant every lane in 0..width {
      column(times, lane)
        == queue.after(column(old times, lane), visits([group], lane), T.limit(), at)
    }

    invariant every lane in 0..width {
      every done in 0..at {
        waits[done][lane].seconds()
          == queue.waits(column(old times, lane), visits([group], lane), T.limit())[done]
      }
    }

    spec before = times
    waits[at] = start(edit times[0], group[at])
    for server in 1..staff {
      (times[server - 1], times[server]) = in_order(times[server - 1], times[server])
    }

    prove every lane in 0..width {
      column(times, lane) == queue.replace_first(
        column(before, lane),
        queue.finish(before[0][lane].seconds(), group[at].visit(lane), T.limit()),
      )
    }
  }

  waits
}

// Four customers can only get the four servers who are free first. So they're served by those
// alone, whose new times are then merged with the rest. That takes nine comparisons for every four
// other servers, where sorting the times in one by one would take sixteen.
inline fn serve_many<T: Time + Addable, S: TalliesWaits<T>>(
  groups: [Group],
  edit free: [[T; width]],
  edit tally: S,
  watch: fn(Int, [[T; width]; group_size]),
) {
  require free.size >= 4
  proved require are_queues(free), take_time(groups), is_empty(tally.waits())
  claim free.size == old free.size and has_served(old free, groups, groups.size, free)
  claim has_tallied(old free, groups, groups.size, tally.waits())

  var first = load<T, 4>(free, 0)
  for position, group in groups {
    spec before = first + free[4..]
    proof are_still_queues(old free, groups, position, before)
    waits = serve_four(edit first, edit free, group)
    spec earlier = tally.waits()
    watch(position, waits)
    tally.add(waits)
    proof next_is_served(
      old free,
      groups,
      position,
      before,
      waits,
      first + free[4..],
      earlier,
      tally.waits(),
    )
  }

  store(first, edit free, 0)
}

inline fn serve_four<T: Time + Addable>(
  edit first: [[T; width]; 4],
  edit free: [[T; width]],
  group: Group,
) -> [[T; width]; group_size] {
  require free.size >= 4
  proved require are_queues(first + free[4..]), take_time([group])
  claim free.size == old free.size
  claim is_group_served(old first + (old free)[4..], group, result, first + free[4..])

  prove every lane in 0..width {
    column(first + free[4..], lane) == column(first, lane) + column(free, lane)[4..]
  }

  waits = serve_in_pairs(edit first, group)
  spec served = first
  merge_with_rest(edit first, edit free)
  prove every lane in 0..width {
    column(first + free[4..], lane) == column(first, lane) + column(free, lane)[4..]
  }

  prove every lane in 0..width {
    before = column(old first + (old free)[4..], lane)
    column(first + free[4..], lane)
        == queue.after(before, visits([group], lane), T.limit(), group_size)
      and column(waits, lane) == queue.waits(before, visits([group], lane), T.limit())
  } by {
    queue.front_serves_alone(
      column(old first, lane),
      column(old free, lane)[4..],
      visits([group], lane),
      T.limit(),
      column(first + free[4..], lane),
    )
  }

  waits
}

// Serves a group as if there were only these four servers.
inline fn serve_in_pairs<T: Time + Addable>(
  edit first: [[T; width]; 4],
  group: Group,
) -> [[T; width]; group_size] {
  proved require are_queues(first), take_time([group])
  claim is_group_served(old first, group, result, first), are_queues(first)

  var waits: [[T; width]; group_size] = [[0; width]; group_size]
  for at in 0..group_size by 2 {
    (waits[at], waits[at + 1]) = serve_pair(edit first, group[at], group[at + 1])
  }

  prove every lane in 0..width {
    column(first, lane) == queue.after(column(old first, lane), visits([group], lane), T.limit(), 4)
      and column(waits, lane)
        == queue.waits(column(old first, lane), visits([group], lane), T.limit())
  } by {
    unfold queue.after(column(old first, lane), visits([group], lane), T.limit(), 4) 5
  }

  waits
}

inline fn serve_pair<T: Time + Addable>(
  edit first: [[T; width]; 4],
  one: Slot,
  next: Slot,
) -> ([T; width], [T; width]) {
  proved require are_queues(first), one.takes_time(), next.takes_time()
  claim are_queues(first)
  claim every lane in 0..width {
    before = column(old first, lane)
    between = queue.replace_first(before, queue.finish(before[0], one.visit(lane), T.limit()))
    column(first, lane)
        == queue.replace_first(between, queue.finish(between[0], next.visit(lane), T.limit()))
      and result.0[lane].seconds() == queue.wait(before[0], one.visit(lane))
      and result.1[lane].seconds() == queue.wait(between[0], next.visit(lane))
  }

  one_waits = start(edit first[0], one)
  (first[0], first[1]) = in_order(first[0], first[1])
  next_waits = start(edit first[0], next)
  (first[0], first[1]) = in_order(first[0], first[1])
  merge_pairs(edit first)
  (one_waits, next_waits)
}

// `first` stands for the first four rows of `free`. The later times stay behind at each merge, so
// the four earliest come out at the end.
inline fn merge_with_rest<T: Time + Addable>(edit first: [[T; width]; 4], edit free: [[T; width]]) {
  require free.size >= 4
  proved require is_merging(first, free, free.size)
  claim free.size == old free.size
  claim is_merging(first, free, 4), has_same_times(first, free, old first, old free)

  var end = free.size
  while end >= 8 {
    // No time is lost, and the rows from `end` on are in their final order.
    invariant is_merging(first, free, end) and has_same_times(first, free, old first, old free)

    end -= 4
    merge_at<T, 4>(edit first, edit free, end)
  }

  if end == 5 {
    merge_at<T, 1>(edit first, edit free, 4)
  } else if end == 6 {
    merge_at<T, 2>(edit first, edit free, 4)
  } else if end == 7 {
    merge_at<T, 3>(edit first, edit free, 4)
  }
}

inline fn merge_at<T: Time + Addable, count>(
  edit first: [[T; width]; 4],
  edit free: [[T; width]],
  from: Size,
) {
  require from + count <= free.size
  proved require from >= 4, is_merging(first, free, from + count)
  claim free.size == old free.size
  claim is_merging(first, free, from), has_same_times(first, free, old first, old free)

  var later = load<T, count>(free, from)
  spec loaded = later
  merge(edit first, edit later)
  store(later, edit free, from)
  prove every lane in 0..width {
    was = column(old free, lane)
    was[4..] == was[4..from] + column(loaded, lane) + was[from + count..]
      and column(free, lane)[4..] == was[4..from] + column(later, lane) + was[from + count..]
  }
}

// Sorts four times, of which the first two are in order and so are the last two.
inline fn merge_pairs<T: Time + Addable>(edit times: [[T; width]; 4]) {
  (times[0], times[2]) = in_order(times[0], times[2])
  (times[1], times[3]) = in_order(times[1], times[3])
  (times[1], times[2]) = in_order(times[1], times[2])
}

// Batcher's odd-even merge of two sorted runs, which leaves the four earliest times in `early`. If
// `late` has fewer than four, the comparisons with its missing times are left out.
inline fn merge<T: Time + Addable, count>(
  edit early: [[T; width]; 4],
  edit late: [[T; width]; count],
) {
  proved require every lane in 0..width {
    is_in_order(column(early, lane)) and is_in_order(column(late, lane))
  }

  claim every lane in 0..width { is_in_order(column(early, lane) + column(late, lane)) }
  claim every lane in 0..width {
    (old late)[0][lane].seconds() <= late[0][lane].seconds()
      and late[count - 1][lane].seconds()
        == max((old early)[3][lane].seconds(), (old late)[count - 1][lane].seconds())
  }

  claim every lane in 0..width {
    every at: Instant {
      free_by(column(early, lane), at.time) + free_by(column(late, lane), at.time)
        == free_by(column(old early, lane), at.time) + free_by(column(old late, lane), at.time)
    }
  }

  for at in 0..count { (early[at], late[at]) = in_order(early[at], late[at]) }
  (early[2], late[0]) = in_order(early[2], late[0])
  if count > 1 { (early[3], late[1]) = in_order(early[3], late[1]) }
  (early[1], early[2]) = in_order(early[1], early[2])
  (early[3], late[0]) = in_order(early[3], late[0])
  if count > 2 { (late[1], late[2]) = in_order(late[1], late[2]) }
}

// Copies rows to an array, which can stay in registers.
inline fn load<T: Addable, count>(free: [[T; width]], from: Size) -> [[T; width]; count] {
  require from + count <= free.size

  var times: [[T; width]; count] = [[0; width]; count]
  for at in 0..count { times[at] = free[from + at] }
  times
}

inline fn store<T: Addable, count>(
  times: [[T; width]; count],
  edit free: [[T; width]],
  from: Size,
) {
  require from + count <= free.size

  for at in 0..count { free[from + at] = times[at] }
}

// Gives the slot's customers to the server who is free at `free`, and returns their waits.
inline fn start<T: Time + Addable>(edit free: [T; width], slot: Slot) -> [T; width] {
  claim every lane in 0..width {
    result[lane].seconds() == queue.wait((old free)[lane].seconds(), slot.visit(lane))
      and free[lane].seconds()
        == queue.finish((old free)[lane].seconds(), slot.visit(lane), T.limit())
  }

  var waits = free
  for lane in 0..width {
    waits[lane] = free[lane].wait_since(slot.arrival[lane])
    free[lane] = waits[lane].plus(slot.soonest_finish[lane])
  }

  waits
}

// Returns the minimums and the maximums. Editing two rows in place would keep them out of
// registers.
pub inline fn in_order<T: Time + Addable>(
  one: [T; width],
  other: [T; width],
) -> ([T; width], [T; width]) {
  claim every lane in 0..width {
    result.0[lane].seconds() == min(one[lane].seconds(), other[lane].seconds())
      and result.1[lane].seconds() == max(one[lane].seconds(), other[lane].seconds())
  }

  var early: [T; width] = [0; width], late: [T; width] = [0; width]
  for lane in 0..width { (early[lane], late[lane]) = one[lane].in_order(other[lane]) }
  (early, late)
}

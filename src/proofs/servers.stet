part of servers

// In each lane, serving the group takes the queue from `before` to `after`, with these waits.
pub spec fn is_group_served<T: Time + Addable>(
  before: [[T; width]],
  group: Group,
  waits: [[T; width]],
  after: [[T; width]],
) -> Bool {
  opaque
  before.size > 0 and every lane in 0..width {
    visits = lanes.visits([group], lane)
    column(after, lane) == queue.after(column(before, lane), visits, T.limit(), group_size)
      and column(waits, lane) == queue.waits(column(before, lane), visits, T.limit())
  }
}

// Both runs are in order, and the rows from `end` on come after all of `first`.
spec fn is_merging<T: Time + Addable>(
  first: [[T; width]; 4],
  free: [[T; width]],
  end: Int,
) -> Bool {
  4 <= end <= free.size and every lane in 0..width {
    is_in_order(column(first, lane))
      and is_in_order(column(free, lane)[4..])
      and (end == free.size or first[3][lane].seconds() <= free[end][lane].seconds())
  }
}

spec fn has_same_times<T: Time + Addable>(
  first: [[T; width]; 4],
  free: [[T; width]],
  first_before: [[T; width]; 4],
  free_before: [[T; width]],
) -> Bool {
  free.size >= 4 and free_before.size >= 4 and every lane in 0..width {
    every at: Instant {
      free_by(column(first, lane), at.time) + free_by(column(free, lane)[4..], at.time)
        == free_by(column(first_before, lane), at.time)
          + free_by(column(free_before, lane)[4..], at.time)
    }
  }
}

proof fn none_are_served<T: Time + Addable>(free: [[T; width]], groups: [Group], tallied: [[Int]]) {
  require free.size > 0, is_empty(tallied)
  claim has_served(free, groups, 0, free), has_tallied(free, groups, 0, tallied)
}

pub proof fn are_still_queues<T: Time + Addable>(
  before: [[T; width]],
  groups: [Group],
  count: Int,
  now: [[T; width]],
) {
  require are_queues(before), has_served(before, groups, count, now)
  claim are_queues(now), now.size == before.size

  prove every lane in 0..width { is_queue(column(now, lane), T.limit()) } by {
    queue.stays_a_queue(column(before, lane), visits(groups, lane), T.limit(), count * group_size)
  }
}

proof fn next_is_served<T: Time + Addable>(
  first: [[T; width]],
  groups: [Group],
  position: Int,
  before: [[T; width]],
  waits: [[T; width]],
  after: [[T; width]],
  earlier: [[Int]],
  tallied: [[Int]],
) {
  require has_tallied(first, groups, position, earlier), has_added(earlier, waits, tallied)
  require has_served(first, groups, position, before), 0 <= position < groups.size
  require is_group_served(before, groups[position], waits, after)
  claim has_served(first, groups, position + 1, after),
    has_tallied(first, groups, position + 1, tallied)

  from = position * group_size
  prove every lane in 0..width {
    column(after, lane)
        == queue.after(column(first, lane), visits(groups, lane), T.limit(), from + group_size)
      and column(waits, lane)
        == queue.waits(column(first, lane), visits(groups, lane), T.limit())[from
          ..from + group_size]
  } by {
    prove visits([groups[position]], lane) == visits(groups, lane)[from..from + group_size]
    queue.carries_on(column(first, lane), visits(groups, lane), T.limit(), from, from + group_size)
  }
}

// What one lane of the vector code does, as a model for proofs. Nothing here runs.
//
// A queue is the times when the servers are free, earliest first. Times stop at a `limit`, which is
// the largest number that a lane holds.
import ./plain { free_by }

// One lane's place in a slot.
pub spec data Visit { arrival: u16, soonest_finish: u16 }

// An `every` over this type covers all times, where one over Int stops at 64 bits.
pub spec data Instant { time: Int }

pub spec fn is_in_order(times: [Int]) -> Bool {
  every j in 0..times.size {
    every i in 0..j { times[i] <= times[j] }
  }
}

pub spec fn is_queue(free: [Int], limit: Int) -> Bool {
  free.size > 0 and is_in_order(free) and 0 <= free[0] and free[free.size - 1] <= limit
}

pub spec fn wait(first_free: Int, visit: Visit) -> Int { max(first_free - visit.arrival, 0) }

// Nobody finishes before they start, so this is never before `first_free`.
pub spec fn finish(first_free: Int, visit: Visit, limit: Int) -> Int {
  min(wait(first_free, visit) + visit.soonest_finish, limit)
}

// Drops the first time, and sorts a later one into place.
pub spec fn replace_first(free: [Int], time: Int) -> [Int] {
  opaque

  claim result.size == free.size
  claim every i in 0..free.size {
    result[i]
      == if i + 1 < free.size { min(max(free[i], time), free[i + 1]) } else { max(free[i], time) }
  }

  range_list(0, free.size).map(i => {
    if i + 1 < free.size { min(max(free[i], time), free[i + 1]) } else { max(free[i], time) }
  })
}

// The queue once the first `count` visits have been given a server.
pub spec fn after(free: [Int], visits: [Visit], limit: Int, count: Int) -> [Int] {
  opaque

  require free.size > 0, 0 <= count <= visits.size
  decreases count
  claim result.size == free.size

  if count == 0 { return free }
  before = after(free, visits, limit, count - 1)
  replace_first(before, finish(before[0], visits[count - 1], limit))
}

// Each visit's wait.
pub spec fn waits(free: [Int], visits: [Visit], limit: Int) -> [Int] {
  opaque

  require free.size > 0
  claim result.size == visits.size
  claim every at in 0..visits.size {
    result[at] == wait(after(free, visits, limit, at)[0], visits[at])
  }

  range_list(0, visits.size).map(at => wait(after(free, visits, limit, at)[0], visits[at]))
}

// In a queue, the servers who are free by any time are those at the front.
pub proof fn front_is_free(free: [Int], time: Int) {
  require is_in_order(free)
  claim every i in 0..free.size { (free[i] <= time) == (i < free_by(free, time)) }
}

pub proof fn same_counts_are_equal(one: [Int], other: [Int]) {
  require is_in_order(one), is_in_order(other), one.size == other.size
  require every at: Instant { free_by(one, at.time) == free_by(other, at.time) }
  claim one == other

  prove every i in 0..one.size { one[i] == other[i] } by {
    at = Instant { time: min(one[i], other[i]) }
    prove free_by(one, at.time) == free_by(other, at.time)
    front_is_free(one, at.time)
    front_is_free(other, at.time)
  }
}

pub proof fn replacing_counts(free: [Int], time: Int, deadline: Int) {
  require free.size > 0, is_in_order(free), free[0] <= time
  claim free_by(replace_first(free, time), deadline)
    == free_by(free, deadline) - Int(free[0] <= deadline) + Int(time <= deadline)

  front_is_free(free, deadline)
}

pub proof fn stays_a_queue(free: [Int], visits: [Visit], limit: Int, count: Int) {
  require is_queue(free, limit), 0 <= count <= visits.size
  decreases count
  claim is_queue(after(free, visits, limit, count), limit)

  if count > 0 { stays_a_queue(free, visits, limit, count - 1) }
}

// Serving more visits carries on from where the earlier ones left the queue.
pub proof fn carries_on(free: [Int], visits: [Visit], limit: Int, from: Int, to: Int) {
  require free.size > 0, 0 <= from <= to <= visits.size

  spec between = after(free, visits, limit, from)
  claim after(free, visits, limit, to) == after(between, visits[from..to], limit, to - from)
  claim waits(free, visits, limit)[from..to] == waits(between, visits[from..to], limit)

  prove every count in from..to + 1 {
    after(free, visits, limit, count) == after(between, visits[from..to], limit, count - from)
  }
}

pub spec fn take_time(visits: [Visit]) -> Bool {
  every visit in visits { visit.arrival <= visit.soonest_finish }
}

// A few visits only reach as many of the servers at the front, so the rest can be merged in later.
pub proof fn front_serves_alone(
  front: [Int],
  rest: [Int],
  visits: [Visit],
  limit: Int,
  merged: [Int],
) {
  require is_queue(front + rest, limit), 0 < visits.size <= front.size, take_time(visits)
  require is_in_order(merged), merged.size == front.size + rest.size
  require every at: Instant {
    free_by(merged, at.time)
      == free_by(after(front, visits, limit, visits.size), at.time) + free_by(rest, at.time)
  }

  claim merged == after(front + rest, visits, limit, visits.size)
  claim waits(front, visits, limit) == waits(front + rest, visits, limit)

  prove every count in 0..visits.size {
    after(front, visits, limit, count)[0] == after(front + rest, visits, limit, count)[0]
  } by {
    front_keeps_up(front, rest, visits, limit, count, 0)
  }

  whole = after(front + rest, visits, limit, visits.size)
  prove every at: Instant { free_by(merged, at.time) == free_by(whole, at.time) } by {
    front_keeps_up(front, rest, visits, limit, visits.size, at.time)
  }

  stays_a_queue(front + rest, visits, limit, visits.size)
  same_counts_are_equal(merged, whole)
}

proof fn front_keeps_up(
  front: [Int],
  rest: [Int],
  visits: [Visit],
  limit: Int,
  count: Int,
  time: Int,
) {
  require is_queue(front + rest, limit), front.size > 0, take_time(visits)
  require 0 <= count <= min(visits.size, front.size)
  decreases count

  spec part = after(front, visits, limit, count)
  spec whole = after(front + rest, visits, limit, count)
  claim every i in 0..front.size - count { part[i] == whole[i] }
  claim free_by(whole, time) == free_by(part, time) + free_by(rest, time)

  if count > 0 {
    front_keeps_up(front, rest, visits, limit, count - 1, time)
    stays_a_queue(front, visits, limit, count - 1)
    before = after(front, visits, limit, count - 1)
    done = finish(before[0], visits[count - 1], limit)
    replacing_counts(before, done, time)
    replacing_counts(after(front + rest, visits, limit, count - 1), done, time)
  }
}

// A day so far, as a model for proofs. It ties the lanes' queues, whose times count from the start
// of the hour, to the plain simulation of the same customers. Nothing here runs.
part proofs/so_far

import ./cafe { Hour, Staff, seconds_per_hour }
import ./lanes { hour_end }
import ./odds { max_service }
import ./plain { Customer, free_after, free_by, waits_of }
import ./queue { Instant, Visit, is_queue }

// `now` is in seconds since `hour` began. Nobody who is still to come arrives before it.
pub spec data DaySoFar { customers: [Customer], hour: Hour, now: u16 }

pub spec fn is_customer(visit: Visit) -> Bool { visit.arrival < hour_end }

// A customer, or else an empty place.
pub spec fn is_sound(visit: Visit) -> Bool {
  if is_customer(visit) {
    visit.arrival <= visit.soonest_finish <= visit.arrival + max_service
  } else {
    visit.arrival == hour_end and visit.soonest_finish == hour_end
  }
}

pub spec fn customer_of(visit: Visit, hour: Hour) -> Customer {
  Customer {
    arrival: u32(hour * seconds_per_hour + visit.arrival),
    service: u32(max(visit.soonest_finish - visit.arrival, 0)),
  }
}

// Whether these visits can come next. Any empty places are at the end, as they're the latest.
pub spec fn DaySoFar.leads_to(self, visits: [Visit]) -> Bool {
  every at, visit in visits {
    is_sound(visit) and visit.arrival >= if at == 0 { @now } else { visits[at - 1].arrival }
  }
}

pub spec fn came(visits: [Visit]) -> Int { visits.count(visit => is_customer(visit)) }

pub spec fn DaySoFar.after(self, visits: [Visit]) -> DaySoFar {
  opaque

  decreases visits.size
  claim result.hour == @hour
  claim result.now == if visits.size == 0 { @now } else { visits[visits.size - 1].arrival }
  claim result.customers.size == @customers.size + came(visits)
  claim result.customers[..@customers.size] == @customers

  last = visits.last() else return self
  before = @after(visits[..visits.size - 1]).customers
  customers = if is_customer(last) { before + [customer_of(last, @hour)] } else { before }
  DaySoFar { customers, hour: @hour, now: last.arrival }
}

// The plain simulation's waits for the customers among these visits.
pub spec fn DaySoFar.waits(self, visits: [Visit], staff: Staff) -> [Int] {
  waits_of(@after(visits).customers, staff)[@customers.size..]
}

// How many servers the plain simulation has busy, at a time that counts from the hour's start.
pub spec fn DaySoFar.busy(self, staff: Staff, time: Int) -> Int {
  staff - free_by(free_after(@customers, staff), @hour * seconds_per_hour + time)
}

// From now on, this queue has as many servers busy as the plain simulation has.
pub spec fn DaySoFar.matches(self, free: [Int], staff: Staff, limit: Int) -> Bool {
  opaque
  free.size == staff
    and is_queue(free, limit)
    and free[staff - 1] <= hour_end + max_service * @customers.size
    and every at: Instant {
      at.time < @now or staff - free_by(free, at.time) == @busy(staff, at.time)
    }
}

// Serving visits in a lane gives each customer the plain simulation's wait, unless a time reaches
// the limit.
pub proof fn serving_is_plain(
  day: DaySoFar,
  free: [Int],
  staff: Staff,
  visits: [Visit],
  limit: Int,
) {
  require day.matches(free, staff, limit), free.size == staff, day.leads_to(visits)

  spec after = queue.after(free, visits, limit, visits.size)
  spec waits = queue.waits(free, visits, limit)

  require after[staff - 1] < limit

  claim day.after(visits).matches(after, staff, limit)
  claim waits[..came(visits)] == day.waits(visits, staff)
  claim every wait in waits[came(visits)..] { wait == max(after[0] - hour_end, 0) }

  serving_some(day, free, staff, visits, limit, visits.size)
  prove visits[..visits.size] == visits
}

// An hour of a batch's days, as a model for proofs. It says what the lanes of a line have to hold.
// Nothing here runs.
import ./cafe { Hour }
import ./lanes { Group, Line, Row, Slot, group_size, hour_end, width }
import ./made_up { Source, Stream }
import ./odds { max_service, ticks_per_second }
import ./queue { Visit }

// The first `count` lanes have the days from `first_day` on, and nobody comes in the others.
pub spec data BatchHour { source: Source, first_day: Int, count: Int, hour: Hour, mean_gap: F32 }

pub spec fn BatchHour.stream(self, lane: Int) -> Stream {
  opaque

  claim identical(result.source, @source) and identical(result.mean_gap, @mean_gap)
  claim result.hour == @hour and result.is_open == (lane < @count)

  @source.stream(@first_day + lane, @hour, @mean_gap, lane < @count)
}

// A customer, or an empty place for an arrival that's too late.
pub spec fn place_for(arrival: Int, service: Int) -> Visit {
  if arrival >= hour_end { return Visit { arrival: hour_end, soonest_finish: hour_end } }
  Visit { arrival: u16.wrap(arrival), soonest_finish: u16.wrap(arrival + service) }
}

pub spec fn visit_of(stream: Stream, throw: Int) -> Visit {
  opaque
  place_for(stream.ticks_after(throw + 1) / ticks_per_second, stream.service(throw))
}

// How many customers the throws from `first` up to `end` bring.
pub spec fn came_in(stream: Stream, first: Int, end: Int) -> Int {
  stream.customers_after(end).size - stream.customers_after(first).size
}

// The lane's arrival and service time are good enough to stand for this throw's.
pub spec fn stands_for(arrival: Int, service: Int, stream: Stream, throw: Int) -> Bool {
  0 <= service <= max_service
    and if stream.is_over_after(throw + 1) {
      arrival >= hour_end
    } else {
      arrival == stream.ticks_after(throw + 1) / ticks_per_second
        and service == stream.service(throw)
    }
}

pub proof fn place_is_right(arrival: Int, service: Int, stream: Stream, throw: Int) {
  require stands_for(arrival, service, stream, throw), throw >= 0
  claim place_for(arrival, service) == visit_of(stream, throw)
  claim (arrival >= hour_end) == stream.is_over_after(throw + 1)
  claim came_in(stream, throw, throw + 1) == Int(arrival < hour_end)

  unfold visit_of(stream, throw)
  unfold stream.customers_after(throw + 1)
}

pub spec fn BatchHour.has_slot(self, slot: Slot, throw: Int) -> Bool {
  opaque
  every lane in 0..width { slot.visit(lane) == visit_of(@stream(lane), throw) }
}

pub spec fn BatchHour.has_group(self, group: Group, first: Int) -> Bool {
  every at in 0..group_size { @has_slot(group[at], first + at) }
}

// Each lane has the number of its customers among these throws.
pub spec fn BatchHour.has_counts(self, customers: Row, first: Int, end: Int) -> Bool {
  opaque
  every lane in 0..width {
    customers[lane] == came_in(@stream(lane), first, end) and customers[lane] <= end - first
  }
}

pub spec fn BatchHour.has_groups(self, line: Line, first: Int) -> Bool {
  every position in 0..line.size {
    @has_group(line.groups[position], first + position * group_size)
  }
}

// The line has each lane's throws from `first` up to `end`.
pub spec fn BatchHour.has_line(self, line: Line, first: Int, end: Int) -> Bool {
  0 <= first
    and end == first + line.size * group_size
    and @has_groups(line, first)
    and @has_counts(line.customers, first, end)
}

pub spec fn BatchHour.is_over_after(self, throws: Int) -> Bool {
  every lane in 0..width { @stream(lane).is_over_after(throws) }
}

// Looks up an order's time from its customer's rolls, in place of a logarithm and a square root.
// The answer is exactly that of `odds.service`.
//
// The rolls are split into cells so small that the time falls by at most a second across each, and
// a cell's entry says where it falls. Times change fastest at the two ends of the rolls' range. As
// signed numbers both ends are near 0, so the leading bits of a float make cells of the right size.
// This relies on a larger roll never giving a longer time, which test/every_roll.stet checks.
import ./odds { Kind, max_service, ticket_count }

// A roll's top 25 bits, with a sign. A float holds it exactly.
type Position = Int where -(1 << 24) <= it < 1 << 24

const position_shift = 7

// With only 14 bits for the seconds, not even a wrong entry could give more than `max_service`. So
// the proofs about serving hold for any table.
const seconds_shift = 18

// An entry's index is a float's sign, its exponent and 8 bits of its fraction. The kind of order
// replaces the top three bits of the exponent, which a Position doesn't need.
const fraction_bits = 8
const entry_count = 1 << (9 + fraction_bits)
const kind_shift = 28
const max_kinds = 8
const kind_mask = u32((max_kinds - 1) << kind_shift)

// The tickets are split into bands, each of which has at most two kinds.
const ticket_shift = 15
const band_count = 32
const band_size = ticket_count / band_count

pub type Bands = [u32; band_count]

// Both tables turn a comparison into a carry, with sums that are meant to wrap. A band plus a
// ticket has the kind under `kind_mask`, and an entry minus a Position has the seconds in its top
// 14 bits.
pub type ServiceTable { pub readonly bands: Bands, pub readonly entries: Entries }

pub type Entries = List<u32> where it.size >= entry_count

// A list of zeros of 1 MB takes memory only for the pages that are used, where a smaller one takes
// its full size. So with this padding, the kinds that a menu doesn't have cost nothing.
const padded_entry_count = 1 << 18

// Returns none for a menu that doesn't fit: one with over eight kinds, with a typical time of over
// about nine minutes, or with kinds so rare that three share a band.
pub fn ServiceTable.of(kinds: [Kind]) -> ServiceTable? {
  if kinds.size > max_kinds { return none }
  var bands: Bands = [0; band_count], entries = List.filled(padded_entry_count, u32(0))
  for band in 0..band_count { bands[band] = try band_from(kinds, band * band_size) }
  for number, kind in kinds {
    var first = -(1 << 24)
    while first < 1 << 24 {
      last = end_of_cell(first)
      entries[index(i32(first), u32(number << kind_shift))] = try entry(first, last, kind.scale)
      first = last + 1
    }
  }

  ServiceTable { bands, entries }
}

// Returns the seconds that an order takes. The parts of the table are passed separately so that
// vector code can keep the bands in registers.
pub inline fn look_up(bands: Bands, entries: Entries, gap_roll: u32, service_roll: u32) -> u32 {
  claim result <= max_service

  // This is `odds.ticket` shifted left, and a stray top bit that can't reach the kind.
  ticket = (gap_roll <<% (ticket_shift + 8)) | ((service_roll <<% 24) >> (24 - ticket_shift))
  kind = bands[Int((gap_roll >> 3) % band_count)] +% ticket
  position = i32.wrap(service_roll) >> position_shift
  (entries[index(position, kind)] -% u32.wrap(position)) >> seconds_shift
}

inline fn index(position: i32, kind: u32) -> Int {
  ((F32(position).bits() & ~kind_mask) | (kind & kind_mask)) >> (23 - fraction_bits)
}

fn band_from(kinds: [Kind], first_ticket: Int) -> u32? {
  end = first_ticket + band_size
  next = kinds.count(kind => kind.first_ticket <= first_ticket)
  next_from = match kinds.count(kind => kind.first_ticket < end) - next {
    0 => end
    1 => Int(kinds[next].first_ticket)
    else => return none
  }

  u32.wrap((next << kind_shift) - (next_from << ticket_shift))
}

// Returns the last position in the cell that starts at `first`.
fn end_of_cell(first: Position) -> Position {
  size = 1 << max(first.abs().bit_width() - 1 - fraction_bits, 0)
  if first >= 0 { first + size - 1 } else { first + -first % size }
}

// Returns none if the time falls by more than a second across the cell.
fn entry(first: Position, last: Position, scale: F32) -> u32? {
  seconds = seconds_at(first, scale)
  lasts_until = match seconds - seconds_at(last, scale) {
    0 => last
    1 => last_with(seconds, first, last, scale)
    else => return none
  }

  u32.wrap((seconds << seconds_shift) + lasts_until)
}

// Finds the last position whose time is `seconds`, given that `first`'s is and `last`'s isn't.
fn last_with(seconds: Int, first: Position, last: Position, scale: F32) -> Position {
  var low = first, high = last
  while high - low > 1 {
    middle = low + (high - low) / 2
    if seconds_at(middle, scale) == seconds { low = middle } else { high = middle }
  }

  low
}

fn seconds_at(position: Position, scale: F32) -> Int {
  odds.service(u32.wrap(position) <<% position_shift, scale)
}

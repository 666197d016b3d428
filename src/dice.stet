// The random numbers. Each function here is for one lane, and uses only operations that vectors
// have, so that a day gets the same numbers whether it's played alone or beside others.
import random
import ./cafe { Hour, max_hours }

pub type Day = Int where 0 <= it <= u32.max_value()

// Returns the starting state for `roll`. Each hour of each day has its own, so a lane that rolls
// on while slower lanes finish their hour doesn't change its later customers.
pub inline fn start(seed: u64, day: Day, hour: Hour) -> (u32, u32, u32) {
  var rng = random.stream(seed, day * max_hours + hour)
  first = rng.next()
  (u32.wrap(first), u32(first >> 32), u32.wrap(rng.next()))
}

// Returns 32 random bits, by Chris Doty-Humphrey's sfc32. `count` is the number of earlier rolls.
// The state is three separate words so that lanes can keep each word in a vector.
pub inline fn roll(edit a: u32, edit b: u32, edit c: u32, count: u32) -> u32 {
  bits = a +% b +% count
  a = b ^ (b >> 9)
  b = c +% (c <<% 3)
  c = c.rotate_left(21) +% bits
  bits
}

// Turns the top 23 bits of a roll into an exponential variate with a mean of 1. The result is above
// 0 and below 16.7, and is within 0.00005 of -ln(u), for a u that's uniform between 0 and 1.
pub inline fn exponential(bits: u32) -> F32 {
  // The float's own fields split u into (1 - t) / 2^halvings, with t above 0 and at most 1/2.
  fields = F32(i32((bits >> 8) | 1)).bits()
  t = 1.0 - F32.from_bits((fields & 0x007f_ffff) | 0x3f00_0000)

  // A Chebyshev fit of -ln(1 - t) / t.
  ratio = 1.0000386 + t * (0.4961759 + t * (0.391693 + t * (-0.0442895 + t * 0.7313796)))
  log_of_halvings(fields >> 23) + t * ratio
}

// The exponent is from 127 to 150, so its low five bits are enough to tell which.
inline fn plain_log_of_halvings(exponent: u32) -> F32 {
  F32(i32((150 -% exponent) % 32)) * 0.6931472
}

// AVX-512 reads a table of 32 floats in one instruction. Other processors multiply more quickly.
inline fn log_of_halvings(exponent: u32) -> F32 {
  claim same as plain_log_of_halvings

  prove every low_bits in 0..32 {
    identical(logs_by_exponent[low_bits], plain_log_of_halvings(u32(low_bits)))
  }

  if has_avx512() { logs_by_exponent[Int(exponent % 32)] } else { plain_log_of_halvings(exponent) }
}

const logs_by_exponent = list_logs()

fn list_logs() -> [F32; 32] {
  var logs = [F32(0); 32]
  for exponent in 0..32 { logs[exponent] = plain_log_of_halvings(u32(exponent)) }
  logs
}

part of tally

// The sums over `all` are those over its first `kept`, and `wait` for each of the others.
spec fn splits(all: [Int], kept: Int, wait: Int, patience: Int) -> Bool {
  empty = all.size - kept
  0 <= kept <= all.size
    and all.sum() == all[..kept].sum() + empty * wait
    and high_bytes_of(all) == high_bytes_of(all[..kept]) + empty * (wait / 256)
    and low_halves_of(all) == low_halves_of(all[..kept]) + empty * (wait % 65_536)
    and high_halves_of(all) == high_halves_of(all[..kept]) + empty * (wait / 65_536)
    and all.count(each => each > patience)
      == all[..kept].count(each => each > patience) + if wait > patience { empty } else { 0 }
}

proof fn equal_tail(all: [Int], kept: Int, wait: Int, patience: Int) {
  require 0 <= kept <= all.size, every each in all[kept..] { each == wait }
  decreases all.size - kept
  claim splits(all, kept, wait, patience)

  if kept < all.size { equal_tail(all, kept + 1, wait, patience) }
}

spec fn are_sums_in_range(waits: [Int], patience: Int) -> Bool {
  0 <= high_bytes_of(waits) <= 255 * waits.size
    and 0 <= waits.sum() - 256 * high_bytes_of(waits) <= 255 * waits.size
    and 0 <= waits.count(wait => wait > patience) <= waits.size
    and (waits.sum() > 0 or every wait in waits { wait == 0 })
}

proof fn halves_fit(waits: [Int]) {
  require every wait in waits { 0 <= wait <= u32.max_value() }
  claim 0 <= low_halves_of(waits) <= 65_535 * waits.size,
    0 <= high_halves_of(waits) <= 65_535 * waits.size
  claim 65_536 * high_halves_of(waits) + low_halves_of(waits) == waits.sum()
}

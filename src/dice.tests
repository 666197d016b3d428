test "the rolls are sfc32's" {
  var a: u32 = 1, b: u32 = 2, c: u32 = 3, rolls = List<u32>()
  for count in 0..5 { rolls.push(roll(edit a, edit b, edit c, u32(count))) }
  expect rolls == [3, 30, 56623160, 113384748, 3280096061]
}

test "no two hours, days or seeds start alike" {
  var starts = Set<(u32, u32, u32)>()
  for seed in 0..4 {
    for day in 0..50 {
      for hour in 0..24 { starts.add(start(u64(seed), day, hour)) }
    }
  }

  expect starts.size == 4 * 50 * 24
}

fn expect_logarithm(bits: u32) {
  uniform = (F64(bits >> 9) + 0.5) / 8_388_608.0
  drawn = F64(exponential(bits))
  expect (drawn + uniform.ln()).abs() < 0.00005
  expect 0.0 < drawn < 16.7
}

test "an exponential variate is minus the logarithm of a uniform one" {
  for bits in 0..=u32.max_value() by 65_537 { expect_logarithm(u32(bits)) }

  // The float's exponent changes at each power of two.
  for power in 0..32 {
    expect_logarithm(u32(1) << power)
    expect_logarithm((u32(1) << power) - 1)
  }
}

test "the table has each exponent's logarithm" {
  for halvings in 0..24 {
    expect logs_by_exponent[(150 - halvings) % 32] == F32(halvings) * 0.6931472
    expect log_of_halvings(u32(150 - halvings)) == F32(halvings) * 0.6931472
  }
}

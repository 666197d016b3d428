fn zeros_then_ones<count>(zeros: Int) -> [[u16; width]; count] {
  var times = [[u16(1); width]; count]
  for at in 0..zeros.clamp(0, count) { times[at] = [0; width] }
  times
}

fn expect_merges<count>() {
  for early_zeros in 0..=4 {
    for late_zeros in 0..=count {
      var early = zeros_then_ones<4>(early_zeros), late = zeros_then_ones<count>(late_zeros)
      merge(edit early, edit late)
      expect early == zeros_then_ones<4>(early_zeros + late_zeros)
      expect late == zeros_then_ones<count>(early_zeros + late_zeros - 4)
    }
  }
}

// A network of comparisons that merges all runs of zeros and ones merges any runs.
test "each merge sorts every pair of runs" {
  expect_merges<1>()
  expect_merges<2>()
  expect_merges<3>()
  expect_merges<4>()
}

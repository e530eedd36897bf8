test "a step across the end of the range is small" {
  expect unwrap(65_535, 0) == 1
  expect unwrap(0, 65_535) == -1
  expect unwrap(65_000, 500) == 1036
  expect unwrap(7, 7) == 0
}

test "half the range is taken as downward, and is a jump under every limit" {
  expect unwrap(0, 32_767) == 32_767
  expect unwrap(0, 32_768) == -32_768
  expect unwrap(32_768, 0) == -32_768
  expect is_flux_jump(unwrap(0, 32_768), 32_767)
}

test "a change of exactly the limit isn't a jump" {
  expect not is_flux_jump(each(-100, 0, 100), 100)
  expect is_flux_jump(each(-101, 101), 100)
}

test "a limit of zero flags any movement" {
  expect not is_flux_jump(0, 0)
  expect is_flux_jump(each(-1, 1), 0)
}

import ../tests/helpers { xyz }

test "each axis has its own middle reading" {
  expect middle([xyz(21, 5, -3), xyz(19, 0, 7), xyz(300, -2, 0)]) == xyz(21, 0, 0)
}

test "one reading is its own middle" (only: PerAxis<Int>) { expect middle([only]) == only }

test middle_value {
  [-5, 1, 3]                            => 1
  [0, 900, 0, 300, 0]                   => 0
  [500, 0, 500]                         => 500
  [7, 7, 1, 2, 3]                       => 3
  [Int.max_value(), Int.min_value(), 4] => 4
}

test "the number of readings is odd, from 1 to 99" {
  allowed =
    List.filled_by(400, at => at - 200).filter(count => ReadingsPerStep.of(count) is not none)
  expect allowed == List.filled_by(50, at => 2 * at + 1)
}

test wait {
  0, 200    => 1
  3, 200    => 1
  4, 200    => 2
  5, 200    => 4
  6, 200    => 8
  10, 200   => 128
  11, 200   => 200
  4, 1      => 1
  1000, 200 => 200
}

test "a wait that's too long for an Int is the longest" {
  expect wait(65, Int.max_value()) == 1 << 62
  expect wait(each(66, 67, Int.max_value()), Int.max_value()) == Int.max_value()
}

test "each class is the smallest for the sizes just above the one before" {
  expect class_for(0) == 0
  for class in 1..256 {
    expect class_for(capacities[class - 1] + 1) == class and class_for(capacities[class]) == class
  }
}

test "a block's sizes and place don't disturb each other, even at their largest" {
  almost_full = u64(u32.max_value()) << size_shift
  var block = Block { words: [almost_full, almost_full] }
  (start, class) = (each(0, 1 << 31, (1 << 54) - 1), each(u8(0), 255))
  block.move_to(start, class)
  expect block.lengthen(targets) == u32.max_value() and block.lengthen(holders) == u32.max_value()
  expect block.start() == start and block.class() == class and block.filled() == 1 << 33
}

import ./model { job }

test "a job that ends just as another starts doesn't overlap it" {
  expect not overlap_at([job(10, 0, 4), job(10, 4, 6)], Integer.from_int(each(0..=20)))
  expect overlap_at([job(10, 0, 5), job(10, 4, 6)], Integer.from_int(4))
}

test "an overlap lasts until the first job stops" {
  time = Integer.from_int(3)
  expect overlap_length([job(10, 0, 8), job(10, 3, 2), job(1, 0, 1)], time) == 2
  expect overlap_length([job(2, 0, 2), job(5, 0, 9)], time) is none
}

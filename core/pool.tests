test "a buffer comes back when its last hold is released" {
  var pool = Pool(1)
  expect pool.acquire() == 0
  pool.hold(0)
  pool.release(0)
  expect pool.free_count() == 0 and pool.acquire() is none
  pool.release(0)
  expect pool.free_count() == 1 and pool.acquire() == 0
}

test "a share is half of an even one, rounded down" {
  (streams, buffers, share) = each((2, 12, 3), (2, 11, 2), (8, 15, 0), (8, 16, 1), (1, 6, 0))
  expect Shares(buffers, streams).each == share
}

test "a stream uses its own share first, and gives common buffers back first" {
  var shares = Shares(buffers: 4, streams: 2)
  shares.lend(0, Borrower { stream: 1 })
  expect shares.common == 2 and shares.own_room(1) == 0 and not shares.is_at_limit(1)

  for buffer in 1..4 { shares.lend(buffer, Borrower { stream: 1 }) }
  expect shares.common == -1 and shares.is_at_limit(1) and not shares.is_at_limit(0)

  for buffer in 0..3 { shares.take_back(buffer) }
  expect shares.common == 2 and shares.own_room(1) == 0
}

test "a frame that starts before its turn leaves the share alone" {
  var shares = Shares(buffers: 4, streams: 2)
  shares.lend(0, Borrower { stream: 1, is_ahead: true })
  expect shares.common == 1 and shares.own_room(1) == 1 and shares.count(1) == 1
  shares.take_back(0)
  expect shares.common == 2 and shares.own_room(1) == 1 and shares.count(1) == 0
}

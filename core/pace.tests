test "it starts by believing the declared costs" {
  expect Pace().predict(12ms) == 12ms and Pace().predict(0s) == 1us
  expect Pace().predict(forever) == forever
}

test "it learns a slower or a faster machine" {
  var pace = Pace()
  took = each(2ms, 10ms, 80ms)
  for _ in 0..200 { pace.learn(10ms, took) }
  expect (pace.predict(10ms) - took).abs() < 10us
}

test "one stall hardly moves it" {
  var pace = Pace()
  pace.learn(10ms, 1h)
  expect pace.predict(10ms) == 11250us
}

test "doubt takes it back to the declared costs, and no further" {
  var pace = Pace { ratio: 50.0 }
  for _ in 0..500 { pace.doubt() }
  expect pace.predict(10ms) == 10ms
}

test "tiny frames that are all overhead don't make big ones look slow" {
  var pace = Pace()
  for _ in 0..200 {
    for _ in 0..10 { pace.learn(1us, 100us) }
    pace.learn(20ms, 20ms)
  }

  expect pace.predict(20ms) < 21ms
}

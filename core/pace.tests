test "it starts by believing the declared costs" {
  expect Pace().predict(12ms) == 12ms and Pace().predict(0s) == 1us
  expect Pace().predict(forever) == forever
}

test "it learns a slower or a faster machine" {
  var pace = Pace()
  took = each(2ms, 10ms, 80ms)
  for _ in 0..200 { pace.learn(10ms, took) }
  expect (pace.predict(10ms) - took).abs() < 10us
}

test "one stall hardly moves it" {
  var pace = Pace()
  pace.learn(10ms, 1h)
  expect pace.predict(10ms) == 11250us
}

test "doubt takes it back to the declared costs, and no further" {
  var pace = Pace { ratio: 50.0 }
  for _ in 0..500 { pace.doubt() }
  expect pace.predict(10ms) == 10ms
}

test "tiny frames that are all overhead don't make big ones look slow" {
  var pace = Pace()
  for _ in 0..200 {
    for _ in 0..10 { pace.learn(1us, 100us) }
    pace.learn(20ms, 20ms)
  }

  expect pace.predict(20ms) < 21ms
}

fn Paces.run(edit self, stream: Size, jobs: Int, took: Duration) {
  for _ in 0..jobs { @learn(stream, 10ms, took) }
}

test "whatever one stream's jobs take, another's are expected to take what they have" (
  micros: List<u32>,
) {
  var paces = Paces(3)
  paces.run(1, jobs: 1, took: 10ms)
  for took in micros { paces.run(0, jobs: 1, took: 1us * Int(took)) }
  paces.doubt(1, has_idle_worker: each(true, false))
  expect paces.of(1).predict(10ms) == 10ms and paces.of(2).predict(10ms) == 10ms
}

test "one job of its own is enough for a stream to take up the machine's pace, and so is none" {
  var paces = Paces(4)
  took = each(5ms, 20ms)
  paces.run(0, jobs: 100, took: 10ms)
  for _ in 0..100 {
    for stream in 1..3 { paces.run(stream, jobs: 1, took) }
  }

  expect paces.of(0).predict(10ms) == 10ms
  paces.run(0, jobs: 1, took)
  for stream in 0..4 { expect (paces.of(stream).predict(10ms) - took).abs() < 10us }
}

test "costs that are far too high are found out in two jobs" {
  var paces = Paces(2)
  paces.run(0, jobs: 2, took: 100us)
  expect paces.of(0).predict(10ms) == 100us
}

test "a new preview isn't held to the last one's wrong costs" {
  var paces = Paces(1)
  took = each(200us, 50ms)
  paces.run(0, jobs: 200, took)
  paces.reopen(0)
  expect (paces.of(0).predict(10ms) - took).abs() < 10us
  paces.run(0, jobs: 1, took: 10ms)
  expect paces.of(0).predict(10ms) == 10ms
}

test "a stream that stopped running in a slow spell is tried again, though no worker is idle" {
  var paces = Paces(2)
  for stream in 0..2 { paces.run(stream, jobs: 100, took: 50ms) }
  paces.run(1, jobs: 100, took: 10ms)
  for _ in 0..100 { paces.doubt(0, has_idle_worker: false) }
  expect paces.of(0).predict(10ms) < 11ms
}

// A fixed number of counts, which can all be set back to 0 in constant time.

type Counter { round: Int = 0, count: Int = 0 }

pub type Counters { counters: List<Counter>, round: Int = 0 }

pub fn Counters.new(size: Size) -> Counters { Counters { counters: List.filled(size, Counter {}) } }

pub fn Counters.clear(edit self) { @round += 1 }

pub fn Counters.get(self, index: Size) -> Int {
  if @counters[index].round == @round { @counters[index].count } else { 0 }
}

pub fn Counters.increment(edit self, index: Size) {
  @counters[index] = Counter { round: @round, count: @get(index) + 1 }
}

test "clearing forgets every count" {
  var counters = Counters(2)
  for _ in 0..3 { counters.increment(1) }
  expect counters.get(0) == 0 and counters.get(1) == 3

  counters.clear()
  counters.increment(1)
  expect counters.get(1) == 1
}

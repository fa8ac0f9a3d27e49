import ./frames { Frame, decode_order }
import ./pool { Pool }
import ../tests/by_hand { frame }

// Plans for idle workers at time 0, and returns each step's stream and frame number.
fn planned(broadcasts: [List<Frame>], workers: Int = 1, buffers: Int = 64) -> List<(Int, Int)> {
  options = Settings { streams: broadcasts.size, workers, buffers, tolerance: 0s }
  var streams = List<Stream>(), pool = Pool(buffers), planner = Planner(options)
  for index, frames in broadcasts {
    streams.push(Stream(index, options))
    for packet in decode_order(index, frames) { _ = streams[index].submit(packet, edit pool) }
  }

  planner
    .plan(streams, _ => 0s, Paces(streams.size), now: 0s)
    .map(each => (Int(each.step.stream), Int(each.step.slot)))
}

test "frames go in the order in which they have to start, references first" {
  news = [frame(100, 10), frame(140, 5, [0, 2]), frame(180, 10, [0])]
  film = [frame(130, 60)]
  expect planned([news, film]) == [(1, 0), (0, 0), (0, 2), (0, 1)]
}

test "a free frame still comes after its reference" {
  expect planned([[frame(10, 0, [1]), frame(10, 0)]]) == [(0, 1), (0, 0)]
}

test "a frame that can't be on time isn't planned" {
  expect planned([[frame(10, 11), frame(50, 11)]]) == [(0, 1)]
}

test "a plan looks as far ahead as the buffers allow" {
  expect planned([[frame(10, 1), frame(20, 1), frame(30, 1)]], buffers: 2) == [(0, 0), (0, 1)]
}

test "a frame that nobody needs makes way for one that others do" {
  lone = [frame(10, 10)]
  needed = [frame(15, 10), frame(100, 1, [0])]
  expect planned([lone, needed]) == [(1, 0), (1, 1)]
  expect planned([lone, needed], workers: 2) == [(0, 0), (1, 0), (1, 1)]
}

test "of two chains, the shorter one goes" {
  short = [frame(10, 10), frame(22, 10, [0])]
  long = [frame(11, 10), frame(23, 10, [0]), frame(35, 10, [1])]
  expect planned([short, long]) == [(1, 0), (1, 1), (1, 2)]
}

test "of two equal losses, the dearer frame goes" {
  expect planned([[frame(20, 20)], [frame(22, 10)], [frame(24, 10)]]) == [(1, 0), (2, 0)]
}

test "a frame isn't given up if that wouldn't be enough" {
  cheap = [frame(2, 2)]
  first = [frame(22, 20), frame(60, 1, [0])]
  second = [frame(23, 20), frame(24, 1, [0]), frame(25, 1, [0])]
  steps = planned([cheap, first, second])
  expect steps[..4] == [(0, 0), (2, 0), (2, 1), (2, 2)]
}

test "a reference is let be late, rather than lose its whole chain" {
  first = [frame(10, 10), frame(50, 1, [0])]
  second = [frame(10, 10), frame(60, 1, [0]), frame(70, 1, [0])]
  expect planned([first, second]) == [(1, 0), (0, 0), (0, 1), (1, 1), (1, 2)]
}

test "more frames go, rather than freeze a picture for long" {
  busy = [frame(10, 10), frame(12, 1, [0]), frame(50, 1)]
  expect planned([[frame(10, 10), frame(210, 1)], busy]) == [(1, 0), (1, 1), (1, 2), (0, 1)]
  expect planned([[frame(10, 10), frame(211, 1)], busy]) == [(0, 0), (1, 2), (0, 1)]
}

import ./frames { Frame, decode_order }
import ./pool { Pool }
import ./settings { Settings }
import ../tests/by_hand { essential, frame }

// Streams that have been given as much of these broadcasts as fits their windows.
fn loaded(broadcasts: [List<Frame>], window: Int = 64) -> List<Stream> {
  var streams = List<Stream>(), pool = Pool(1)
  for index, frames in broadcasts {
    streams.push(Stream(index, Settings { workers: 1, buffers: 1, window }))
    for packet in decode_order(index, frames) {
      if not streams[index].submit(packet, edit pool) { break }
    }
  }

  streams
}

// The protected frames' latest starts in milliseconds, stream by stream.
fn starts(streams: [Stream], free_at: [Duration] = [0s]) -> List<Int> {
  reserved = Reservations(streams, free_at, Paces(streams.size), 0s)
  streams.flat_map(each => {
    each.protected().map(slot => reserved.latest_start(Step { stream: each.index, slot }).ms())
  })
}

test "each frame leaves room for those that are due after it" {
  streams = loaded([[essential(100, 10)], [essential(200, 150)], [frame(100, 90)]])
  expect starts(streams) == [40, 50]
  expect starts(streams, [0s, 0s]) == [90, 50]
}

test "a worker that's busy for too long isn't counted on" {
  streams = loaded([[essential(100, 10)], [essential(100, 10)]])
  expect starts(streams, [0s, 90ms]) == [90, 90]
  expect starts(streams, [0s, 91ms]).sorted() == [80, 90]
}

test "a reference only has to be in time for the essential frame" {
  expect starts(loaded([[frame(10, 20), essential(500, 30, [0])]]), [0s, 0s]) == [450, 470]
}

test "nor may it hold up an essential frame that doesn't need it" {
  frames: List<Frame> = [frame(10, 20), essential(100, 5), essential(500, 30, [0])]
  expect starts(loaded([frames]), [0s, 0s]) == [80, 95, 470]
}

test "frames keep their own times, until the essential one is in the window" {
  frames: List<Frame> = [frame(100, 5), frame(200, 5, [0]), essential(300, 5, [1])]
  expect starts(loaded([frames], window: 2)) == [95, 195]
  expect starts(loaded([frames], window: 3)) == [285, 290, 295]
}

// A fixed number of buffers, each with a count of the holds on it. A buffer is only handed out
// again once its last hold has been released.
import ./settings { Count }
import ./shares { Borrower, Shares }

// A buffer's index in the pool. The memory itself is the caller's.
pub type Buffer = Size

pub type Pool { holds: List<Size>, free: List<Buffer>, pub readonly shares: Shares }
  // The free list has exactly the buffers that nobody holds, once each.
  claim every buffer in @free { buffer < @holds.size and @holds[buffer] == 0 }
  claim every buffer, count in @holds { count > 0 or @free.has(buffer) }
  claim every i in 0..@free.size {
    every j in 0..i { @free[i] != @free[j] }
  }

pub spec fn Pool.holds_on(self, buffer: Int) -> Int { @holds.get(buffer) else 0 }

pub fn Pool.new(size: Size, streams: Count = 1) -> Pool {
  claim result.holds.size == size and every count in result.holds { count == 0 }

  Pool {
    holds: List<Size>.filled(size, 0),
    free: List<Buffer>.filled_by(size, buffer => buffer),
    shares: Shares(size, streams),
  }
}

pub fn Pool.free_count(self) -> Size { @free.size }

pub fn Pool.is_shared(self, buffer: Buffer) -> Bool { @holds[buffer] > 1 }

// Returns a buffer with one hold on it, or none if they're all held. It counts as the borrower's
// until it's free again.
pub fn Pool.acquire(edit self, borrower: Borrower = Borrower {}) -> Buffer? {
  // Nobody is given a buffer that someone else still holds, or refused while there's a free one.
  claim if result is some(buffer) {
    buffer < @holds.size and (old @holds)[buffer] == 0 and @holds[buffer] == 1
  } else {
    every count in old @holds { count > 0 }
  }

  claim @holds.size == old @holds.size
  claim every other, count in old @holds { result == other or @holds[other] == count }

  buffer = try @free.pop()
  @holds[buffer] = 1
  @shares.lend(buffer, borrower)
  buffer
}

// Adds a hold to a buffer that's already held.
pub fn Pool.hold(edit self, buffer: Buffer) {
  require buffer < @holds.size and @holds[buffer] > 0
  claim differ_only_at(old @holds, @holds, buffer, 1)

  @holds[buffer] += 1
}

pub fn Pool.release(edit self, buffer: Buffer) {
  require buffer < @holds.size and @holds[buffer] > 0
  claim differ_only_at(old @holds, @holds, buffer, -1)

  @holds[buffer] -= 1
  if @holds[buffer] == 0 {
    @free.push(buffer)
    @shares.take_back(buffer)
  }
}

pub fn Pool.hold_all(edit self, buffers: [Buffer]) {
  claim every buffer: Buffer {
    @holds_on(buffer) == (old self).holds_on(buffer) + buffers.count_of(buffer)
  }

  for buffer in buffers { @hold(buffer) }
}

pub fn Pool.release_all(edit self, buffers: [Buffer]) {
  claim every buffer: Buffer {
    @holds_on(buffer) == (old self).holds_on(buffer) - buffers.count_of(buffer)
  }

  for buffer in buffers { @release(buffer) }
}

spec fn differ_only_at(before: [Size], after: [Size], buffer: Int, change: Int) -> Bool {
  after.size == before.size and every other, count in before {
    after[other] == count + if other == buffer { change } else { 0 }
  }
}

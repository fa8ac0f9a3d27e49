// Who has the pool's buffers. Each stream is sure of its *share*, which is half of an even split,
// even while it's idle. The rest are common to all.
import ./pool { Buffer }
import ./settings { Count }

// Whom a buffer is lent to. One that's `ahead` is for a frame that has started before its turn.
// It's always a common one, so that the stream's share is left for the frames that were overtaken.
pub data Borrower { stream: Size = 0, is_ahead: Bool = false }

type Holding { in_turn: Size = 0, ahead: Size = 0 }

pub type Shares {
  pub readonly each: Size,    // how many buffers a stream is sure of
  pub readonly common: Int,   // how many are free beyond those, or minus how many are lacking
  holdings: List<Holding>,    // for each stream
  borrowers: List<Borrower>,  // for each buffer that's in use
}

pub fn Shares.new(buffers: Size = 0, streams: Count = 1) -> Shares {
  // A stream that's alone has nobody to keep buffers from.
  each = if streams == 1 { 0 } else { buffers / streams / 2 }
  Shares {
    each,
    common: buffers - each * streams,
    holdings: List.filled(streams, Holding {}),
    borrowers: List.filled(buffers, Borrower {}),
  }
}

// How many buffers a stream has.
pub fn Shares.count(self, stream: Size) -> Int {
  @holdings[stream].in_turn + @holdings[stream].ahead
}

// How much of a stream's share it has left.
pub fn Shares.own_room(self, stream: Size) -> Size { max(@each - @holdings[stream].in_turn, 0) }

// Whether a stream could only have another buffer out of another stream's share.
pub fn Shares.is_at_limit(self, stream: Size) -> Bool {
  @each > 0 and @common <= 0 and @own_room(stream) == 0
}

pub fn Shares.lend(edit self, buffer: Buffer, borrower: Borrower) {
  if borrower.is_ahead or @own_room(borrower.stream) == 0 { @common -= 1 }
  edit holding = @holdings[borrower.stream]
  if borrower.is_ahead { holding.ahead += 1 } else { holding.in_turn += 1 }
  @borrowers[buffer] = borrower
}

pub fn Shares.take_back(edit self, buffer: Buffer) {
  borrower = @borrowers[buffer]
  edit holding = @holdings[borrower.stream]
  if borrower.is_ahead { holding.ahead -= 1 } else { holding.in_turn -= 1 }
  if borrower.is_ahead or @own_room(borrower.stream) == 0 { @common += 1 }
}

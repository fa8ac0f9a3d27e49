// A bounded pipeline for frames that depend on other frames. When it can't prepare them all in
// time, it drops the ones that will be missed least.

pub module

import ./core/frames

pub type Frame = frames.Frame
pub type Packet = frames.Packet
pub type Problem = frames.Problem
pub type Refused = frames.Refused

// Turns a whole broadcast, in display order, into packets in an order that can be submitted.
pub fn decode_order(stream: Size, broadcast: [Frame]) -> List<Packet> fails Refused {
  frames.decode_order(stream, broadcast)
}

fn frames_with(references: [List<Int>]) -> List<Frame> {
  List.filled_by(references.size, n => Frame {
    display_at: 40ms * n,
    cost: 1ms,
    references: references[n],
  })
}

test "a reference goes just ahead of the first frame that needs it" {
  packets = decode_order(0, frames_with([[], [0, 3], [0, 3], [0], [3, 5], []]))
  expect packets.map(packet => packet.number) == [0, 3, 1, 2, 5, 4]
  expect packets.map(packet => packet.uses) == [3, 3, 0, 0, 1, 0]
}

test "each frame that an essential one needs says so, directly or not" {
  var frames = frames_with([[], [0, 3], [0, 3], [0], [3, 6], [3, 6], [3], [6]])
  expect not decode_order(0, frames).any(packet => packet.is_for_essential)

  frames[4].is_essential = true
  expect decode_order(0, frames).filter(packet => packet.is_for_essential).map(each => each.number)
    == [0, 3, 6]
}

test "each packet says how many buffers its essential frames will need, while any picture is kept" {
  var frames = frames_with([[], [0, 3], [0, 3], [0], [], [], [], [4, 5, 6], [7], [8]])
  expect decode_order(0, frames).all(packet => packet.buffers_ahead is none)

  for number in [2, 8] { frames[number].is_essential = true }
  expect decode_order(0, frames).filter_map(packet => packet.buffers_ahead)
    == [3, 3, 3, 0, 4, 4, 4, 2, 0, 0]
  expect decode_order(0, frames, first: 4).filter_map(packet => packet.buffers_ahead)
    == [4, 4, 4, 2, 0, 0]
}

test "an empty broadcast has no packets" { expect decode_order(0, []).is_empty() }

test "a reference has to be in the broadcast" {
  expect decode_order(7, frames_with([[], [each(-1, 2)]])) fails Refused {
    stream: 7,
    number: 1,
    problem: :unknown_reference,
  }
}

test "a frame can't need itself" {
  expect decode_order(0, frames_with([[0]])) fails Refused { problem: :circular_reference, .. }
  expect decode_order(0, frames_with([[2], [0], [1]])) fails Refused {
    problem: :circular_reference,
    ..,
  }
}

test "a long chain of forward references doesn't run out of stack" {
  chain = List<List<Int>>.filled_by(100_000, n => if n < 99_999 { [n + 1] } else { [] })
  expect decode_order(0, frames_with(chain))[0].number == 99_999
}

test "a refusal names the frame" {
  expect "{Refused { stream: 2, number: 5, problem: :circular_reference }}"
    == "frame 5 of stream 2 needs itself, through its references"
}

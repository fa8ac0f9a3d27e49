// What a caller puts into the pipeline, and the ways in which that can be wrong.
import graph
import ./buffer_rule { count_buffers }

// A job that makes one picture of a broadcast. A frame's *number* is its position in its
// broadcast's display order, from 0.
pub data Frame {
  display_at: Duration,        // when it should be on the screen, counted from the pipeline's start
  cost: Duration,              // how long one worker is expected to take over it
  references: List<Int> = [],  // the numbers of the frames that it's made from, earlier or later
  is_essential: Bool = false,  // whether to wait for it, rather than drop it under overload
}

// A frame as it's submitted, which has to be after its references.
pub data Packet {
  stream: Size,       // which broadcast it belongs to
  preview: Size = 0,  // which of the previews that have been opened on that stream
  number: Size,
  frame: Frame,
  // How many times later packets will list it as a reference. Its picture is kept until they have.
  uses: Size = 0,
  // Whether a later packet that's essential needs it, directly or not. Without this, it could be
  // dropped before that one comes.
  is_for_essential: Bool = false,
  // The most buffers that the stream will need at once after this packet, until its last essential
  // frame or a point where it keeps no picture. That lets streams take turns with a short pool. So
  // 0 says that no essential frame is counting on what's kept now, while none leaves that to be
  // guessed.
  buffers_ahead: Size? = none,
}

pub table Problem    | description: Str {
  unknown_reference  | "has a reference that wasn't submitted first, or has no uses left"
  circular_reference | "needs itself, through its references"
  unknown_stream     | "is for a stream that the settings have no room for"
  unknown_preview    | "is for a preview that hasn't been opened"
  stream_closed      | "comes after its stream was closed"
  stopped            | "is for a preview that has been stopped"
  before_first       | "comes before its preview's first frame"
  duplicate          | "has already been submitted"
  negative_cost      | "has a negative cost"
  never_displayed    | "has a display time of `forever` or later"
  out_of_order       | "has a display time that's out of order with its neighbors' times"
  too_far_ahead      | "is a whole `window` ahead of a frame that hasn't been submitted"
  too_many_kept      | "would leave more frames waiting for uses than `buffers` and `window` can hold"
}

// A frame that's refused isn't submitted, so it's never reported.
pub data Refused { stream: Size, number: Size, problem: Problem }

Refused is Shown {
  fn text(self) -> Text { "frame {@number} of stream {@stream} {@problem.description}" }
}

// Why a stream wasn't stopped or switched. Nothing has changed.
pub type PreviewRefused = unknown_stream(Size) | ended | outside_broadcast(Int)

PreviewRefused is Shown {
  fn text(self) -> Text {
    match self {
      :unknown_stream(stream) => "the settings have no room for stream {stream}"
      :ended => "the pipeline has ended, or has been told to"
      :outside_broadcast(wanted) => "the broadcast has no frame {wanted}"
    }
  }
}

// Turns a whole broadcast, in display order, into packets in an order that can be submitted. A
// frame is only moved forward as far as the first frame that needs it. Those before `first` are
// left out, and mustn't be needed.
pub fn decode_order(
  stream: Size,
  frames: [Frame],
  preview: Size = 0,
  first: Size = 0,
) -> List<Packet> fails Refused {
  var uses = List<Size>.filled(frames.size, 0)
  for number in first..frames.size {
    for reference in frames[number].references {
      if not first <= reference < frames.size {
        fail Refused { stream, number, problem: :unknown_reference }
      }

      uses[reference] += 1
    }
  }

  needs = graph.Graph.of(frames, (edit edges, frame) => edges.add_all(frame.references))
  var packets = List<Packet>(), is_listed = List.filled(frames.size, false)
  for number in needs.postorder(List.filled_by(frames.size - first, at => first + at)) {
    frame = frames[number]
    if not frame.references.all(reference => is_listed[reference]) {
      fail Refused { stream, number, problem: :circular_reference }
    }

    is_listed[number] = true
    packets.push(Packet { stream, preview, number, frame, uses: uses[number] })
  }

  // This goes backward, since each packet comes after its references.
  var is_for_essential = List.filled(frames.size, false)
  for at in reverse 0..packets.size {
    edit packet = packets[at]
    packet.is_for_essential = is_for_essential[packet.number]
    if packet.frame.is_essential or packet.is_for_essential {
      for reference in packet.frame.references { is_for_essential[reference] = true }
    }
  }

  if packets.any(packet => packet.frame.is_essential) { count_buffers(edit packets, first) }
  packets
}

// README.md's rule for how many buffers a whole broadcast needs, which is the most frames that are
// in use at one place. A *place* is a position in display order, counted from the preview's first
// frame.
import ./frames { Packet }

// The places at which a frame is in use, including both ends.
type Span { from: Size, to: Size }

type Place {
  in_use: Int = 0,  // how many frames are in use here
  kept: Int = 0,    // how many of those were in use at the place before, too
  is_protected: Bool = false,
  // The most that are in use from here to the last protected frame, or to a place that none is kept
  // for, whichever comes first. It's 0 if there's no protected frame in that stretch.
  need: Size = 0,
}

// What a stream has to be sure of before it gets here. With no picture kept, it can wait its turn.
fn Place.need_on_arrival(self) -> Size {
  if @kept > 0 { @need } else { 0 }
}

// Sets `buffers_ahead` in a broadcast's packets, which are in decode order.
pub fn count_buffers(edit packets: [Packet], first: Size) {
  spans = spans_of(packets, first)
  places = places_of(packets, first, spans)

  // Each packet is sent for the frame that its span begins at. If that's an earlier frame, it's
  // still to be made, and this picture is kept for it. Otherwise the stream goes on to the `next`
  // one.
  var next = packets.size
  for at in reverse 0..packets.size {
    place = packets[at].number - first
    sent_for = spans[place].from
    packets[at].buffers_ahead = if sent_for < place {
      places[sent_for].need
    } else {
      places[next].need_on_arrival()
    }

    next = sent_for
  }
}

// A frame is in use at its own place, back to the first frame that needs it, directly or not, and
// on to the last frame that lists it as a reference.
fn spans_of(packets: [Packet], first: Size) -> List<Span> {
  var spans = List.filled_by(packets.size, place => Span { from: place, to: place })

  // This goes backward, since each packet comes after its references.
  for packet in reverse packets {
    place = packet.number - first
    needed_from = spans[place].from
    for reference in packet.frame.references {
      edit span = spans[reference - first]
      span.from = min(span.from, needed_from)
      span.to = max(span.to, place)
    }
  }

  spans
}

// Returns each frame's place, and an empty one after the last.
fn places_of(packets: [Packet], first: Size, spans: [Span]) -> List<Place> {
  var places = List.filled(packets.size + 1, Place {})
  for packet in packets {
    places[packet.number - first].is_protected =
      packet.frame.is_essential or packet.is_for_essential
  }

  count_in_use(edit places, spans)
  for at in reverse 0..packets.size {
    later = places[at + 1].need_on_arrival()
    if places[at].is_protected or later > 0 { places[at].need = max(places[at].in_use, later) }
  }

  places
}

// A running count keeps this linear, however long the spans are.
fn count_in_use(edit places: [Place], spans: [Span]) {
  var beginning = List.filled(places.size, 0), ending = List.filled(places.size, 0)
  for span in spans {
    beginning[span.from] += 1
    ending[span.to] += 1
  }

  var kept = 0
  for at, edit place in places {
    place.kept = kept
    place.in_use = kept + beginning[at]
    kept = place.in_use - ending[at]
  }
}

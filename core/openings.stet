// For each stream, when it could next start a frame without a common buffer. That's only worked out
// when it's asked for, and only for the streams that have changed, so it takes no search of them
// all.
import ./tournament { Entrant, Tournament }

pub type Openings { times: Tournament<Duration>, changed: List<Size>, has_changed: List<Bool> }

pub fn Openings.new(streams: Size) -> Openings {
  Openings {
    times: Tournament<Duration>.new(streams, forever),
    changed: [],
    has_changed: List.filled(streams, false),
  }
}

pub fn Openings.note_change(edit self, stream: Size) {
  if not replace(edit @has_changed[stream], true) { @changed.push(stream) }
}

// Returns a stream whose time has to be set again.
pub fn Openings.next_changed(edit self) -> Size? {
  stream = try @changed.pop()
  @has_changed[stream] = false
  stream
}

pub fn Openings.set(edit self, stream: Size, time: Duration) {
  if @times.key(stream) != time { @times.set(stream, time) }
}

pub fn Openings.first(self) -> Entrant<Duration> { @times.least() }

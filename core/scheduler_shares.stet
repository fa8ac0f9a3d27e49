// What a scheduler does when the plan has no frame for a common buffer. A stream can still use its
// own share, however far back in the plan its frames are.
part of scheduler

// Picks the frame that should have such a buffer now, or else notes when to look again. It also
// notes what any frame that it passes over lacks.
fn Scheduler.pick_opening(edit self, edit squeeze: Squeeze?, now: Duration) -> Booking? {
  claim if result is some(booking) { @is_startable(booking.step) }

  if @pool.shares.each == 0 { return none }
  while @openings.next_changed() is some(index) {
    @openings.set(index, @opening(index)?.not_before else forever)
    @blame.note_own_room(index, @pool.shares.own_room(index), now)
  }

  var passed = List<Size>(), found: Booking? = none
  while found is none and @openings.first().key <= min(now, last_moment) {
    index = @openings.first().index
    booking = @opening(index) else panic("its stream hasn't changed")
    if @lack_for(booking.step, edit squeeze, now) is some(lack) {
      @blame.note_lack(lack)
    } else {
      found = booking
    }

    @openings.set(index, forever)
    passed.push(index)
  }

  if found is none { @resting_until = min(@resting_until, @openings.first().key) }
  for index in passed { @openings.note_change(index) }
  found
}

// A stream's most urgent frame that could start in its own share, keeping a buffer back for each
// that it overtakes. Or else it's the frame whose references leave no room for it there.
fn Scheduler.opening(self, index: Size) -> Booking? {
  claim if result is some(booking) { @is_startable(booking.step) }

  stream = @streams[index]
  var room = @pool.shares.own_room(index), rest = @planner.candidates(stream)
  if room == 0 {
    slot = try stream.next_for_references(rest, buffers_held: @pool.shares.count(index))
    return @planner.booking(stream, slot)
  }

  while room > 0 and @planner.first_of(stream, rest) is some(slot) {
    if stream.waiting.has(slot) and stream.entries[slot].needs.is_empty() {
      var booking = @planner.booking(stream, slot)
      if room == 1 {
        booking.not_before = max(booking.not_before, @may_fill_share_at(booking.step))
      }

      return booking
    }

    rest.remove(slot)
    room -= 1
  }

  none
}

// When a frame may take the last of its stream's share. A reference that has come early
// waits, or else a live stream could spend its share on those, and have none for the frames
// between.
fn Scheduler.may_fill_share_at(self, step: Step) -> Duration {
  needed_at = @streams[step.stream].early_until(step.slot) else return -forever
  min(@lapses_at(step), needed_at - @expected_cost(step)) - early_reference_margin
}

// Whether a protected frame's stream should wait for a buffer, rather than cut another's chain. It
// should if it has had its share, is late already, and won't have to wait long.
fn Scheduler.can_wait_for_buffer(self, stream: Stream, now: Duration) -> Bool {
  0 < @pool.shares.each <= @pool.shares.count(stream.index)
    and not stream.is_head_missing()
    and stream.entries[stream.head()].display_at <= now
    and @agenda.least().key < min(now + @settings.max_freeze, forever)
}

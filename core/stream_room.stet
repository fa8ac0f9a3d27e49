// What a stream needs when it has had all the buffers that are its to take.
part of stream

// The frames that don't come after a missing one.
fn Stream.before_gap(self) -> Slots {
  run = @submitted.run_from(@head())
  if @is_closed or run == slot_count { return @submitted }
  @submitted.before(slot_of(@next + run), @head())
}

pub fn Stream.is_head_missing(self) -> Bool { not @submitted.has(@head()) }

// Whether it's waiting for a packet that's overdue, and can't have another buffer until that comes.
pub fn Stream.is_stuck_at_gap(self, now: Duration, shares: Shares) -> Bool {
  @is_head_missing()
    and shares.is_at_limit(@index)
    and @submitted.first_from(@head()) is some(first)
    and @entries[first].display_at <= now - packet_grace
}

// For a reference that has come so early that even the frame before it follows a missing one, this
// is when that frame is due. The users that are still to come are taken to be due after it.
pub fn Stream.early_until(self, slot: Slot) -> Duration? {
  if not @awaited.has(slot) { return none }
  previous = try @submitted.without(@before_gap()).before(slot, @head()).last_from(@head())
  @entries[previous].display_at
}

// Returns the frame to make for the first of the `wanted` ones, if every buffer that the stream has
// holds a reference that it can't do without by then. Waiting would free none of them.
pub fn Stream.next_for_references(self, wanted: Slots, buffers_held: Size) -> Slot? {
  claim if result is some(slot) { @waiting.has(slot) and @entries[slot].needs.is_empty() }

  first = try wanted.within(@before_gap()).first_from(@head())
  if not @running.is_empty() or (copy @ready).any(slot => not @references.has(@number_in(slot))) {
    return none
  }

  to_make = @with_needs(Slots.of(first))
  worked_ahead = @ready.after(first, @head())
    .any(slot => { @users_of(@number_in(slot)).within(to_make).is_empty() })

  held = @references.count((_, reference) => reference.picture is :held(_))
  if worked_ahead or held < buffers_held { return none }

  slot = try @in_decode_order(to_make).first()
  if @waiting.has(slot) and @entries[slot].needs.is_empty() { slot } else { none }
}

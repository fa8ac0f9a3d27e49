// A stream's frames, one preview at a time, from their submission to their report. This module
// keeps the pipeline's promises about references, buffers and order, whichever frames its caller
// starts or drops.

part stream_demand, stream_invariants, stream_ledger, stream_marks, stream_promises, stream_room

import ./frames { Packet, Problem, Refused }
import ./pool { Buffer, Pool }
import ./reports { Outcome, Reason, Report }
import ./settings { Settings }
import ./shares { Shares }
import ./slots { Position, Slot, Slots, no_slots, slot_count, slot_of }
import ./times { job_grace, packet_grace, protected_grace }

pub type Stage =
  | vacant
  | waiting
  | running(Duration)  // It's expected to finish at this time.
  | ready(Buffer)      // This holds the buffer until the frame is delivered.
  | dropped(Reason)

pub type Entry {
  pub readonly stage: Stage = :vacant,
  pub readonly number: Size = 0,
  pub readonly display_at: Duration = 0s,
  pub readonly cost: Duration = 0s,
  pub readonly needs: Slots = no_slots,       // its references that haven't finished
  pub readonly dependents: Slots = no_slots,  // the waiting frames that have it in their `needs`
  references: List<Int> = [],
}

// What's remembered of a frame that others refer to. It can outlast the frame's own report.
type Reference {
  picture: Picture,
  uses_to_come: Size,      // by frames that haven't been submitted
  uses_waiting: Size = 0,  // by frames that have been submitted, and haven't started
  is_for_essential: Bool,
}

type Picture = unfinished | held(Buffer) | lost

// The report of a frame that was stopped, which is due from the time of the stop.
type Stopped { report: Report, at: Duration }

// The current preview's frames are numbered from `next`, and each is in the slot that its number
// gives. All that's left of earlier previews is their reports in `stopped`.
pub type Stream {
  pub readonly index: Size,
  pub readonly settings: Settings,
  pub readonly preview: Size = 0,
  first: Size,     // the number of the frame that the preview begins at
  next: Position,  // the number of the frame that's to be reported next
  pub readonly entries: List<Entry>,
  pub readonly submitted: Slots = no_slots,
  pub readonly waiting: Slots = no_slots,
  pub readonly running: Slots = no_slots,
  pub readonly ready: Slots = no_slots,
  pub readonly queue: List<Slot> = [],  // the waiting frames, each after its references
  references: Map<Int, Reference> = Map(),
  kept_count: Size = 0,  // how many references have uses to come
  pub readonly awaited: Slots = no_slots,  // those of them that haven't been reported
  pub readonly essential: Slots = no_slots,  // the unreported frames that are marked
  for_essential: Slots = no_slots,  // those whose packets said that an essential frame needs them
  forecast: Forecast = :unsaid,
  used: Slots = no_slots,  // the unreported frames whose pictures have been given to a job
  last_display_at: Duration? = none,
  pub readonly frozen_since: Duration? = none,
  pub readonly is_closed: Bool = false,
  pub readonly is_stopped: Bool = false,
  stopped: Deque<Stopped> = Deque(),  // the reports that stops have made, until they're taken

  // The current preview's history, which only proofs can read.
  pub readonly packets: ProofOnly<SpecMap<Int, Packet>> = proof_only(SpecMap()),  // all it accepted
  stages: ProofOnly<SpecMap<Int, Stage>> = proof_only(SpecMap()),
  started: ProofOnly<SpecSet<Int>> = proof_only(SpecSet()),
  pub readonly reports: ProofOnly<List<Report>> = proof_only([]),

  // The same for the previews before it, and all the reports that the caller has been given.
  pub readonly earlier_packets: ProofOnly<List<SpecMap<Int, Packet>>> = proof_only([]),
  earlier_reports: ProofOnly<List<Report>> = proof_only([]),
  pub readonly taken: ProofOnly<List<Report>> = proof_only([]),
} where entries.size == slot_count

pub fn Stream.new(index: Size, settings: Settings, first: Size = 0) -> Stream {
  claim result.is_valid() and result.index == index and result.settings == settings
  claim result.packets.is_empty() and not result.is_closed and not result.is_stopped
  claim result.has_sound_ledger()
    and result.preview == 0
    and result.taken == []
    and result.reports == []
  claim every buffer: Buffer { result.holds_on(buffer) == 0 }
  claim result.has_sound_marks()

  Stream { index, settings, first, next: first, entries: List.filled(slot_count, Entry {}) }
}

pub fn Stream.head(self) -> Slot { slot_of(@next) }

// The number of the frame that's in a slot, which mustn't be vacant.
pub fn Stream.number_in(self, slot: Slot) -> Size { @entries[slot].number }

// Whether the current preview has made its last report, which may be still to take.
pub fn Stream.is_over(self) -> Bool { @is_closed and @submitted.is_empty() }

pub fn Stream.is_done(self) -> Bool { @is_over() and @stopped.is_empty() }

// Adds a frame. Returns false, and changes nothing, if it has to wait for earlier ones' reports.
pub fn Stream.submit(edit self, packet: Packet, edit pool: Pool) -> Bool fails Refused {
  proved require @is_valid()
  claim @is_valid() and @is_over() == (old self).is_over()
  claim @has_balanced(old self, pool, old pool, lent: [])
  claim if (old self).has_sound_marks() { @has_sound_marks() }
  claim @has_spared_essentials(old self)
  claim every number: Int {
    number == packet.number or @is_same_or_dropped(old self, number)
  }

  claim if succeeds and result {
    @has_accepted(old self, packet)
  } else {
    identical(self, old self) and identical(pool, old pool)
  }

  if @problem_with(packet) is some(problem) {
    fail Refused { stream: @index, number: packet.number, problem }
  }

  if not @has_room_for(packet.number) { return false }

  (needs, lost) = @take_uses(packet.frame.references)
  @enter(packet, needs)
  if lost is some(number) {
    @drop_alone(slot_of(packet.number), :lost_reference(number), edit pool)
  }

  true
}

fn Stream.has_room_for(self, number: Size) -> Bool {
  @stopped.size + (number - @next) < @settings.window
}

// Counts a new frame's uses of its references. Returns the unfinished ones, and any that's lost.
fn Stream.take_uses(edit self, numbers: [Int]) -> (Slots, Size?) {
  claim @has_taken_uses(old self, numbers)
  claim @sorts_references(numbers, result.0, result.1)

  var needs = no_slots, lost: Size? = none
  for at, number in numbers {
    invariant @has_taken_uses(old self, numbers[..at])
    invariant @sorts_references(numbers[..at], needs, lost)

    edit reference = @reference(number)
    reference.uses_to_come -= 1
    reference.uses_waiting += 1
    match reference.picture {
      :unfinished => needs.add(slot_of(number))
      :held(_) => {}
      :lost => lost = number
    }

    if reference.uses_to_come == 0 {
      @kept_count -= 1
      if number >= @next { @awaited.remove(slot_of(number)) }
    }
  }

  (needs, lost)
}

// Puts a new frame in its slot, to wait for the frames that it needs.
fn Stream.enter(edit self, packet: Packet, needs: Slots) {
  proved require @can_enter(packet, needs)
  claim @is_sound() and @has_sound_uses() and @has_same_holds(old self)
  claim @has_entered(old self, packet, needs) and @has_kept_waiting(old self, packet, needs)

  slot = slot_of(packet.number)
  if packet.uses > 0 {
    @references[packet.number] = Reference {
      picture: :unfinished,
      uses_to_come: packet.uses,
      is_for_essential: packet.is_for_essential,
    }

    @kept_count += 1
    @awaited.add(slot)
  }

  if packet.frame.is_essential { @essential.add(slot) }
  if packet.is_for_essential { @for_essential.add(slot) }
  @forecast = Forecast.of(packet)
  @link(slot, needs)
  edit entry = @entries[slot]
  entry.number = packet.number
  entry.display_at = packet.frame.display_at
  entry.cost = packet.frame.cost
  entry.references.clear()
  entry.references.extend(packet.frame.references)
  @packets = proof_only(@packets.with_entry(packet.number, packet))
  @set_stage(slot, :waiting)

  // The parts of `is_sound` are proved one at a time, since together they take too long.
  prove (old self).stage_of(packet.number) is :vacant
  prove @has_entered(old self, packet, needs)
  prove every number: Int {
    number == packet.number or @references_of(number) == (old self).references_of(number)
  }

  prove @has_sound_ring()
  prove @has_sound_reports()
  prove @has_sound_pictures()
  prove @has_mirrored_links()
  prove every needed in 0..slot_count {
    if needs.has(needed) {
      is_unfinished(@entries[needed].stage) and packet.frame.references.has(@entries[needed].number)
    }
  }

  prove @has_sound_links()
  prove @has_sound_times()
  prove @has_true_reasons()
  prove @starts_after_references()
}

// Makes a frame a dependent of each frame that it needs.
fn Stream.link(edit self, slot: Slot, needs: Slots) {
  claim @has_linked(old self, slot, needs, no_slots)

  @entries[slot].needs = needs
  for needed in copy needs {
    invariant @has_linked(old self, slot, needs, _rest)

    @entries[needed].dependents.add(slot)
  }
}

fn Stream.problem_with(self, packet: Packet) -> Problem? {
  claim if result is none {
    not @is_closed
      and packet.preview == @preview
      and packet.number >= @next
      and if @has_room_for(packet.number) { not @submitted.has(slot_of(packet.number)) }
  }

  Packet { number, frame, .. } = packet
  if packet.preview > @preview { return :unknown_preview }
  if packet.preview < @preview or @is_stopped { return :stopped }
  if @is_closed { return :stream_closed }
  if frame.cost < 0s { return :negative_cost }
  if frame.display_at >= forever { return :never_displayed }
  if number < @first { return :before_first }
  if number < @next { return :duplicate }

  // The window can't move past a missing frame, so waiting for room would never end.
  if number - @first_missing() >= @settings.window { return :too_far_ahead }
  if not @has_room_for(number) { return none }

  slot = slot_of(number)
  if @submitted.has(slot) { return :duplicate }
  if not @is_in_order(slot, frame.display_at) { return :out_of_order }

  var kept_count = @kept_count + Int(packet.uses > 0)
  for at, reference in frame.references {
    uses_to_come = @references.get(reference)?.uses_to_come else 0
    uses = 1 + frame.references[..at].count(earlier => earlier == reference)
    if uses > uses_to_come { return :unknown_reference }
    if uses == uses_to_come { kept_count -= 1 }
  }

  // Without this, uses that never come would fill memory with records of dropped frames.
  if kept_count > @settings.buffers + @settings.window { :too_many_kept } else { none }
}

fn Stream.is_in_order(self, slot: Slot, display_at: Duration) -> Bool {
  previous = @submitted.before(slot, @head()).last_from(@head())
  following = @submitted.after(slot, @head()).first_from(@head())
  earliest = previous.map(other => @entries[other].display_at) else @last_display_at else display_at
  latest = following.map(other => @entries[other].display_at) else display_at
  earliest <= display_at <= latest
}

// Says that no more frames will come. Uses that were still expected are given up.
pub fn Stream.close(edit self, edit pool: Pool) {
  proved require @is_valid()
  claim @is_valid() and @is_closed and if (old self).is_over() { @is_over() }
  claim if (old self).has_sound_marks() { @has_sound_marks() }
  claim every number: Int { @stage_of(number) == (old self).stage_of(number) }
  claim @has_balanced(old self, pool, old pool, lent: [])

  @is_closed = true
  @kept_count = 0
  @awaited = no_slots
  @forecast = :nothing
  @give_up_uses(edit pool)
  @skip_missing()
}

// Closes the stream, makes a report for each frame that has had none, and lets go of every picture.
pub fn Stream.stop(edit self, now: Duration, edit pool: Pool) {
  proved require @is_valid() and @has_sound_ledger()
  claim @is_valid() and @has_sound_ledger() and @is_stopped and @is_over()
  claim every number: Int { @is_same_or_dropped(old self, number) }
  claim @has_balanced(old self, pool, old pool, lent: [])
  claim if (old self).is_done() { @is_done() }
  claim if (old self).has_sound_marks() { @has_sound_marks() }

  @close(edit pool)
  @is_stopped = true
  while not @submitted.is_empty() { @stop_next(now, edit pool) }
}

fn Stream.stop_next(edit self, now: Duration, edit pool: Pool) {
  proved require @is_valid() and @has_sound_ledger() and @is_stopped and @is_closed
  proved require not @submitted.is_empty()
  claim @is_valid() and @has_sound_ledger()
  claim if (old self).has_sound_marks() { @has_sound_marks() }
  claim every number: Int { @is_same_or_dropped(old self, number) }
  claim @has_balanced(old self, pool, old pool, lent: [])

  head = @head()
  if @waiting.has(head) or @running.has(head) { @drop(head, :stopped, edit pool) }
  prove @stage_of(@next) is :ready(_) | :dropped(_)
  proof head_is_next(self)
  if @entries[head].stage is :ready(buffer) { pool.release(buffer) }

  report = @report(:dropped(:stopped), freeze: 0s)
  @stopped.push_back(Stopped { report, at: now })
  @move_on(report)
}

// Follows a stopped preview with a new one.
pub fn Stream.open(edit self, first: Size) {
  proved require @is_valid() and @has_sound_ledger() and @is_over()
  claim @is_valid() and @has_sound_ledger() and @follows(old self) and @packets.is_empty()
  claim not @is_closed and @has_same_holds(old self) and @has_sound_marks()

  proof holds_nothing_once_over(self)
  proof counts_add_up(self)
  self = Stream {
    ..Stream(@index, @settings, first),
    preview: @preview + 1,
    stopped: replace(edit @stopped, Deque()),
    earlier_packets: proof_only(@earlier_packets + [@packets]),
    earlier_reports: proof_only(@earlier_reports + @reports),
    taken: @taken,
  }
}

// When the first of the stopped frames' reports fell due, if there are any.
pub fn Stream.stopped_at(self) -> Duration? { @stopped.first()?.at }

fn Stream.give_up_uses(edit self, edit pool: Pool) {
  proved require @remembers_only_used()
  claim @remembers_only_used() and @has_only_forgotten(old self)
  claim @has_balanced(old self, pool, old pool, lent: [])
  claim every number: Int {
    @uses_to_come(number) == 0 and @uses_waiting(number) == (old self).uses_waiting(number)
  }

  numbers = @references.keys()
  for at, number in numbers {
    invariant every other: Int {
      (@uses_to_come(other) == 0 or numbers[at..].has(other))
        and @uses_waiting(other) == (old self).uses_waiting(other)
    }

    @reference(number).uses_to_come = 0
    @forget_if_unused(number, edit pool)
  }
}

// Starts a frame, and returns its references' buffers, with a hold on each for the caller.
pub fn Stream.start(
  edit self,
  slot: Slot,
  expected_end: Duration,
  edit pool: Pool,
) -> List<Buffer> {
  require @waiting.has(slot), @entries[slot].needs.is_empty()
  proved require @is_valid() and @waiting.has(slot) and @entries[slot].needs.is_empty()
  claim @is_valid() and @is_over() == (old self).is_over()
  claim @has_moved_only(old self, slot, :running(expected_end))
  claim if (old self).has_sound_marks() { @has_sound_marks() }
  claim (old self).are_pictures_for(old @number_in(slot), result)
  claim @has_balanced(old self, pool, old pool, lent: result) and @has_no_new_holds(old self)

  inputs = @inputs_for(slot)
  pool.hold_all(inputs)
  @note_uses(slot)
  @stop_waiting(slot, edit pool)
  @set_stage(slot, :running(expected_end))

  prove @has_moved_only(old self, slot, :running(expected_end)) and @has_unlinked(old self, slot)
  prove @is_sound()
  prove @has_sound_uses()
  inputs
}

fn Stream.note_uses(edit self, slot: Slot) {
  claim @started == (old @started).with_key(@number_in(slot))
  claim every other in 0..slot_count { @used.has(other) or not (old @used).has(other) }
  claim every number in @entries[slot].references { number < @next or @used.has(slot_of(number)) }

  @started = proof_only(@started.with_key(@number_in(slot)))
  for number in @entries[slot].references {
    if number >= @next { @used.add(slot_of(number)) }
  }
}

fn Stream.inputs_for(self, slot: Slot) -> List<Buffer> {
  proved require @is_sound() and @submitted.has(slot)
  claim @are_pictures_for(@number_in(slot), result)

  @entries[slot].references.map(number => {
    :held(buffer) = @reference(number).picture else panic("its references have finished")
    buffer
  })
}

// Whether a frame that was started is still wanted. It isn't if it has been dropped since.
pub fn Stream.is_running(self, preview: Size, number: Size) -> Bool {
  preview == @preview and @running.has(slot_of(number)) and @number_in(slot_of(number)) == number
}

// Records that a running frame's picture is in `buffer`, and adds the holds that keep it there.
pub fn Stream.finish(edit self, slot: Slot, buffer: Buffer, edit pool: Pool) {
  require @running.has(slot)
  proved require @is_valid()
  claim @is_valid() and @is_over() == (old self).is_over()
  claim @has_moved_only(old self, slot, :ready(buffer))
  claim if (old self).has_sound_marks() { @has_sound_marks() }
  claim @has_balanced(old self, pool, old pool, lent: [])

  pool.hold(buffer)
  @set_stage(slot, :ready(buffer))
  prove @has_balanced(old self, pool, old pool, lent: [])
  prove @picture_of(@number_in(slot)) is none | some(:unfinished)
  if edit @references.get(@number_in(slot)) is some(reference) {
    pool.hold(buffer)
    reference.picture = :held(buffer)
  }

  @free_dependents(slot)
}

// Stops a frame's dependents from waiting for it.
fn Stream.free_dependents(edit self, slot: Slot) {
  proved require @has_mirrored_links()
  claim @has_same_frames(old self) and @has_mirrored_links()
  claim every other in 0..slot_count {
    every needed in 0..slot_count {
      @needs(other, needed) == (needed != slot and (old self).needs(other, needed))
    }
  }

  for dependent in replace(edit @entries[slot].dependents, no_slots) {
    invariant every other in 0..slot_count {
      every needed in 0..slot_count {
        @needs(other, needed)
            == ((needed != slot or _rest.has(other)) and (old self).needs(other, needed))
          and @entries[needed].dependents.has(other)
            == (needed != slot and (old self).needs(other, needed))
      }
    }

    @entries[dependent].needs.remove(slot)
  }
}

// Drops an unfinished frame that isn't protected, and so takes no essential one with it.
pub fn Stream.shed(edit self, slot: Slot, reason: Reason, edit pool: Pool) {
  require @waiting.has(slot) or @running.has(slot)
  proved require @is_valid() and @has_sound_marks() and reason is not :lost_reference(_)
  claim @is_valid() and @has_sound_marks() and @is_over() == (old self).is_over()
  claim @has_dropped(old self, old @number_in(slot), reason) and @has_spared_essentials(old self)
  claim @has_balanced(old self, pool, old pool, lent: [])

  protected = @protected()
  if protected.has(slot) { panic("a protected frame is waited for") }
  @drop(slot, reason, edit pool, spared: proof_only(protected))
}

fn no_frames() -> ProofOnly<Slots> { proof_only(no_slots) }

// Drops an unfinished frame, and everything that needs it, which is none of those to be `spared`.
pub fn Stream.drop(
  edit self,
  slot: Slot,
  reason: Reason,
  edit pool: Pool,
  spared: ProofOnly<Slots> = no_frames(),
) {
  require @waiting.has(slot) or @running.has(slot)
  proved require @is_valid() and reason is not :lost_reference(_)
  proved require @has_all_needs(spared) and not spared.has(slot)
  claim @has_left_alone(old self, spared)
  claim if (old self).has_sound_marks() { @has_sound_marks() }
  claim @is_valid() and @is_over() == (old self).is_over()
  claim @has_dropped(old self, old @number_in(slot), reason)
  claim @has_balanced(old self, pool, old pool, lent: [])

  @drop_alone(slot, reason, edit pool)
  var broken = Slots.of(slot)
  while broken.next() is some(lost) {
    invariant @is_spreading_drop(broken, none) and @is_over() == (old self).is_over()
    invariant @has_dropped(old self, old @number_in(slot), reason)
    invariant @has_all_needs(spared) and @has_left_alone(old self, spared)
    invariant every other in 0..slot_count { not (broken.has(other) and spared.has(other)) }

    for dependent in copy @entries[lost].dependents {
      invariant @is_spreading_drop(broken, lost) and @is_over() == (old self).is_over()
      invariant @has_dropped(old self, old @number_in(slot), reason)
      invariant every other in 0..slot_count { _rest.has(other) == @needs(other, lost) }
      invariant @has_all_needs(spared) and @has_left_alone(old self, spared)

      prove @stage_of(@number_in(dependent)) is :waiting
      @drop_alone(dependent, :lost_reference(@number_in(lost)), edit pool)
      broken.add(dependent)
    }
  }
}

// Drops a ready frame that no frame is waiting for, and frees its buffer.
pub fn Stream.discard(edit self, slot: Slot, edit pool: Pool) {
  require @ready.has(slot), not @used.has(slot), not @essential.has(slot)
  proved require @is_valid() and @has_sound_marks()
  claim @is_valid() and @has_sound_marks() and @is_over() == (old self).is_over()
  claim @has_moved_only(old self, slot, :dropped(:no_buffer)) and @has_spared_essentials(old self)
  claim every number: Int { @is_same_or_discarded(old self, number) }
  claim @has_balanced(old self, pool, old pool, lent: [])

  :ready(buffer) = @entries[slot].stage else panic("a spare frame is ready")
  spec number = @number_in(slot)
  prove @stage_of(number) == :ready(buffer) and number >= @next and number % slot_count == slot
  prove not @is_essential(number)
  prove every other: Int {
    not (@started.has(other) and @references_of(other).has(number))
  }

  proof is_remembered_while_needed(self, number)
  prove @picture_of(number) is none or @picture_of(number) == :held(buffer)
  if edit @references.get(@number_in(slot)) is some(reference) {
    if reference.uses_waiting > 0 { panic("its users have been dropped") }
    reference.picture = :lost
    pool.release(buffer)
  }

  pool.release(buffer)
  @set_stage(slot, :dropped(:no_buffer))

  prove @has_moved_only(old self, slot, :dropped(:no_buffer))
  prove (old self).uses_in_ring(number) == 0
  prove every other in 0..slot_count {
    @entries[other].stage is not :waiting or not @entries[other].references.has(number)
  }

  prove @has_sound_ring()
  prove @has_sound_reports()
  prove @has_sound_pictures()
  prove @has_sound_links()
  prove @has_true_reasons()
  prove @starts_after_references()
  prove @is_sound()
  prove @has_sound_uses()
  prove every other in 0..slot_count { @awaits_references(other) and @has_no_orphans(other) }
}

fn Stream.drop_alone(edit self, slot: Slot, reason: Reason, edit pool: Pool) {
  proved require @is_sound() and @has_sound_uses() and is_unfinished(@entries[slot].stage)
  proved require @is_true_reason(@number_in(slot), reason)
  proved require every other in 0..slot_count { other == slot or @awaits_references(other) }
  claim @is_sound() and @has_sound_uses() and @is_over() == (old self).is_over()
  claim @has_moved_only(old self, slot, :dropped(reason)) and @has_unlinked(old self, slot)
  claim @has_balanced(old self, pool, old pool, lent: [])
  claim every other in 0..slot_count { @awaits_references(other) }

  if @waiting.has(slot) { @stop_waiting(slot, edit pool) }
  if edit @references.get(@number_in(slot)) is some(reference) { reference.picture = :lost }
  @set_stage(slot, :dropped(reason))
}

// Ends a waiting frame's interest in its references.
fn Stream.stop_waiting(edit self, slot: Slot, edit pool: Pool) {
  proved require @has_mirrored_links() and @remembers_only_used()

  @unlink(slot)
  @end_uses(slot, edit pool)
}

fn Stream.unlink(edit self, slot: Slot) {
  proved require @has_mirrored_links()
  claim @has_same_frames(old self) and @has_mirrored_links() and @has_unlinked(old self, slot)

  for needed in replace(edit @entries[slot].needs, no_slots) {
    invariant every dependent in 0..slot_count {
      every other in 0..slot_count {
        @entries[other].dependents.has(dependent)
          == ((dependent != slot or _rest.has(other)) and (old self).needs(dependent, other))
      }
    }

    @entries[needed].dependents.remove(slot)
  }
}

fn Stream.end_uses(edit self, slot: Slot, edit pool: Pool) {
  proved require @remembers_only_used()
  claim @remembers_only_used() and @has_ended_uses(old self, @entries[slot].references)
  claim @has_balanced(old self, pool, old pool, lent: [])

  for at in 0..@entries[slot].references.size {
    invariant @remembers_only_used() and @has_ended_uses(old self, @entries[slot].references[..at])
    invariant @has_balanced(old self, pool, old pool, lent: [])

    number = @entries[slot].references[at]
    @reference(number).uses_waiting -= 1
    @forget_if_unused(number, edit pool)
  }
}

fn Stream.forget_if_unused(edit self, number: Int, edit pool: Pool) {
  claim @has_balanced(old self, pool, old pool, lent: [])
  claim @has_ended_uses(old self, [])
  claim @picture_of(number) is none or @uses_to_come(number) + @uses_waiting(number) > 0

  reference = @reference(number)
  if reference.uses_to_come > 0 or reference.uses_waiting > 0 { return }
  if reference.picture is :held(buffer) { pool.release(buffer) }
  _ = @references.swap_remove(number)
}

// Whether a picture will go out without any more work being done.
pub fn Stream.has_picture_coming(self) -> Bool {
  slot = @ready.union(@running).union(@waiting).first_from(@head()) else return false
  @ready.has(slot) and (@is_closed or @number_in(slot) < @first_missing())
}

fn Stream.first_missing(self) -> Int { @next + @submitted.run_from(@head()) }

// The cost of a frame, and of the waiting frames that are displayed after it, which it may need.
pub fn Stream.cost_from(self, slot: Slot) -> Duration {
  var cost = @entries[slot].cost
  for later in @waiting.after(slot, @head()) { cost += @entries[later].cost }
  cost
}

// The running frames whose jobs have stalled.
fn Stream.stalled(self, now: Duration) -> Slots {
  var stalled = no_slots
  for slot in copy @running {
    if @entries[slot].stage is :running(expected_end) and expected_end <= now - job_grace {
      stalled.add(slot)
    }
  }

  stalled
}

// The frames that are waiting for any of these, directly or not.
pub fn Stream.dependents_of(self, frames: Slots) -> Slots {
  var found = no_slots, unvisited = frames
  while unvisited.next() is some(slot) {
    unvisited = unvisited.union(@entries[slot].dependents.without(found))
    found = found.union(@entries[slot].dependents)
  }

  found
}

// The unfinished frames that overload mustn't cost: essential ones, and all that those need.
pub fn Stream.protected(self) -> Slots {
  claim @has_all_needs(result)
  claim every slot in 0..slot_count {
    if @essential.has(slot) and (@waiting.has(slot) or @running.has(slot)) { result.has(slot) }
  }

  @with_needs(@essential.union(@promised()))
}

// The frames that can't be reported until a protected one has been finished.
pub fn Stream.behind_protected(self) -> Slots {
  first = @protected().first_from(@head()) else return no_slots
  @submitted.after(first, @head())
}

// The frames that mustn't start yet, since they would wait for a protected frame that's late, and
// their stream has an even split of the pool already. Or else it could freeze every other stream.
pub fn Stream.deferred(self, now: Duration) -> Slots {
  first = @protected().first_from(@head()) else return no_slots
  is_late = @entries[first].display_at <= now - protected_grace
  even_split = @settings.buffers.ceil_div(@settings.streams)
  if not is_late or @ready.union(@running).size() < even_split { return no_slots }
  @waiting.after(first, @head()).without(@with_needs(Slots.of(first)))
}

// The frames for which there's no telling when they can start.
pub fn Stream.blocked(self, now: Duration, shares: Shares) -> Slots {
  if @is_stuck_at_gap(now, shares) { return @waiting }
  deferred = @deferred(now)
  @dependents_of(@stalled(now).union(deferred)).union(deferred)
}

// The frames that an essential frame may need, which hasn't been submitted yet.
pub fn Stream.promised(self) -> Slots { @for_essential.within(@awaited) }

// Those of these frames that are unfinished, and all that they're waiting for, directly or not.
pub fn Stream.with_needs(self, frames: Slots) -> Slots {
  claim @has_all_needs(result)
  claim every slot in 0..slot_count {
    if frames.has(slot) and (@waiting.has(slot) or @running.has(slot)) { result.has(slot) }
  }

  var found = frames.within(@waiting.union(@running))
  var unvisited = copy found
  while unvisited.next() is some(slot) {
    invariant every other in 0..slot_count {
      (if frames.has(other) and (@waiting.has(other) or @running.has(other)) { found.has(other) })
        and every needed in 0..slot_count {
          if found.has(other) and @needs(other, needed) {
            unvisited.has(other) or found.has(needed)
          }
        }
    }

    unvisited = unvisited.union(@entries[slot].needs.without(found))
    found = found.union(@entries[slot].needs)
  }

  found
}

// Returns a set of waiting frames for each buffer that's held for those frames alone.
pub fn Stream.sole_users(self, pool: Pool) -> List<Slots> {
  var groups = List<Slots>()
  for number, reference in @references {
    if number >= @next or reference.uses_to_come > 0 { continue }
    if reference.picture is :held(buffer) and not pool.is_shared(buffer) {
      groups.push(@users_of(number))
    }
  }

  groups
}

// The waiting frames that list this one as a reference.
pub fn Stream.users_of(self, number: Int) -> Slots {
  var users = no_slots
  for slot in @queue {
    if @entries[slot].references.has(number) { users.add(slot) }
  }

  users
}

// The ready frames that can still be dropped, since they're ordinary and no job has read them.
pub fn Stream.spare(self) -> Slots {
  @ready.without(@used).without(@essential).without(@promised())
}

pub fn Stream.has_pictures(self) -> Bool {
  not @ready.is_empty() or @references.any((_, reference) => reference.picture is :held(_))
}

// Returns the first report that a stop has made. Or else it reports the next frame, if that's due
// and either ready or dropped. If it has a picture, the hold on that passes to the caller.
pub fn Stream.deliver(edit self, now: Duration) -> (Report, Buffer?)? {
  proved require @is_valid()
  claim @is_valid() and if (old self).is_over() { @is_over() }
  claim if (old self).has_sound_ledger() { @has_sound_ledger() }
  claim if (old self).has_sound_marks() { @has_sound_marks() }
  claim every number: Int { @stage_of(number) == (old self).stage_of(number) }
  claim if result is some((report, picture)) {
    @has_delivered(old self, report, picture)
      and if (old self).has_sound_ledger() and (not @is_stopped or (old self).is_over()) {
        @is_true_delivery(report, picture) and @is_timely(report, now, @settings.tolerance)
      }
  } else {
    identical(self, old self)
  }

  if @stopped.pop_front() is some(stopped) {
    prove every at in 0..@stopped.size { @stopped[at] == (old self).stopped[at + 1] }
    @taken = proof_only(@taken + [stopped.report])
    return (stopped.report, none)
  }

  Entry { stage, display_at, .. } = @entries[@head()]
  if now < display_at { return none }

  delay = now - display_at
  (outcome, picture): (Outcome, Buffer?) = match stage {
    :vacant | :waiting | :running(_) => return none
    :ready(buffer) => (if delay <= @settings.tolerance { :shown } else { :late(delay) }, buffer)
    :dropped(reason) => (:dropped(reason), none)
  }

  frozen_since = @frozen_since else if outcome is :shown { now } else { display_at }
  report = @report(outcome, freeze: now - frozen_since)
  @frozen_since = if picture is none { frozen_since } else { none }
  @last_display_at = display_at
  @move_on(report)
  @taken = proof_only(@taken + [report])
  (report, picture)
}

fn Stream.report(self, outcome: Outcome, freeze: Duration) -> Report {
  Report { stream: @index, preview: @preview, number: @next, outcome, freeze }
}

// Takes the next frame out of the ring, now that it has this report.
fn Stream.move_on(edit self, report: Report) {
  proved require @is_valid() and @entries[@head()].stage is :ready(_) | :dropped(_)
  proved require report.number == @next and @is_outcome_for(report)
  claim @is_valid() and @reports == old @reports + [report]
  claim if (old self).has_sound_marks() { @has_sound_marks() }
  claim every number: Int { @stage_of(number) == (old self).stage_of(number) }
  claim every buffer: Buffer {
    @holds_on(buffer)
      == (old self).holds_on(buffer) - Int((old self).picture_in(report.number) == buffer)
  }

  @awaited.remove(@head())
  @essential.remove(@head())
  @for_essential.remove(@head())
  @used.remove(@head())
  @set_stage(@head(), :vacant)
  @next += 1
  @reports = proof_only(@reports + [report])
  @skip_missing()
}

// Once the stream is closed, there's no point in waiting for a frame that wasn't submitted.
fn Stream.skip_missing(edit self) {
  proved require @has_sound_ring() and @has_sound_reports()
  claim @has_sound_ring() and @has_sound_reports() and @has_skipped_gaps()

  if @is_closed and @submitted.first_from(@head()) is some(slot) { @next = @number_in(slot) }
}

fn Stream.reference(self, number: Int) -> edit Reference {
  @references.get(number) else panic("a reference is remembered while it has uses left")
}

// Every change of stage comes through here, to keep the sets and the queue in step with it.
fn Stream.set_stage(edit self, slot: Slot, stage: Stage) {
  proved require @has_sound_sets()
  claim @has_sound_sets() and @has_set_stage(old self, slot, stage)

  match replace(edit @entries[slot].stage, stage) {
    :vacant => @submitted.add(slot)
    :waiting => {
      @waiting.remove(slot)
      @queue.remove(@queue.find(slot) else panic("a waiting frame is in the queue"))
    }
    :running(_) => @running.remove(slot)
    :ready(_) => @ready.remove(slot)
    :dropped(_) => {}
  }

  if stage is not :vacant {
    @stages = proof_only(@stages.with_entry(@number_in(slot), stage))
  }

  match stage {
    :vacant => @submitted.remove(slot)
    :waiting => {
      @waiting.add(slot)
      @queue.push(slot)
    }
    :running(_) => @running.add(slot)
    :ready(_) => @ready.add(slot)
    :dropped(_) => {}
  }
}

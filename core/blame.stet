// Why a frame wasn't on time. This is told what workers have lacked, and what each plan made of
// each frame. A frame that had a chance is blamed on whatever was short when that chance passed.
import ./pace { Pace, Paces }
import ./planner { Planner, Step }
import ./reports { Reason }
import ./slots { Slot, Slots, no_slots }
import ./stream { Stream }

// What kept a frame from starting.
pub type Lack =
  | free_buffer       // The pool is empty.
  | spare_buffer      // The buffers that are free are being kept for other frames.
  | common_buffer     // This only holds up a stream that has used its share.
  | worker(Duration)  // Workers are taken until this time.

// How long something has been short.
type Spell = not_yet | ongoing | until(Duration)

fn Spell.ends_at(self) -> Duration {
  match self {
    :not_yet => -forever
    :ongoing => forever
    :until(time) => time
  }
}

fn Spell.outlasts(self, time: Duration) -> Bool { time < @ends_at() }

fn Spell.end_by(edit self, time: Duration) {
  if @outlasts(time) { self = :until(time) }
}

fn Spell.extend_to(edit self, time: Duration) {
  if time > @ends_at() { self = :until(time) }
}

// What frames have had to wait for since the last plan.
type Shortage {
  workers: Spell = :not_yet,
  buffers: Spell = :not_yet,
  common_buffers: Spell = :not_yet,
  first_idle_at: Duration? = none,  // when a worker was first left idle for want of a buffer
}

// What's known of one stream's frames.
type Record {
  in_reach: Slots = no_slots,  // those that could still be on time, when they were last looked at
  starved: Slots = no_slots,  // those that lost their chance while a worker had no buffer
  outbid: Slots = no_slots,  // those that lost it to other frames
  own_buffers: Spell = :not_yet,  // how long it has had none of its share left
}

pub type Blame {
  records: List<Record>,
  shortage: Shortage = Shortage {},
  // Whether the last worker that asked for a job found the pool empty. This outlasts a plan.
  pub readonly found_pool_empty: Bool = false,
}

pub fn Blame.new(streams: Size) -> Blame { Blame { records: List.filled(streams, Record {}) } }

pub fn Blame.reason(self, step: Step) -> Reason {
  record = @records[step.stream]
  if record.starved.has(step.slot) { return :no_buffer }
  if record.outbid.has(step.slot) { :overload } else { :too_late }
}

pub fn Blame.is_short_of_buffers(self) -> Bool {
  @shortage.buffers is :ongoing or @shortage.common_buffers is :ongoing
}

pub fn Blame.note_lack(edit self, lack: Lack) {
  match lack {
    :free_buffer => (@shortage.buffers, @found_pool_empty) = (:ongoing, true)
    :spare_buffer => @shortage.buffers = :ongoing
    :common_buffer => @shortage.common_buffers = :ongoing
    :worker(until) => @shortage.workers.extend_to(until)
  }
}

// Call this when a worker has asked for a job, and the pool wasn't empty.
pub fn Blame.note_free_buffer(edit self) { @found_pool_empty = false }

// Call this when a worker has asked for a job, and got none.
pub fn Blame.note_idle_worker(edit self, now: Duration) {
  if @is_short_of_buffers() {
    @shortage.first_idle_at = min(@shortage.first_idle_at else now, now)
  }
}

// A shortage of buffers is over once there's one to be had, or no worker to use it.
pub fn Blame.end_shortages(edit self, free: Size, common: Int, idle_workers: Size, now: Duration) {
  if common > 0 or idle_workers == 0 { @shortage.common_buffers.end_by(now) }
  if free > 0 or idle_workers == 0 { @shortage.buffers.end_by(now) }
}

// Says how much of its share a stream has left. That's only looked at while common buffers are
// short, so it may have had room ever since they last were.
pub fn Blame.note_own_room(edit self, stream: Size, room: Size, now: Duration) {
  edit record = @records[stream]
  if room == 0 {
    record.own_buffers = :ongoing
  } else {
    record.own_buffers.end_by(min(@shortage.common_buffers.ends_at(), now))
  }
}

// Call this if a frame could be on time, in case it misses its chance before the next plan.
pub fn Blame.note_in_reach(edit self, step: Step) { @records[step.stream].in_reach.add(step.slot) }

// Call this when a slot gets a new frame, so that it doesn't inherit the last one's reason.
pub fn Blame.forget(edit self, step: Step) {
  edit record = @records[step.stream]
  record.in_reach.remove(step.slot)
  record.starved.remove(step.slot)
  record.outbid.remove(step.slot)
}

// Call this before a plan is replaced, if it has fallen behind for want of buffers. Every frame
// that it knew of has then been waiting for them.
pub fn Blame.note_starved_plan(edit self, streams: [Stream], planner: Planner) {
  for index, edit record in @records {
    planned = record.in_reach.within(planner.prospects(index).seen).within(streams[index].waiting)
    record.starved = record.starved.union(planned)
  }
}

// Call this after each new plan. It settles the blame for the frames that have missed their chance
// since the last one, and notes which the new one has given up or taken back.
pub fn Blame.note_plan(edit self, streams: [Stream], planner: Planner, paces: Paces) {
  for index, edit record in @records {
    prospects = planner.prospects(index)
    for slot in record.contenders().within(prospects.missed) {
      record.settle(slot, last_chance(streams[index], slot, paces.of(index)), @shortage)
    }

    record.in_reach = prospects.on_time
    record.starved = record.starved.without(prospects.on_time.without(prospects.missed))
    record.outbid = record.outbid.union(prospects.reachable).without(prospects.on_time)
  }

  @shortage = Shortage {}
}

// Call this before `reason`, for a waiting frame that's to be dropped without another plan.
pub fn Blame.settle(edit self, step: Step, stream: Stream, pace: Pace) {
  edit record = @records[step.stream]
  if record.contenders().has(step.slot) {
    record.settle(step.slot, last_chance(stream, step.slot, pace), @shortage)
  }
}

// The frames that have had a chance of being on time, whether or not a plan has given them up. One
// that's given up may only be in others' way because they've all been waiting for buffers.
fn Record.contenders(self) -> Slots { @in_reach.union(@outbid) }

// Records why a frame wasn't started by its last chance to be on time.
fn Record.settle(edit self, slot: Slot, needed_by: Duration, shortage: Shortage) {
  had_no_buffer = shortage.buffers.outlasts(needed_by)
    or (shortage.common_buffers.outlasts(needed_by) and @own_buffers.outlasts(needed_by))

  // A frame that was given up for others isn't starved by a shortage that only began afterward.
  was_outbid_first = @outbid.has(slot) and (shortage.first_idle_at else forever) > needed_by
  if had_no_buffer and not was_outbid_first { @starved.add(slot) }
  if shortage.workers.outlasts(needed_by) { @outbid.add(slot) }
}

// When a frame would have to start to be on time, or else the first of its unfinished references.
fn last_chance(stream: Stream, slot: Slot, pace: Pace) -> Duration {
  var start = stream.entries[slot].display_at
  for each in stream.with_needs(Slots.of(slot)) { start -= pace.predict(stream.entries[each].cost) }

  // A shortage that never was has ended at `-forever`, so nothing may come before that.
  max(start, -forever)
}

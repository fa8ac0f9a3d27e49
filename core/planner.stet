// Plans which frames are started, and in what order, by dealing them out to the workers on paper,
// most urgent first. Whenever one would start too late, the least loss that makes room is taken.
//
// A plan changes nothing in the streams. A frame that it gives up is only dropped at its display
// time, so a later plan can take it back if the machine turns out to have time for it. A protected
// frame is never given up.
import ./loss { Loss, loss_of, loss_of_all, nothing_to_lose }
import ./outlook { Goals, Outlook }
import ./pace { Paces }
import ./pool { Pool }
import ./reservations { Reservations }
import ./settings { Settings }
import ./shares { Shares }
import ./slots { Slot, Slots, no_slots, slot_count }
import ./stream { Stream }
import ./tournament { Tournament }

pub data Step { stream: Size, slot: Slot }

// A step of a finished plan, and the time until which it can safely be left.
pub data Booking { step: Step, not_before: Duration }

// Where a frame was last dealt: to which worker, as which step, and until when it can be left.
type Place { worker: Size = 0, position: Size = 0, not_before: Duration = forever }

// A frame that's being done without, to see if that makes room, and the goals that went with it.
type Trial { victim: Step, given_up: Goals }

// A stream's part of the plan.
type Lane {
  outlook: Outlook,
  seen: Slots = no_slots,  // the frames that were waiting when the plan was made
  // those that could have been on time, with the workers to themselves
  reachable: Slots = no_slots,
  blocked: Slots = no_slots,  // those for which there's no telling when they can start
  placed: Slots = no_slots,   // those that were dealt to a worker, even if they were then given up
  // whether it was waiting for a packet, with no room for more frames
  is_stuck_at_gap: Bool = false,
  places: [Place; slot_count] = [Place {}; slot_count],
  cheapest: Slot = 0,           // the placed frame whose loss is in `losses`
  is_reweighing: Bool = false,  // whether it's in `reweighing`
}

pub type Planner {
  settings: Settings,
  lanes: List<Lane>,
  urgency: Tournament<Duration>,  // for each stream, when its next unplaced frame has to start
  free_at: Tournament<Duration>,  // for each worker, when it will have finished what it was dealt
  losses: Tournament<Loss>,       // for each stream, the least loss among its placed frames
  reweighing: List<Size> = [],    // the streams whose entries in `losses` are out of date
  placed_count: Int = 0,          // not counting frames that were given up
}

pub fn Planner.new(settings: Settings) -> Planner {
  Planner {
    settings,
    lanes: List.filled(settings.streams, Lane { outlook: Outlook(settings) }),
    urgency: Tournament<Duration>.new(settings.streams, forever),
    free_at: Tournament<Duration>.new(settings.workers, 0s),
    losses: Tournament<Loss>.new(settings.streams, nothing_to_lose),
  }
}

// Returns the next frames to start, each after its references. `free_at` says when each worker can
// begin.
//
// Frames that are blocked, as by a stalled job, are still wanted, but are dealt to nobody. There's
// no telling when they can start, and meanwhile they would keep workers and buffers from frames
// that can.
pub fn Planner.plan(
  edit self,
  streams: [Stream],
  free_at: fn(Size) -> Duration,
  paces: Paces,
  now: Duration,
  reserved: Reservations = Reservations.empty(),
  shares: Shares = Shares(),
) -> Deque<Booking> {
  @free_at.set_all(free_at)
  for index, edit lane in @lanes {
    lane.outlook.reset(streams[index], @free_at.least().key, @settings.leeway(), paces.of(index))
    lane.reachable = lane.outlook.goals.on_time
    lane.outlook.protect(streams[index], slot => reserved.latest_start(Step {
      stream: index,
      slot,
    }))

    lane.seen = streams[index].waiting
    lane.blocked = streams[index].blocked(now, shares)
    lane.is_stuck_at_gap = streams[index].is_stuck_at_gap(now, shares)
    lane.placed = no_slots
  }

  @urgency.set_all(index => @lanes[index].urgency())
  @losses.set_all(_ => nothing_to_lose)
  @placed_count = 0

  // No more frames than there are buffers can be prepared ahead, so those that come later have
  // little bearing on what's done now.
  var steps = List<Step>()
  while @placed_count < @settings.buffers {
    stream = @urgency.least().index
    step = Step { stream, slot: @lanes[stream].next_to_place() else break }
    if not @fits(step) {
      if not @lanes[stream].outlook.is_reserved(streams[stream], step.slot) {
        @make_room(streams, step)
        continue
      }

      @make_way(streams, step)
    }

    @place(step, steps.size)
    steps.push(step)
  }

  @book(streams, steps)
}

// Keeps the steps that still stand. Each can be left for as long as one worker alone could do it
// and all that follow it in time, with the lead to spare.
fn Planner.book(edit self, streams: [Stream], steps: [Step]) -> Deque<Booking> {
  var bookings = Deque<Booking>(), start_by = forever
  for position, step in reverse steps {
    lane = @lanes[step.stream]
    if not lane.counted().has(step.slot) or lane.places[step.slot].position != position { continue }

    // A frame that's been allowed to be late shouldn't be made later for no reason.
    start_by = min(start_by, streams[step.stream].entries[step.slot].display_at)
    start_by = min(start_by - lane.outlook.cost(step.slot), @latest_start(step))
    not_before = start_by - @settings.lead
    @lanes[step.stream].places[step.slot].not_before = not_before
    bookings.push_front(Booking { step, not_before })
  }

  bookings
}

// A frame that isn't wanted any more needs no room, so it counts as fitting.
fn Planner.fits(self, step: Step) -> Bool {
  @free_at.least().key <= @latest_start(step) or @latest_start(step) == forever
}

fn Planner.latest_start(self, step: Step) -> Duration {
  @lanes[step.stream].outlook.latest_start(step.slot)
}

fn Planner.chain(self, step: Step) -> Slots { @lanes[step.stream].outlook.timings[step.slot].chain }

fn Planner.place(edit self, step: Step, position: Size) {
  edit lane = @lanes[step.stream]
  worker = @free_at.least()
  @free_at.set(worker.index, worker.key + lane.outlook.cost(step.slot))
  lane.placed.add(step.slot)
  lane.places[step.slot] = Place { worker: worker.index, position }
  @placed_count += 1
  @note_change(step.stream)
}

// Makes a sacrifice, because `step` would start too late. Either frames that are ahead of it go
// behind it, or it misses the deadline that's pressing it, whichever is the lesser loss.
//
// It tries giving up the cheapest frames until there's room. The last of them can't be avoided, and
// it may well make cheaper ones pointless, so it then takes back each that there's room for.
fn Planner.make_room(edit self, streams: [Stream], step: Step) {
  needed_by = @latest_start(step)
  var tried = List<Trial>(), sufferer = step.slot
  while not @fits(step) {
    // A trial can leave it with only its reserved start, and excusing that would change nothing.
    outlook = @lanes[step.stream].outlook
    if not outlook.is_reserved(streams[step.stream], step.slot) {
      sufferer = outlook.first_to_suffer(streams[step.stream], step.slot)
    }

    own_loss = loss_of(streams[step.stream], outlook, sufferer)
    victim = @cheapest_placed(streams, own_loss) else {
      for trial in tried { @take_back(streams, trial) }
      return @excuse(streams, step.stream, sufferer)
    }

    tried.push(@try_without(streams, victim))
  }

  var needed: List<Trial> = [tried.pop() else panic("it didn't fit at first")]
  for trial in reverse tried {
    @take_back(streams, trial)
    if not @fits(step) { needed.push(@try_without(streams, trial.victim)) }
  }

  @postpone_all(streams, needed, needed_by)
}

// Puts ordinary frames behind one that would miss its reserved start, at any loss. If that can't be
// enough, it's still left with the earliest start that it can have.
fn Planner.make_way(edit self, streams: [Stream], step: Step) {
  var tried = List<Trial>(), needed = List<Trial>()
  while not @fits(step) and @cheapest_placed(streams, nothing_to_lose) is some(victim) {
    tried.push(@try_without(streams, victim))
  }

  start = max(@latest_start(step), @free_at.least().key)
  for trial in reverse tried {
    @take_back(streams, trial)
    if @free_at.least().key > start { needed.push(@try_without(streams, trial.victim)) }
  }

  @postpone_all(streams, needed, @latest_start(step))
}

fn Planner.postpone_all(edit self, streams: [Stream], needed: [Trial], needed_by: Duration) {
  for trial in needed { @take_back(streams, trial) }
  for trial in needed {
    victim = trial.victim
    if @lanes[victim.stream].counted().has(victim.slot) { @postpone(streams, victim, needed_by) }
  }
}

fn Planner.try_without(edit self, streams: [Stream], victim: Step) -> Trial {
  goals = @lanes[victim.stream].outlook.goals
  @aim_for(streams, victim.stream, goals.without(@chain(victim)))
  Trial { victim, given_up: goals.within(@chain(victim)) }
}

fn Planner.take_back(edit self, streams: [Stream], trial: Trial) {
  index = trial.victim.stream
  @aim_for(streams, index, @lanes[index].outlook.goals.union(trial.given_up))
}

// Returns the placed frame that's the least loss and isn't protected, if that's less than `limit`.
fn Planner.cheapest_placed(edit self, streams: [Stream], limit: Loss) -> Step? {
  while @reweighing.pop() is some(index) {
    edit lane = @lanes[index]
    var least = nothing_to_lose
    for slot in lane.counted().without(lane.outlook.protected) {
      loss = loss_of(streams[index], lane.outlook, slot)
      if loss < least { (least, lane.cheapest) = (loss, slot) }
    }

    lane.is_reweighing = false
    @losses.set(index, least)
  }

  least = @losses.least()
  if least.key < limit {
    Step { stream: least.index, slot: @lanes[least.index].cheapest }
  } else {
    none
  }
}

// Takes a frame back from its worker, and gives up each deadline that needs it to start by `time`.
// If that leaves any, it's dealt out again in its turn, and so is late rather than lost.
fn Planner.postpone(edit self, streams: [Stream], step: Step, time: Duration) {
  // A chain that's put off again and again would play ever further behind, on time that others
  // need.
  if time > streams[step.stream].entries[step.slot].display_at + @settings.max_freeze {
    @aim_for(streams, step.stream, @lanes[step.stream].outlook.goals.without(@chain(step)))
  }

  while @latest_start(step) <= time {
    sufferer = @lanes[step.stream].outlook.first_to_suffer(streams[step.stream], step.slot)
    @excuse(streams, step.stream, sufferer)
  }

  counted = @lanes[step.stream].counted()
  @lanes[step.stream].placed = @lanes[step.stream].placed.without(@chain(step))
  @recount(step.stream, counted)
}

fn Planner.excuse(edit self, streams: [Stream], index: Size, slot: Slot) {
  @aim_for(streams, index, @lanes[index].outlook.goals.excusing(slot))
}

fn Planner.aim_for(edit self, streams: [Stream], index: Size, goals: Goals) {
  counted = @lanes[index].counted()
  @lanes[index].outlook.aim_for(streams[index], goals)
  @recount(index, counted)
}

// Brings the workers' loads up to date, given which of a stream's frames they have been counting.
fn Planner.recount(edit self, index: Size, counted: Slots) {
  lane = @lanes[index]
  for slot in lane.counted().differing_from(counted) {
    change = if counted.has(slot) { -1 } else { 1 }
    worker = lane.places[slot].worker
    @free_at.set(worker, @free_at.key(worker) + lane.outlook.cost(slot) * change)
    @placed_count += change
  }

  @note_change(index)
}

// Losses are only weighed when one has to be taken, so a machine that keeps up never pays for it.
fn Planner.note_change(edit self, index: Size) {
  edit lane = @lanes[index]
  @urgency.set(index, lane.urgency())
  if not replace(edit lane.is_reweighing, true) { @reweighing.push(index) }
}

// The frames that take up a worker's time.
fn Lane.counted(self) -> Slots { @placed.within(@outlook.wanted) }

fn Lane.next_to_place(self) -> Slot? {
  @outlook.most_urgent(@seen.without(@placed).without(@blocked))
}

fn Lane.urgency(self) -> Duration {
  @next_to_place().map(slot => @outlook.latest_start(slot)) else forever
}

// Returns the ordinary frames whose loss is the least that would free a buffer, and their stream.
// With `may_discard`, one of them may be ready. The plan has to be up to date.
pub fn Planner.cheapest_buffer(
  self,
  streams: [Stream],
  pool: Pool,
  may_discard: Bool = false,
) -> (Size, Slots)? {
  var cheapest: (Size, Slots)? = none, least = nothing_to_lose
  for index, stream in streams {
    var groups = stream.sole_users(pool)
    for slot in if may_discard { stream.spare() } else { no_slots } {
      groups.push(stream.users_of(stream.number_in(slot)).union(Slots.of(slot)))
    }

    protected = stream.protected()
    for frames in groups {
      if not frames.within(protected).is_empty() { continue }
      loss = loss_of_all(stream, @lanes[index].outlook, frames)
      if loss < least { (least, cheapest) = (loss, (index, frames)) }
    }
  }

  cheapest
}

// Whether the latest plan may have stopped before it had dealt out every frame that it wants.
pub fn Planner.is_cut_short(self) -> Bool { @placed_count >= @settings.buffers }

// How long the frames that the latest plan wants would take one worker, even those beyond its end.
pub fn Planner.backlog(self) -> Duration {
  var total = 0s
  for lane in @lanes {
    for slot in copy lane.outlook.wanted { total += lane.outlook.cost(slot) }
  }

  total
}

// What the latest plan made of a stream's frames.
pub data Prospects {
  seen: Slots,       // those that were waiting when it was made
  reachable: Slots,  // those that could have been on time, with the workers to themselves
  on_time: Slots,    // those of them that it still means to have on time
  missed: Slots,     // those that couldn't be finished by their display times
}

pub fn Planner.prospects(self, stream: Size) -> Prospects {
  lane = @lanes[stream]
  Prospects {
    seen: lane.seen,
    reachable: lane.reachable,
    on_time: lane.outlook.goals.on_time.within(lane.reachable),
    missed: lane.outlook.missed,
  }
}

// What the latest plan has to say about a waiting frame.
pub type Verdict = unseen | unwanted | start_by(Duration)

pub fn Planner.verdict(self, step: Step) -> Verdict {
  lane = @lanes[step.stream]
  if not lane.seen.has(step.slot) { return :unseen }
  if lane.outlook.wanted.has(step.slot) {
    :start_by(lane.outlook.latest_start(step.slot))
  } else {
    :unwanted
  }
}

// Whether any of the goals that a frame was wanted for is left, after what's happened since the
// plan.
pub fn Planner.is_still_wanted(self, stream: Stream, step: Step) -> Bool {
  lane = @lanes[step.stream]
  goals = lane.outlook.goals.on_time.union(lane.outlook.goals.soon.within(stream.awaited))
  not goals.within(@chain(step)).within(lane.seen).within(stream.waiting).is_empty()
}

// A stream's waiting frames that the plan would start if it went far enough, or hasn't seen.
pub fn Planner.candidates(self, stream: Stream) -> Slots {
  lane = @lanes[stream.index]
  if lane.is_stuck_at_gap { return no_slots }
  stream.waiting.without(lane.seen.without(lane.outlook.wanted.without(lane.blocked)))
}

// Returns the most urgent of some candidates, or one that's displayed before it and hasn't been
// seen.
pub fn Planner.first_of(self, stream: Stream, frames: Slots) -> Slot? {
  lane = @lanes[stream.index]
  unseen = frames.without(lane.seen)
  urgent =
    lane.outlook.most_urgent(frames.without(unseen)) else return unseen.first_from(stream.head())
  unseen.before(urgent, stream.head()).first_from(stream.head()) else urgent
}

// A booking for a candidate, whether or not the plan got as far as that.
pub fn Planner.booking(self, stream: Stream, slot: Slot) -> Booking {
  claim result.step == Step { stream: stream.index, slot }

  lane = @lanes[stream.index]
  entry = stream.entries[slot]
  not_before = if not lane.seen.has(slot) {
    entry.display_at - stream.cost_from(slot) - @settings.lead
  } else if lane.counted().has(slot) {
    lane.places[slot].not_before
  } else {
    min(entry.display_at - lane.outlook.cost(slot), lane.outlook.latest_start(slot))
      - @settings.lead
  }

  Booking { step: Step { stream: stream.index, slot }, not_before }
}

// Whether the plan waits for a packet that has come, or protects a frame that has no call for that
// any more.
pub fn Planner.is_outdated(self, stream: Stream) -> Bool {
  lane = @lanes[stream.index]
  if lane.is_stuck_at_gap and not stream.is_head_missing() { return true }
  planned = lane.outlook.protected.within(lane.seen).within(stream.waiting)
  not planned.is_empty() and not planned.without(stream.protected()).is_empty()
}

// Call this when a slot gets a new frame, so that it isn't mistaken for the one that was planned.
pub fn Planner.forget(edit self, step: Step) { @lanes[step.stream].seen.remove(step.slot) }

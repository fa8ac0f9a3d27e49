// Plans the order in which frames are started, by dealing them out to the workers on paper, most
// urgent first. A plan changes nothing in the streams.
import ./outlook { Outlook }
import ./pace { Pace }
import ./settings { Settings }
import ./slots { Slot, Slots, no_slots }
import ./stream { Stream }
import ./tournament { Tournament }

pub data Step { stream: Size, slot: Slot }

// A stream's part of the plan.
type Lane {
  outlook: Outlook,
  seen: Slots = no_slots,    // the frames that were waiting when the plan was made
  placed: Slots = no_slots,  // the ones that have been dealt to a worker
}

pub type Planner {
  settings: Settings,
  lanes: List<Lane>,
  urgency: Tournament<Duration>,  // for each stream, when its next unplaced frame has to start
  free_at: Tournament<Duration>,  // for each worker, when it will have finished what it was dealt
}

pub fn Planner.new(settings: Settings) -> Planner {
  Planner {
    settings,
    lanes: List.filled(settings.streams, Lane { outlook: Outlook(settings) }),
    urgency: Tournament<Duration>.new(settings.streams, forever),
    free_at: Tournament<Duration>.new(settings.workers, 0s),
  }
}

// Returns the next frames to start, each after its references. `free_at` says when each worker can
// begin.
pub fn Planner.plan(
  edit self,
  streams: [Stream],
  free_at: fn(Size) -> Duration,
  pace: Pace,
) -> List<Step> {
  @free_at.set_all(free_at)
  for index, edit lane in @lanes {
    lane.outlook.reset(streams[index], @free_at.least().key, @settings.leeway(), pace)
    lane.seen = streams[index].waiting
    lane.placed = no_slots
  }

  @urgency.set_all(index => @lanes[index].urgency())

  // No more frames than there are buffers can be prepared ahead, so those that come later have
  // little bearing on what's done now.
  var steps = List<Step>()
  while steps.size < @settings.buffers {
    stream = @urgency.least().index
    slot = @lanes[stream].next_to_place() else break
    @place(Step { stream, slot })
    steps.push(Step { stream, slot })
  }

  steps
}

fn Planner.place(edit self, step: Step) {
  edit lane = @lanes[step.stream]
  worker = @free_at.least()
  @free_at.set(worker.index, worker.key + lane.outlook.cost(step.slot))
  lane.placed.add(step.slot)
  @urgency.set(step.stream, lane.urgency())
}

fn Lane.next_to_place(self) -> Slot? { @outlook.most_urgent(@seen.without(@placed)) }

fn Lane.urgency(self) -> Duration {
  @next_to_place().map(slot => @outlook.latest_start(slot)) else forever
}

// What the latest plan has to say about a waiting frame.
pub type Verdict = unseen | unwanted | start_by(Duration)

pub fn Planner.verdict(self, step: Step) -> Verdict {
  lane = @lanes[step.stream]
  if not lane.seen.has(step.slot) { return :unseen }
  if lane.outlook.wanted.has(step.slot) {
    :start_by(lane.outlook.latest_start(step.slot))
  } else {
    :unwanted
  }
}

// Call this when a slot gets a new frame, so that it isn't mistaken for the one that was planned.
pub fn Planner.forget(edit self, step: Step) { @lanes[step.stream].seen.remove(step.slot) }

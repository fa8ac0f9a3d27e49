// How long frames really take, compared with the costs that they declare. A machine that's busy
// with other things, or has fewer cores than workers, is slower than its frames say.

// Each finished frame moves the estimate by this fraction of the difference.
const smoothing = 1.0 / 16.0

// One frame that was held up says little about the next, so it counts as at most this many times
// slower than predicted.
const max_surprise = 3.0

// A frame that costs less than this counts for less, in proportion. Its time is mostly that of
// waking a thread, which says nothing about the frames that matter to a plan.
const full_weight_cost = 1ms

// A job is far out if it's this many times slower or quicker than its stream's have been.
const far_out = 2.5

pub type Pace { ratio: F64 }

pub fn Pace.new() -> Pace { Pace { ratio: 1.0 } }

// Even a free frame is given a microsecond, so that it always comes strictly after its references.
pub fn Pace.predict(self, cost: Duration) -> Duration {
  (F64(cost.micros()) * @ratio).round().to_int_clamped(1, forever.micros()) * 1us
}

pub fn Pace.learn(edit self, cost: Duration, took: Duration) {
  if cost <= 0s { return }
  @ratio += (@surprised_by(cost, took) - @ratio) * smoothing * weight(cost)
}

// The ratio that one job shows.
fn Pace.surprised_by(self, cost: Duration, took: Duration) -> F64 {
  min(F64(max(took, 1us).micros()) / F64(cost.micros()), @ratio * max_surprise)
}

fn weight(cost: Duration) -> F64 {
  min(cost.float_seconds() / full_weight_cost.float_seconds(), 1.0)
}

// Moves a gloomy estimate back toward the declared costs. If it made every frame look hopeless,
// none would be started, and it would never be corrected.
pub fn Pace.doubt(edit self) {
  if @ratio > 1.0 { @ratio += (1.0 - @ratio) * smoothing }
}

// What one stream's jobs have shown. Its own pace is slow to learn, since it has few of them.
type Record {
  own: Pace = Pace(),
  latest: F64? = none,    // about what its last job took, over what that cost
  has_run: Bool = false,  // whether its current preview has finished a job
}

type Witness { stream: Size?, ratio: F64 }

// A pace for each stream. One broadcast's costs can be wrong, so the pace of all jobs together is
// only believed of a stream as far as its own last job bears that out.
pub type Paces {
  machine: Pace = Pace(),
  records: List<Record>,
  // the last two streams to run
  witnesses: [Witness; 2] = [Witness { stream: none, ratio: 1.0 }; 2],
}

pub fn Paces.new(streams: Size) -> Paces { Paces { records: List.filled(streams, Record {}) } }

pub fn Paces.of(self, stream: Size) -> Pace {
  record = @records[stream]
  Pace { ratio: median(record.own.ratio, record.latest else @agreed(), @machine.ratio) }
}

// It takes two streams to show that a third will be slower or quicker than it says.
fn Paces.agreed(self) -> F64 { median(1.0, @witnesses[0].ratio, @witnesses[1].ratio) }

pub fn Paces.learn(edit self, stream: Size, cost: Duration, took: Duration) {
  if cost <= 0s { return }
  expected = @of(stream)
  seen = Pace { ratio: max(expected.ratio, @records[stream].own.ratio) }.surprised_by(cost, took)
  latest = expected.ratio + (seen - expected.ratio) * weight(cost)
  @machine.learn(cost, took)

  edit record = @records[stream]
  if not replace(edit record.has_run, true) {
    record.own.ratio = median(1.0, expected.ratio, latest)
  }

  record.own.learn(cost, took)

  // Two jobs in a row that are far out show that the costs are wrong.
  confirmed = median(record.own.ratio, latest, record.latest else record.own.ratio)
  if not record.own.ratio / far_out < confirmed < record.own.ratio * far_out {
    record.own.ratio = confirmed
  }

  record.latest = latest
  if @witnesses[0].stream != stream { @witnesses[1] = @witnesses[0] }
  @witnesses[0] = Witness { stream, ratio: latest }
}

// Call this when a stream goes on to another preview, which may have costs of another kind.
pub fn Paces.reopen(edit self, stream: Size) {
  if @records[stream].has_run { @records[stream] = Record { latest: @of(stream).ratio } }
}

// Call this if a frame has less than its expected time left. A preview that hasn't run yet is then
// expected to be as quick as it says, or as the machine has been, if that's enough.
pub fn Paces.assume_best(edit self, stream: Size, cost: Duration, time_left: Duration) {
  best = Pace { ratio: min(1.0, @machine.ratio) }
  if not @records[stream].has_run and best.predict(cost) <= time_left {
    @records[stream].latest = best.ratio
  }
}

// Call this when a stream's frame is dropped as hopeless, or it might never run another job.
pub fn Paces.doubt(edit self, stream: Size, has_idle_worker: Bool) {
  // It takes two other streams to show that it could be quicker than it says.
  floor = max(@machine.ratio, min(1.0, @agreed()))
  edit record = @records[stream]
  if has_idle_worker {
    @machine.doubt()
    record.own.doubt()
  }

  latest = record.latest else return
  record.latest = if has_idle_worker {
    min(latest, min(floor, record.own.ratio))
  } else {
    latest + min(floor - latest, 0.0) * smoothing
  }
}

fn median(a: F64, b: F64, c: F64) -> F64 { max(min(a, b), min(max(a, b), c)) }

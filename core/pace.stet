// How long frames really take, compared with the costs that they declare. A machine that's busy
// with other things, or has fewer cores than workers, is slower than its frames say.

// Each finished frame moves the estimate by this fraction of the difference.
const smoothing = 1.0 / 16.0

// One frame that was held up says little about the next, so it counts as at most this many times
// slower than predicted.
const max_surprise = 3.0

// A frame that costs less than this counts for less, in proportion. Its time is mostly that of
// waking a thread, which says nothing about the frames that matter to a plan.
const full_weight_cost = 1ms

pub type Pace { ratio: F64 }

pub fn Pace.new() -> Pace { Pace { ratio: 1.0 } }

// Even a free frame is given a microsecond, so that it always comes strictly after its references.
pub fn Pace.predict(self, cost: Duration) -> Duration {
  (F64(cost.micros()) * @ratio).round().to_int_clamped(1, forever.micros()) * 1us
}

pub fn Pace.learn(edit self, cost: Duration, took: Duration) {
  if cost <= 0s { return }
  seen = min(F64(max(took, 1us).micros()) / F64(cost.micros()), @ratio * max_surprise)
  weight = min(cost.float_seconds() / full_weight_cost.float_seconds(), 1.0)
  @ratio += (seen - @ratio) * smoothing * weight
}

// Moves a gloomy estimate back toward the declared costs. If it made every frame look hopeless,
// none would be started, and it would never be corrected.
pub fn Pace.doubt(edit self) {
  if @ratio > 1.0 { @ratio += (1.0 - @ratio) * smoothing }
}

// A plan takes time in proportion to the streams. Once a caller has fallen behind, nearly every
// frame calls for a new one, and making them all would keep it behind for good. So for a while,
// each plan has to be earned by about as many changes as there are streams.

// A plan for this many streams is quick enough to make at every change.
const few_streams = 16

// A plan that isn't earned is only put off for this long for each stream. That's several times what
// it takes to make.
const delay_per_stream = 20us

// How long the frames that were held up keep coming, once the caller seems to have caught up.
const aftermath = 1s

pub type CatchUp {
  streams: Size,
  pub readonly caught_up_at: Duration = 0s,  // when the caller last found nothing due
  behind_at: Duration = -forever,            // when the caller was last seen to be behind
  put_off_at: Duration? = none,              // when the next plan was first put off
}

pub fn CatchUp.new(streams: Size) -> CatchUp { CatchUp { streams } }

pub fn CatchUp.note_caught_up(edit self, now: Duration) { @caught_up_at = now }

pub fn CatchUp.note_behind(edit self, now: Duration) { @behind_at = now }

pub fn CatchUp.note_plan(edit self) { @put_off_at = none }

pub fn CatchUp.is_plan_owed(self) -> Bool { @put_off_at is not none }

// Returns the time until which a plan has to wait, unless more changes come, or none if it needn't.
pub fn CatchUp.put_off(edit self, change_count: Int, now: Duration) -> Duration? {
  claim if result is some(until) { now < until < forever }

  if change_count + few_streams >= @streams or now >= @behind_at + aftermath { return none }
  since = @put_off_at else now
  @put_off_at = since
  until = since + delay_per_stream * @streams
  if since <= now < until < forever { until } else { none }
}

test "a plan is only put off after falling behind, and until it's earned or has waited" {
  var catch_up = CatchUp(100)
  expect catch_up.put_off(0, 1s) is none

  catch_up.note_behind(1s)
  expect catch_up.put_off(0, 1s) == 1002ms and catch_up.put_off(83, 1001ms) == 1002ms
  expect catch_up.put_off(84, 1001ms) is none and catch_up.put_off(0, 1002ms) is none

  catch_up.note_plan()
  expect catch_up.put_off(0, 1999ms) == 2001ms and catch_up.put_off(0, 2s) is none
}

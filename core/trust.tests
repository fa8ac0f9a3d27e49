// A plan of 16 steps that was made at 1 s. They lapse every 100 ms from 2 s, and take 1 s in all.
fn fresh(defers_frames: Bool = false) -> Trust {
  Trust(16, step => 2s + 100ms * step, backlog: 1s, defers_frames, now: 1s)
}

fn Trust.survives_change(edit self) -> Bool {
  @note_change(outdates_plan: false)
  not @is_used_up()
}

test "an eighth of a plan is followed" {
  var trust = fresh()
  trust.note_step()
  expect trust.survives_change()
  trust.note_step()
  expect not trust.survives_change()
}

test "a plan that's no longer trusted stands until something changes" {
  var trust = fresh()
  trust.withdraw()
  expect not trust.is_used_up() and not trust.survives_change()
}

test "a new frame ends a plan if it has to start before the last step that's followed" {
  (last_chance, survives) = each((2099ms, false), (2100ms, true))
  var trust = fresh()
  trust.note_submit(1ms, last_chance, needed_by: last_chance)
  expect trust.survives_change() == survives and not trust.may_rest
}

test "distant frames end it once there are as many as it has steps" {
  var trust = fresh()
  for count in 1..=16 {
    trust.note_submit(1ms, last_chance: 1h, needed_by: 1h)
    expect trust.survives_change() == (count < 16) and trust.may_rest
  }
}

test "the end of a job that it took to have stalled ends it" {
  (stalls_at, survives) = each((1s, false), (1001ms, true))
  defers_frames = each(true, false)
  var trust = fresh(defers_frames)
  trust.note_job_end(stalls_at)
  expect trust.survives_change() == survives and trust.may_rest != defers_frames
}

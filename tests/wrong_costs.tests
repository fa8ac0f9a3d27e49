// Costs are only estimates, and one broadcast's mustn't spoil another.
import framedrop { Settings, Tally }
import ./by_hand { Rig, chains, live }

const two = Settings { streams: 2, workers: 4, buffers: 12 }

test "jobs that take five times their cost leave a machine with time for every frame" {
  var rig = Rig(two)
  rig.percents[0] = 500
  rig.play(0, chains(1500, run: 1, cost: 1ms, starts_at: 200ms))
  if each(true, false) {
    rig.play(1, chains(1500, run: 50, cost: 30ms, starts_at: 200ms))
  } else {
    rig.send(1, live(1, chains(1500, run: 1, cost: 20ms, starts_at: 200ms), _ => 60ms))
  }

  rig.run_until(1h)
  expect rig.tally() == Tally { shown: 3000 }
}

test "jobs that take half their cost don't make another broadcast's essential frames late" {
  var dear = chains(500, run: 1, cost: 90ms)
  for number in 20..500 by 25 { dear[number].is_essential = true }

  var rig = Rig(Settings { ..two, workers: 1, buffers: 48 })
  rig.percents[1] = 50
  rig.play(0, dear)
  rig.play(1, chains(500, run: 1, cost: 2ms))
  rig.run_until(1h)
  for number, outcome in rig.outcomes_of(0) {
    if dear[number].is_essential { expect outcome is :shown }
  }
}

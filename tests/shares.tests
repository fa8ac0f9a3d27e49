// One broadcast mustn't take the buffers that another needs.
import framedrop { Frame, Settings, Tally }
import ../samples/broadcasts { Recipe }
import ./by_hand { Rig, chains, frame, live, played }

const two = Settings { streams: 2, workers: 2, buffers: 12 }

test "a packet that's missing or late costs another broadcast nothing" {
  frames = chains(250, run: 1, cost: 5ms)
  var faulty = live(0, frames, _ => 100ms)
  if each(true, false) { faulty.remove(20) } else { faulty[20].at += 2s }

  var rig = Rig(two)
  rig.send(0, faulty)
  rig.send(1, live(1, frames, _ => 100ms))
  rig.run_until(1h)
  expect rig.tally_of(1) == Tally { shown: 250 }
}

test "a slow broadcast that works ahead costs a live one nothing" {
  recipe = Recipe { length: 1500, starts_at: 1s, mean_cost: 2ms }
  frames = recipe.frames().map(each => Frame { ..each, cost: 2ms })
  var rig = Rig(two)
  rig.play(0, List.filled_by(600, number => frame(1000 + 100 * number, 2)))
  rig.send(1, live(1, frames, number => if recipe.letter(number) == 'B' { 20ms } else { 140ms }))
  rig.run_until(1h)
  expect rig.tally() == Tally { shown: 2100 }
}

test "a chain that can't keep up doesn't freeze another for good" {
  both = [45ms, 135ms].map(cost => chains(1500, run: 100, cost))
  expect played(both, Settings { ..two, workers: 4 }).tally().longest_freeze <= 4s
}

test "an idle stream has buffers for a seek" {
  sought: List<Frame> = [
    frame(0, 1),
    Frame { ..frame(40, 1, [0, 2]), is_essential: each(false, true) },
    frame(80, 1, [0]),
  ]

  var rig = Rig(Settings { ..two, workers: 1 })
  rig.play(0, chains(100, run: 100, cost: 1ms))
  rig.scheduler.close(1)
  rig.run_until(500ms)
  _ = rig.seek(1, sought, wanted: 0, begins_at: 600ms)
  rig.run_until(1h)
  expect rig.tally() == Tally { shown: 103 }
}

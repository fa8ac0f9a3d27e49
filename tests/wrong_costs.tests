// Costs are only estimates, and one broadcast's mustn't spoil another.
import framedrop { Frame, Settings, Tally }
import random
import ../samples/broadcasts { Recipe }
import ./by_hand { Rig, chains, live, playing }
import ./worlds { Choices, pick, random_recipe }

const two = Settings { streams: 2, workers: 4, buffers: 12 }

test "jobs that take five times their cost leave a machine with time for every frame" {
  var rig = Rig(two)
  rig.percents[0] = 500
  rig.play(0, chains(1500, run: 1, cost: 1ms, starts_at: 200ms))
  if each(true, false) {
    rig.play(1, chains(1500, run: 50, cost: 30ms, starts_at: 200ms))
  } else {
    rig.send(1, live(1, chains(1500, run: 1, cost: 20ms, starts_at: 200ms), _ => 60ms))
  }

  rig.run_until(1h)
  expect rig.tally() == Tally { shown: 3000 }
}

test "jobs that take half their cost don't make another broadcast's essential frames late" {
  var dear = chains(500, run: 1, cost: 90ms)
  for number in 20..500 by 25 { dear[number].is_essential = true }

  var rig = Rig(Settings { ..two, workers: 1, buffers: 48 })
  rig.percents[1] = 50
  rig.play(0, dear)
  rig.play(1, chains(500, run: 1, cost: 2ms))
  rig.run_until(1h)
  for number, outcome in rig.outcomes_of(0) {
    if dear[number].is_essential { expect outcome is :shown }
  }
}

// Plays frames whole, or live with each packet `ahead` of the time of the frame in its place.
fn feed(edit rig: Rig, stream: Size, frames: [Frame], ahead: Duration) {
  var arrivals = live(stream, frames, _ => 0s)
  for at, edit arrival in arrivals { arrival.at = frames[at].display_at - ahead }
  rig.send(stream, arrivals)
}

// Plays random broadcasts that really need a fifth of the workers' time, though the first one's
// costs are wrong. Returns how many of the others' frames aren't shown.
fn others_lose(seed: u64) -> Int {
  var rng = random.new(seed)
  (streams, workers) = (pick(edit rng, [2, 2, 3, 4, 5, 16]), rng.between(1, 3))
  var rig = Rig(Settings { streams, workers, buffers: 6 * streams })
  percent = pick(edit rng, [2, 20, 50, 200, 500, 5000])
  choices = Choices {
    longest_chain: 50,
    starts: [200ms, 230ms, 1010ms, 2s],
    mean_costs: [40ms * min(20 * workers / streams, 20) / 100],
  }

  for stream in 0..streams {
    var frames = random_recipe(edit rng, choices).frames(stream)
    if rng.chance(0.2) {
      for edit each in frames { each.is_essential = rng.chance(0.1) }
    }

    if stream == 0 {
      rig.percents[0] = percent
      for edit each in frames { each.cost = each.cost * 100 / percent }
    }

    feed(edit rig, stream, frames, ahead: pick(edit rng, [100ms, 1h]))
  }

  rig.run_until(1h)
  rig.reports().count(report => report.stream > 0 and report.outcome is not :shown)
}

test "with time to spare, no costs are so wrong that another broadcast loses a frame" (seed: u64) {
  expect others_lose(seed) == 0
}

test "a machine that's slower or quicker for every stream is soon learned" {
  (percent, streams) = (each(25, 300), each(2, 8))
  results = [100, percent].map(taken => {
    var rig = Rig(Settings { streams, workers: 2, buffers: 6 * streams })
    for stream in 0..streams {
      rig.percents[stream] = taken
      mean_cost = 80ms * 130 / (taken * streams)
      recipe = Recipe { length: 300, starts_at: 1s * (1 + stream % 2), mean_cost, variation: 0.3 }
      feed(edit rig, stream, recipe.frames(stream), ahead: if stream % 2 == 0 { 1h } else { 400ms })
    }

    rig.run_until(1h)
    rig.tally().shown
  })

  expect results[1] >= results[0] * 95 / 100
}

test "a live broadcast that only seems hopeless is tried, whatever pace the others have shown" {
  (others, own, cost) = each((500, 100, 20ms), (25, 25, 80ms))
  streams = each(2, 4)
  var rig = Rig(Settings { streams, workers: 4, buffers: 6 * streams })
  for stream in 1..streams {
    rig.percents[stream] = others
    rig.play(stream, chains(200, run: 1, cost: 2ms))
  }

  rig.percents[0] = own
  rig.send(0, live(0, chains(100, run: 1, cost, starts_at: 3s), _ => 40ms))
  rig.run_until(1h)
  expect rig.tally_of(0) == Tally { shown: 100 }
}

test "under overload, the others show about as much as if the costs were right" {
  (percent, load) = (each(2, 20, 500, 5000), each(90, 150, 300))
  shown = [100, percent].map(taken => {
    var both = Recipe { length: 500, mean_cost: 20ms * load / 100, variation: 0.3 }.broadcasts(2)
    for edit each in both[0] { each.cost = each.cost * 100 / taken }
    var rig = playing(both, Settings { ..two, workers: 1 })
    rig.percents[0] = taken
    rig.run_until(1h)
    rig.tally_of(1).shown
  })

  expect shown[1] >= shown[0] - 15
}

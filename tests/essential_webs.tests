// README.md's rule for how many buffers a whole broadcast needs, to keep its essential frames.
import framedrop { Frame, Settings, Tally }
import random { Rng }
import ../samples/broadcasts { Recipe }
import ./by_hand { Rig, chains, essential, frame, played }
import ./worlds { pick, random_broadcast }

// A frame is in use from the first frame that needs it, directly or not, to the last that lists it,
// and at its own place. This is the most that are in use at any frame.
fn buffers_needed(frames: [Frame]) -> Int {
  var in_use = List.filled(frames.size, 0), is_made = List.filled(frames.size, false)
  for first in 0..frames.size {
    var unvisited: List<Int> = [first]
    while unvisited.pop() is some(number) {
      if replace(edit is_made[number], true) { continue }
      unvisited.extend(frames[number].references)
      last = frames.find_last_where(frame => frame.references.has(number)) else number
      for at in first..=max(number, last) { in_use[at] += 1 }
    }
  }

  in_use.max() else 0
}

test "the rule gives what README.md says" {
  expect buffers_needed(Recipe { length: 48, mean_cost: 1ms }.frames()) == 3
  expect buffers_needed(chains(48, run: 48, cost: 1ms)) == 2

  var distant = chains(121, run: 1, cost: 1ms)
  distant[120].references = [0, 40, 80]
  expect buffers_needed(distant) == 4
}

test "a small web is shown in full with the buffers that the rule asks for" {
  frames: List<Frame> = [
    frame(1000, 10),
    frame(1040, 10),
    frame(1080, 10, [1]),
    frame(1120, 10, [0, 1]),
    essential(1160, 10, [2, 3]),
  ]

  expect buffers_needed(frames) == 4
  expect played([frames], Settings { workers: 1, buffers: 4 }).tally() == Tally { shown: 5 }
}

// Some frames also need a few that came long before, which may be many windows.
fn random_web(edit rng: Rng, settings: Settings) -> List<Frame> {
  var frames = match rng.below(3) {
    0 => random_broadcast(edit rng, Settings { ..settings, window: min(settings.window, 6) }, 100)
    1 => Recipe { length: rng.between(1, 100), mean_cost: 1ms * rng.between(1, 40) }.frames()
    else => chains(rng.between(1, 140), run: pick(edit rng, [1, 1, 4]), cost: 1ms * rng.below(30))
  }

  // The rig's clock stops short of a job that takes forever.
  for edit frame in frames { frame.cost = min(frame.cost, 2s) }

  share = pick(edit rng, [0.0, 0.0, 0.02, 0.1, 1.0])
  for edit frame in frames { frame.is_essential = rng.chance(share) }
  if frames.size <= 12 { return frames }

  for _ in 0..rng.below(3) {
    user = rng.between(12, frames.size - 1)
    for _ in 0..rng.between(1, 3) { frames[user].references.push(rng.below(user - 11)) }
    if rng.chance(0.7) { frames[user].is_essential = true }
  }

  frames
}

fn expect_essentials_kept(seed: u64) {
  var rng = random.new(seed)
  var settings = Settings {
    streams: rng.between(1, 4),
    workers: rng.between(1, 3),
    buffers: 1,
    window: pick(edit rng, [12, 12, 30, 64]),
    lead: pick(edit rng, [0s, 1s, 1s, forever]),
    max_freeze: pick(edit rng, [200ms, 200ms, forever]),
    stays_open: true,
  }

  webs = List.filled_by(settings.streams, _ => random_web(edit rng, settings))
  needs = webs.map(frames => buffers_needed(frames))
  settings.buffers = max(needs[0], 1) + pick(edit rng, [0, 0, 1, 3])

  // Some begin while the others are playing.
  var rig = Rig(settings)
  for stream, frames in webs {
    if frames.is_empty() or rng.chance(0.7) {
      rig.play(stream, frames)
    } else {
      rig.run_until(rig.now + 1ms * rng.below(2000))
      _ = rig.seek(stream, frames, wanted: 0, begins_at: rig.now + 100ms)
    }
  }

  rig.run_until(forever - 1s)
  expect rig.seen.size == webs.sum(frames => frames.size)
  for report in rig.reports() {
    if needs[report.stream] <= settings.buffers
        and webs[report.stream][report.number].is_essential {
      expect report.outcome is not :dropped(_)
    }
  }
}

test "with that many, a broadcast keeps its essential frames, whatever others play" (seed: u64) {
  expect_essentials_kept(seed)
}

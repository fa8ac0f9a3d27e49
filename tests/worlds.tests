// Random settings and broadcasts, which lean toward the awkward: tiny pools and windows, free and
// impossible frames, tied display times, long gaps, and references in both directions.
import framedrop { Frame, Settings }
import random { Rng }
import ../samples/broadcasts { Pattern, Recipe }

pub data World { settings: Settings, broadcasts: List<List<Frame>> }

pub fn pick<T: Copy>(edit rng: Rng, choices: [T]) -> T { choices[rng.below(choices.size)] }

pub fn random_world(edit rng: Rng, max_length: Size = 150) -> World {
  settings = Settings {
    streams: rng.between(1, 4),
    workers: rng.between(1, 4),
    buffers: pick(edit rng, [1, 2, 3, 5, 8, 16, 40, 300]),
    window: pick(edit rng, [1, 2, 4, 9, 30, 63, 64]),
    tolerance: pick(edit rng, [0s, 1us, 5ms, 5ms, 100ms, forever]),
    max_freeze: pick(edit rng, [0s, 50ms, 200ms, 200ms, forever]),
    lead: pick(edit rng, [0s, 100ms, 1s, 1s, forever]),
  }

  World {
    settings,
    broadcasts: List.filled_by(
      settings.streams,
      _ => random_broadcast(edit rng, settings, max_length),
    ),
  }
}

// Marks a few, some or all of the frames as essential.
pub fn World.mark(edit self, edit rng: Rng) {
  for edit frames in @broadcasts {
    share = pick(edit rng, [0.0, 0.02, 0.1, 0.1, 0.4, 1.0])
    for edit frame in frames { frame.is_essential = rng.chance(share) }
  }
}

pub fn random_broadcast(edit rng: Rng, settings: Settings, max_length: Size) -> List<Frame> {
  typical_cost = pick(edit rng, [1ms, 10ms, 30ms, 90ms])
  var frames = List<Frame>(), display_at = pick(edit rng, [-1s, 0s, 100ms, 3s])
  for _ in 0..rng.between(0, max_length) {
    display_at += if rng.chance(0.9) {
      40ms
    } else {
      pick(edit rng, [0s, 0s, 1us, 1us, 500ms, 24h])
    }

    cost = if rng.chance(0.95) {
      typical_cost * rng.between(1, 20) / 10
    } else {
      pick(edit rng, [0s, 0s, 2s, forever])
    }

    frames.push(Frame { display_at, cost })
  }

  // Frames are decoded in runs that are shuffled, and refer to frames that were decoded before
  // them. Both reaches are kept to what the window allows.
  run = rng.between(1, max(settings.window / 2, 1))
  reach = min(pick(edit rng, [1, 3, 8]), run)
  most_references = rng.between(1, 3)
  var order = List.filled_by(frames.size, number => number)
  for start in 0..order.size by run { rng.shuffle(edit order[start..min(start + run, order.size)]) }
  for at in 1..order.size {
    if rng.chance(0.15) { continue }
    for _ in 0..rng.between(1, most_references) {
      frames[order[at]].references.push(order[at - rng.between(1, min(reach, at))])
    }
  }

  frames
}

// The choices for a broadcast of a usual kind, in which no frame has more than two references.
pub data Choices {
  longest_chain: Size = 100,
  periods: List<Duration> = [40ms],
  starts: List<Duration>,
  mean_costs: List<Duration>,
  playing_time: Duration = forever,  // It never has more than 150 frames.
}

pub fn multiples(unit: Duration, least: Int, most: Int) -> List<Duration> {
  List.filled_by(most - least + 1, at => unit * (least + at))
}

// Saved seeds depend on the order of these draws.
pub fn random_recipe(edit rng: Rng, choices: Choices) -> Recipe {
  chain = "I" + "P".repeat(choices.longest_chain - 1)
  pattern: Pattern = pick(edit rng, ["I", "IPPP", broadcasts.mpeg2, chain])
  period = pick(edit rng, choices.periods)
  Recipe {
    pattern,
    length: min(choices.playing_time / period, 150),
    starts_at: pick(edit rng, choices.starts),
    period,
    mean_cost: pick(edit rng, choices.mean_costs),
    variation: 0.3,
  }
}

// Essential frames among many others, on random loads.
import framedrop { Frame, Report, Settings, Tally, decode_order, rehearse }
import random { Rng }
import ../samples/broadcasts { Pattern, Recipe }
import ./by_hand { Rig, playing }
import ./worlds { World, pick, random_world }

fn essentials(played: [List<Frame>], reports: [Report]) -> Tally {
  Tally.of(reports.filter(report => played[report.stream][report.number].is_essential))
}

test "with a buffer for every frame, no load costs an essential one" (seed: u64) {
  var rng = random.new(seed)
  var world = random_world(edit rng, max_length: 70)
  world.mark(edit rng)
  reports = rehearse(Settings { ..world.settings, buffers: 280 }, world.broadcasts)
  expect essentials(world.broadcasts, reports).dropped == 0
}

// Broadcasts that ask for this percentage of the workers' time, with some frames marked.
fn marked_load(edit rng: Rng, settings: Settings, percent: Int) -> List<List<Frame>> {
  List.filled_by(settings.streams, stream => {
    pattern: Pattern = pick(edit rng, ["I", "IPPP", broadcasts.mpeg2, "I" + "P".repeat(99)])
    mean_cost = 40ms * settings.workers * percent / (100 * settings.streams)
    starts_at = 1ms * rng.between(1000, 1500)
    var frames = Recipe { pattern, length: 80, starts_at, mean_cost, variation: 0.3 }.frames(stream)
    share = pick(edit rng, [0.0, 0.02, 0.1, 1.0])
    for edit frame in frames { frame.is_essential = rng.chance(share) }
    frames
  })
}

fn load_on_short_pool(seed: u64) -> World {
  var rng = random.new(seed)
  settings = Settings {
    streams: rng.between(1, 5),
    workers: rng.between(1, 3),
    buffers: rng.between(3, 12),
    window: pick(edit rng, [4, 9, 64]),
  }

  World { settings, broadcasts: marked_load(edit rng, settings, percent: rng.between(30, 600)) }
}

test "nor does it with three buffers or more, if a frame has two references at most" (seed: u64) {
  World { settings, broadcasts: played } = load_on_short_pool(seed)
  expect essentials(played, rehearse(settings, played)).dropped == 0
}

fn expect_kept_without_buffers_ahead(seed: u64) {
  World { settings, broadcasts: played } = load_on_short_pool(seed)
  var rig = Rig(settings)
  for stream, frames in played { rig.play_without_buffers_ahead(stream, frames) }
  rig.run_until(1h)
  expect rig.scheduler.is_done() and essentials(played, rig.reports()).dropped == 0
}

test "that holds even if the packets leave out `buffers_ahead`" (seed: u64) {
  expect_kept_without_buffers_ahead(seed)
}

test "it holds in a case that needs buffers kept back for frames that are still to come" {
  expect_kept_without_buffers_ahead(2621039930224218501)
}

test "marks cost nothing on a machine with time to spare" (seed: u64) {
  var rng = random.new(seed)
  streams = rng.between(2, 5)
  settings = Settings { streams, workers: rng.between(1, 2), buffers: 6 * streams }
  played = marked_load(edit rng, settings, percent: rng.between(5, 30))
  expect Tally.of(rehearse(settings, played)) == Tally { shown: 80 * streams }
}

// Whether one worker could have every essential frame out on time, if it did nothing else. It takes
// them in display order, each just after all that it needs and that's displayed before it.
fn can_all_be_on_time(played: [List<Frame>]) -> Bool {
  var work = List<(Duration, Duration)>()
  for frames in played {
    packets = decode_order(0, frames)
    var due = List.filled(frames.size, forever), next = forever
    for number, frame in reverse frames {
      if frame.is_essential { next = frame.display_at }
      due[number] = next
    }

    for packet in reverse packets {
      if not packet.frame.is_essential and not packet.is_for_essential { continue }
      work.push((due[packet.number], max(packet.frame.cost, 1us)))
      for other in packet.frame.references { due[other] = min(due[other], due[packet.number]) }
    }
  }

  var now = 0s
  for (due, cost) in work.sorted() {
    now += cost
    if now > due { return false }
  }

  true
}

test "if one worker could have every essential frame on time, it does" (seed: u64) {
  var rng = random.new(seed)
  var world = random_world(edit rng, max_length: 60)
  delay = pick(edit rng, [200ms, 1200ms])
  for edit frames in world.broadcasts {
    for edit frame in frames {
      frame.display_at += delay
      frame.is_essential = rng.chance(0.1)
    }
  }

  if not can_all_be_on_time(world.broadcasts) { return }
  settings = Settings { ..world.settings, workers: 1, buffers: 240, window: 64 }
  tally = essentials(world.broadcasts, rehearse(settings, world.broadcasts))
  expect tally.late == 0 and tally.dropped == 0
}

test "with eight MPEG-2 previews at 250% load, each seek gets the frame that it marked" {
  recipe = Recipe { length: 150, mean_cost: 25ms, variation: 0.3 }
  var rig = playing(recipe.broadcasts(8), Settings { workers: 2, buffers: 48 })
  var broadcast = recipe.frames()
  wanted = each(24..48)
  broadcast[wanted].is_essential = true
  rig.run_until(1s)
  preview = rig.seek(3, broadcast, wanted, begins_at: 1300ms)
  rig.run_until(3s)
  expect rig.reports().any(
    report => (report.preview, report.number) == (preview, wanted) and report.outcome is :shown
  )
}

// A drop's reason has to name what was really short, or staff would buy the wrong thing.
import framedrop { Frame, Outcome, Reason, Settings, Tally, rehearse }
import random
import ../samples/broadcasts { Pattern, Recipe }
import ./by_hand { frame }
import ./worlds { pick }

test "frames that one more buffer would save aren't blamed on the workers" {
  frames = List.filled_by(250, n => frame(200 + 40 * n, 2, if n == 0 { [] } else { [0] }))
  settings = Settings { streams: 4, workers: 2, buffers: 5 }
  reports = rehearse(settings, List.filled(4, frames))
  expect Tally.of(reports).shown >= 752 and Tally.of(reports).longest_freeze <= 200ms
  expect reports.count(report => report.outcome == :dropped(:overload)) == 0

  expect Tally.of(rehearse(Settings { ..settings, buffers: 6 }, List.filled(4, frames))).shown
    == 1000
}

// Plays random broadcasts that ask for little of the workers' time, on a pool that's too small
// to keep them all busy.
fn drops_on_short_pool(seed: u64) -> List<Reason> {
  var rng = random.new(seed)
  streams = rng.between(1, 8)
  buffers = rng.between(1, 3 * streams)
  spread = pick(edit rng, [0s, 0s, 1ms, 5ms, 480ms])
  played = List.filled_by(streams, stream => {
    pattern: Pattern = pick(edit rng, ["I", "I", "IPPP", broadcasts.mpeg2])
    starts_at = 200ms + spread * stream / streams
    mean_cost = 100us * rng.between(1, 30)
    var frames = Recipe { pattern, length: 40, starts_at, mean_cost }.frames()
    if pattern == "I" and rng.chance(0.5) {
      for edit each in frames[1..] { each.references = [0] }
    }

    frames
  })

  settings = Settings { streams, workers: buffers + 1, buffers }
  expect Tally.of(rehearse(Settings { ..settings, buffers: 40 * streams }, played)).dropped == 0
  rehearse(settings, played).filter_map(report => {
    if report.outcome is :dropped(reason) and reason is not :lost_reference(_) {
      reason
    } else {
      none
    }
  })
}

test "with more workers than buffers, every drop is blamed on the buffers" (seed: u64) {
  expect drops_on_short_pool(seed).all(reason => reason is :no_buffer)
}

// Some B frames missed their chance while a reference was waiting for its buffer.
test "so it is in the case where some were called too late" {
  expect drops_on_short_pool(9352385167287109998).all(reason => reason is :no_buffer)
}

// Each stream keeps its first frame to the end, so the buffers that are left are fewer than the
// workers, though the pool isn't.
test "so it is when references leave a worker with no buffer to use" (seed: u64) {
  var rng = random.new(seed)
  (streams, spare) = (rng.between(2, 8), rng.between(1, 3))
  spread = pick(edit rng, [0s, 0s, 1ms, 5ms, 40ms])
  played = List.filled_by(streams, stream => {
    cost = 100us * rng.between(1, 60)
    List.filled_by(40, n => Frame {
      display_at: 200ms + spread * stream / streams + 40ms * n,
      cost,
      references: if n == 0 { [] } else { [0] },
    })
  })

  settings = Settings { streams, workers: spare + 1, buffers: streams + spare }
  for report in rehearse(settings, played) {
    if report.number < 39 { expect report.outcome is not :dropped(:overload | :too_late) }
  }
}

test "frames that are due together each need a buffer of their own" {
  (buffers, last) = each((3, Outcome.shown), (2, Outcome.dropped(:no_buffer)))
  rig = by_hand.played([List.filled(3, frame(1000, 10))], Settings { workers: 1, buffers })
  expect rig.outcomes() == [:shown, :shown, last]
  expect rig.seen.map(seen => (seen.report.number, seen.at)) == [(0, 1s), (1, 1s), (2, 1s)]
}

// Scheduling holds the pipeline's lock, so its work for each frame mustn't grow with the streams.
import framedrop { Settings, rehearse }
import runtime
import ../samples/broadcasts { Pattern, Recipe }

fn steps_so_far() -> Int {
  runtime.read(:test_steps) else panic("a test counts its steps")
}

// Some broadcasts of the same kind, which together ask for this percentage of one worker.
type Share { pattern: Pattern, count: Size, percent: Int }

fn steps_per_frame(shares: [Share]) -> Int {
  played = shares.flat_map(share => {
    mean_cost = 40ms * share.percent / (100 * share.count)
    Recipe { pattern: share.pattern, length: 72, mean_cost, variation: 0.3 }.broadcasts(share.count)
  })

  before = steps_so_far()
  reports =
    rehearse(Settings { streams: played.size, workers: 1, buffers: 6 * played.size }, played)
  (steps_so_far() - before) / reports.size
}

test "making room for one dear broadcast among many cheap ones takes little work for each" {
  dear = Share { pattern: broadcasts.mpeg2, count: 1, percent: 80 }
  few = steps_per_frame([dear, Share { pattern: "I", count: 16, percent: 50 }])
  many = steps_per_frame([dear, Share { pattern: "I", count: 256, percent: 50 }])
  expect many < 3 * few
}

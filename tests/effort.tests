// Scheduling holds the pipeline's lock, so its work for each frame mustn't grow with the streams.
import framedrop { Settings, rehearse }
import ../samples/broadcasts { Pattern, Recipe }
import ./steps { steps_so_far }

// Some broadcasts of the same kind, which together ask for this percentage of one worker.
type Share { pattern: Pattern, count: Size, percent: Int }

fn steps_per_frame(shares: [Share]) -> Int {
  played = shares.flat_map(share => {
    mean_cost = 40ms * share.percent / (100 * share.count)
    Recipe { pattern: share.pattern, length: 72, mean_cost, variation: 0.3 }.broadcasts(share.count)
  })

  before = steps_so_far()
  reports =
    rehearse(Settings { streams: played.size, workers: 1, buffers: 6 * played.size }, played)
  (steps_so_far() - before) / reports.size
}

test "making room for one dear broadcast among many cheap ones takes little work for each" {
  dear = Share { pattern: broadcasts.mpeg2, count: 1, percent: 80 }
  few = steps_per_frame([dear, Share { pattern: "I", count: 16, percent: 50 }])
  many = steps_per_frame([dear, Share { pattern: "I", count: 256, percent: 50 }])
  expect many < 3 * few
}

type Kind = Int where 0 <= it < 3
type Percent = Int where 10 <= it <= 200

// A dear frame takes less than the 40 ms between frames. README.md says what longer ones cost.
type DearPercent = Int where 10 <= it <= 75

const patterns: List<Pattern> = ["I", "IPPP", broadcasts.mpeg2]

test "sixteen times the streams take about the same work for each frame" (
  dear_percent: DearPercent,
  cheap_kind: Kind,
  cheap_percent: Percent,
) {
  dear = Share { pattern: "I", count: 1, percent: dear_percent }
  cheap = Share { pattern: patterns[cheap_kind], count: 8, percent: cheap_percent }
  expect steps_per_frame([dear, Share { ..cheap, count: 128 }]) < 3 * steps_per_frame([dear, cheap])
}

test "essential frames take little work for each, whether or not they can all be on time" {
  (percent, gap) = each((90, 1), (150, 25), (600, 25))
  steps = [8, 128].map(count => {
    recipe = Recipe { length: 72, mean_cost: 40ms * percent / (100 * count), variation: 0.3 }
    var played = recipe.broadcasts(count)
    for stream, edit frames in played {
      for number, edit frame in frames { frame.is_essential = (number + stream) % gap == 0 }
    }

    before = steps_so_far()
    reports = rehearse(Settings { streams: count, workers: 1, buffers: 6 * count }, played)
    (steps_so_far() - before) / reports.size
  })

  expect steps[1] < 3 * steps[0]
}

// What viewers get when the machine can't keep up.
import framedrop { Frame, Report, Settings, Tally, rehearse }
import ../samples/broadcasts { Pattern, Recipe }

const machine = Settings { streams: 8, workers: 2, buffers: 48 }

// Broadcasts of 12 s that ask for this percentage of the machine's time.
fn at_load(percent: Int, pattern: Pattern = broadcasts.mpeg2) -> Recipe {
  Recipe { pattern, length: 300, mean_cost: 10ms * percent / 100, variation: 0.3 }
}

// How much of the machine's 12 s went into frames that were shown on time.
fn useful_percent(played: [List<Frame>], reports: [Report]) -> Int {
  var useful = 0s
  for report in reports {
    if report.outcome is :shown { useful += played[report.stream][report.number].cost }
  }

  useful * 100 / (12s * machine.workers)
}

test "nothing is dropped until the machine is full" {
  reports = rehearse(machine, at_load(99).broadcasts(8, spread: each(0s, 480ms)))
  expect Tally.of(reports) == Tally { shown: 2400 }
}

test "while it's enough, only frames that nobody needs are dropped" {
  recipe = at_load(each(110, 130, 150))
  reports = rehearse(machine, recipe.broadcasts(8))
  omitted = reports.filter(report => report.outcome is not :shown)
  expect omitted.all(report => recipe.letter(report.number) == 'B')
  expect omitted.count(report => report.outcome == :dropped(:overload)) > omitted.size * 9 / 10
}

test "a chain is cut near its end" {
  reports = rehearse(machine, at_load(115, "IPPPPPPPPPPP").broadcasts(8))
  expect reports.all(report => report.outcome is not :dropped(_) or report.number % 12 >= 8)
}

test "drops are spread over time and over the streams" {
  reports = rehearse(machine, at_load(200, "I").broadcasts(8))
  expect Tally.of(reports).longest_freeze <= 120ms
  for stream in 0..8 {
    expect Tally.of(reports.filter(report => report.stream == stream)).shown >= 140
  }
}

test "when even the I frames don't all fit, the streams take turns" {
  reports = rehearse(machine, at_load(600).broadcasts(8))
  expect Tally.of(reports).longest_freeze < 2 * 480ms
}

test "the workers' time goes into frames that are shown on time" {
  pattern: Pattern = each("IBBPBBPBBPBB", "IPPPPPPPPPPP", "I")
  played = at_load(each(115, 160, 300), pattern).broadcasts(8)
  expect useful_percent(played, rehearse(machine, played)) >= 94
}

// A long chain that's cut can't resume, so a worker may be left with nothing that fits it.
test "long chains are cut cleanly, and don't linger behind their time" {
  (load, least_useful) = each((115, 94), (160, 94), (300, 75))
  played = at_load(load, "I" + "P".repeat(149)).broadcasts(8)
  reports = rehearse(machine, played)
  expect useful_percent(played, reports) >= least_useful and Tally.of(reports).late < 24
}

test "previews that are all opened at once start late, and lose no chain" {
  recipe = Recipe { ..at_load(70, "I" + "P".repeat(299)), starts_at: 20ms }
  tally = Tally.of(rehearse(machine, recipe.broadcasts(8, spread: 0s)))
  expect tally.dropped == 0 and 0 < tally.late < 40
}

test "a pool that's too small still shows what it can, and takes the blame" {
  (buffers, least_shown) = each((4, 150), (8, 400), (12, 900))
  reports = rehearse(Settings { ..machine, buffers }, at_load(30).broadcasts(8))
  expect Tally.of(reports).shown >= least_shown
  expect reports.count(report => report.outcome is :dropped(:overload | :too_late))
    < reports.count(report => report.outcome is :dropped(:no_buffer)) / 10
}

test "a pool that's nearly enough freezes no stream for good" {
  reports = rehearse(Settings { ..machine, buffers: each(10, 11, 12) }, at_load(50).broadcasts(8))
  expect Tally.of(reports).longest_freeze < 1s
}

// Frame 1 needs nothing and is needed by nothing. The rest are a chain, whose first is late.
fn chain_and_one(first_cost: Duration) -> List<Frame> {
  List.filled_by(30, number => Frame {
    display_at: 20ms + 40ms * number,
    cost: if number == 0 { first_cost } else { 1ms },
    references: match number {
      0 | 1 => []
      2 => [0]
      else => [number - 1]
    },
  })
}

test "a long chain isn't lost so that one frame beside it can be on time" {
  tally = Tally.of(rehearse(Settings { workers: each(1, 2), buffers: 8 }, [chain_and_one(70ms)]))
  expect tally.dropped <= 1 and tally.shown == 28
}

test "nor is it lost to end a long freeze, if losing it would be a longer one" {
  tally = Tally.of(rehearse(Settings { workers: 2, buffers: 8 }, [chain_and_one(300ms)]))
  expect tally.dropped == 0 and tally.longest_freeze == 280ms
}

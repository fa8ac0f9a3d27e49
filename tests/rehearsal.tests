import framedrop { Frame, Reason, Refused, Settings, Tally, rehearse }
import ../samples/broadcasts { Recipe }

test "a machine that keeps up shows every frame" {
  recipe = Recipe { pattern: each("IBBPBBPBBPBB", "IPPPPPPP", "I"), length: 120, mean_cost: 9ms }
  reports = rehearse(Settings { streams: 8, workers: 2, buffers: 64 }, recipe.broadcasts(8))
  expect Tally.of(reports) == Tally { shown: 960 }
}

test "streams can be empty or unused" {
  frames: List<Frame> = [Frame { display_at: 1s, cost: 1ms }]
  reports = rehearse(Settings { streams: 3, workers: 1, buffers: 1 }, [[], frames])
  expect reports.map(report => (report.stream, report.number)) == [(1, 0)]
}

test "a broadcast that doesn't fit the settings is refused" {
  broadcasts = Recipe { length: 12, mean_cost: 1ms }.broadcasts(2)
  expect rehearse(Settings { workers: 1, buffers: 8 }, broadcasts) fails Refused {
    stream: 1,
    number: 0,
    problem: :unknown_stream,
  }

  expect rehearse(
    Settings { streams: 2, workers: 1, buffers: 8, window: 2 },
    broadcasts,
  ) fails Refused { stream: 0, number: 3, problem: :too_far_ahead }
}

test "a tally counts each outcome, and the longest freeze" {
  frames: List<Frame> = [
    Frame { display_at: 0s, cost: 30ms },
    Frame { display_at: 40ms, cost: 1s },
    Frame { display_at: 100ms, cost: 1ms, references: [0] },
  ]

  tally = Tally.of(rehearse(Settings { workers: 1, buffers: 2 }, [frames]))
  expect "{tally}" == "1 shown, 1 late, 1 dropped, longest freeze 60 ms"
}

test "a frame doesn't inherit the reason of the one that had its slot" {
  (settings, reason): (Settings, Reason) = each(
    (Settings { workers: 1, buffers: 8 }, :overload),
    (Settings { workers: 2, buffers: 1 }, :no_buffer),
  )

  // Only one of the first two can be on time, and neither of the two that reuse their slots.
  frames = List.filled_by(66, number => Frame {
    display_at: 100ms * max(number, 1),
    cost: if number < 2 { 90ms } else if number < 64 { 1ms } else { 1h },
  })

  outcomes = rehearse(settings, [frames]).map(report => report.outcome)
  expect outcomes[..2].has(:dropped(reason))
  expect outcomes[64..].all(outcome => outcome == :dropped(:too_late))
}

test "a rehearsal ends, even with the settings of a pipeline that stays open" {
  settings = Settings { workers: 1, buffers: 1, stays_open: true }
  expect Tally.of(rehearse(settings, [[Frame { display_at: 1s, cost: 1ms }]])) == Tally { shown: 1 }
}

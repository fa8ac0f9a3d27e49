// A drop's reason has to name what was really short, or staff would buy the wrong thing.
import framedrop { Settings, Tally, rehearse }
import ./by_hand { frame }

test "frames that one more buffer would save aren't blamed on the workers" {
  frames = List.filled_by(250, n => frame(200 + 40 * n, 2, if n == 0 { [] } else { [0] }))
  settings = Settings { streams: 4, workers: 2, buffers: 5 }
  reports = rehearse(settings, List.filled(4, frames))
  expect Tally.of(reports).shown >= 752 and Tally.of(reports).longest_freeze <= 200ms
  expect reports.count(report => report.outcome == :dropped(:overload)) == 0

  expect Tally.of(rehearse(Settings { ..settings, buffers: 6 }, List.filled(4, frames))).shown
    == 1000
}

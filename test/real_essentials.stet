// Overloads real threads with hour-long broadcasts, while staff seek to frames that they've marked.
// However fast or busy this machine is, no essential frame is lost unless its preview is stopped.
import cores
import framedrop { Frame, Settings, Tally }
import ../samples/broadcasts { Recipe }

locked port Previews = framedrop.Pipeline

const settings = Settings { streams: 8, workers: 2, buffers: 48, stays_open: true }

// It asks for 250% of the workers' time. Every 25th frame is essential, from frame 7.
fn marked(length: Size) -> List<Frame> {
  var frames = Recipe { length, starts_at: 1s, mean_cost: 25ms, variation: 0.3 }.frames()
  for number in 7..length by 25 { frames[number].is_essential = true }
  frames
}

fn watch(broadcast: [Frame]) {
  var essential = Tally {}, unseen = settings.streams
  framedrop.play(Previews, List.filled(settings.streams, copy broadcast), (report, picture) => {
    if not broadcast[report.number].is_essential { return }
    essential.add(report)
    if report.outcome is :dropped(:stopped) { return }
    if picture?.first() != u8.wrap(report.number) { panic("an essential frame has no picture") }

    // Each stream seeks once its first essential frame is out, and is stopped at the one it wanted.
    if report.preview == 0 {
      _ = framedrop.seek(Previews, report.stream, broadcast, 45_007, begins_at: Previews.now())
    } else if report.number == 45_007 {
      Previews.stop(report.stream)
      unseen -= 1
      if unseen == 0 { Previews.end() }
    }
  })

  Console.print("{essential}")
}

fn main() {
  broadcast = marked(1h / 40ms)
  with Previews = framedrop.Pipeline(settings, picture_bytes: 1) {
    cores.each(settings.workers + 1, core => {
      if core == 0 { return watch(broadcast) }
      framedrop.work(Previews, (job, _, edit picture) => {
        picture[0] = u8.wrap(job.number)
        Timer.sleep(job.cost) is :woke
      })
    })
  }
}

// Plays 300 broadcasts on real threads at 30% load, with a viewer that sleeps once for 3 s. The
// pipeline has to catch up, and show pictures again. test/real_pause.sh runs this.
import cores
import framedrop { Frame, Settings }
import ../samples/broadcasts { Recipe }

locked port Previews = framedrop.Pipeline

const settings = Settings { streams: 300, workers: 4, buffers: 1800 }

fn watch(played: [List<Frame>]) {
  var later = 0, pictured = 0
  framedrop.play(Previews, played, (report, picture) => {
    if report.stream == 0 and report.number == 50 { _ = Timer.sleep(3s) }
    if played[report.stream][report.number].display_at < 10s { return }
    later += 1
    if picture is not none { pictured += 1 }
  })

  ended_at = Previews.now()
  Console.print(
    "{pictured} of the {later} frames from 10 s on had pictures. It ended at {ended_at}."
  )
  if pictured * 100 < later * 95 or ended_at > 23s { panic("it didn't catch up") }
}

fn main() {
  played = Recipe { length: 500, starts_at: 1s, mean_cost: 160us }.broadcasts(settings.streams)
  with Previews = framedrop.Pipeline(settings, picture_bytes: 1) {
    cores.each(settings.workers + 1, core => {
      if core == 0 { return watch(played) }
      framedrop.work(Previews, (job, _, edit _) => Timer.sleep(job.cost) is :woke)
    })
  }
}

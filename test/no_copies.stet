// Reuses a few huge pictures thousands of times on real threads, without touching their bytes.
// Untouched memory isn't resident, so if any picture is ever copied, the process grows by that
// much.
import cores
import framedrop { Settings, Tally }
import runtime
import ../samples/broadcasts { Recipe }

locked port Previews = framedrop.Pipeline

const settings = Settings { streams: 2, workers: 3, buffers: 4 }
const picture_bytes = 64 << 20

fn resident() -> Int {
  runtime.read(:resident) else panic("a native program knows its size")
}

fn watch() {
  recipe = Recipe { pattern: "IP", length: 2000, period: 1ms, mean_cost: 10us }
  before = resident()
  if before >= picture_bytes {
    panic("the pictures are resident already, so a copy can't be seen")
  }

  var tally = Tally {}
  framedrop.play(Previews, recipe.broadcasts(settings.streams, 1ms), (report, _) => {
    if resident() - before >= picture_bytes / 2 { panic("a picture was copied") }
    tally.add(report)
  })

  if tally.shown + tally.late <= settings.buffers { panic("no buffer was reused") }
  Console.print("{tally}")
}

fn main() {
  with Previews = framedrop.Pipeline(settings, picture_bytes) {
    cores.each(settings.workers + 1, core => {
      if core == 0 { watch() } else { framedrop.work(Previews, (_, _, edit _) => true) }
    })
  }
}

// A picture is shared by counting its owners, so one that's reused while anything still has it is
// silently copied. These tests make pictures so large that one copy is more work than all the rest.
import cores
import framedrop { Picture, Settings }
import sim
import ../samples/broadcasts { Recipe }
import ./steps { steps_so_far }

locked port Previews = framedrop.Pipeline

const picture_bytes = 16 << 20
const settings = Settings { streams: 2, workers: 2, buffers: 4 }

// Plays broadcasts that reuse every buffer, and returns that work as a number of whole pictures.
fn pictures_of_work(hoards_references: Bool) -> Int {
  played = Recipe { pattern: "IBP", length: 9, mean_cost: 1ms }.broadcasts(2, spread: 0s)
  at_first = steps_so_far()
  with Previews = framedrop.Pipeline(settings, picture_bytes) {
    before_playing = steps_so_far()
    cores.each(settings.workers + 1, core => {
      if core == 0 {
        return framedrop.play(Previews, played, (_, _) => {})
      }

      var hoard = List<Picture>()
      framedrop.work(Previews, (job, references, edit _) => {
        if hoards_references { hoard.extend(references) }
        job.number != 5
      })
    })

    (steps_so_far() - before_playing) * settings.buffers / (before_playing - at_first)
  }
}

test "no picture is copied or allocated again, in any order of threads" {
  sim.set_max_delay(2ms)
  simulate(only: [], () => { expect pictures_of_work(hoards_references: false) == 0 })
}

// This also shows that the test above can see a copy.
test "a picture that `prepare` keeps is copied when its buffer is reused" {
  sim.set_max_delay(0ms)
  expect pictures_of_work(hoards_references: true) > 0
}

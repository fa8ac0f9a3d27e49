// Plays many broadcasts of full-size pictures on real threads, and checks the rules that hold
// however fast or busy this machine is.
import cores
import framedrop { Frame, Job, Picture, Settings, Tally }
import ../samples/broadcasts { Recipe }

locked port Previews = framedrop.Pipeline

const settings = Settings { streams: 24, workers: 6, buffers: 100 }
const picture_bytes = 1920 * 1080 * 3 / 2
const page_bytes = 4096

// Every page of a picture begins with its frame's label.
fn label(stream: Int, number: Int) -> u32 { u32(1 + stream * 10_000 + number) }

fn check(picture: [u8], expected: u32) {
  for at in 0..picture.size by page_bytes {
    if picture.load_le32(at) != expected { panic("picture {expected} isn't intact") }
  }
}

fn prepare(frame: Frame, job: Job, references: [Picture], edit picture: [u8]) -> Bool {
  for at in 0..picture.size by page_bytes { picture.store_le32(at, label(job.stream, job.number)) }
  _ = Timer.sleep(job.cost)
  for at, number in frame.references { check(references[at].value, label(job.stream, number)) }
  (job.stream + job.number) % 97 != 0
}

fn watch(played: [List<Frame>]) {
  var is_dropped = played.map(_ => List<Bool>()), tally = Tally {}
  framedrop.play(Previews, played, (report, picture) => {
    if report.number != is_dropped[report.stream].size { panic("a report is out of order") }
    if picture is some(bytes) { check(bytes, label(report.stream, report.number)) }
    is_dropped[report.stream].push(report.outcome is :dropped(_))
    tally.add(report)
  })

  for stream, frames in played {
    dropped = is_dropped[stream]
    if dropped.size != frames.size { panic("a frame wasn't reported") }
    for number, frame in frames {
      if not dropped[number] and frame.references.any(reference => dropped[reference]) {
        panic("a frame was shown without its reference")
      }
    }
  }

  if tally.shown + tally.late == 0 { panic("nothing was prepared") }
  Console.print("{tally}")
}

fn main() {
  played = Recipe { length: 120, mean_cost: 14ms, variation: 0.5 }.broadcasts(settings.streams)
  with Previews = framedrop.Pipeline(settings, picture_bytes) {
    cores.each(settings.workers + 1, core => {
      if core == 0 { return watch(played) }
      framedrop.work(Previews, (job, references, edit picture) => {
        prepare(played[job.stream][job.number], job, references, edit picture)
      })
    })
  }
}

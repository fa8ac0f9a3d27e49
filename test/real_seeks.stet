// Staff on real threads seek about in hour-long broadcasts, and so does the presenter as it shows a
// frame. This checks the rules that hold however fast or busy this machine is.
import cores
import framedrop { Frame, Job, Picture, PreviewRefused, Settings, Tally }
import random
import ../samples/broadcasts { Recipe }

locked port Previews = framedrop.Pipeline

const settings = Settings { streams: 4, workers: 3, buffers: 24, stays_open: true }

fn label(stream: Size, preview: Size, number: Int) -> u64 {
  u64((stream << 48) + (preview << 24) + number)
}

fn check(picture: [u8], expected: u64) {
  if picture.load_le64(0) != expected { panic("picture {expected} isn't intact") }
}

fn prepare(frame: Frame, job: Job, references: [Picture], edit picture: [u8]) -> Bool {
  picture.store_le64(0, label(job.stream, job.preview, job.number))
  _ = Timer.sleep(job.cost)
  for at, number in frame.references {
    check(references[at].value, label(job.stream, job.preview, number))
  }

  true
}

// It leaves off well before the end, so that even a slow machine shows some frames.
fn browse(broadcast: [Frame], seed: Int) {
  var rng = random.new(seed)
  while Previews.now() < 3s {
    stream = rng.below(settings.streams)
    if rng.chance(0.2) { Previews.stop(stream) }
    _ = framedrop.seek(
      Previews,
      stream,
      broadcast,
      rng.below(broadcast.size),
      Previews.now() + 60ms,
    )
    _ = Timer.sleep(1ms * rng.below(80))
  }
}

fn watch(broadcast: [Frame]) {
  var latest = List<(Int, Int)>.filled(settings.streams, (0, 0)), tally = Tally {}
  framedrop.present(Previews, (report, picture) => {
    (preview, number) = replace(edit latest[report.stream], (report.preview, report.number))
    if report.preview < preview or (report.preview == preview and report.number <= number) {
      panic("a report is out of order")
    }

    if picture is some(bytes) {
      if report.number % 12 == 3 {
        _ = framedrop.seek(
          Previews,
          report.stream,
          broadcast[..505],
          100,
          Previews.now() + 60ms,
        ) catch PreviewRefused.ended {}
      }

      check(bytes, label(report.stream, report.preview, report.number))
    }

    tally.add(report)
  })

  if tally.shown + tally.late == 0 or tally.stopped == 0 { panic("nothing was played or stopped") }
  Console.print("{tally}")
}

fn main() {
  broadcast = Recipe { length: 1h / 40ms, mean_cost: 8ms, variation: 0.5 }.frames()
  with Previews = framedrop.Pipeline(settings, picture_bytes: 8) {
    cores.each(settings.workers + 4, core => match core {
      0 => watch(broadcast)
      1 | 2 => browse(broadcast, seed: core) catch PreviewRefused.ended {}
      3 => {
        _ = Timer.sleep(5s)
        Previews.end()
      }
      else => framedrop.work(Previews, (job, references, edit picture) => {
        prepare(broadcast[job.number], job, references, edit picture)
      })
    })
  }
}

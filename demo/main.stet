// Previews several made-up broadcasts on real threads, and draws what became of each frame.
import cli
import cores
import framedrop { Job, Outcome, Picture, Settings, Tally }
import ../samples/broadcasts { Recipe }

locked port Previews = framedrop.Pipeline

// Previews made-up broadcasts on a machine that can't keep up.
data Options {
  streams: Few = 8,    // how many broadcasts to play
  workers: Few = 3,    // how many threads prepare frames
  buffers: Many = 48,  // how many pictures can exist at once
  load: Many = 140,    // the work that's asked for, as a percentage of what the workers can do
  frames: Many = 72,   // the length of each broadcast, at 25 frames a second
}

Options is cli.Cli

type Few = Int where 1 <= it <= 255
type Many = Int where 1 <= it <= 10_000

// A real program would decode here. This one waits for as long as the frame costs.
fn prepare(job: Job, references: [Picture], edit picture: [u8]) -> Bool {
  if references.first() is some(reference) { picture.copy_from(reference.value) }
  Timer.sleep(job.cost) is :woke
}

table mark(outcome: Outcome) -> Str {
  :shown                       => "#"
  :late(_)                     => "~"
  :dropped(:overload)          => "."
  :dropped(:lost_reference(_)) => "_"
  :dropped(:too_late)          => "t"
  :dropped(:no_buffer)         => "b"
  :dropped(:failed)            => "!"
  :dropped(:stopped)           => "s"
}

// This runs on a thread of its own, so that no job can hold up a frame that's due.
fn watch(options: Options) {
  mean_cost = 40ms * options.workers * options.load / (100 * options.streams)
  recipe = Recipe { length: options.frames, mean_cost, variation: 0.3 }
  var rows = List<Text>.filled(options.streams, ""), tally = Tally {}
  framedrop.play(Previews, recipe.broadcasts(options.streams), (report, _picture) => {
    rows[report.stream].add(mark(report.outcome))
    tally.add(report)
  })

  pattern = recipe.pattern.repeat(options.frames.ceil_div(recipe.pattern.size))
  Console.print("    {pattern.first_bytes(options.frames)}")
  for stream, row in rows { Console.print("{"{stream}".pad_start(3)} {row}") }
  Console.print("# shown  ~ late  . overload  _ lost reference  t too late  b no buffer")
  Console.print("{tally}")
}

fn main() {
  options = cli.read<Options>("demo")
  Options { streams, workers, buffers, .. } = options
  with Previews =
      framedrop.Pipeline(Settings { streams, workers, buffers }, picture_bytes: 320 * 240) {
    cores.each(workers + 1, core => if core == 0 {
      watch(options)
    } else {
      framedrop.work(Previews, prepare)
    })
  }
}

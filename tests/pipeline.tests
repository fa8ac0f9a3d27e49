// The pipeline on several threads, with simulated time.
import cores
import framedrop { Frame, Job, Packet, Picture, Refused, Report, Settings, Tally }
import sim
import tasks
import ../samples/broadcasts { Recipe }
import ./screen { Screen, ScreenGone, Seen, numbers_in }

locked port Previews = framedrop.Pipeline

fn label(stream: Size, number: Int) -> [u8; 2] { [u8(stream), u8(number)] }

// Checks its references before and after the work, and only writes its label at the end.
fn prepare(played: [List<Frame>], job: Job, references: [Picture], edit picture: [u8]) -> Bool {
  labels = played[job.stream][job.number].references.map(number => label(job.stream, number).list())
  picture.fill(255)
  if tasks.sleep(job.cost) is not :woke { return false }
  expect references.map(reference => copy reference.value) == labels
  picture.copy_from(label(job.stream, job.number))
  true
}

fn show(report: Report, picture: [u8]?) {
  expect (picture is none) == (report.outcome is :dropped(_))
  if picture is some(bytes) { expect bytes == label(report.stream, report.number) }
  Screen.add(report)
}

fn play(settings: Settings, played: [List<Frame>]) {
  with Previews = framedrop.Pipeline(settings, picture_bytes: 2) {
    cores.each(settings.workers + 1, core => {
      if core == 0 { return framedrop.play(Previews, played, show) }
      framedrop.work(
        Previews,
        (job, references, edit picture) => prepare(played, job, references, edit picture),
      )
    })
  }
}

test "every frame is shown, with its own picture, when the workers keep up" with Screen = Seen {} {
  sim.set_max_delay(0ms)
  play(
    Settings { streams: 4, workers: 2, buffers: 16 },
    Recipe { length: 100, mean_cost: 15ms }.broadcasts(3),
  )
  expect Tally.of(Screen.all()) == Tally { shown: 300 }
}

test "in any order of threads, each frame is reported once, in order and intact"
    with Screen = Seen {} {
  played =
    Recipe { length: 14, mean_cost: 45ms, variation: 0.5, starts_at: 80ms }.broadcasts(3, 30ms)
  settings = Settings { streams: 3, workers: 2, buffers: each(3, 12), window: 6 }

  // Left to itself, the simulation can hold threads up for so long that no frame is in time.
  is_prompt = each(true, false)
  if is_prompt { sim.set_max_delay(2ms) }
  simulate(only: [], () => play(settings, played))
  for stream in 0..3 {
    expect numbers_in(stream) == List.filled_by(14, number => number)
  }

  dropped = Tally.of(Screen.all()).dropped
  expect dropped >= 3 and (dropped < 40 or not is_prompt)
}

test "a refused frame ends its own broadcast, and the rest are still reported"
    with Screen = Seen {} {
  var played = Recipe { pattern: "I", length: 10, mean_cost: 1ms }.broadcasts(2)
  played[0][4].cost = -1ms
  played[1][9].is_essential = each(false, true)
  expect play(Settings { streams: 2, workers: 1, buffers: 4 }, played) fails Refused {
    stream: 0,
    number: 4,
    problem: :negative_cost,
  }

  expect numbers_in(0) == [0, 1, 2, 3] and numbers_in(1).size == 10
}

test "a cancel stops every thread, and isn't mistaken for the end" with Screen = Seen {} {
  played = Recipe { length: 200, mean_cost: 10ms }.broadcasts(1)
  expect tasks.limit_waits(
    1s,
    () => play(Settings { workers: 2, buffers: 8 }, played),
  ) fails tasks.CancelReason.timed_out
  expect 10 < numbers_in(0).size < 25
}

test "frames can be submitted as they arrive, and a worker can fail" with Screen = Seen {} {
  sim.set_max_delay(0ms)
  with Previews = framedrop.Pipeline(Settings { workers: 1, buffers: 2 }, picture_bytes: 0) {
    _ = tasks.all(
      () => framedrop.present(Previews, (report, _) => Screen.add(report)),
      () => framedrop.work(Previews, (job, _, edit _) => job.number != 1),
      () => {
        for number in 0..3 {
          _ = tasks.sleep(1m)
          frame = Frame { display_at: Previews.now() + 20ms, cost: 5ms }
          framedrop.submit(Previews, Packet { stream: 0, number, frame })
        }

        Previews.close(0)
      },
    )
  }

  expect Screen.all().map(report => report.outcome) == [:shown, :dropped(:failed), :shown]
}

fn still(number: Size) -> Packet {
  Packet { stream: 0, number, frame: Frame { display_at: 1h, cost: 1ms } }
}

test "closing a stream refuses every `submit` that's waiting for room in it" {
  settings = Settings { workers: 1, buffers: 1, window: 1 }
  simulate(only: [], () => {
    with Previews = framedrop.Pipeline(settings, picture_bytes: 0) {
      // Nothing is presented, so only the close can end their waits.
      framedrop.submit(Previews, still(0))
      tasks.limit_waits(10m, () => cores.each(3, core => {
        if core == 0 {
          _ = tasks.sleep(1m)
          return Previews.close(0)
        }

        expect framedrop.submit(Previews, still(1)) fails Refused { problem: :stream_closed, .. }
      }))

      expect Previews.now() < 10m
    }
  })
}

test "a close wakes threads that have nothing else to wait for" with Screen = Seen {} {
  // Either nothing was submitted, or the one frame is behind a gap.
  numbers: List<Int> = each([], [1])
  simulate(only: [], () => {
    with Previews = framedrop.Pipeline(Settings { workers: 1, buffers: 1 }, picture_bytes: 0) {
      tasks.limit_waits(3h, () => cores.each(3, core => {
        if core == 0 {
          return framedrop.present(Previews, (report, _) => Screen.add(report))
        }

        if core == 1 { return framedrop.work(Previews, (_, _, edit _) => true) }
        for number in numbers { framedrop.submit(Previews, still(number)) }
        _ = tasks.sleep(2h)
        Previews.close(0)
      }))

      expect Previews.now() < 3h
    }
  })

  expect numbers_in(0) == numbers
}

test "a distant frame is started in time, though nothing else happens" with Screen = Seen {} {
  sim.set_max_delay(0ms)
  play(Settings { workers: 1, buffers: 1 }, [[Frame { display_at: 1h, cost: 10ms }]])
  expect Tally.of(Screen.all()) == Tally { shown: 1 }
}

test "a buffer is reused as soon as it's shown, however slow the next `show` is"
    with Screen = Seen {} {
  sim.set_max_delay(0ms)
  frames: List<Frame> = [
    Frame { display_at: 100ms, cost: 1ms },
    Frame { display_at: 100ms, cost: 1h },
    Frame { display_at: 200ms, cost: 50ms },
  ]

  with Previews = framedrop.Pipeline(Settings { workers: 1, buffers: 1 }, picture_bytes: 0) {
    _ = tasks.all(
      () => framedrop.play(Previews, [frames], (report, _) => {
        if report.number == 1 { _ = tasks.sleep(90ms) }
        Screen.add(report)
      }),
      () => framedrop.work(Previews, (job, _, edit _) => tasks.sleep(job.cost) is :woke),
    )
  }

  expect Screen.all().map(report => report.outcome) == [:shown, :dropped(:too_late), :shown]
}

// Plays a broadcast of 25 frames a second, with a `show` that takes this long over each picture.
fn play_slowly(settings: Settings, cost: Duration, showing: Duration) {
  played = Recipe { pattern: "I", length: 12, mean_cost: cost }.broadcasts(1)
  with Previews = framedrop.Pipeline(settings, picture_bytes: 0) {
    _ = tasks.all(
      () => framedrop.play(Previews, played, (report, picture) => {
        if picture is not none { _ = tasks.sleep(showing) }
        Screen.add(report)
      }),
      () => tasks.map_index(settings.workers, _ => {
        framedrop.work(Previews, (job, _, edit _) => tasks.sleep(job.cost) is :woke)
      }),
    )
  }
}

test "a frame is started on time while the one before it is being shown" with Screen = Seen {} {
  sim.set_max_delay(0ms)
  play_slowly(Settings { workers: 1, buffers: 2, lead: 0s }, cost: 20ms, showing: 30ms)
  expect Tally.of(Screen.all()) == Tally { shown: 12 }
}

// A time that's shorter than the 40 ms between frames.
type Short = Int where 0 <= it < 40

test "if the workers and the viewer each keep up, every frame is shown" (
  cost: Short,
  showing: Short,
  lead: Short,
  has_two_workers: Bool,
) with Screen = Seen {} {
  sim.set_max_delay(0ms)
  settings = Settings { workers: 1 + Int(has_two_workers), buffers: 3, lead: 1ms * lead }
  play_slowly(settings, 1ms * cost, 1ms * showing)
  expect Tally.of(Screen.all()) == Tally { shown: 12 }
}

test "a broadcast that has no stream is refused, once the others have played"
    with Screen = Seen {} {
  played = Recipe { pattern: "I", length: 3, mean_cost: 1ms }.broadcasts(2)
  expect play(Settings { workers: 1, buffers: 4 }, played) fails Refused {
    stream: 1,
    number: 0,
    problem: :unknown_stream,
  }

  expect numbers_in(0) == [0, 1, 2]
}

test "after its viewer fails, a pipeline can be presented again" with Screen = Seen {} {
  sim.set_max_delay(0ms)
  with Previews = framedrop.Pipeline(Settings { workers: 1, buffers: 1 }, picture_bytes: 0) {
    for packet in framedrop.decode_order(
      0,
      Recipe { pattern: "I", length: 3, mean_cost: 1ms }.frames(),
    ) {
      framedrop.submit(Previews, packet)
    }

    Previews.close(0)
    _ = tasks.all(
      () => {
        expect framedrop.present(Previews, (_, _) => fail ScreenGone {}) fails ScreenGone {}
        framedrop.present(Previews, (report, _) => Screen.add(report))
      },
      () => framedrop.work(Previews, (_, _, edit _) => true),
    )
  }

  expect numbers_in(0) == [1, 2] and Tally.of(Screen.all()).shown == 2
}

test "after its viewer fails, `play` leaves no stream open" with Screen = Seen {} {
  sim.set_max_delay(0ms)
  played = Recipe { pattern: "I", length: 10, mean_cost: 1ms }.broadcasts(1)
  with Previews = framedrop.Pipeline(Settings { workers: 1, buffers: 4, window: 3 }, 0) {
    _ = tasks.limit_waits(
      1h,
      () => tasks.all(
        () => {
          expect framedrop.play(Previews, played, (_, _) => fail ScreenGone {}) fails ScreenGone {}
          framedrop.present(Previews, (report, _) => Screen.add(report))
        },
        () => framedrop.work(Previews, (_, _, edit _) => true),
      ),
    )
  }

  expect numbers_in(0) == [1, 2]
}

test "a machine that's slower than the costs say still loses only what nobody needs"
    with Screen = Seen {} {
  sim.set_max_delay(0ms)
  recipe = Recipe { length: 200, mean_cost: 13ms }
  with Previews = framedrop.Pipeline(Settings { streams: 4, workers: 2, buffers: 24 }, 0) {
    cores.each(3, core => {
      if core == 0 {
        return framedrop.play(Previews, recipe.broadcasts(4), (report, _) => Screen.add(report))
      }

      framedrop.work(Previews, (job, _, edit _) => tasks.sleep(job.cost * 2) is :woke)
    })
  }

  dropped = Screen.all().filter(report => report.outcome is :dropped(_))
  expect 100 < dropped.size < 300 and dropped.all(report => recipe.letter(report.number) == 'B')
}

test "a buffer isn't cleared between frames, even of different streams" {
  sim.set_max_delay(0ms)
  played: List<List<Frame>> = [100ms, 300ms].map(display_at => [Frame { display_at, cost: 1ms }])
  settings = Settings { streams: 2, workers: 1, buffers: 1, lead: 50ms }
  var pictures = List<List<u8>>()
  with Previews = framedrop.Pipeline(settings, picture_bytes: 4) {
    _ = tasks.all(
      () => framedrop.play(Previews, played, (_, picture) => {
        pictures.push(copy (picture else panic("both are shown")))
      }),
      () => framedrop.work(Previews, (job, _, edit picture) => {
        picture[job.stream] = u8(7 + job.stream)
        tasks.sleep(job.cost) is :woke
      }),
    )
  }

  expect pictures == [[7, 0, 0, 0], [7, 8, 0, 0]]
}

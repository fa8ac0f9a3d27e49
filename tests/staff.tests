// Staff who stop, switch and seek previews on threads, with simulated time.
import cores
import framedrop {
  Frame, Job, Outcome, Packet, Picture, PreviewRefused, Refused, Report, Settings, Tally,
}
import sim
import tasks
import ../samples/broadcasts { Recipe }
import ./by_hand { essential, frame, small, stopped }
import ./screen { Screen, ScreenGone, Seen }

locked port Previews = framedrop.Pipeline

with Screen = Seen {}

fn work() {
  framedrop.work(Previews, (job, _, edit _) => tasks.sleep(job.cost) is :woke)
}

fn present() {
  framedrop.present(Previews, (report, _) => Screen.add(report))
}

fn sleep_until(time: Duration) { _ = tasks.sleep(time - Previews.now()) }

// Runs each part on a thread of its own, and fails if any of them hasn't returned in an hour.
fn threads<E: Copy>(count: Size, run: fn(Size) fails E) {
  tasks.limit_waits(1h, () => cores.each(count, core => run(core)))
}

fn stills(length: Size) -> List<Frame> { Recipe { pattern: "I", length, mean_cost: 5ms }.frames() }

fn tally_of(stream: Size) -> Tally {
  Tally.of(Screen.all().filter(report => report.stream == stream))
}

test "a broadcast that's stopped while it's played just ends there, and the others play on" {
  sim.set_max_delay(0ms)
  with Previews = framedrop.Pipeline(Settings { ..small, streams: 2, window: 4 }, 0) {
    threads(3, part => match part {
      0 => framedrop.play(Previews, [stills(50), stills(50)], (report, _) => Screen.add(report))
      1 => work()
      else => {
        sleep_until(300ms)
        Previews.stop(0)
      }
    })
  }

  expect tally_of(0) == Tally { shown: 3, stopped: 4 } and tally_of(1) == Tally { shown: 50 }
}

test "a stream can be stopped while one of its frames is being shown" {
  sim.set_max_delay(0ms)
  with Previews = framedrop.Pipeline(small, picture_bytes: 0) {
    threads(2, part => if part == 0 {
      work()
    } else {
      framedrop.play(Previews, [stills(10)], (report, _) => {
        Screen.add(report)
        if report.number == 1 { Previews.stop(0) }
      })
    })

    expect Previews.now() == 240ms
  }

  expect tally_of(0) == Tally { shown: 2, stopped: 8 }
}

test "a stop wakes the presenter, the workers and every source that's waiting for room" {
  simulate(only: [], () => {
    with Previews = framedrop.Pipeline(Settings { ..small, window: 1 }, picture_bytes: 0) {
      packet = Packet { stream: 0, number: 0, frame: Frame { display_at: 24h, cost: 1ms } }
      framedrop.submit(Previews, packet)
      threads(5, part => match part {
        0 => present()
        1 => work()
        2 | 3 => {
          next = Packet { ..packet, number: 1 }
          expect framedrop.submit(Previews, next) fails Refused { problem: :stopped, .. }
        }
        else => {
          sleep_until(1m)
          expect Previews.stop(1) fails PreviewRefused.unknown_stream(1)
          Previews.stop(0)
        }
      })
    }
  })

  expect Screen.all().map(report => report.outcome) == [stopped]
}

test "a stopped preview's job that no worker has picked up is never prepared" {
  sim.set_max_delay(0ms)
  with Previews = framedrop.Pipeline(Settings { streams: 2, workers: 2, buffers: 2 }, 0) {
    for stream in 0..2 {
      framedrop.submit(Previews, Packet { stream, number: 0, frame: frame(100, 10) })
    }

    match each(0..3) {
      0 => Previews.stop(0)
      1 => Previews.close_preview(0, framedrop.open(Previews, 0))
      else => _ = framedrop.seek(Previews, 0, [frame(0, 10)], 0, begins_at: 200ms)
    }

    Previews.close(1)
    threads(2, part => if part == 0 {
      present()
    } else {
      framedrop.work(Previews, (job, _, edit _) => {
        expect job.stream == 1 or job.preview == 1
        true
      })
    })
  }

  expect Tally.of(Screen.all().filter(report => report.preview == 0))
    == Tally { shown: 1, stopped: 1 }
  expect tally_of(1) == Tally { shown: 1 }
}

fn still(preview: Size, number: Size, display_ms: Int) -> Packet {
  Packet { stream: 0, preview, number, frame: frame(display_ms, 10) }
}

fn seen() -> List<(Size, Size, Outcome)> {
  Screen.all().map(report => (report.preview, report.number, report.outcome))
}

test "a source that was waiting for room is refused, and its close leaves the new preview alone" {
  sim.set_max_delay(0ms)
  with Previews = framedrop.Pipeline(Settings { ..small, window: 4 }, picture_bytes: 0) {
    threads(4, part => match part {
      0 => present()
      1 => work()
      2 => {
        for number in 0..4 {
          framedrop.submit(Previews, still(0, number, 10_000 + 40 * number))
        }

        expect framedrop.submit(Previews, still(0, 4, 10_160)) fails Refused {
          problem: :stopped,
          ..,
        }

        expect Previews.now() == 1s
        Previews.close(0)
      }
      else => {
        sleep_until(1s)
        expect framedrop.open(Previews, 0) == 1
        sleep_until(1001ms)
        expect Screen.all().size == 4
        expect framedrop.submit(Previews, still(2, 0, 2000)) fails Refused {
          problem: :unknown_preview,
          ..,
        }

        framedrop.submit(Previews, still(1, 0, 2000))
        Previews.close_preview(0, 1)
      }
    })
  }

  expect seen()
    == [(0, 0, stopped), (0, 1, stopped), (0, 2, stopped), (0, 3, stopped), (1, 0, :shown)]
}

test "a `play` that fails closes a stream that has been switched too" {
  sim.set_max_delay(0ms)
  with Previews = framedrop.Pipeline(small, picture_bytes: 0) {
    threads(2, part => if part == 0 {
      work()
    } else {
      expect framedrop.play(Previews, [stills(2)], (_, _) => {
        framedrop.submit(Previews, still(framedrop.open(Previews, 0), 0, 900))
        fail ScreenGone {}
      }) fails ScreenGone {}

      present()
    })
  }

  expect seen() == [(0, 1, stopped), (1, 0, :shown)]
}

test "ending wakes every thread, whether or not anything is playing" {
  length = each(0, 3)
  frames = List.filled(length, Frame { display_at: 24h, cost: 1ms })
  simulate(only: [], () => {
    settings = Settings { streams: 2, workers: 2, buffers: 6, window: 2, stays_open: true }
    with Previews = framedrop.Pipeline(settings, picture_bytes: 0) {
      threads(4, part => match part {
        0 => {
          framedrop.play(Previews, [frames, frames], (report, _) => Screen.add(report))
          expect Previews.now() >= 10m
        }
        1 | 2 => work()
        else => {
          sleep_until(10m)
          Previews.end()
          expect framedrop.open(Previews, 0) fails PreviewRefused.ended
        }
      })
    }
  })

  expect Tally.of(Screen.all()) == Tally { stopped: 2 * min(length, 2) }
}

test "a pipeline that stays open is switched after its broadcast has ended, and then told to end" {
  sim.set_max_delay(0ms)
  with Previews = framedrop.Pipeline(Settings { ..small, stays_open: true }, picture_bytes: 0) {
    threads(3, part => match part {
      0 => framedrop.play(Previews, [stills(21)], (report, _) => Screen.add(report))
      1 => work()
      else => {
        sleep_until(5s)
        expect tally_of(0) == Tally { shown: 21 }
        expect framedrop.seek(Previews, 0, stills(50), 0, begins_at: 5200ms) == 1
        sleep_until(5500ms)
        Previews.end()
      }
    })

    expect Previews.now() == 5500ms
    expect framedrop.open(Previews, 0) fails PreviewRefused.ended
  }

  expect seen()[21..].map(((preview, number, _)) => (Int(preview), Int(number)))
    == List.filled_by(50, n => (1, n))
  expect seen()[21..].map(((_, _, outcome)) => outcome)
    == List.filled(8, Outcome.shown) + List.filled(42, stopped)
}

test "`show` can seek to a broadcast that's longer than the window" {
  sim.set_max_delay(0ms)
  broadcast = Recipe { length: 200, mean_cost: 5ms }.frames()
  with Previews = framedrop.Pipeline(Settings { ..small, window: 8 }, picture_bytes: 0) {
    threads(2, part => if part == 0 {
      work()
    } else {
      framedrop.play(Previews, [broadcast], (report, _) => {
        Screen.add(report)
        if report.preview == 0 and report.number == 2 {
          expect framedrop.seek(
            Previews,
            0,
            broadcast,
            200,
            1s,
          ) fails PreviewRefused.outside_broadcast(200)
        }

        if report.preview == 0 and report.number == 5 {
          _ = framedrop.seek(Previews, 0, broadcast, 100, begins_at: Previews.now() + 50ms)
        }
      })
    })
  }

  expect Tally.of(Screen.all().filter(report => report.preview == 0)).shown == 6
  expect Tally.of(Screen.all().filter(report => report.preview == 1)) == Tally { shown: 104 }
}

// The frames that were accepted, as their previews and numbers.
locked port Ledger = Accepted { add, all }

type Accepted { frames: List<(Size, Size)> = [] }

fn Accepted.add(edit self, preview: Size, number: Size) { @frames.push((preview, number)) }

fn Accepted.all(self) -> List<(Size, Size)> { @frames }

fn label(preview: Size, number: Size) -> List<u8> { [u8(preview), u8(number)] }

// Opens a preview, and submits a short chain to it until that's refused.
fn switch_to_chain() {
  preview = framedrop.open(Previews, 0)
  chain = Recipe {
    pattern: "IPPP",
    length: 4,
    mean_cost: 8ms,
    starts_at: Previews.now() + 25ms,
    period: 10ms,
  }

  for packet in framedrop.decode_order(0, chain.frames(), preview) {
    framedrop.submit(Previews, packet) catch Refused(refused) {
      expect refused.problem is :stopped
      break
    }

    Ledger.add(preview, packet.number)
  }

  Previews.close_preview(0, preview)
}

fn prepare_chain(job: Job, references: [Picture], edit picture: [u8]) -> Bool {
  picture.fill(255)
  if tasks.sleep(job.cost) is not :woke { return false }
  for reference in references { expect reference.value == label(job.preview, job.number - 1) }
  picture.copy_from(label(job.preview, job.number))
  true
}

test "when several staff switch one stream at once, each frame is reported once, with its own picture"
    with Ledger = Accepted {} {
  sim.set_max_delay(2ms)
  settings = Settings { workers: 2, buffers: each(3, 6), window: 3, stays_open: true }
  simulate(only: [], () => {
    with Previews = framedrop.Pipeline(settings, picture_bytes: 2) {
      threads(7, part => match part {
        0 => framedrop.present(Previews, (report, picture) => {
          if report.number == 2 { Previews.stop(0) }
          _ = tasks.sleep(3ms)
          if picture is some(bytes) { expect bytes == label(report.preview, report.number) }
          Screen.add(report)
        })
        1 | 2 => framedrop.work(Previews, prepare_chain)
        3..=5 => for _ in 0..3 {
          switch_to_chain()
          _ = tasks.sleep(sim.one_of([0s, 5ms, 40ms, 150ms]))
        }
        else => {
          sleep_until(1m)
          Previews.end()
        }
      })
    }
  })

  expect Screen.all().map(report => (report.preview, report.number)) == Ledger.all().sorted()
}

test "a seek's essential frame is waited for, and a seek marks nothing by itself" {
  sim.set_max_delay(0ms)
  is_essential = each(true, false)
  var broadcast = List.filled_by(50, number => frame(40 * number, 100))
  broadcast[20].is_essential = is_essential
  with Previews = framedrop.Pipeline(Settings { ..small, stays_open: true }, picture_bytes: 0) {
    threads(3, part => match part {
      0 => framedrop.present(Previews, (report, picture) => {
        if report.number == 20 {
          expect (picture is not none) == is_essential
          expect Previews.now() == if is_essential { 1100ms } else { 1s }
        }

        Screen.add(report)
      })
      1 => work()
      else => {
        sleep_until(1s)
        _ = framedrop.seek(Previews, 0, broadcast, wanted: 20, begins_at: 1s)
        sleep_until(5s)
        Previews.end()
      }
    })
  }

  expect seen()[0] == (1, 20, if is_essential { :late(100ms) } else { :dropped(:too_late) })
}

test "`play` starts no job before it has seen the essential frames that it would make late" {
  sim.set_max_delay(0ms)
  broadcasts: List<List<Frame>> =
    each([[frame(100, 90), essential(140, 90)], []], [[frame(100, 90)], [essential(140, 90)]])

  with Previews = framedrop.Pipeline(Settings { ..small, streams: 2 }, picture_bytes: 0) {
    threads(2, part => if part == 0 {
      work()
    } else {
      framedrop.play(Previews, broadcasts, (report, _) => Screen.add(report))
    })
  }

  expect Screen.all().map(report => report.outcome) == [:dropped(:overload), :shown]
}

test "a marked broadcast that's refused ends there, and the others play on" {
  sim.set_max_delay(0ms)
  (bad, problem, shown): (Frame, framedrop.Problem, Int) =
    each((frame(140, -1), :negative_cost, 1), (frame(140, 1, [1]), :circular_reference, 0))

  with Previews = framedrop.Pipeline(Settings { ..small, streams: 2, window: 4 }, 0) {
    threads(2, part => if part == 0 {
      work()
    } else {
      expect framedrop.play(Previews, [[essential(100, 1), bad], stills(50)], (report, _) => {
        Screen.add(report)
      }) fails Refused { stream: 0, number: 1, problem }
    })
  }

  expect tally_of(0) == Tally { shown } and tally_of(1) == Tally { shown: 50 }
}

test "when several staff seek to essential frames at once, under overload, each gets theirs" {
  sim.set_max_delay(2ms)
  var broadcast = Recipe { length: 18, mean_cost: 40ms }.frames()
  broadcast[7].is_essential = true
  settings = Settings { streams: 3, workers: 2, buffers: each(3, 18), window: 4, stays_open: true }
  simulate(only: [], () => {
    with Previews = framedrop.Pipeline(settings, picture_bytes: 0) {
      threads(7, part => match part {
        0..=2 => _ = framedrop.seek(Previews, part, broadcast, 7, begins_at: Previews.now())
        3 | 4 => work()
        5 => present()
        else => {
          sleep_until(1m)
          Previews.end()
        }
      })
    }
  })

  wanted = Tally.of(Screen.all().filter(report => report.number == 7))
  expect wanted.shown + wanted.late == 3
}

# framedrop

A bounded, threaded pipeline for video frames that depend on other frames. It plays many broadcasts
at once on a fixed number of workers and picture buffers. When it predicts that it can't prepare every
frame in time, it drops the ones whose loss harms the fewest others, while avoiding long freezes.
Frames come out in display order, each reported once as shown, late or dropped with a reason.
Staff can stop, switch or seek one preview while the others play, and mark frames that they would rather
wait for.

    stet build demo/main.stet -o tmp/demo && tmp/demo --streams 4 --workers 2 --buffers 24 --frames 48

        IBBPBBPBBPBBIBBPBBPBBPBBIBBPBBPBBPBBIBBPBBPBBPBB
      0 ################.###.##.##.#..#..##.####.###.###
      1 ########.##.#.###.##.#.###.#..#.##.##.##########
      2 ########.#.###.##.#.###.#.###.##.##.#.##.#######
      3 ########.#.##.##.##.##.##.##.##.##.#############
    # shown  ~ late  . overload  _ lost reference  t too late  b no buffer
    147 shown, 0 late, 45 dropped, longest freeze 81 ms

That machine was asked for 140% of what it can do, and only B frames, which nothing needs, were lost.
Try `--load 300` or `--buffers 5`, and see `--help`.

## Using it

Add the package with `stet add PATH/TO/framedrop local/framedrop`, and write `may use Clock, tasks`
below its entry in your package.stet. Your program starts the threads, so it needn't trust the package.

```stet
import cores
import local/framedrop { Frame, Job, Picture, Report, Settings }

locked port Previews = framedrop.Pipeline

// Makes a frame's picture from its references' pictures. It returns false if it couldn't.
fn prepare(job: Job, references: [Picture], edit picture: [u8]) -> Bool {
  picture.fill(1 + (references.first()?.value[0] else 0))
  Timer.sleep(job.cost) is :woke
}

fn show(report: Report, picture: [u8]?) {
  Console.print("frame {report.number}: {report.outcome}, picture {picture?.first() else 0}")
}

fn main() {
  // A broadcast is its frames in display order. References are positions in that list.
  news: List<Frame> = [
    Frame { display_at: 100ms, cost: 20ms },
    Frame { display_at: 140ms, cost: 500ms, references: [0, 3] },
    Frame { display_at: 180ms, cost: 5ms, references: [1] },
    Frame { display_at: 220ms, cost: 10ms, references: [0] },
  ]

  settings = Settings { streams: 1, workers: 2, buffers: 6 }
  with Previews = framedrop.Pipeline(settings, picture_bytes: 320 * 240) {
    cores.each(settings.workers + 1, core => {
      if core == 0 { framedrop.play(Previews, [news], show) } else { framedrop.work(Previews, prepare) }
    })
  }
}
```

It prints:

    frame 0: shown, picture 1
    frame 1: dropped(too_late), picture 0
    frame 2: dropped(lost_reference(1)), picture 0
    frame 3: shown, picture 2

Display times count from when the pipeline was made, so leave the first frame time to be prepared.

| To | Use |
|-|-|
| Play whole broadcasts | `play`, with a `work` on each worker thread, as above |
| Submit frames as they arrive | `submit` for each `Packet`, which waits for room, and then `Previews.close(stream)`, with one `present` running beside them. A packet comes after its references, and says how many `uses` later packets will make of it. `decode_order` works that out for a list. |
| See what a machine would manage | `rehearse(settings, broadcasts)`, which takes no real time, and `Tally.of(reports)` |
| Bring your own threads, clock and memory | `Scheduler`, a value with `submit`, `close`, `start`, `finish`, `deliver`, `release`, `next_due` and `next_start`. Give each job and delivery back to the one that gave it out. core/rehearsal.stet drives one in 50 lines. |

A frame that breaks the rules fails with `Refused`, which says why, and isn't submitted.

| Setting | Default | What it is |
|-|-|-|
| `streams` | 1 | How many broadcasts play at once |
| `workers` | | How many frames are prepared at once |
| `buffers` | | How many pictures exist, for all streams together. Allow 6 for each stream of MPEG-2, and 10 for pyramids of B frames. Each stream is sure of half its even share. |
| `window` | 64 | How many frames a stream accepts ahead of its next report. 64 is the most, and a frame can't need one that's displayed a whole window later. |
| `tolerance` | 5ms | How long after its time a frame still counts as shown |
| `max_freeze` | 200ms | A freeze longer than this is worse than losing more frames |
| `lead` | 1s | How much sooner than it needs to a frame may start |
| `stays_open` | false | Whether to wait for more previews once every stream has played out, until it's told to `end` |

| Dropped as | Because |
|-|-|
| `overload` | The workers were needed for frames that mattered more |
| `lost_reference(n)` | Frame n, which it needs, was dropped |
| `too_late` | It couldn't be ready in time, even with the next free worker, or its job overran |
| `no_buffer` | A worker was free, but no buffer was, other than those kept for other streams. Or its buffer was needed for an essential frame. |
| `failed` | `prepare` returned false |
| `stopped` | Its preview was stopped before it was reported. A `Tally` counts these apart. |

A frame that lacked only a buffer is `no_buffer`. One that waited for a worker too may be `overload`.

## When one broadcast goes wrong

- **Buffers.** Each stream is sure of half its even share of the pool, rounded down, even while it's idle.
  With 6 a stream that's 3, which is enough for MPEG-2. So a broadcast that works far ahead, or waits for a
  missing packet, doesn't freeze the others. It only takes from their shares for an essential frame that has
  to start, or when its references alone need more.
- **Costs** are only estimates. Each stream's are corrected by what its own jobs take, so wrong ones don't
  change what's expected of another stream. A machine that's slower or quicker for all of them is learned too.
- **A pause** of the viewer, a source or the whole program costs the frames around it. Then the pipeline
  catches up.

## Stopping, switching and seeking

A stream plays one *preview* at a time, and they're numbered from 0. This seeks to frame 7 while frame 1
is being shown, with the same `Previews` and `prepare` as above:

```stet
fn main() {
  // Every third frame stands alone, and the others each need the one before.
  film = List.filled_by(9, n => Frame {
    display_at: 100ms + 40ms * n,
    cost: 5ms,
    references: if n % 3 == 0 { [] } else { [n - 1] },
  })

  with Previews =
      framedrop.Pipeline(Settings { workers: 1, buffers: 6 }, picture_bytes: 320 * 240) {
    cores.each(2, core => {
      if core == 1 { return framedrop.work(Previews, prepare) }
      framedrop.play(Previews, [film[..4]], (report, _picture) => {
        Console.print("preview {report.preview}, frame {report.number}: {report.outcome}")
        if report.preview == 0 and report.number == 1 {
          _ = framedrop.seek(Previews, 0, film, wanted: 7, begins_at: Previews.now() + 50ms)
        }
      })
    })
  }
}
```

Frame 7 needs frame 6, so the new preview begins there:

    preview 0, frame 0: shown
    preview 0, frame 1: shown
    preview 0, frame 2: dropped(stopped)
    preview 0, frame 3: dropped(stopped)
    preview 1, frame 6: shown
    preview 1, frame 7: shown
    preview 1, frame 8: shown

None of these calls waits, so any thread can make them, even from `show`.

| To | On threads | With a `Scheduler` |
|-|-|-|
| Stop a stream's preview, and report the rest of it at once | `Previews.stop(stream)` | `stop(stream, now)` |
| Switch to a whole broadcast, whose frames are then submitted for you | `seek(Previews, stream, broadcast, wanted, begins_at)` | `seek(stream, broadcast, wanted, begins_at, now)` |
| Switch to a preview that you submit yourself, from frame `first` (0 by default) | `open(Previews, stream, first)` | `open(stream, now, first)` |
| Close that preview | `Previews.close_preview(stream, preview)` | `close(stream, preview)` |
| Stop every stream, for good | `Previews.end()` | `end(now)` |

- `seek` and `open` stop the old preview, and return the new one's number. Put that in each packet's
  `preview`, or pass it to `decode_order`. Jobs and reports have it too. `Previews.close(stream)` and
  `play` mean preview 0.
- A pipeline ends as soon as every stream is closed and reported, so a stop can end it. To open a preview
  some time after that, set `stays_open`, and call `end` when you've finished.
- A stream that doesn't exist, a pipeline that has ended or a wanted frame that's outside the broadcast
  fails with `PreviewRefused`. A seek fails with `Refused` for a bad reference, or for any frame that it
  would play and `submit` would refuse. Either way, the old preview plays on.

## Essential frames

Set `is_essential` on a `Frame`, such as a title card, and overload won't drop it. That works in packets,
`play`, `seek` and `rehearse`. A seek marks nothing by itself, so mark the frame that you want first.

```stet
fn main() {
  // One worker can't have both of these on time.
  frames: List<Frame> = [
    Frame { display_at: 100ms, cost: 90ms },
    Frame { display_at: 140ms, cost: 90ms, is_essential: true },
  ]

  for report in framedrop.rehearse(Settings { workers: 1, buffers: 6 }, [frames]) {
    Console.print("frame {report.number}: {report.outcome}")
  }
}
```

Without the mark, it would be frame 1 that's dropped:

    frame 0: dropped(overload)
    frame 1: shown

- Ordinary frames of any stream give way to keep it on time, even if more are lost or the picture
  freezes for longer. Even one that's ready can lose its buffer, unless a job has read it.
- If it can't be on time, it's prepared as soon as it can be, and reported as `late`. Later frames of its
  stream wait for it, even if they're ready. When essential frames can't all be on time, those that are
  due first go first.
- The frames that it needs are kept for it too, directly or not. So a mark at the end of a long chain
  keeps the whole chain, and marking more than the workers can do leaves nothing for other frames.
- If you make your own packets, set `is_for_essential` on each that a later essential one needs, directly
  or not. Otherwise it may be dropped before that one comes. `decode_order` sets it for you.

An essential frame can still be dropped, but never as `overload` or `too_late`:

| Dropped as | When |
|-|-|
| `failed` | Its own job failed |
| `stopped` | Its preview was stopped |
| `no_buffer` | The pool is smaller than the rule below asks, and waiting would never end |
| `lost_reference(n)` | Frame n was lost in one of these ways, or before the pipeline knew that it was needed |

### How many buffers they need

Say that a frame is *in use* at its own place in display order, back to the first frame that needs it,
directly or not, and on to the last frame that lists it as a reference. **A whole broadcast needs as many
buffers as the most frames that are in use at one place.** That's 2 for a chain, 3 for MPEG-2, and 4 if
frame 120 needs frames 0, 40 and 80 and the rest need nothing.

With a pool of that size it keeps its essential frames, however long it is, and whatever other whole
broadcasts play. The streams take turns, so those frames may be very late, and ordinary ones are lost while
a stream waits. With fewer buffers one can be lost, even if some cleverer order would have fitted.

**Packets** from `decode_order` count as a whole broadcast, since each says in `buffers_ahead` how many
buffers are still to be needed. If you make your own and leave that out, the frames that haven't been
submitted are taken to need at most two buffers more than the pictures that are being kept for them. That
covers chains and MPEG-2. A deeper web can then cost an essential frame, even another stream's. A packet that
never comes holds up its stream's turn until the stream is closed.

## How it chooses

Every few frames it deals the waiting frames out to the workers on paper, most urgent first, using
the pace at which each stream's jobs have really been finishing. When one would start too late, it gives up the
least loss that makes room. A loss is a frame and all that needs it. Losses are ranked by how far they
take a freeze past `max_freeze`, then by frames lost, then by the freeze's length, and then by the
time saved. A reference can be allowed to be late, if that saves the frames after it. A frame that's
given up is only dropped at its display time, so a later plan can take it back.

Essential frames, and all that they need, are first dealt out backward from their deadlines, which
reserves their time. No job starts if it would run into a reservation, or could leave them short of
buffers for good. Time is only reserved for what's in the window, and with several workers or a tight pool
one is now and then late that could have been on time.

This is a greedy rule, and doesn't always find the best schedule. Against dropping whichever frame turns
out to be late, on 8 streams of IPPP… at 160% load, it shows 3% fewer frames, and cuts the longest
freeze from 1.4 s to 0.2 s. `max_freeze` is an aim, and not a promise: a chain that has to be cut stays
frozen until its next I frame.

With whole broadcasts that all play at once on 6 buffers each, scheduling takes 2 to 7 µs a frame for an hour
of 16 streams, and 4 to 13 µs for 1,000 streams (bench/main.stet, which rehearses on one core). Marking one
frame in 25 adds about 3 µs, and with every frame marked it's 20 to 40 µs. Threads add the cost of a lock,
and some loads are far slower (see Limits).

A seek takes about 20 ms for each hour of the broadcast, on the caller's thread and outside the lock. It
keeps a packet for each frame that it has yet to submit. A stop or a switch causes a new plan, so with
1,000 busy streams it costs a few milliseconds.

Picture buffers are allocated once and never copied, unless `prepare` keeps one of its references after
it returns.

## Limits

**Frames and freezes**
- A long chain is kept going however long that freezes another stream. On one worker, a chain that needs all
  of its time froze a cheap stream for 55 s.
- A stream is only sure of its share. If it needs more, as a pyramid of B frames or packets that come out of
  order can, it may lose frames while another has the common buffers. A broadcast whose references alone fill
  the pool, or whose `uses` never come, can still freeze the others.
- While others are idle, a stream can work less far ahead than the whole pool would allow.
- Far more workers than cores do harm on threads, though not in a rehearsal. On 4 cores, 100 streams that are
  all shown with 32 workers have a third or more of their frames late or dropped with 128.

**Marks**
- There's no limit on how long an essential frame waits for a buffer. With 6 buffers for six streams, five of
  which kept a reference for an hour, one mark froze every preview for that hour.
- A running job is never interrupted, so an essential frame from a seek can be as late as the longest job.
- An essential frame whose packet comes late can take another stream's buffers, and cost it a few frames.
- Marks can make frames late or dropped in a load that would have been shown in full, most of all near 100%
  load or with few buffers.

**Scheduling time** grows with the number of streams in these cases.

| Load | Each frame takes about |
|-|-|
| 300 streams that are submitted 100 ms ahead, or half of which are | 10 to 30 µs |
| 1,000 streams that mostly wait for their turn, such as clips spread over an hour | 150 µs |
| 1,000 streams and only 48 buffers | 200 µs |
| 1,000 cheap streams on one overloaded worker, beside one whose frames take longer than the time between frames | 400 µs |
| Marks, with fewer buffers than streams | 600 µs, and up to 15 ms for 50 overloaded streams with every frame marked. So 10 s of video can take minutes, and more streams take longer. |

## What's proved, and what's tested

**Proved** of `Scheduler`, which `Pipeline` and `rehearse` both drive, for any packets, any times and any
order of calls (core/scheduler_promises.stet, core/stream_promises.stet, core/stream_ledger.stet and
core/stream_marks.stet):
- A frame is started at most once, and only after all of its references have finished. Its job is given
  the buffers that they were finished in, by jobs of the same preview.
- When a frame is dropped, so is everything that needs it, even what's submitted later, and none of
  that is ever started. `lost_reference` names one of the frame's references that was dropped. A
  `stopped` report doesn't count as a drop here, since that frame's picture may already have been used.
- A job is never given a buffer to fill that's still in use. It's in use while a job or the viewer has it,
  while its picture is waiting to be delivered, and while a frame that's waiting or was promised in `uses`
  needs it. After that it's free again.
- Only frames that were accepted are reported, and none twice, however often streams are switched. Once
  `is_done` is true, all of them have been. Each stream's reports are in order of preview, and then of
  frame number.
- A frame is reported as shown or late only if its job succeeded, and comes with that job's buffer.
- No frame is reported before its display time, unless its preview was stopped. It's only `shown` within
  `tolerance` of that time, and only `late` beyond it, with its true delay.
- Once a preview is stopped or replaced, it accepts no packet and starts no job. All of its reports from
  then on are `stopped`, with no picture and a freeze of 0. Its running jobs' results are ignored, and
  it keeps no buffer but those of jobs and deliveries that are still out. Stopping or switching one
  stream changes no frame of another.
- A `submit` that's refused, or finds no room, changes nothing. Nor does a `stop`, `open` or `seek` that's
  refused, or closing a preview that isn't the current one. `stop` is refused just when the stream
  doesn't exist, and `open` just then or when the scheduler has ended or been told to.

It's also proved that the function which picks where a seek begins returns the latest frame, at or
before the one wanted, from which nothing needs an earlier one (core/excerpt.stet).

**Checked on every call.** The scheduler tests each frame that it picks to give up, and panics if it has
picked wrongly. It's proved that with those checks, these hold:
- An essential frame that's waiting or running is only dropped when its preview is stopped or replaced,
  when some job fails, or when no buffer is free and no job or picture is out that could give one back.
- Once a frame's picture is finished, only a stop can drop it, unless it's ordinary and no job has read it.

It also checks that only a buffer in use is shared or released, that a job has an idle worker and a free
buffer, that a stream being closed exists, and that a seek's frames aren't refused after it has begun.

**Where those proofs stop:**
- They say what never happens, so a scheduler that refused or dropped everything would meet them. That
  valid packets are accepted, that frames are shown and that a broadcast ever ends are only tested.
- They begin when a frame is accepted. That `play`, `rehearse` and `seek` submit the right frames, with
  the right times and marks, is only tested. So is finding the frames that an essential one will need. If
  one of those has been lost by the time it's submitted, it's dropped at once.
- They don't say that an essential frame is on time, or that a failed job only costs the frames that need
  it. Both are only tested, as is the scheduler's count of the jobs and pictures that are out.
- They don't say that the scheduler avoids running out of buffers. The rule for how many are needed is only
  tested, and so are the streams' shares, the pace of their jobs, and catching up after a pause.
- That stopped frames come out at once and count against the window, and that others get the freed time,
  are only tested.
- They're about calls that return. That no call panics or loops forever is only tested.
- They assume that each job and delivery goes back to the scheduler that gave it out. A scheduler can't
  be copied, but it takes another one's job for its own, and may then show or use a picture that isn't
  finished. A job or a delivery that's never given back keeps its buffers for good.
- They're about which buffer is used, and not what's in it. The threads, and the pictures' bytes in
  `Pipeline`, are only tested. So is its taking back a stopped preview's jobs that no worker has picked up.

**Tested:** everything else.
- An independent auditor checks the rules about references, pictures, reports, order, bounds and stops
  on random broadcasts and settings, with workers that fail or stall, a slow viewer, and a source that's slow, leaves frames out, closes early,
  promises uses that never come or offers bad packets (tests/audit.tests). It also checks every answer
  of `submit`, each report's timing and `freeze`, and that no job is for a chain that has broken.
  It does all that again while staff stop, switch, seek and end at random, with frames marked, and with up
  to 40 streams.
- Calls are tested in any order, and at the limits of every time and cost (tests/extremes.tests).
- The auditor checks that a drop's reason names something that stood in the frame's way. Where several
  things did, it accepts any of them, unless the pool was empty and a worker free at the frame's last chance.
  It only judges that, and `too_late`, when jobs take just what they cost. Light loads on short pools are
  tested too (tests/reasons.tests).
- The choice of drops is tested by examples, under loads of up to 600%, and against plain versions of
  the policy and of the loss (tests/overload.tests, tests/plain.tests, core/loss.tests).
- That a machine with time to spare loses nothing, and that a stuck job costs other broadcasts nothing,
  are tested on random light loads whose other jobs take just what they cost (tests/spare_time.tests,
  tests/stalls.tests).
- That one broadcast's missing packets, working ahead or wrong costs cost the others nothing is tested on
  random light loads with 6 buffers a stream and at most two references a frame (tests/shares.tests,
  tests/wrong_costs.tests).
- Catching up is tested with 128 streams on a clock that charges for scheduling, and with 300 on real threads
  (tests/pauses.tests, test/real_pause.stet).
- The rule for essential frames' buffers is tested on random webs of references, against a plain count
  (tests/essential_webs.tests).
- The threads are tested in many simulated orders, with interruptions, and for real with 1080p pictures
  (tests/pipeline.tests, tests/interruptions.tests, test/real_threads.stet).
- Stops, switches and seeks are tested by examples, with several staff at once in simulation, and on real
  threads with hour-long broadcasts (tests/stopping.tests, tests/switching.tests, tests/seeking.tests,
  tests/staff.tests, test/real_seeks.stet).
- Essential frames are tested by examples, with short pools, on random loads, on threads in simulation and
  for real (tests/essential.tests, tests/essential_buffers.tests, tests/essential_loads.tests,
  tests/staff.tests, test/real_essentials.stet). With one worker, ample buffers, the whole broadcast in the
  window and jobs that take just what they cost, they're checked to be on time whenever a plain
  calculation says that they all can be.
- That no picture is copied is tested in simulation and for real (tests/copies.tests,
  test/no_copies.stet).

# framedrop

framedrop is a Stet package for previewing many broadcasts at once, on a machine that can't always prepare
every frame in time. You give it frames, each with a display time, a cost and the other frames that it needs.
It prepares them on a fixed number of worker threads and picture buffers. When it can't keep up, it drops the
frames whose loss harms the fewest others, and avoids long freezes. Frames come out in display order, and each
is reported once, as shown, late or dropped with a reason.

Staff can also stop, switch or seek one preview while the others play, and mark frames that they would rather
wait for.

## Playing a broadcast

Make a program with `stet new previews tool empty`. In its folder, run
`stet add PATH/TO/framedrop local/framedrop`, and write `may use Clock, tasks` below that entry in
package.stet. Put this in src/main.stet, and run it with `stet run src/main.stet`.

```stet
import cores
import local/framedrop { Frame, Job, Picture, Report, Settings }

locked port Previews = framedrop.Pipeline

// Makes a frame's picture from its references' pictures. It returns false if it couldn't.
fn prepare(job: Job, references: [Picture], edit picture: [u8]) -> Bool {
  picture.fill(1 + (references.first()?.value[0] else 0))
  Timer.sleep(job.cost) is :woke
}

fn show(report: Report, picture: [u8]?) {
  Console.print("frame {report.number}: {report.outcome}, picture {picture?.first() else 0}")
}

fn main() {
  // A broadcast is its frames in display order. References are positions in that list.
  news: List<Frame> = [
    Frame { display_at: 100ms, cost: 20ms },
    Frame { display_at: 140ms, cost: 500ms, references: [0, 3] },
    Frame { display_at: 180ms, cost: 5ms, references: [1] },
    Frame { display_at: 220ms, cost: 10ms, references: [0] },
  ]

  settings = Settings { streams: 1, workers: 2, buffers: 6 }
  with Previews = framedrop.Pipeline(settings, picture_bytes: 320 * 240) {
    cores.each(settings.workers + 1, core => {
      if core == 0 { framedrop.play(Previews, [news], show) } else { framedrop.work(Previews, prepare) }
    })
  }
}
```

It prints:

    frame 0: shown, picture 1
    frame 1: dropped(too_late), picture 0
    frame 2: dropped(lost_reference(1)), picture 0
    frame 3: shown, picture 2

Frame 1 takes too long to be on time, so no work is spent on it, or on frame 2, which needs it.

Your program starts the threads: one calls `play`, and each worker calls `work`. Display times count from when
the pipeline was made, so leave the first frame time to be prepared.

## Seeing it under overload

The demo asks two workers for 140% of what they can do. Run this in framedrop's own folder:

    stet build demo/main.stet -o tmp/demo && tmp/demo --streams 4 --workers 2 --buffers 24 --frames 48

It uses real threads and the real clock, so its picture and its totals vary from run to run. One run printed:

        IBBPBBPBBPBBIBBPBBPBBPBBIBBPBBPBBPBBIBBPBBPBBPBB
      0 ################.###.##.##.#..#..##.####.###.###
      1 ########.##.#.###.##.#.###.#..#.##.##.##########
      2 ########.#.###.##.#.###.#.###.##.##.#.##.#######
      3 ########.#.##.##.##.##.##.##.##.##.#############
    # shown  ~ late  . overload  _ lost reference  t too late  b no buffer
    147 shown, 0 late, 45 dropped, longest freeze 81 ms

Only B frames, which nothing needs, were lost. Try `--load 300` or `--buffers 5`, and see `--help`.

## What's proved, and what's only tested

The proofs are about `Scheduler`, which makes every decision for `Pipeline` and `rehearse`. These are
**proved** for any frames, any times and any order of calls:

- A frame is started at most once, and only after all of its references have finished. Its job is given the
  buffers that they were finished in, by jobs of the same preview.
- When a frame is dropped, so is everything that needs it, and none of that is ever started. `lost_reference`
  names a reference that was dropped. A `stopped` report doesn't count as a drop here.
- A job is never given a buffer to fill while a job, the viewer or a frame still needs what's in it.
  After that, the buffer is free again.
- Only frames that were accepted are reported, and none twice. Once the scheduler is done, all of them have
  been. Each stream's reports are in order of preview, and then of frame number.
- A frame is shown or late only if its job succeeded, and comes with that job's buffer. It's `shown` only
  within `tolerance` of its time, and otherwise has its true delay. Only a stop reports a frame early.
- A preview that has been stopped or replaced accepts no frame, starts no job and shows no picture. It keeps
  no buffer but those of jobs and pictures that are still out. Stopping it changes no frame of another stream.
- A `submit`, `stop`, `open` or `seek` that's refused changes nothing, and nor does a `submit` with no room.
- The function that picks where a seek begins returns the latest frame, at or before the one wanted, from
  which nothing needs an earlier one.

Two rules are **checked on every call**, and the scheduler panics rather than break them. An unfinished
essential frame is only dropped by a stop, when some job fails, or when no buffer is free and the scheduler
counts no job or picture that could give one back. A finished picture is only dropped by a stop, unless it's
ordinary and no job has read it.

The proofs say what never happens, so a scheduler that refused or dropped everything would meet them. They
also assume that each job and delivery goes back to the scheduler that gave it out. Everything else is **only
tested**, which includes these:

- Valid frames are accepted and shown, every broadcast ends, and no call panics or loops forever.
- The right frames are dropped under overload, with the right reasons, and none on a machine with time to spare.
- One broadcast's missing packets, working ahead, stuck job or wrong costs cost the others nothing, on light
  loads with 6 buffers a stream and at most two references a frame. The advice for pyramids has one example.
- Essential frames are on time, the frames that they need are found, and the rule below gives enough buffers.
- A failed job costs only the frames that need it, and the count of jobs and pictures that are out is right.
- `play`, `rehearse` and `seek` submit the right frames, a stop's reports come at once, and a pause is caught up.
- The threads work together, each picture has the right bytes, and no picture is copied.

An independent auditor (tests/audit.tests) checks the scheduler's answers on random broadcasts, with workers
that fail or stall, slow viewers, careless sources and staff who seek at random. The threads are tested in
many simulated orders, and for real by the scripts in test/. To run it all, use `stet prove` and
`stet test --scripts`. The claims are summed up in core/scheduler_promises.stet.

## Using it further

NOTES.md has the finer rules.

| To | Use |
|-|-|
| Play whole broadcasts | `play`, with a `work` on each worker thread, as above |
| Submit frames as they arrive | `submit` for each `Packet`, which waits for room, and then `Previews.close(stream)`, with one `present` running beside them. A packet comes after its references, and says how many `uses` later packets will make of it. `decode_order` works that out for a list. |
| See what a machine would manage | `rehearse(settings, broadcasts)`, which takes no real time, and `Tally.of(reports)` |
| Bring your own threads, clock and memory | `Scheduler`, a value with `submit`, `close`, `start`, `finish`, `deliver`, `release`, `next_due` and `next_start`. Give each job and delivery back to the one that gave it out. core/rehearsal.stet drives one in 50 lines. |

A frame that breaks the rules fails with `Refused`, which says why, and isn't submitted.

| Setting | Default | What it is |
|-|-|-|
| `streams` | 1 | How many broadcasts play at once |
| `workers` | | How many frames are prepared at once |
| `buffers` | | How many pictures exist, for all streams together. Allow 6 a stream for MPEG-2, and 10 a stream for pyramids of B frames. |
| `window` | 64 | How many frames a stream accepts ahead of its next report. 64 is the most, and a frame can't need one that's displayed a whole window later. |
| `tolerance` | 5ms | How long after its time a frame still counts as shown, and not as late |
| `max_freeze` | 200ms | A freeze longer than this is worse than losing more frames |
| `lead` | 1s | How much sooner than it needs to a frame may start |
| `stays_open` | false | Whether to wait for more previews once every stream has played out, until it's told to `end` |

| Dropped as | Because |
|-|-|
| `overload` | The workers were needed for frames that mattered more |
| `lost_reference(n)` | Frame n, which it needs, was dropped |
| `too_late` | It couldn't be ready in time, even with the next free worker, or its job overran |
| `no_buffer` | A worker was free, but no buffer was, other than those kept for other streams. Or its buffer was needed for an essential frame. |
| `failed` | `prepare` returned false |
| `stopped` | Its preview was stopped before it was reported. A `Tally` counts these apart. |

### Buffers and costs

Each stream is sure of its *share* of the pool, even while it's idle. That's half of an even split, rounded
down. MPEG-2 needs a share of 3, and a pyramid of B frames needs 5, which is why the advice is 6 and 10. The
buffers are allocated once and never copied, unless `prepare` keeps one of its references after it returns.

Costs are only estimates. Each stream's are corrected by what its own jobs take, so wrong ones don't change
what's expected of another stream. A machine that's slower or quicker for all of them is learned too.

### Stopping, switching and seeking

A stream plays one *preview* at a time, and they're numbered from 0. None of these calls waits, so any thread
can make them, even from `show`.

| To | On threads | With a `Scheduler` |
|-|-|-|
| Stop a stream's preview, and report the rest of it at once | `Previews.stop(stream)` | `stop(stream, now)` |
| Switch to a whole broadcast, whose frames are then submitted for you | `seek(Previews, stream, broadcast, wanted, begins_at)` | `seek(stream, broadcast, wanted, begins_at, now)` |
| Switch to a preview that you submit yourself, from frame `first` (0 by default) | `open(Previews, stream, first)` | `open(stream, now, first)` |
| Close that preview | `Previews.close_preview(stream, preview)` | `close(stream, preview)` |
| Stop every stream, for good | `Previews.end()` | `end(now)` |

A seek begins at the latest frame, at or before the one wanted, from which nothing needs an earlier one, and
that frame is due at `begins_at`. `seek` and `open` stop the old preview, and return the new one's number. Put
that in each packet's `preview`, or pass it to `decode_order`. Jobs and reports have it too, and
`Previews.close(stream)` means preview 0.

A pipeline ends as soon as every stream is closed and reported, so a stop can end it. To open a preview some
time after that, set `stays_open`, and call `end` when you've finished.

### Essential frames

Set `is_essential` on a `Frame`, such as a title card, and overload won't drop it or the frames that it needs.
Ordinary frames of any stream give way to keep it on time, even if more are lost or a picture freezes for
longer. If it can't be on time, it's reported as `late`. So a mark at the end of a long chain keeps the whole
chain, and marking more than the workers can do leaves nothing for other frames. A seek marks nothing by
itself, so mark the frame that you want first.

An essential frame is still dropped if its job fails, if its preview is stopped, or if the pool is too small
for it. It's also lost with a frame that it needs, if that goes in one of those ways, or was dropped before
the pipeline knew that it was needed.

This is the rule for the pool. A frame is *in use* at its own place in display order, back to the first frame
that needs it, directly or not, and on to the last frame that lists it as a reference. **A whole broadcast
needs as many buffers as the most frames that are in use at one place.** That's 2 for a chain, 3 for MPEG-2,
and 4 if frame 120 needs frames 0, 40 and 80 and the rest need nothing.

With a pool of that size it keeps its essential frames, however long it is, and whatever other whole
broadcasts play. The streams take turns, so those frames may be very late, and ordinary ones are lost while
a stream waits. With fewer buffers one can be lost, even if some cleverer order would have fitted.

Packets from `decode_order` count as a whole broadcast. If you make your own, set `is_for_essential` on each
that a later essential one needs, directly or not, and say in `buffers_ahead` how many buffers are still to be
needed. If you leave that out, the frames that are still to come are taken to need at most two buffers more
than the pictures that are being kept for them. That covers chains and MPEG-2, but a deeper web can then cost
an essential frame, even another stream's.

### How it chooses

Every few frames, the scheduler deals the waiting frames out to the workers on paper, most urgent first, after
reserving time for the essential ones. When a frame would start too late, it gives up the least loss that makes
room. A loss is a frame and all that needs it. Losses are ranked by how far they take a freeze past
`max_freeze`, then by frames lost, then by the freeze's length, and then by the time saved. A frame that's
given up is only dropped at its display time, so a later plan can take it back.

Against dropping whichever frame turns out to be late, on 8 streams of IPPP… at 160% load, this shows 3% fewer
frames, and cuts the longest freeze from 1.4 s to 0.2 s.

## Limits

**Frames and freezes**
- The choice of drops is greedy, and doesn't always find the best schedule. `max_freeze` is an aim, and not a
  promise: a chain that has to be cut stays frozen until its next I frame.
- A long chain is kept going however long that freezes another stream. On one worker, a chain that needs all
  of its time froze a cheap stream for 55 s.
- A stream is only sure of its share. If it needs more, as a pyramid of B frames or packets that come out of
  order can, it may lose frames while another has the common buffers. A broadcast whose references alone fill
  the pool, or whose `uses` never come, can still freeze the others.
- While others are idle, a stream can work less far ahead than the whole pool would allow.
- Far more workers than cores do harm on threads, though not in a rehearsal. On 4 cores, 100 streams that are
  all shown with 32 workers have a third or more of their frames late or dropped with 128.

**Marks**
- There's no limit on how long an essential frame waits for a buffer. With 6 buffers for six streams, five of
  which kept a reference for an hour, one mark froze every preview for that hour.
- A running job is never interrupted, so an essential frame from a seek can be as late as the longest job.
- An essential frame whose packet comes late can take another stream's buffers, and cost it a few frames.
- A packet that never comes holds up its stream's turn at a short pool, until the stream is closed.
- Time is only reserved for what's in the window. With several workers or a tight pool, an essential frame is
  now and then late that could have been on time.
- Marks can make frames late or dropped in a load that would have been shown in full, most of all near 100%
  load or with few buffers.

**Your own `Scheduler`** can't be copied, but it takes another one's job for its own, and may then use a picture
that isn't finished. A job or a delivery that's never given back keeps its buffers for good.

**Scheduling time** is 2 to 7 µs a frame for 16 streams, and 4 to 13 µs for 1,000, when whole broadcasts all
play at once on 6 buffers each (bench/main.stet). Marking one frame in 25 adds about 3 µs, and with every frame
marked it's 20 to 40 µs. Threads add the cost of a lock. A seek takes about 20 ms for each hour of the
broadcast, on the caller's thread, and keeps a packet for each frame that it has yet to submit. A stop or a
switch takes a few milliseconds with 1,000 busy streams. The time grows with the streams in these cases:

| Load | Each frame takes about |
|-|-|
| 300 streams that are submitted 100 ms ahead, or half of which are | 10 to 30 µs |
| 1,000 streams that mostly wait for their turn, such as clips spread over an hour | 150 µs |
| 1,000 streams and only 48 buffers | 200 µs |
| 1,000 cheap streams on one overloaded worker, beside one whose frames take longer than the time between frames | 400 µs |
| Marks, with fewer buffers than streams | 600 µs, and up to 15 ms for 50 overloaded streams with every frame marked. So 10 s of video can take minutes, and more streams take longer. |

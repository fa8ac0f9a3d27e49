# Reviews

## 2027-01-09, of commit 2d8ecd7

**Tried,** through callers that aren't committed: `rehearse`, a `Scheduler` driven as tests/by_hand.tests
drives one, and real threads.
- About a million small random worlds with marks, each compared with its essential frames alone.
- 20,000 random loads of MPEG-2, IPPP and B pyramids, and 20,000 runs of MPEG-2 with seeks, stops, failures
  and overruns on 3 to 10 buffers. None panicked or got stuck, and MPEG-2 never lost an essential frame to
  a short pool.
- Jobs that are quicker or slower than they say, a live source, 800,000 frames with one display time,
  hour-long broadcasts and chains, and up to 1,000 streams. On threads, no picture had the wrong bytes.

Below, settings that aren't given have their defaults, and a job takes just what it costs unless it says
otherwise.

### Bugs, worst first

**1. An essential frame is lost, though the pool is big enough for it.**
- Input: `rehearse` with one stream, one worker and 3 buffers. Five frames cost 10 ms each, and are due
  every 40 ms from 1 s. Frame 2 needs [1], frame 3 needs [0, 1], and frame 4 is essential and needs [2, 3].
- Right answer: frame 4 has its picture. Making them in the order 0, 1, 3, 2, 4 fits in 3 buffers, and the
  program shows all five if frame 3 costs 60 ms. README.md only allows this loss when the pool can't hold
  what's needed, or for a frame beyond the window.
- It did: frame 3 is `no_buffer`, and frame 4 is `lost_reference(3)`.
- Another stream can cause it too. Take two workers, 3 buffers, and the same five frames as stream 1, due
  from 310 ms and costing 20, 30, 10, 30 and 90 ms. Alone, all are shown. Give stream 0 two essential frames,
  due at 390 and 430 ms and costing 90 and 30 ms, of which the second needs the first. Frame 4 is then lost.

**2. One broadcast whose costs are a few milliseconds too low makes a mostly idle machine drop frames.**
- Input: two streams, 4 workers and 12 buffers. Each has 1,500 frames, due every 40 ms from 200 ms.
  Stream 0's need nothing and say that they cost 1 ms, but their jobs take 5 ms. Stream 1's cost 30 ms, and
  each needs the one before, but for every 50th. The workers are needed for 22% of their time.
- Right answer: all 3,000 are shown, as they are if the very same jobs say 5 ms.
- It did: 828 are dropped, from both streams, with freezes of up to 485 ms. If the jobs take 3 ms, 338
  are. On real threads, with 250 frames each, 162 of 500 were dropped and 36 were late.
- It's worse if stream 1 is live, with 20 ms frames that need nothing, submitted every 40 ms and 60 ms
  before they're due. Then 1,494 of its 1,500 are dropped, and 1,157 of those as `too_late`. README.md says
  that this means they couldn't be ready in time with the next free worker, but each could.

**3. With marks and a short pool, scheduling takes minutes.**
- Input: `rehearse` with 50 streams, 4 workers and 48 buffers, of
  `Recipe { length: 250, mean_cost: 4800us, variation: 0.3 }.broadcasts(50)` with every frame essential.
  That's 10 s of MPEG-2.
- Right answer: seconds at most. It takes 0.08 s with no marks. README.md says that 3 buffers are enough for
  any number of streams, and gives 600 µs a frame as its worst time, for 1,000 streams and 48 buffers.
- It did: 163 and 199 s in two runs, or 13 to 16 ms a frame, where the frames' own jobs cost 5 ms.
- With 100 streams, a mean cost of 2.4 ms and every fifth frame marked, it takes 135 s or more, against
  0.7 s. With all of those marked, it hadn't ended after 7 minutes.

**4. Essential frames are late because another broadcast's jobs are quicker than they say.**
- Input: two streams, one worker and 48 buffers. Each has 500 frames that need nothing, due every 40 ms
  from 1 s. Stream 0's cost 90 ms, and its frames 20, 45, 70 and so on are essential. Stream 1's say that
  they cost 2 ms, but their jobs take 1 ms. No job takes longer than it says.
- Right answer: all 20 are shown, as they are if stream 1's jobs take the full 2 ms. The ticket says that
  ordinary frames give way to keep them on time. NOTES.md adds "by what jobs are expected to take", but
  these jobs take just what the caller said.
- It did: 17 of the 20 are late by 45 ms, while ordinary frames are prepared. On real threads, 7 were late,
  by up to 31 ms.

### For the owner to decide

README.md or NOTES.md names each of these, so they look deliberate. Each was seen, and could hurt.

- **A seek's essential frame can be late on an idle machine, and cost another preview most of its frames.**
  There's one worker and 12 buffers, and every job costs 1 ms. Stream 0 is a chain of 100, due every 40 ms
  from 1 s, which works ahead and fills the pool. At 500 ms, stream 1 seeks to an I, a B and a P that begin
  at 600 ms, with the B marked. Stream 0 loses 89 frames, and the B is still 401 ms late. With no mark,
  stream 0 loses none, and stream 1 loses all three. Should a stream be able to work so far ahead?
- **One mark can freeze every preview for an hour.** There are 2 workers and 6 buffers. Five hour-long
  broadcasts each have every frame need their frame 0. A sixth has two frames at 5 s, and the second is
  essential and needs the first. It comes 3,593 s late, and the others show about 600 frames in all, against
  270,000 with no mark. Should there be a limit on that wait?
- **A job that's running is never interrupted.** On one worker, a 10 ms essential frame from a seek was
  4.3 s late, behind an ordinary job of 4.5 s.
- **An essential frame is lost with a frame that it needs,** if that one's job fails, or if it was submitted
  without `is_for_essential` and dropped before the essential one came. The ticket only allows for the
  frame's own job failing. This is the first open question in NOTES.md.
- **Deeper webs of references can lose essential frames to a short pool.** Up to 8 streams shared 6 to 14
  buffers, some with B pyramids or three references a frame. In 14 of 5,000 random loads, 1 to 93 essential
  frames were lost. All 14 had 6 or 7 buffers, and 13 had a window of 16 or less.
- **Marks can make a load worse that would have been shown in full.** That happened to 21 of 5,235 such
  loads, and in 5 of them essential frames were late. Most lost a few frames, but at 99% load with 2 buffers
  a stream, 42 of 900 were dropped and 260 were late.

## 2027-01-09, a second review, of commit 79346d8

The review above looked mostly at marks, and on a make-believe clock. This one looked at programs that mark
nothing, and at real threads. Its bugs and gaps are in addition to those, and none needs a mark.

**Tried,** through the demo and callers that aren't committed, on a machine with 4 cores:
- Real threads with up to 1,000 streams and 200 workers, a viewer or a process that pauses, and sources whose
  packets are late, out of order or missing.
- Changing one setting at a time on 800 loads with time to spare, at 1 to 60 frames a second. More workers
  or buffers, or another `tolerance` or `max_freeze`, never cost a frame in a rehearsal that had lost none.
- 3,000 overloads of unlike streams, and about 7,500 whose I and P frames alone are known to fit.
- 15,000 random runs with live sources, stops, seeks, overruns and extreme settings. Each gave the same
  reports as commit 5a2d4ec, from before the mark. With marks added, none panicked or got stuck.

As above, settings that aren't given have their defaults, and a job takes just what it costs. Bugs 1, 3 and
4 depend on the machine's speed.

### Bugs, worst first

**1. With a few hundred streams, a pipeline that has once fallen behind never shows a frame on time again.**
- Input: `play` on threads, with 300 streams, 4 workers and 1,800 buffers, of
  `Recipe { length: 1500, starts_at: 1s, mean_cost: 160us }.broadcasts(300)`. That's a minute at 30% load.
  `show` sleeps for 3 s, once, at frame 50 of stream 0.
- Right answer: about 3 s of frames are lost, and then they're shown again, as they are with 100 streams at
  the same load. Without the pause, none is dropped. SPEC.md asks it to avoid long freezes, and README.md
  says that scheduling takes 4 to 13 µs a frame for 1,000 streams.
- It did: nothing after frame 50 was shown on time, and 434,847 of 450,000 frames were dropped. The picture
  froze for 109 s, and the reports fell ever further behind, so that `play` took 113 s.
- The demo does it too. Run it with `--streams 255 --workers 4 --buffers 1530 --load 30 --frames 500`, and
  after 3 s suspend it for 3 s. It drops 109,856 of 127,500 frames, against none.
- A big enough load needs no pause. Play `Recipe { length: 150, mean_cost: 48us }.broadcasts(1000)` on
  4 workers and 6,000 buffers. Those 6 s of video took 125 s, and not one frame was on time. `rehearse` shows
  them all. If they start at 5 s and not 200 ms, none is dropped.

**2. One missing packet in one broadcast freezes the others.**
- Input: on threads, two streams, 2 workers and 12 buffers. Each has 250 frames that need nothing and cost
  5 ms, due every 40 ms from 1 s. Each is submitted 100 ms before it's due, with no `uses`. Stream 0's source
  leaves out frame 20, goes on offering the rest, and closes the stream after the last.
- Right answer: stream 0 waits for its missing frame, and all 250 of stream 1's are shown, as they are if
  stream 0's source sends nothing at all after frame 19. NOTES.md says that "a slow broadcast doesn't hold up
  the others". It allows for pictures that later frames need, and for a broadcast that works far ahead, but
  there's neither here.
- It did: stream 1's frames 32 to 246 were dropped as `no_buffer`. It was frozen for 8.6 s, until stream 0
  was closed. With 48 buffers it still lost 179.
- If frame 20 does come, but 2 s late, stream 1 loses 36 frames.

**3. Spare workers make a load that's shown in full mostly late or dropped.**
- Input: the demo with `--streams 100 --buffers 600 --frames 150 --workers 128 --load 10`.
- Right answer: all 15,000 are shown, as the very same frames are with `--workers 32 --load 40`. The jobs
  only sleep, and a like load on 32 workers is still all shown beside 96 other threads that sleep and wake.
- It did: only 4,112 and 5,756 were shown in two runs. The rest were late, or about 500 of them dropped.
- With `play` of `Recipe { length: 150, starts_at: 1s, mean_cost: 8ms }.broadcasts(100)` and 600 buffers,
  32 workers drop none, 128 drop 1,496, and 200 drop 8,635. `rehearse` shows all with each of those.

**4. Streams that are waiting for their turn make scheduling 20 times slower, or more.**
- Input: `rehearse` with 1,000 streams, 4 workers and 6,000 buffers, of
  `Recipe { length: 250, mean_cost: 100us }.broadcasts(1000, spread: 1h)`. About three play at a time.
- Right answer: about 2 s, which is what the same frames take when they all play at once. README.md gives
  4 to 13 µs a frame, and names two cases where it grows with the streams. This is neither.
- It did: 40 s, or 160 µs a frame. A like playlist of 1,000 clips of 10 s, end to end, took 111 s. The
  reports were right.

### For the owner to decide

NOTES.md names both of these, so they look deliberate. Each was seen, and could hurt.

- **A broadcast that works ahead can freeze another for good, with 6 buffers a stream.** Rehearse two streams
  on 4 workers and 12 buffers. Each has 1,500 frames, due every 40 ms from 1 s, and each frame needs the one
  before, but for every 100th. Stream 0's cost 45 ms, and stream 1's cost 135 ms. Alone, stream 0 shows 1,430.
  Together, it shows 37 and is then frozen for the last 58 s, though stream 1 shows only 233. It also happens
  on an almost idle machine: with 2 ms jobs, 2 workers and 12 buffers, a whole broadcast at 10 frames a second
  cost a live MPEG-2 stream 689 of its 1,500 frames, when its B frames came 20 ms before they were due.
  Should each stream be sure of a share of the pool?
- **A long chain is kept going however long that freezes another stream.** Rehearse two streams on one worker
  and 12 buffers, each of 1,500 frames due every 40 ms from 1 s. Stream 0's cost 40 ms, and each needs the one
  before, but for every 250th. Stream 1's cost 5 ms and need nothing. Stream 1 freezes for 5.4 s, where
  `max_freeze` is 200 ms, and the chain is cut near its end anyway. If stream 0 is all one chain, stream 1
  freezes for 55 s. Should a reference whose users are still to come outrank any freeze?

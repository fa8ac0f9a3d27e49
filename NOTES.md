# Notes

## Open questions
SPEC.md is a short brief. These are the places where it had to be read one way or another.
- **What is a late frame?** Here it's one that is delivered with its picture, but more than `tolerance` after its display time. A frame that can't be on time is only prepared if a frame that needs it still can be.
- **Which wins, fewest frames harmed or no long freeze?** Here the freeze does. Among the drops that keep a freeze within `max_freeze`, the one that harms the fewest frames is chosen. If there are none, the shortest freeze is.
- **Is there one display order, or one for each broadcast?** One for each. A slow broadcast doesn't hold up the others.
- **May a picture be given up while frames that need it are still to come?** Here it never is. So if such pictures fill the pool, every stream freezes: four broadcasts that each hang on one key frame, with four buffers, all stand still for 5 s or more, though three could play. The alternative is to drop one's later frames before they're submitted.
- **Should each broadcast have a share of the buffers?** Here they go to whichever frame has to start first. A broadcast that works far ahead, to make time for a very dear frame, can take them all and cost the others frames.
- **Is a greedy choice good enough?** Frames go in the order in which they have to start, and no other order is tried. So a long job can cost a short one its place, though the short one first would have saved both.
- **Can staff stop one preview and open another in its place?** Here a closed stream plays out what it has, and can't be opened again.
- **Should a program that drives its own `Scheduler` be stopped from losing a job, or mixing up two schedulers' jobs?** Here it's trusted. The first would make every caller hand jobs back on every path, and the second needs an id for each scheduler.

## Rules that must always hold
1. A frame never starts before all of its references have finished.
2. When a frame is dropped, so is everything that needs it, and no work is spent on those.
3. A picture is never overwritten while a frame or the viewer still needs it.
4. Every submitted frame is reported exactly once, as shown, late or dropped, and a drop has a reason.
5. Each broadcast's frames come out in display order, and never before their time.
6. The pipeline never uses more workers, buffers or waiting frames than it was given, and never gets stuck, however few those are.
7. Overload costs the frames that matter least: one that others need outlasts one that nobody needs, unless that would freeze the picture for long.

## Other rules
- A dropped frame is reported at its display time, or later, like any other.
- A frame that had its chance of being on time, and missed it while waiting for a worker or a buffer, is dropped as `overload` or `no_buffer`, and not as `too_late`. If it waited for both, it may be either.
- Lateness is judged when a frame is delivered, so a slow `show` makes the frames behind it late.
- A frame that's ready and due isn't held up by an earlier one that's unfinished, unless frames after it need that one. Then it waits until the last of those is due, or the wait is longer than both `max_freeze` and the freeze that losing them would cause. A frame that's overtaken is dropped, even if it's running. Its job isn't interrupted, and keeps its buffers until it ends. A job counts as running from when it's handed out, even if no thread has picked it up yet.
- Otherwise a running frame is waited for, so a `prepare` that never returns stalls its stream. Once a job has overrun by 20 ms, the frames that need it are left out of plans, so other streams go on with the workers that are left.
- A stream waits for a frame number that's missing. Closing the stream skips it, with no report, and gives up any `uses` that never came. A `submit` that's waiting for room in it is refused.
- A reference whose users haven't been submitted yet is kept going for up to `max_freeze` past its time, and is the last thing to be shed.
- If every buffer is held for frames that need a buffer themselves, the least loss that frees one is dropped at once. If each is also held for `uses` that are still to come, frames are dropped as they fall due until one is free.
- Display times may tie, but may not go backward within a stream. A cost can't be negative.
- A stream can have at most `buffers + window` frames whose `uses` are still to come. One more is refused.
- If `play` has a frame refused, that broadcast ends there, the others play on, and the failure comes last. A reference that's circular or outside the broadcast refuses all of it.
- If a thread is canceled or `show` fails, its call fails. The unreported frames stay in the pipeline, and another `present` goes on with them. A `play` that fails in either way closes every stream, and submits no more.
- A buffer isn't cleared between frames, so it may still have another broadcast's picture in it.

# Notes

## Rules that must always hold
- A frame never starts before all of its references have finished.
- When a frame is dropped, so is everything that needs it, and no work is spent on those. But a frame that was shown stays shown, even if a later one that it was made from is then stopped.
- A picture is never overwritten while a frame or the viewer still needs it.
- Every submitted frame is reported exactly once, as shown, late or dropped, however fast previews are switched. A drop's reason names what was really short.
- Each stream's frames come out in order of preview, and then in display order, and never wait for another stream's. Only a `stopped` report may come before its frame's time.
- The pipeline never uses more workers, buffers or waiting frames than it was given, and never gets stuck, however few those are. A stopped frame counts against its stream's window until its report is taken.
- Overload never costs an essential frame, and costs the ordinary ones that matter least. One that others need outlasts one that nobody needs, unless that would freeze the picture for long.
- Once a preview is stopped, no more of its jobs or pictures are handed out. No frame is ever made from, or shown with, another preview's picture.
- With time to spare and the pool that README.md advises, one broadcast's missing packets, working ahead or wrong costs never freeze another. A stream is sure only of its share, so one that needs more may lose frames to another.
- A pause costs the frames around it, and not the rest of the broadcast.

## Other rules
A frame is *protected* if it's essential, or an essential frame needs it, directly or not.

### Submitting
- Display times may tie, but may not go backward within a stream. A cost can't be negative.
- A stream waits for a frame number that's missing, and keeps a picture while frames that need it are still to come. Closing the stream skips the missing frame, with no report, and gives up any `uses` that never came. A `submit` that's waiting for room in it is refused.
- A stream can have at most `buffers + window` frames whose `uses` are still to come. One more is refused.
- If `play` has a frame refused, that broadcast ends there, the others play on, and the failure comes last. A reference that's circular or outside the broadcast refuses all of it.
- If a thread is canceled or `show` fails, its call fails. The unreported frames stay in the pipeline, and another `present` goes on with them. A `play` that fails in either way closes every stream, whichever preview it's on, and submits no more.

### Lateness and drops
- Lateness is judged when a frame is delivered, so a slow `show` makes the frames behind it late.
- A frame that can't be on time is only prepared if it's protected, or a frame that needs it still can be. A reference whose users haven't been submitted yet is kept going for up to `max_freeze` past its time, and is the last thing to be shed.
- Ordinary frames go in the order in which they have to start, and no other order is tried. So a long job can cost a short one its place.
- A frame that had its chance of being on time, and missed it while waiting for a worker or a buffer, is dropped as `overload` or `no_buffer`, and not as `too_late`. It's `no_buffer` if a worker was free at its last chance and no buffer was its stream's to take, even if a plan had given it up or the buffers were kept for protected frames. A wait by its references counts as its own. If it waited for both, it may be either.
- A frame that's ready and due overtakes an earlier one that's unfinished and isn't protected. But if the ready one is ordinary, and frames after it need the unfinished one, it waits until the last of those is due, or the wait is longer than both `max_freeze` and the freeze that losing them would cause. A frame that's overtaken is dropped, even if it's running.
- Otherwise a running frame is waited for, so a `prepare` that never returns stalls its stream. Once a job has overrun by 20 ms, the frames that need it are left out of plans, so other streams go on with the workers that are left.
- A job counts as running from when it's handed out, even if no thread has picked it up yet. If its frame is dropped or stopped, it keeps its worker and its buffers until it ends, and its result is discarded.
- With more than 16 streams, plans are made less often for 1 s after the viewer, the program or a stream's next packet has been 20 ms behind. A job, or the report of a frame that's overdue, can then wait up to 20 µs for each stream. A frame that misses its chance that way is dropped as `overload`.

### Wrong costs
- The pace of all jobs together only counts for a stream as far as its own last job bears it out.
- Until a preview has finished a job, it has its stream's last pace, or else the one that the last two streams to run agree on. If that makes a frame hopeless, and its own cost or the machine's pace wouldn't, the frame is tried.
- A stream whose frames are dropped as `too_late` is tried again now and then, in case it has become quicker.

### Sharing the pool
- A buffer isn't cleared between frames, so it may still have another broadcast's picture in it.
- The buffers beyond the streams' shares are common, and go to whichever frame has to start first. A closed stream keeps its share. A stopped preview's jobs and pictures count as its stream's until they're given back.
- A stream only takes from another's share for a protected frame that has to start now, or for its next frame when every buffer that it has holds a reference that it can't do without by then. Frames behind a missing packet get none that way, but for protected ones until the first of them is 20 ms overdue.
- A frame that starts before a more urgent one of its stream uses a common buffer if there's one, and then leaves the share for the others. So does a reference that comes when even the frame before it follows a missing one. Without a common buffer, that reference only takes the last of the share 20 ms before it must.
- If every buffer is held for frames that need a buffer themselves, the least ordinary loss that frees one is dropped at once. If each is also held for `uses` that are still to come, ordinary frames are dropped as they fall due until one is free, and an essential frame waits for those packets. It's only dropped as `no_buffer` if every stream that holds a buffer is waiting for a protected frame, and no ordinary frame can free one. The stream that needs the most then loses its next frame.

### Stopping, switching and seeking
- A stop reports each unreported frame as `stopped`, even one that was ready or already dropped, with no picture and a freeze of 0. Those reports are due at the time of the stop, and take their turn with other streams' frames by that time.
- A stop frees the preview's time at once, and its buffers, but for those of running jobs and of a picture that the viewer holds.
- A stopped preview's job that no thread has picked up yet is withdrawn, and never reaches `prepare`. A job or a picture that a thread had already taken may still reach `prepare` or `show` just after the stop returns.
- Opening a preview stops the old one in the same step. Neither references, display times nor a freeze carry over.
- A packet is refused as `stopped` if its preview was stopped or replaced, even one that had played to its end, and whatever else is wrong with it. Packets for a preview that isn't open yet, or from before its first frame, are refused too. Closing any preview but the current one does nothing.
- `play` plays preview 0 of each stream, and presents any later ones too. A broadcast that's stopped ends there, which is no failure, and its frames that weren't submitted yet aren't reported. The same goes for a seek's.
- A seek's frames are submitted as room comes, and its preview is closed after the last. It takes no other packets, which are refused as `stream_closed`. Closing it sooner plays out just what has been submitted.
- A seek fails with `Refused` for a circular or outside reference, even in the part that's skipped, and for any frame that it would play and `submit` would refuse. A stream that doesn't exist, or a wanted frame that's outside the broadcast, fails with `PreviewRefused`. So does opening a preview once a pipeline has ended or been told to, though stopping or ending again doesn't. A refusal changes nothing, so the old preview plays on.
- Unless `stays_open` is set, a pipeline has ended as soon as its last report is taken, so it's too late to open a preview while showing that one. A rehearsal ignores `stays_open`.

### Essential frames
- A whole broadcast's frames are protected from the start, however far ahead the essential one is. A packet is protected once the essential frame is submitted, or from the start if it has `is_for_essential`. Until the essential frame is in the window, those are kept on time themselves. A frame stops being protected if the essential frame is dropped, or its stream is closed without it.
- A protected frame is prepared however late it is, and later frames of its stream wait for it. One that isn't essential itself may be late, unless that would hold up one that is. When they can't all be on time, those that are due first go first.
- Ordinary frames give way to a protected frame's latest start, by what jobs are expected to take. So a job that overruns, or that began before the essential frame was in the window, can make it late. If any frame is essential, `play` fills every stream's window before it starts a job.
- If a protected frame has to start and no buffer is free, the least ordinary loss that frees one is dropped as `no_buffer`. That may be a finished picture, but only if no job has been given it as an input. If there's no such loss, it waits for a buffer. A stream that has its share, and whose next frame is overdue, also waits rather than cause another stream that loss, if a report is due within `max_freeze`.
- Buffers are kept back so that protected frames can be finished, one stream after another if need be. That includes frames beyond the window, by the latest packet's `buffers_ahead`, which is trusted. Nothing gives way to a stream that's overdue only because it's waiting for its turn.
- Once a protected frame is 20 ms overdue, its stream starts no frame after it that it doesn't need, while that stream has as many buffers as an even split of the pool would give it, rounded up.

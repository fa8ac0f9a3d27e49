# Notes

## Open questions
- **Should a stream that needs more than its share be safe from another's working ahead?** The ticket makes each stream sure of 3 buffers, with the advised 6, and also says that one broadcast never freezes another. A pyramid of B frames needs 5. Here it has its 3, and takes more only if they're free, so it can lose frames while another stream has all the common buffers.

## Rules that must always hold
1. A frame never starts before all of its references have finished.
2. When a frame is dropped, so is everything that needs it, and no work is spent on those. But a frame that was shown stays shown, even if a later one that it was made from is then stopped.
3. A picture is never overwritten while a frame or the viewer still needs it.
4. Every submitted frame is reported exactly once, as shown, late or dropped, and a drop has a reason. That holds however fast previews are switched.
5. Each stream's frames come out in order of preview, and then in display order. Only a `stopped` report may come before its frame's time.
6. The pipeline never uses more workers, buffers or waiting frames than it was given, and never gets stuck, however few those are. A stopped frame counts against its stream's window until its report is taken.
7. Overload costs the frames that matter least: among ordinary frames, one that others need outlasts one that nobody needs, unless that would freeze the picture for long.
8. Once a preview is stopped, no more of its jobs or pictures are handed out.
9. No frame is ever made from, or shown with, another preview's picture.
10. Overload never costs staff an essential frame.
11. Programs that mark nothing get the same reports, as fast, as if there were no mark.
12. With time to spare and the advised pool, one broadcast's missing packets, working ahead or wrong costs never freeze another.
13. A pause costs the frames around it, and not the rest of the broadcast.
14. A drop's reason names what was really short.

## Other rules
- A late frame is one that's delivered with its picture, but more than `tolerance` after its display time. A frame that can't be on time is only prepared if it's protected (see Essential frames), or a frame that needs it still can be.
- Among the drops that keep a freeze within `max_freeze`, the one that harms the fewest frames is chosen. If there are none, the shortest freeze is.
- Each stream has its own display order, so its reports never wait for another stream's.
- A picture isn't given up while frames that need it are still to come, unless its preview is closed or stopped. If one stream's references alone fill the pool, every stream freezes.
- Ordinary frames go in the order in which they have to start, and no other order is tried. So a long job can cost a short one its place.
- A program that drives its own `Scheduler` is trusted not to lose a job, or mix up two schedulers' jobs.
- A dropped frame is reported at its display time, or later, like any other, unless it's stopped.
- A frame that had its chance of being on time, and missed it while waiting for a worker or a buffer, is dropped as `overload` or `no_buffer`, and not as `too_late`. It's `no_buffer` if a worker was free at its last chance and no buffer was its stream's to take, even if a plan had given it up. A wait by its references counts as its own. If it waited for both, it may be either.
- Lateness is judged when a frame is delivered, so a slow `show` makes the frames behind it late.
- With more than 16 streams, plans are made less often for 1 s after the viewer, the program or a stream's next packet has been 20 ms behind. A job, or the report of a frame that's overdue, can then wait up to 20 µs for each stream. A frame that misses its chance that way is dropped as `overload`.
- An ordinary frame that's ready and due isn't held up by an earlier ordinary one that's unfinished, unless frames after it need that one. Then it waits until the last of those is due, or the wait is longer than both `max_freeze` and the freeze that losing them would cause. A frame that's overtaken is dropped, even if it's running. Its job isn't interrupted, and keeps its buffers until it ends. A job counts as running from when it's handed out, even if no thread has picked it up yet.
- Otherwise a running frame is waited for, so a `prepare` that never returns stalls its stream. Once a job has overrun by 20 ms, the frames that need it are left out of plans, so other streams go on with the workers that are left.
- A stream waits for a frame number that's missing. Closing the stream skips it, with no report, and gives up any `uses` that never came. A `submit` that's waiting for room in it is refused.
- A reference whose users haven't been submitted yet is kept going for up to `max_freeze` past its time, and is the last thing to be shed.
- If every buffer is held for frames that need a buffer themselves, the least ordinary loss that frees one is dropped at once. If each is also held for `uses` that are still to come, frames are dropped as they fall due until one is free.
- Display times may tie, but may not go backward within a stream. A cost can't be negative.
- A stream can have at most `buffers + window` frames whose `uses` are still to come. One more is refused.
- If `play` has a frame refused, that broadcast ends there, the others play on, and the failure comes last. A reference that's circular or outside the broadcast refuses all of it.
- If a thread is canceled or `show` fails, its call fails. The unreported frames stay in the pipeline, and another `present` goes on with them. A `play` that fails in either way closes every stream, whichever preview it's on, and submits no more.
- A buffer isn't cleared between frames, so it may still have another broadcast's picture in it.

### Wrong costs
- Each stream's jobs are expected to take their costs times a pace of its own. The pace of all jobs together only counts as far as the stream's last job bears it out, so one broadcast's wrong costs don't change what's expected of another's.
- Until a preview has finished a job, it has its stream's last pace, or else the one that the last two streams to run agree on. If that makes a frame hopeless, and its own cost or the machine's pace wouldn't, the frame is tried.
- A stream whose frames are dropped as `too_late` is tried again now and then, in case it has become quicker.

### Sharing the pool
- Each stream is sure of half its even share of the pool, rounded down, even while it's idle or closed. The other buffers are common, and go to whichever frame has to start first. A stopped preview's jobs and pictures count as its stream's until they're given back.
- A stream only takes from another's share for a protected frame that has to start now, or for its next frame when every buffer that it has holds a reference that it can't do without by then. Frames behind a missing packet get none that way, but for protected ones until the first of them is 20 ms overdue.
- A frame that starts before a more urgent one of its stream uses a common buffer if there's one, and then leaves the share for the others. So does a reference that comes when even the frame before it follows a missing one. Without a common buffer, that reference only takes the last of the share 20 ms before it must.

### Stopping, switching and seeking
- A stop reports each unreported frame as `stopped`, even one that was ready or already dropped, with no picture and a freeze of 0. Those reports are due at the time of the stop, and take their turn with other streams' frames by that time.
- A stopped preview's running jobs keep their workers and buffers until they end, and their results are discarded. A picture that the viewer holds stays intact. Its other buffers are free at once, and so is its time.
- A stopped preview's job that no thread has picked up yet is withdrawn, and never reaches `prepare`.
- A job or a picture that a thread had already taken may still reach `prepare` or `show` just after the stop returns.
- Opening a preview stops the old one in the same step. Neither references, display times nor a freeze carry over.
- A packet is refused as `stopped` if its preview was stopped or replaced, even one that had played to its end, and whatever else is wrong with it. Packets for a preview that isn't open yet, or from before its first frame, are refused too. Closing any preview but the current one does nothing.
- `play` plays preview 0 of each stream, and presents any later ones too. A broadcast that's stopped ends there, which is no failure, and its frames that weren't submitted yet aren't reported. The same goes for a seek's.
- A seek begins at the latest frame, at or before the one wanted, from which nothing needs an earlier frame. A circular or outside reference refuses it, even in the part that's skipped. So does any frame that it would play and `submit` would refuse, and the old preview plays on.
- A seek never waits. Its frames are submitted as room comes, and its preview is closed after the last. It takes no other packets, which are refused as `stream_closed`. Closing it sooner plays out just what has been submitted.
- Unless `stays_open` is set, a pipeline has ended as soon as its last report is taken, so it's too late to open a preview while showing that one. A rehearsal ignores `stays_open`.
- Once a pipeline has ended or been told to, opening a preview is refused, and stopping or ending again isn't. Stopping or opening a stream that doesn't exist is refused. A refusal changes nothing.

### Essential frames
- An essential frame is only lost as `failed` if its own job fails, as `lost_reference` if a frame that it needs has failed or was dropped before anything said that it was needed (rule 2), as `stopped` (rule 8), or as `no_buffer` if the pool can't hold what it needs (rules 3 and 6).
- A finished ordinary picture may be thrown away for an essential frame, as `no_buffer`, but only if no job has been given it as an input (rule 2). Otherwise the essential frame waits for a buffer.
- An essential frame is *protected*, and so is each frame that it needs, directly or not. A protected frame is prepared however late it is, and later frames of its stream wait for it. One that isn't essential itself may be late, unless that would hold up one that is.
- A whole broadcast's frames are protected from the start, however far ahead the essential one is. A packet is protected once the essential frame is submitted, or from the start if it has `is_for_essential`. Until the essential frame is in the window, those are kept on time themselves. A frame stops being protected if the essential frame is dropped, or its stream is closed without it.
- Ordinary frames give way to a protected frame's latest start, by what jobs are expected to take. A running job isn't interrupted, so one that overruns, or that began before the essential frame was in the window, can make it late. If any frame is essential, `play` fills every stream's window before it starts a job.
- When protected frames can't all be on time, those that are due first go first.
- An essential frame that's ready and due overtakes any unfinished frame that isn't protected, whatever needs that.
- If a protected frame has to start and no buffer is free, the least ordinary loss that frees one is dropped as `no_buffer`. But a stream that has its share, and whose next frame is overdue, waits rather than cause another stream that loss, if a report is due within `max_freeze`.
- Buffers are kept back so that protected frames can be finished, one stream after another if need be. That includes frames beyond the window, by the latest packet's `buffers_ahead`, which is trusted. Nothing gives way to a stream that's overdue only because it's waiting for its turn. An ordinary frame that misses its chance that way is dropped as `no_buffer`.
- Once a protected frame is 20 ms overdue, its stream starts no frame after it that it doesn't need, while that stream has its even share of the buffers.
- If the pool is full of pictures whose `uses` are still to come, an essential frame waits for those packets. It's only dropped as `no_buffer` if every stream that holds a buffer is waiting for a protected frame, and no ordinary frame can free one. The stream that needs the most then loses its next frame.

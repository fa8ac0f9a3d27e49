# Notes

## Open questions
SPEC.md is a short brief. These are the places where it had to be read one way or another.
- **What is a late frame?** Here it's one that is delivered with its picture, but more than `tolerance` after its display time. A frame that can't be on time is only prepared if a frame that needs it still can be.
- **Which wins, fewest frames harmed or no long freeze?** Here the freeze does. Among the drops that keep a freeze within `max_freeze`, the one that harms the fewest frames is chosen. If there are none, the shortest freeze is.
- **Is there one display order, or one for each broadcast?** One for each. A slow broadcast doesn't hold up the others.

## Rules that must always hold
1. A frame never starts before all of its references have finished.
2. When a frame is dropped, so is everything that needs it, and no work is spent on those.
3. A picture is never overwritten while a frame or the viewer still needs it.
4. Every submitted frame is reported exactly once, as shown, late or dropped, and a drop has a reason.
5. Each broadcast's frames come out in display order, and never before their time.
6. The pipeline never uses more workers, buffers or waiting frames than it was given, and never gets stuck, however few those are.
7. Overload costs the frames that matter least: one that others need outlasts one that nobody needs, unless that would freeze the picture for long.

## Other rules

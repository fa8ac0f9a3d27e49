// The obvious way to do this job, for comparison. It takes frames in decode order, earliest first,
// and only drops one when it finds that it can't be on time. It has all the buffers that it wants.
import framedrop { Frame, Settings, Tally, decode_order, rehearse }
import ../samples/broadcasts { Pattern, Recipe }

type Turn { due: Duration, stream: Size, number: Size }

fn play_plainly(played: [List<Frame>], workers: Size) -> Tally {
  var turns = List<Turn>()
  for stream, frames in played {
    for at, packet in decode_order(stream, frames) {
      turns.push(Turn { due: frames[at].display_at, stream, number: packet.number })
    }
  }

  var free_at = List.filled(workers, 0s)
  var finished = played.map(frames => List<Duration?>.filled(frames.size, none))
  for turn in turns.sorted_by(turn => turn.due) {
    frame = played[turn.stream][turn.number]
    worker = free_at.find_min_by(time => time) else panic("there's a worker")
    var start = free_at[worker]
    for reference in frame.references {
      start = max(start, finished[turn.stream][reference] else forever)
    }

    if start + frame.cost <= frame.display_at {
      free_at[worker] = start + frame.cost
      finished[turn.stream][turn.number] = start + frame.cost
    }
  }

  var tally = Tally {}
  for stream, frames in played {
    var frozen_since: Duration? = none
    for number, frame in frames {
      since = frozen_since else frame.display_at
      tally.longest_freeze = max(tally.longest_freeze, frame.display_at - since)
      is_shown = finished[stream][number] is not none
      if is_shown { tally.shown += 1 } else { tally.dropped += 1 }
      frozen_since = if is_shown { none } else { since }
    }
  }

  tally
}

fn both(pattern: Pattern, load: Int) -> (Tally, Tally) {
  played =
    Recipe { pattern, length: 300, mean_cost: 10ms * load / 100, variation: 0.3 }.broadcasts(8)
  planned = rehearse(Settings { streams: 8, workers: 2, buffers: 48 }, played)
  (Tally.of(planned), play_plainly(played, 2))
}

test "with time to spare, it agrees with the plain version" {
  (planned, plain) = both(each("IBBPBBPBBPBB", "IPPPPPPPPPPP", "I"), 70)
  expect planned == plain
}

test "under overload, it never freezes for longer than the plain version, or shows much less" {
  (planned, plain) = both(each("IBBPBBPBBPBB", "IPPPPPPPPPPP", "I"), each(120, 160, 250))
  expect planned.longest_freeze <= plain.longest_freeze
  expect planned.shown >= plain.shown * 9 / 10
}

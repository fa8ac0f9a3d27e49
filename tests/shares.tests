// One broadcast mustn't take the buffers that another needs.
import framedrop { Frame, Packet, Settings, Tally }
import random { Rng }
import ../samples/broadcasts { Recipe }
import ./by_hand { Rig, chains, frame, live, played }
import ./worlds { Choices, multiples, pick, random_recipe }

const two = Settings { streams: 2, workers: 2, buffers: 12 }

test "a packet that's missing or late costs another broadcast nothing" {
  frames = chains(250, run: 1, cost: 5ms)
  var faulty = live(0, frames, _ => 100ms)
  if each(true, false) { faulty.remove(20) } else { faulty[20].at += 2s }

  var rig = Rig(two)
  rig.send(0, faulty)
  rig.send(1, live(1, frames, _ => 100ms))
  rig.run_until(1h)
  expect rig.tally_of(1) == Tally { shown: 250 }
}

test "a slow broadcast that works ahead costs a live one nothing" {
  recipe = Recipe { length: 1500, starts_at: 1s, mean_cost: 2ms }
  frames = recipe.frames().map(each => Frame { ..each, cost: 2ms })
  var rig = Rig(two)
  rig.play(0, List.filled_by(600, number => frame(1000 + 100 * number, 2)))
  rig.send(1, live(1, frames, number => if recipe.letter(number) == 'B' { 20ms } else { 140ms }))
  rig.run_until(1h)
  expect rig.tally() == Tally { shown: 2100 }
}

test "a chain that can't keep up doesn't freeze another for good" {
  both = [45ms, 135ms].map(cost => chains(1500, run: 100, cost))
  expect played(both, Settings { ..two, workers: 4 }).tally().longest_freeze <= 4s
}

test "an idle stream has buffers for a seek" {
  sought: List<Frame> = [
    frame(0, 1),
    Frame { ..frame(40, 1, [0, 2]), is_essential: each(false, true) },
    frame(80, 1, [0]),
  ]

  var rig = Rig(Settings { ..two, workers: 1 })
  rig.play(0, chains(100, run: 100, cost: 1ms))
  rig.scheduler.close(1)
  rig.run_until(500ms)
  _ = rig.seek(1, sought, wanted: 0, begins_at: 600ms)
  rig.run_until(1h)
  expect rig.tally() == Tally { shown: 103 }
}

const light = Choices {
  starts: multiples(1ms, 1200, 1400),
  mean_costs: multiples(100us, 1, 10),
  playing_time: 4s,
}

// Plays a broadcast that works as far ahead as it's let, and may have a packet missing or late.
fn play_greedily(edit rig: Rig, stream: Size, edit rng: Rng) {
  var recipe = random_recipe(edit rng, Choices { ..light, periods: [2ms, 40ms, 40ms, 100ms] })
  if recipe.period == 2ms { recipe.mean_cost /= 20 }  // That keeps its load as light.
  frames = recipe.frames(stream)
  ahead = pick(edit rng, [200ms, 1h])
  var arrivals = live(stream, frames, _ => 0s)
  for at, edit arrival in arrivals { arrival.at = frames[at].display_at - ahead }

  at = rng.below(arrivals.size)
  match rng.below(4) {
    0 => arrivals[at].at = 1m
    1 => arrivals[at].at = frames[at].display_at + 1ms * rng.below(2000)
    2 => arrivals.retain(arrival => arrival.packet.uses > 0 or arrival.packet.number <= at)
    else => {}
  }

  // It's only closed once the others have ended.
  arrivals.push(by_hand.Arrival { ..arrivals[0], at: 2m })
  rig.send(stream, arrivals)
}

// Plays a broadcast whole, live or from a seek, and returns its length.
fn play_modestly(edit rig: Rig, stream: Size, edit rng: Rng) -> Size {
  recipe = random_recipe(edit rng, light)
  frames = recipe.frames(stream)
  anchors_ahead = 1ms * rng.between(140, 1100)
  match rng.below(3) {
    0 => rig.play(stream, frames)
    1 => rig.send(stream, live(stream, frames, number => if recipe.letter(number) == 'B' {
      20ms
    } else {
      anchors_ahead
    }))
    else => {
      rig.run_until(max(rig.now, 1s))
      _ = rig.seek(stream, frames, wanted: 0, begins_at: rig.now + 30ms)
    }
  }

  frames.size
}

fn expect_no_harm(seed: u64) {
  var rng = random.new(seed)
  streams = pick(edit rng, [2, 2, 2, 3, 3, 4, 5, 16])
  workers = rng.between(1, 3) + streams / 5
  var rig = Rig(Settings { streams, workers, buffers: 6 * streams })
  greedy = rng.between(1, streams - 1)
  for stream in 0..greedy { play_greedily(edit rig, stream, edit rng) }
  lengths = List.filled_by(streams - greedy, at => play_modestly(edit rig, greedy + at, edit rng))
  rig.run_until(1h)
  expect rig.scheduler.is_done()
  for at, length in lengths { expect rig.tally_of(greedy + at) == Tally { shown: length } }
}

test "with time to spare and 6 buffers a stream, no broadcast costs another a frame" (seed: u64) {
  expect_no_harm(seed)
}

// A sought stream had started an I frame a second early, which then took up a third of its share.
test "none does in the case where one did" { expect_no_harm(17550676663962284956) }

test "a live stream doesn't spend its share on references that come early" {
  recipe = Recipe { length: 100, starts_at: 1200ms, mean_cost: 1ms }
  var rig = Rig(two)
  rig.play(0, chains(100, run: 1, cost: 1ms, starts_at: each(1s, 1500ms)))
  rig.send(1, live(1, recipe.frames(), number => if recipe.letter(number) == 'B' {
    20ms
  } else {
    1s
  }))

  rig.run_until(1h)
  expect rig.tally() == Tally { shown: 200 }
}

test "a stream whose later frames have all of its buffers isn't stuck, however long it may freeze" {
  var rig = Rig(Settings { ..two, max_freeze: forever })
  for number in 1..12 {
    expect rig.scheduler.submit(Packet { stream: 0, number, frame: frame(100 + number, 1) })
  }

  rig.run_until(50ms)
  expect rig.scheduler.submit(Packet { stream: 0, number: 0, frame: frame(100, 1), uses: 1 })
  rig.run_until(1s)
  expect rig.seen.size == 12 and rig.outcomes()[0] == :dropped(:no_buffer) and rig.fewest_free == 3
}

test "idle streams keep half their even share, rounded down, whatever the others do" (seed: u64) {
  var rng = random.new(seed)
  (busy, idle) = (rng.between(1, 3), rng.between(1, 3))
  streams = busy + idle
  buffers = rng.between(6 * streams, 12 * streams)
  var rig = Rig(Settings { streams, workers: rng.between(1, 4), buffers })
  for stream in 0..busy { play_greedily(edit rig, stream, edit rng) }
  rig.run_until(1h)
  expect rig.fewest_free >= idle * (buffers / streams / 2)
}

test "essential frames leave them too, while they're working ahead or behind a missing packet" {
  var frames = chains(150, run: each(1, 150), cost: 1ms)
  for edit each in frames { each.is_essential = true }
  var arrivals = live(0, frames, _ => 1s)
  if each(true, false) { arrivals[20].at = 1m }

  var rig = Rig(two)
  rig.send(0, arrivals)
  rig.run_until(50s)
  expect rig.fewest_free == 3
}

test "an essential frame whose packet is late waits for a buffer, rather than cut another's chain" {
  var marked = chains(150, run: 1, cost: 1ms)
  for number in 20..150 by each(1, 200) { marked[number].is_essential = true }
  var arrivals = live(0, marked, _ => 200ms)
  arrivals[20].at += each(210ms, 1010ms, 2010ms)

  var rig = Rig(two)
  rig.send(0, arrivals)
  rig.play(1, chains(150, run: 150, cost: 1ms))
  rig.run_until(1h)
  expect rig.outcomes_of(0)[20] is :late(_) and rig.tally_of(1) == Tally { shown: 150 }
}

test "a broadcast whose references alone need an idle stream's buffers may take just those" {
  count = each(9, 10, 11)
  keys = List.filled_by(count, number => number)
  frames = List.filled_by(100, n => frame(1000 + 40 * n, 1, if n < count { [] } else { keys }))
  rig = played([frames, []], two)
  expect rig.tally() == Tally { shown: 100 } and rig.fewest_free == 11 - count
}

test "so may an essential frame that has to start" {
  rig = played([List.filled(12, by_hand.essential(1000, 1)), []], two)
  expect rig.tally() == Tally { shown: 12 }
}

// Every fourth frame needs the one four before, and those between need one on each side.
fn pyramid(length: Size, starts_at: Duration) -> List<Frame> {
  List.filled_by(length, n => Frame {
    display_at: starts_at + 40ms * n,
    cost: 1ms,
    references: match n % 4 {
      0 => if n == 0 { [] } else { [n - 4] }
      2 => [n - 2, n + 2]
      else => [n - 1, n + 1]
    },
  })
}

test "a pyramid of B frames is only sure of its share, which is enough with 10 buffers a stream" {
  (buffers, dropped, longest_freeze) = each((12, 25, 40ms), (20, 0, 0s))
  var faulty = live(0, chains(250, run: 1, cost: 5ms), _ => 100ms)
  faulty.remove(20)

  var rig = Rig(Settings { ..two, buffers })
  rig.send(0, faulty)
  rig.play(1, pyramid(101, starts_at: 5s))
  rig.run_until(1h)
  expect rig.tally_of(1) == Tally { shown: 101 - dropped, dropped, longest_freeze }
  expect rig.outcomes_of(1).count(outcome => outcome == :dropped(:no_buffer)) == dropped
}

import ./frames { Frame, decode_order }
import ./pool { Pool }

const one_worker = Settings { workers: 1, buffers: 4 }

// An I frame, two B frames and a P frame. Only the first `count` packets are submitted.
fn group(count: Size = 4) -> Stream {
  frames = [
    Frame { display_at: 100ms, cost: 30ms },
    Frame { display_at: 140ms, cost: 5ms, references: [0, 3] },
    Frame { display_at: 180ms, cost: 5ms, references: [0, 3] },
    Frame { display_at: 220ms, cost: 50ms, references: [0] },
  ]

  var stream = Stream(0, one_worker), pool = Pool(4)
  for packet in decode_order(0, frames)[..count] { _ = stream.submit(packet, edit pool) }
  stream
}

fn outlook_at(stream: Stream, now: Duration, leeway: Duration = 0s) -> Outlook {
  var outlook = Outlook(one_worker)
  outlook.reset(stream, now, leeway, Pace())
  outlook
}

test "a reference has to start in time for the frames that need it" {
  stream = group()
  outlook = outlook_at(stream, 0s)
  expect [0, 1, 2, 3].map(slot => outlook.latest_start(slot)) == [55ms, 135ms, 175ms, 85ms]
  expect outlook.most_urgent(stream.waiting) == 0
  expect outlook.most_urgent(stream.waiting.without(Slots.of(0))) == 3
}

test "a frame that will be late is only wanted while another can be on time" {
  outlook = outlook_at(group(), 140ms)
  expect (copy outlook.goals.on_time).list() == [3] and (copy outlook.wanted).list() == [0, 3]
  expect outlook_at(group(), 141ms).wanted.is_empty()
  expect outlook_at(group(), 141ms, leeway: 1ms).latest_start(0) == 141ms
}

test "a late frame is wanted for a while, if frames to come will need it" {
  expect outlook_at(group(1), 270ms).wanted == Slots.of(0)
  expect outlook_at(group(1), 271ms).wanted.is_empty()
}

test "giving up a frame gives its references more time, and that can be undone" {
  stream = group()
  var outlook = outlook_at(stream, 0s)
  all = outlook.goals
  expect outlook.first_to_suffer(stream, 0) == 1

  outlook.aim_for(stream, all.excusing(1))
  expect outlook.latest_start(3) == 125ms and outlook.first_to_suffer(stream, 3) == 2
  expect outlook.latest_start(0) == 70ms and outlook.first_to_suffer(stream, 0) == 0

  outlook.aim_for(stream, all.without(outlook.timings[3].chain))
  expect outlook.wanted == Slots.of(0)

  outlook.aim_for(stream, all)
  expect outlook == outlook_at(stream, 0s)
}

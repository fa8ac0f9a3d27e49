import ./frames { Problem }
import ../samples/broadcasts { Recipe }

const roomy = Settings { workers: 1, buffers: 6 }

fn three_groups() -> List<Frame> { Recipe { length: 36, mean_cost: 5ms }.frames() }

fn cut(broadcast: [Frame], wanted: Int, settings: Settings = roomy) -> Excerpt {
  Excerpt(settings, 0, broadcast, wanted, begins_at: 2s)
}

test "it begins at the latest frame from which nothing needs an earlier one" {
  var broadcast = three_groups()
  expect [0, 11, 12, 20, 23, 24, 35].map(wanted => cut(broadcast, wanted).first)
    == [0, 0, 12, 12, 12, 24, 24]

  broadcast[30].references.push(9)
  expect [20, 24].map(wanted => cut(broadcast, wanted).first) == [0, 0]
}

test "frames keep their numbers and spacing, and promise no uses to frames that are skipped" {
  packets = cut(three_groups(), 20).packets
  expect packets.map(packet => Int(packet.number)).sorted() == List.filled_by(24, n => 12 + n)
  expect packets.all(packet => packet.frame.display_at == 2s + 40ms * (packet.number - 12))

  // Frames 10 and 11 need it too.
  expect (packets[0].number, packets[0].uses) == (12, 3)
}

test "the wanted frame has to be in the broadcast" {
  wanted = each(-1, 36, Int.max_value())
  expect cut(three_groups(), wanted) fails PreviewRefused.outside_broadcast(wanted)
  expect cut([], 0) fails PreviewRefused.outside_broadcast(0)
  expect "{PreviewRefused.outside_broadcast(36)}" == "the broadcast has no frame 36"
}

test "a circular or outside reference is refused, even in the part that's skipped" {
  var broadcast = three_groups()
  number = each(1, 31)
  (reference, problem): (Int, Problem) =
    each((-1, :unknown_reference), (36, :unknown_reference), (number, :circular_reference))
  broadcast[number].references.push(reference)
  expect cut(broadcast, 24) fails Refused { stream: 0, number, problem }
}

test "a frame that its stream would refuse is found, however many windows ahead it is" {
  var broadcast = three_groups()
  problem = each(Problem.negative_cost, :never_displayed, :out_of_order, :too_far_ahead)
  match problem {
    :negative_cost => broadcast[35].cost = -1us
    :never_displayed => broadcast[35].display_at = forever
    :out_of_order => broadcast[35].display_at = 0s
    else => broadcast[28].references.push(33)
  }

  expect cut(broadcast, 0, Settings { ..roomy, window: 4 }) fails Refused { problem, .. }
}

test "a frame that's skipped doesn't have to be playable" {
  var broadcast = three_groups()
  broadcast[1] = Frame { display_at: forever, cost: -1us, references: [35] }
  expect cut(broadcast, 12, Settings { ..roomy, window: 4 }).packets.size == 24
}

// Runs a scheduler on a make-believe clock, with workers that take exactly as long as frames cost.
import ./frames { Frame, Packet, Refused, decode_order }
import ./reports { Report }
import ./scheduler { Job, Scheduler }
import ./settings { Settings }

type Running { ends_at: Duration, job: Job }

fn ends_first(a: Running, b: Running) -> Bool { a.ends_at < b.ends_at }

// Plays each broadcast on the stream with its index, and returns the reports as they came out.
pub fn rehearse(settings: Settings, broadcasts: [List<Frame>]) -> List<Report> fails Refused {
  // No more previews can come, so there's nothing to stay open for.
  var scheduler = Scheduler(Settings { ..settings, stays_open: false })
  var unsent = List<Deque<Packet>>()
  for stream, frames in broadcasts {
    unsent.push(Deque.of(decode_order(stream, frames)))
    top_up(edit scheduler, stream, edit unsent[stream])
  }

  for stream in broadcasts.size..settings.streams { scheduler.close(stream) }

  var reports = List<Report>(), running = Heap<Running>(), now = 0s
  loop {
    while take scheduler.deliver(now) is some(delivery) {
      report = delivery.report
      reports.push(report)
      scheduler.release(delivery)
      top_up(edit scheduler, report.stream, edit unsent[report.stream])
    }

    if scheduler.is_done() { return reports }
    while take scheduler.start(now) is some(job) {
      running.push(Running { ends_at: now + job.cost, job }, ends_first)
    }

    events = [scheduler.next_due(), running.peek()?.ends_at].filter_map(time => time)
    now = max(now, events.min() else panic("an unreported frame is due, or is being prepared"))
    while running.peek() is some(first) and first.ends_at <= now {
      Running { job, .. } = running.pop(ends_first) else panic("it was just seen")
      scheduler.finish(job, now)
    }
  }
}

// Submits as many of a stream's packets as fit, and closes it after the last.
fn top_up(edit scheduler: Scheduler, stream: Size, edit unsent: Deque<Packet>) {
  while unsent.first() is some(packet) and scheduler.submit(packet) { unsent.pop_front() }
  if unsent.is_empty() and stream < scheduler.settings.streams { scheduler.close(stream) }
}

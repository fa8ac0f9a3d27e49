// How a stream's reports add up over all of its previews. Only proofs use this.
part of stream

pub spec fn Stream.was_accepted(self, preview: Int, number: Int) -> Bool {
  if preview == @preview { return @packets.has(number) }
  @earlier_packets.get(preview) is some(packets) and packets.has(number)
}

// No frame of any preview is taken twice, or without being accepted, and by the end each has been.
pub spec fn Stream.gives_each_frame_once(self) -> Bool {
  every preview: Int {
    every number: Int {
      times = times_in(@taken, preview, number)
      times <= Int(@was_accepted(preview, number))
        and if @is_done() and @was_accepted(preview, number) { times == 1 }
    }
  }
}

spec fn times_in(reports: [Report], preview: Int, number: Int) -> Int {
  reports.count(report => report.preview == preview and report.number == number)
}

pub spec fn are_in_order(reports: [Report]) -> Bool {
  every at in 1..reports.size { comes_before(reports[at - 1], reports[at]) }
}

spec fn comes_before(a: Report, b: Report) -> Bool {
  a.preview < b.preview or (a.preview == b.preview and a.number < b.number)
}

// Each report that's been made has been taken or is waiting in `stopped`, and an earlier preview
// has made one for each of its frames.
pub spec fn Stream.has_sound_ledger(self) -> Bool {
  opaque
  @taken + @stopped.map(stopped => stopped.report) == @earlier_reports + @reports
    and (every at in 0..@stopped.size { @is_stop_report(@stopped[at].report) })
    and (every report in @reports { report.preview == @preview })
    and @earlier_packets.size == @preview
    and (every report in @earlier_reports { report.preview < @preview })
    and are_in_order(@earlier_reports)
    and every preview, packets in @earlier_packets {
      every number: Int {
        times_in(@earlier_reports, preview, number) == Int(packets.has(number))
      }
    }
}

pub proof fn ledger_adds_up(stream: Stream) {
  require stream.is_valid() and stream.has_sound_ledger()
  claim stream.gives_each_frame_once()
  claim are_in_order(stream.taken)

  counts_add_up(stream)
  made = stream.earlier_reports + stream.reports
  untaken = stream.stopped.map(stopped => stopped.report)
  prove stream.taken + untaken == made
  prove every preview: Int {
    every number: Int {
      times_in(stream.taken, preview, number) + times_in(untaken, preview, number)
        == times_in(made, preview, number)
    }
  }
}

// How often each frame has had a report made for it, whether or not that's been taken.
proof fn counts_add_up(stream: Stream) {
  require stream.is_valid() and stream.has_sound_ledger()
  claim every preview: Int {
    every number: Int {
      times_in(stream.earlier_reports + stream.reports, preview, number)
        == if preview == stream.preview {
          stream.times_reported(number)
        } else {
          Int(stream.was_accepted(preview, number))
        }
    }
  }
}

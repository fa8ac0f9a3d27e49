// What comes out of the pipeline: one report for each frame.

pub type Reason =
  | overload  // The workers were needed for frames that mattered more.
  | too_late  // It couldn't be ready in time, even if it had been given the next free worker.
  | no_buffer  // A worker was free, but there was no buffer to put its picture in.
  | failed  // Its worker couldn't prepare it.
  | lost_reference(Size)  // The frame with this number, which it needs, was dropped.
  | stopped  // Its preview was stopped before it was reported.

// A late frame has its picture too, and says how long after its display time it was delivered.
pub type Outcome = shown | late(Duration) | dropped(Reason)

pub data Report {
  stream: Size,
  preview: Size = 0,
  number: Size,
  outcome: Outcome,
  // How long the viewer has been waiting for a new picture, counted from the display time of the
  // first frame that didn't bring one. It's 0s while frames are shown one after another.
  freeze: Duration,
}

// Totals over any number of reports.
pub data Tally {
  shown: Int = 0,
  late: Int = 0,
  dropped: Int = 0,  // not counting those that were stopped
  stopped: Int = 0,
  longest_freeze: Duration = 0s,
}

pub fn Tally.of(reports: [Report]) -> Tally {
  var tally = Tally {}
  for report in reports { tally.add(report) }
  tally
}

pub fn Tally.add(edit self, report: Report) {
  match report.outcome {
    :shown => @shown += 1
    :late(_) => @late += 1
    :dropped(:stopped) => @stopped += 1
    :dropped(_) => @dropped += 1
  }

  @longest_freeze = max(@longest_freeze, report.freeze)
}

Tally is Shown {
  fn text(self) -> Text {
    var counts = "{@shown} shown, {@late} late, {@dropped} dropped"
    if @stopped > 0 { counts.add(", {@stopped} stopped") }
    "{counts}, longest freeze {@longest_freeze.ms()} ms"
  }
}

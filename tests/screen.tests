// What a presenter saw, for tests that run a pipeline on threads.
import framedrop { Report }

pub locked port Screen = Seen { add, all }

pub data Seen { reports: List<Report> = [] }

pub fn Seen.add(edit self, report: Report) { @reports.push(report) }

pub fn Seen.all(self) -> List<Report> { @reports }

// The numbers of a stream's frames that were reported.
pub fn numbers_in(stream: Size) -> List<Int> {
  Screen.all().filter(report => report.stream == stream).map(report => Int(report.number))
}

// A failure for `show`.
pub data ScreenGone {}

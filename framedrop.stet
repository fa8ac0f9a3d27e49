// A bounded pipeline for frames that depend on other frames. When it can't prepare them all in
// time, it drops the ones that will be missed least.
//
// pipeline.stet runs it on threads, and README.md has an example.

pub module

part pipeline

import tasks
import ./core/excerpt
import ./core/frames
import ./core/pool
import ./core/rehearsal
import ./core/reports
import ./core/scheduler
import ./core/settings

// What goes in.
pub type Settings = settings.Settings
pub type Count = settings.Count
pub type Window = settings.Window
pub type Span = settings.Span
pub type Frame = frames.Frame
pub type Packet = frames.Packet
pub type Refused = frames.Refused
pub type Problem = frames.Problem
pub type PreviewRefused = frames.PreviewRefused

// What comes out.
pub type Report = reports.Report
pub type Outcome = reports.Outcome
pub type Reason = reports.Reason
pub type Tally = reports.Tally

// For a program that has its own threads, clock and picture memory.
pub type Scheduler = scheduler.Scheduler
pub type Job = scheduler.Job
pub type Delivery = scheduler.Delivery
pub type Buffer = pool.Buffer
pub type Excerpt = excerpt.Excerpt  // the slow half of a seek, to make before taking a lock

// Turns a whole broadcast, in display order, into packets in an order that can be submitted.
pub fn decode_order(stream: Size, broadcast: [Frame], preview: Size = 0) -> List<Packet>
    fails Refused {
  frames.decode_order(stream, broadcast, preview)
}

// Returns what would be reported if each frame took exactly as long as it costs. It takes no real
// time, and always gives the same answer.
pub fn rehearse(options: Settings, broadcasts: [List<Frame>]) -> List<Report> fails Refused {
  rehearsal.rehearse(options, broadcasts)
}

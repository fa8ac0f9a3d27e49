// Times the scheduling itself, by rehearsing broadcasts whose frames take no real time to prepare.
import framedrop { Settings, Tally }
import ../samples/broadcasts { Recipe }

fn time(streams: Size, workers: Size, playing_time: Duration, load_percent: Int) {
  mean_cost = 40ms * workers * load_percent / (100 * streams)
  played = Recipe { length: playing_time / 40ms, mean_cost, variation: 0.3 }.broadcasts(streams)
  began = Clock.monotonic()
  reports = framedrop.rehearse(Settings { streams, workers, buffers: 6 * streams }, played)
  each_ns = (Clock.monotonic() - began).micros() * 1000 / reports.size
  Console.print("{streams} streams, {workers} workers, {load_percent}% load: {each_ns} ns a frame")
  Console.print("  {Tally.of(reports)}")
}

fn main() {
  for load_percent in [90, 150, 600] {
    time(16, 4, 1h, load_percent)
    time(1000, 64, 30s, load_percent)
  }
}

// Made-up broadcasts, for the demo, the benchmark and the tests.
import framedrop { Frame }
import random

// A pattern has a letter for each frame of a group of pictures, and repeats. An I needs nothing, a
// P needs the I or P before it, and a B needs the I or P on each side of it.
pub type Pattern = Text where it.size >= 1

pub const mpeg2 = "IBBPBBPBBPBB"

pub data Recipe {
  pattern: Pattern = mpeg2,
  length: Size,  // in frames
  starts_at: Duration = 200ms,
  period: Duration = 40ms,
  mean_cost: Duration,
  variation: F64 = 0.0,  // each cost is off by up to this fraction, at random
}

pub fn Recipe.letter(self, number: Int) -> u8 { @pattern[number % @pattern.size] }

table weight(letter: u8) -> F64 {
  'I'  => 4.0
  'P'  => 2.0
  else => 1.0
}

pub fn Recipe.frames(self, seed: Int = 0) -> List<Frame> {
  var rng = random.new(seed)
  mean_weight = @pattern.bytes.map(letter => weight(letter)).sum() / F64(@pattern.size)
  anchors = List.filled_by(@length, number => number).filter(number => @letter(number) != 'B')

  List.filled_by(@length, number => {
    scale = weight(@letter(number)) / mean_weight * (1.0 + @variation * (2.0 * rng.float() - 1.0))
    cost = Duration.from_float_seconds(@mean_cost.float_seconds() * scale) else panic("it's finite")
    at = anchors.partition_point(anchor => anchor < number)
    references = match @letter(number) {
      'I' => anchors[..0]
      'P' => anchors[..at].last_items(1)
      else => anchors[max(at - 1, 0)..min(at + 1, anchors.size)]
    }

    Frame { display_at: @starts_at + @period * number, cost, references }
  })
}

// Broadcasts that were opened one after another, over `spread`.
pub fn Recipe.broadcasts(self, count: Size, spread: Duration = 480ms) -> List<List<Frame>> {
  List.filled_by(
    count,
    n => Recipe { ..self, starts_at: @starts_at + spread * n / count }.frames(n),
  )
}

// Turns a few small numbers into a request, so that a test's generated inputs are plausible texts.

import headline { Frame, Options, Phrase, Word }
import random

pub type Small = Int where 0 <= it <= 5

pub data Sketch {
  width: Small,
  space: Small,
  ascent: Small,
  descent: Small,
  weight: Small,
  ties: Small,
  limit: Small? = none,
  starts_line: Bool = false,
}

pub type Sketches = List<Sketch> where 1 <= it.size <= 11

pub data Settings {
  height: u8,
  count: Small,
  gap: Small,
  pull: Small,
  least: Small,
  most: Small,
  widening: Small? = none,
  has_own_limits: Bool = false,
  has_new_lines: Bool = false,
}

pub data Case { words: List<Word>, phrases: List<Phrase>, frame: Frame, options: Options }

pub fn case_of(sketches: [Sketch], settings: Settings) -> Case {
  var phrases = List<Phrase>()
  for at, sketch in sketches {
    if sketch.ties == 4 {
      phrases.push(Phrase { start: at, end: min(at + 2, sketches.size) })
    }
  }

  Case {
    words: sketches.map(sketch => Word {
      width: F64(2 + 3 * sketch.width),
      space: F64(sketch.space) / 2.0,
      ascent: F64(3 + sketch.ascent),
      descent: F64(sketch.descent - 2),
      weight: F64(1 + sketch.weight),
      max_scale: if settings.has_own_limits and sketch.limit is some(limit) {
        F64(3 + 2 * limit)
      } else {
        none
      },
      starts_line: settings.has_new_lines and sketch.starts_line,
    }),
    phrases,
    // The odd fraction keeps the two versions' rounding from deciding whether a block fits.
    frame: Frame { width: 60.0, height: F64(settings.height) * 2.0 + 20.0123457 },
    options: Options {
      count: 1 + 2 * settings.count,
      gap: F64(settings.gap),
      height_weight: F64(settings.pull * settings.pull),
      min_scale: F64(settings.least) * 0.77,
      max_scale: if settings.most == 0 { none } else { F64(3 + settings.most) },
      max_gap: if settings.widening is some(more) { F64(settings.gap + more.pow(3)) } else { none },
    },
  }
}

pub fn random_text(size: Size, seed: u64) -> List<Sketch> {
  var rng = random.new(seed)
  List.filled_by(size, _ => Sketch {
    width: rng.below(6),
    space: 2,
    ascent: rng.below(6),
    descent: rng.below(6),
    weight: rng.below(3),
    ties: 0,
    limit: if rng.below(4) == 0 { rng.below(6) } else { none },
  })
}

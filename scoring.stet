// Says how far an arrangement is from what the caller asked for. Its score is the sum of its lines'
// costs and of the cost of the height that it leaves unused, and lower is better.

import ./headline { Frame, Options, Word }
import ./strips { Strip }

// How much a word that's too large counts for, if it covers the whole frame. Without this, the
// cheapest way to fill a frame would be to give a short word such as "of" a huge line of its own.
const upstaging_weight = 2.0

// A word's ideal size, its share of all the weight, and its width at scale 1. Sizes are compared by
// their logarithms, so that half the size is as bad as twice the size.
type Target { log_scale: F64, share: F64, width: F64 }

pub type Targets { by_word: List<Target> }

pub spec fn Targets.word_count(self) -> Int { @by_word.size }

// Ideally the words' scales are in proportion to their weights, and together they cover the frame.
pub fn Targets.new(words: [Word], frame: Frame, options: Options) -> Targets {
  claim result.word_count() == words.size

  base = base_scale(words, frame, options)
  total_weight = words.sum(word => F64(word.weight))
  Targets {
    by_word: words.map(word => Target {
      log_scale: (base * word.weight).ln(),
      share: word.weight / total_weight,
      width: word.width,
    }),
  }
}

// Returns the ideal scale of a word of weight 1. At scale s, a word and the gap under it cover
// (s * width) * (s * height + gap), so this solves a quadratic.
fn base_scale(words: [Word], frame: Frame, options: Options) -> F64 {
  var word_area = 0.0, gap_area = 0.0
  for word in words {
    width = (word.width + word.space) * word.weight
    word_area += width * (word.ascent + word.descent) * word.weight
    gap_area += width * options.gap
  }

  // The last line's gap falls outside the frame.
  area = frame.width * (frame.height + options.gap)
  2.0 * area / (gap_area + (gap_area * gap_area + 4.0 * word_area * area).sqrt())
}

// The cost grows with the square of each word's error, and important words count for more.
// So does a word that's too large, by how much of the frame it covers.
// A limited line also costs the share of the width that it leaves empty.
pub fn Targets.line_cost(self, strip: Strip, frame: Frame) -> F64 {
  proved require strip.start <= strip.end <= @word_count()

  log_scale = strip.scale.ln()
  emphasis = @by_word[strip.start..strip.end].sum(target => {
    error = log_scale - target.log_scale
    covered = target.width * strip.scale * strip.height / (frame.width * frame.height)
    importance = if error > 0.0 { target.share + upstaging_weight * covered } else { target.share }
    importance * error * error
  })

  if strip.is_limited { emphasis + (1.0 - strip.width / frame.width) } else { emphasis }
}

pub fn unused_height_cost(height: F64, frame: Frame, options: Options) -> F64 {
  options.height_weight * (1.0 - height / frame.height)
}

// Says how far an arrangement is from what the caller asked for. Its score is the sum of its lines'
// costs and of the cost of the height that it leaves unused after widening, and lower is better.

import ./formula
import ./headline { Frame, Options, Positive, Word }
import ./strips { Strip }

// How much a word that's too large counts for, if it covers the whole frame. Without this, the
// cheapest way to fill a frame would be to give a short word such as "of" a huge line of its own.
const upstaging_weight = 2.0

// No word's ideal size is below this share of what it would be with no weights. A heavy word can't
// outgrow the frame's width, so without this a large ratio would ask for all the others to be tiny.
// The way to get that is to crowd the words onto a few lines, which shrinks the heavy one too.
const least_ideal_share = 0.5

// A word's ideal size, its share of all the weight, and its width at scale 1. Sizes are compared by
// their logarithms, so that half the size is as bad as twice the size.
type Target { log_scale: LogScale, share: F64, width: Positive }

// This holds the logarithm of any positive, finite F64.
type LogScale = F64 where -1000.0 <= it <= 1000.0

pub type Targets { by_word: List<Target> }
  claim every target in @by_word { 0.0 <= target.share <= 1e19 }

pub spec fn Targets.word_count(self) -> Int { @by_word.size }

pub spec fn Targets.are_for(self, words: [Word], frame: Frame, options: Options) -> Bool {
  opaque

  @by_word.size == words.size and every at, target in @by_word {
    identical(target.log_scale, formula.ideal_scale(words, words[at].weight, frame, options).ln())
      and identical(target.share, words[at].weight / formula.total_weight(words))
      and identical(target.width, words[at].width)
  }
}

// Ideally the words' scales are in proportion to their weights, and together they cover the frame.
// But none is below `least_ideal_share` of what it would be with no weights.
pub fn Targets.new(words: [Word], frame: Frame, options: Options) -> Targets {
  claim result.word_count() == words.size and result.are_for(words, frame, options)

  total_weight = words.sum(word => F64(word.weight))
  prove if words.size > 0 { 1e-9 <= total_weight <= 1e30 }
  base = base_scale(words, frame, options)
  unweighted = words.map(word => Word { ..word, weight: 1.0 })
  least = least_ideal_share * base_scale(unweighted, frame, options)
  Targets {
    by_word: words.map(word => Target {
      log_scale: log_of(max(base * word.weight, least)),
      share: word.weight / total_weight,
      width: word.width,
    }),
  }
}

// The ranges on a request's numbers keep every scale positive and finite. The prover can't follow
// `ln`, so this is checked, and the proof that a score is a number starts from here.
pub fn log_of(scale: F64) -> LogScale {
  LogScale.of(scale.ln()) else panic("a scale is positive and finite")
}

// Returns the scale for a weight of 1 at which the words would cover the frame. At scale s, a word
// and the gap under it cover (s * width) * (s * height + gap), so this solves a quadratic.
fn base_scale(words: [Word], frame: Frame, options: Options) -> F64 {
  claim identical(result, formula.base_scale(words, frame, options))

  var word_area = 0.0, gap_area = 0.0
  for at, word in words {
    invariant identical(word_area, formula.word_area(words, at))
    invariant identical(gap_area, formula.gap_area(words, at, options))

    // The last word ends a line in every arrangement, so its space never covers anything.
    space = if at == words.size - 1 { 0.0 } else { word.space }
    width = (word.width + space) * word.weight
    word_area += width * (word.ascent + word.descent) * word.weight
    gap_area += width * options.gap
  }

  // The last line's gap falls outside the frame.
  area = frame.width * (frame.height + options.gap)
  2.0 * area / (gap_area + (gap_area * gap_area + 4.0 * word_area * area).sqrt())
}

// The cost grows with the square of each word's error, and important words count for more.
// So does a word that's too large, by how much of the frame it covers.
// A limited line also costs the share of the width that it leaves empty.
pub fn Targets.line_cost(self, strip: Strip, frame: Frame) -> F64 {
  proved require strip.start <= strip.end <= @word_count()
  proved require strip.is_in_range(frame)
  claim result >= 0.0
  claim every words: List<Word> {
    every options: Options {
      if @are_for(words, frame, options) and strip.is_fit_of(words, frame, options) {
        identical(result, formula.line_cost(words, strip.start, strip.end, frame, options))
      }
    }
  }

  log_scale = log_of(strip.scale)
  var emphasis = 0.0
  for done, target in @by_word[strip.start..strip.end] {
    invariant emphasis >= 0.0
    invariant every words: List<Word> {
      every options: Options {
        if @are_for(words, frame, options) {
          identical(
            emphasis,
            formula.emphasis(
              words,
              strip.start,
              strip.start + done,
              strip.scale,
              strip.height,
              frame,
              options,
            ),
          )
        }
      }
    }

    emphasis += target.cost(strip, log_scale, frame)
  }

  if strip.is_limited { emphasis + (1.0 - strip.width / frame.width) } else { emphasis }
}

fn Target.cost(self, strip: Strip, log_scale: LogScale, frame: Frame) -> F64 {
  proved require strip.is_in_range(frame) and 0.0 <= @share <= 1e19
  claim result >= 0.0

  error = log_scale - @log_scale
  covered = @width * strip.scale * strip.height / (frame.width * frame.height)
  importance = if error > 0.0 { @share + upstaging_weight * covered } else { @share }
  importance * error * error
}

// Returns how much each gap may widen by.
pub fn slack_per_gap(options: Options) -> F64 {
  claim 0.0 <= result <= 1e9

  (options.max_gap else options.gap) - options.gap
}

pub fn unused_height_cost(height: F64, frame: Frame, options: Options) -> F64 {
  claim if 0.0 <= height <= frame.height { result >= 0.0 }

  options.height_weight * (1.0 - height / frame.height)
}

// An arrangement's score, worked out from its breaks alone, for the claims to refer to. It rounds
// as the search does. Like rules.stet, it isn't compiled, and calls none of the code that it
// describes.

import ./headline { Arrangement, Frame, Options, Word }
import ./request { Request }
import ./rules

pub spec fn is_scored(arrangement: Arrangement, request: Request) -> Bool {
  Request { words, frame, options, .. } = request
  identical(arrangement.score, score(rules.breaks_of(arrangement.lines), words, frame, options))
}

pub spec fn score(breaks: [Int], words: [Word], frame: Frame, options: Options) -> F64 {
  widened = min(height(breaks, words, frame, options) + slack(breaks, options), frame.height)
  cost(breaks, words, frame, options) + options.height_weight * (1.0 - widened / frame.height)
}

// The block's height at the ordinary gap.
pub spec fn height(breaks: [Int], words: [Word], frame: Frame, options: Options) -> F64 {
  end = breaks.last() else return 0.0
  above = breaks[..breaks.size - 1]
  start = above.last() else 0
  (if start == 0 { 0.0 } else { height(above, words, frame, options) + options.gap })
    + rules.line_height(words, start, end, frame, options)
}

// How much widening could add to that.
pub spec fn slack(breaks: [Int], options: Options) -> F64 {
  if breaks.is_empty() { return 0.0 }
  above = breaks[..breaks.size - 1]
  if (above.last() else 0) == 0 { return 0.0 }
  slack(above, options) + ((options.max_gap else options.gap) - options.gap)
}

pub spec fn cost(breaks: [Int], words: [Word], frame: Frame, options: Options) -> F64 {
  end = breaks.last() else return 0.0
  above = breaks[..breaks.size - 1]
  cost(above, words, frame, options) + line_cost(words, above.last() else 0, end, frame, options)
}

pub spec fn line_cost(words: [Word], start: Int, end: Int, frame: Frame, options: Options) -> F64 {
  opaque

  scale = rules.line_scale(words, start, end, frame, options)
  tall = rules.line_height(words, start, end, frame, options)
  errors = emphasis(words, start, end, scale, tall, frame, options)
  if not is_limited(words, start, end, frame, options) { return errors }
  errors + (1.0 - rules.natural_width(words, start, end) * scale / frame.width)
}

pub spec fn is_limited(
  words: [Word],
  start: Int,
  end: Int,
  frame: Frame,
  options: Options,
) -> Bool {
  natural = rules.natural_width(words, start, end)
  rules.line_limit(words, start, end, options) is some(limit)
    and limit < frame.width / natural
    and natural * limit < frame.width
}

// What words[start..end] cost for missing their ideal sizes, in a line of this scale and height.
pub spec fn emphasis(
  words: [Word],
  start: Int,
  end: Int,
  scale: F64,
  tall: F64,
  frame: Frame,
  options: Options,
) -> F64 {
  if not (0 <= start < end <= words.size) { return 0.0 }
  word = words[end - 1]
  error = scale.ln() - ideal_scale(words, word.weight, frame, options).ln()
  share = word.weight / total_weight(words)
  covered = word.width * scale * tall / (frame.width * frame.height)
  emphasis(words, start, end - 1, scale, tall, frame, options)
    + (if error > 0.0 { share + 2.0 * covered } else { share }) * error * error
}

pub spec fn total_weight(words: [Word]) -> F64 { words.sum(word => F64(word.weight)) }

// It's in proportion to the weight, but at least half of what it would be with no weights.
pub spec fn ideal_scale(words: [Word], weight: F64, frame: Frame, options: Options) -> F64 {
  max(
    base_scale(words, frame, options) * weight,
    0.5 * base_scale(unweighted(words), frame, options),
  )
}

pub spec fn unweighted(words: [Word]) -> [Word] { words.map(word => Word { ..word, weight: 1.0 }) }

// The scale for a weight of 1 at which the words would cover the frame.
pub spec fn base_scale(words: [Word], frame: Frame, options: Options) -> F64 {
  opaque

  area = frame.width * (frame.height + options.gap)
  gaps = gap_area(words, words.size, options)
  2.0 * area / (gaps + (gaps * gaps + 4.0 * word_area(words, words.size) * area).sqrt())
}

// What the first `count` words cover, and what the gaps under them do, if each one's scale is its
// weight.
pub spec fn word_area(words: [Word], count: Int) -> F64 {
  if not (0 < count <= words.size) { return 0.0 }
  word = words[count - 1]
  word_area(words, count - 1)
    + weighted_width(words, count - 1) * (word.ascent + word.descent) * word.weight
}

pub spec fn gap_area(words: [Word], count: Int, options: Options) -> F64 {
  if not (0 < count <= words.size) { return 0.0 }
  gap_area(words, count - 1, options) + weighted_width(words, count - 1) * options.gap
}

spec fn weighted_width(words: [Word], at: Int) -> F64 {
  word = words.get(at) else return 0.0
  (word.width + if at == words.size - 1 { 0.0 } else { word.space }) * word.weight
}

// The terms that the package's claims are written in. None of this is compiled, and it calls none
// of the code that it describes.

import ./headline { Arrangement, Frame, Line, Options, Phrase, Positive, Word }
import ./request { Request }

// ---- Words, as they measure at scale 1 ----

pub spec fn has_measurements(
  word: Word,
  width: F64,
  space: F64,
  ascent: F64,
  descent: F64,
) -> Bool {
  word.width == width and word.space == space and word.ascent == ascent and word.descent == descent
}

// The width of words[start..end] at scale 1, with the spaces between them.
pub spec fn natural_width(words: [Word], start: Int, end: Int) -> F64 {
  // A word is too small to change a sum as large as 1e30.
  claim if 0 <= start < end <= words.size { 1e-9 <= result <= 1e30 }

  if not (0 <= start < end <= words.size) { return 0.0 }
  if end == start + 1 { return words[start].width }
  natural_width(words, start, end - 1) + words[end - 2].space + words[end - 1].width
}

// Where words[at] starts at scale 1, in a line that starts with words[start].
pub spec fn natural_left(words: [Word], start: Int, at: Int) -> F64 {
  if 0 <= start < at <= words.size {
    natural_width(words, start, at) + words[at - 1].space
  } else {
    0.0
  }
}

// How far the highest of words[start..end] reaches above the baseline, at scale 1.
pub spec fn natural_ascent(words: [Word], start: Int, end: Int) -> F64 {
  claim -1e9 <= result <= 1e9
  claim if 0 <= start < end <= words.size {
    (every at in start..end { words[at].ascent <= result })
      and any at in start..end { words[at].ascent == result }
  }

  if not (0 <= start < end <= words.size) { return 0.0 }
  if end == start + 1 { return words[start].ascent }
  max(natural_ascent(words, start, end - 1), words[end - 1].ascent)
}

// How far the deepest of words[start..end] reaches below the baseline, at scale 1.
pub spec fn natural_descent(words: [Word], start: Int, end: Int) -> F64 {
  claim -1e9 <= result <= 1e9
  claim if 0 <= start < end <= words.size {
    (every at in start..end { words[at].descent <= result })
      and any at in start..end { words[at].descent == result }
  }

  if not (0 <= start < end <= words.size) { return 0.0 }
  if end == start + 1 { return words[start].descent }
  max(natural_descent(words, start, end - 1), words[end - 1].descent)
}

// ---- Phrases ----

pub spec fn is_past_end(phrase: Phrase, words: [Word]) -> Bool { phrase.end > words.size }

pub spec fn are_phrases_inside(request: Request) -> Bool {
  every phrase in request.phrases { not is_past_end(phrase, request.words) }
}

// No phrase has words on both sides of this position.
pub spec fn is_between_phrases(request: Request, at: Int) -> Bool {
  every phrase in request.phrases { at <= phrase.start or at >= phrase.end }
}

// The last place before `end` at which a line can start. The words from there to `end` can't be
// parted.
pub spec fn run_start(request: Request, end: Int) -> Int {
  claim result >= 0 and is_between_phrases(request, result)
  claim if end > 0 { result < end }
  claim every at in result + 1..end { not is_between_phrases(request, at) }

  if end <= 1 { return 0 }
  if is_between_phrases(request, end - 1) { end - 1 } else { run_start(request, end - 1) }
}

// ---- New lines ----

// In a line that holds words[start..end], no word that has to start a line comes after another.
pub spec fn skips_no_new_line(words: [Word], start: Int, end: Int) -> Bool {
  every at, word in words {
    if start < at < end { not word.starts_line }
  }
}

// Each word that has to start a line is the first of one.
pub spec fn has_new_lines(lines: [Line], words: [Word]) -> Bool {
  every at, word in words {
    if word.starts_line {
      any line in lines { line.start == at }
    }
  }
}

// ---- One line, and its size ----

// The size limit of a line that holds words[start..end]: the least of the block's and its words'.
pub spec fn line_limit(words: [Word], start: Int, end: Int, options: Options) -> Positive? {
  claim if options.max_scale is some(block) { result is some(limit) and limit <= block }
  claim if 0 <= start <= end <= words.size {
    every at in start..end {
      if words[at].max_scale is some(own) { result is some(limit) and limit <= own }
    }
  }

  claim if 0 <= start <= end <= words.size {
    result == options.max_scale or any at in start..end { result == words[at].max_scale }
  }

  if not (0 <= start < end <= words.size) { return options.max_scale }
  before = line_limit(words, start, end - 1, options)
  if words[end - 1].max_scale is some(own) and own < (before else F64.infinity()) {
    own
  } else {
    before
  }
}

// No word is set larger than its own limit.
pub spec fn keeps_own_limits(lines: [Line], words: [Word]) -> Bool {
  every line in lines {
    every at, word in words {
      if line.start <= at < line.end and word.max_scale is some(own) { line.scale <= own }
    }
  }
}

// The scale that takes words[start..end] to the frame's width, or their limit if that's less. If
// they fit at min_scale, it's at least that, however the division rounds.
pub spec fn line_scale(words: [Word], start: Int, end: Int, frame: Frame, options: Options) -> F64 {
  claim if 0 <= start < end <= words.size { 1e-40 <= result <= 1e19 }

  natural = natural_width(words, start, end)
  full = frame.width / natural
  if line_limit(words, start, end, options) is some(limit) and limit < full { return limit }
  if full < options.min_scale and natural * options.min_scale <= frame.width {
    options.min_scale
  } else {
    full
  }
}

// The height of a line that holds words[start..end], from its highest word to its deepest.
pub spec fn line_height(
  words: [Word],
  start: Int,
  end: Int,
  frame: Frame,
  options: Options,
) -> F64 {
  claim if 0 <= start < end <= words.size { 0.0 <= result <= 1e29 } by {
    prove natural_ascent(words, start, end) >= words[start].ascent
    prove natural_descent(words, start, end) >= words[start].descent
    prove 1e-9 <= natural_ascent(words, start, end) + natural_descent(words, start, end) <= 2e9
    prove 1e-40 <= line_scale(words, start, end, frame, options) <= 1e19
  }

  (natural_ascent(words, start, end) + natural_descent(words, start, end))
    * line_scale(words, start, end, frame, options)
}

// A line isn't above its limit, and never sticks out. It fills the width to within a part in 10^12
// unless it's marked, and it's only marked if it's at its limit and that leaves it short.
pub spec fn fills_width(
  natural: F64,
  scale: F64,
  is_limited: Bool,
  size_limit: Positive?,
  frame: Frame,
) -> Bool {
  overhang = natural * scale - frame.width
  (if size_limit is some(limit) { scale <= limit })
    and overhang <= 1e-12 * frame.width
    and if is_limited {
      (size_limit is some(limit) and scale == limit and limit < frame.width / natural)
        and natural * scale < frame.width
    } else {
      -overhang <= 1e-12 * frame.width
    }
}

// The line holds at least one word, has the size and the baseline that its words give it, skips no
// new line, and doesn't end inside a phrase.
pub spec fn is_sound_line(line: Line, request: Request) -> Bool {
  opaque

  Request { words, phrases, frame, options } = request
  natural = natural_width(words, line.start, line.end)
  limit = line_limit(words, line.start, line.end, options)
  line.start < line.end <= words.size
    and fills_width(natural, line.scale, line.is_limited, limit, frame)
    and line.width == natural * line.scale
    and identical(line.scale, line_scale(words, line.start, line.end, frame, options))
    and line.scale >= options.min_scale
    and identical(
      line.baseline,
      line.top + natural_ascent(words, line.start, line.end) * line.scale,
    )
    and identical(line.bottom, line.top + line_height(words, line.start, line.end, frame, options))
    and skips_no_new_line(words, line.start, line.end)
    and every phrase in phrases { line.end <= phrase.start or line.end >= phrase.end }
}

// ---- Stacks of lines ----

pub spec fn top_of(lines: [Line]) -> F64 { lines.first()?.top else 0.0 }

pub spec fn bottom_of(lines: [Line]) -> F64 { lines.last()?.bottom else 0.0 }

pub spec fn breaks_of(lines: [Line]) -> [Int] { lines.map(line => Int(line.end)) }

// Where a line that holds words[start..end] would end, under lines that reach down to `above`.
pub spec fn bottom_under(request: Request, above: F64, start: Int, end: Int) -> F64 {
  claim if above >= 0.0 and 0 <= start < end <= request.words.size { result >= 0.0 }

  Request { words, frame, options, .. } = request
  (if start == 0 { 0.0 } else { above + options.gap })
    + line_height(words, start, end, frame, options)
}

// The lines hold the first `end` words, once each and in order. They're stacked from `top` down to
// `bottom`, with `gap` between them.
pub spec fn is_stack(
  lines: [Line],
  end: Int,
  top: F64,
  gap: F64,
  bottom: F64,
  request: Request,
) -> Bool {
  last = lines.last() else return end == 0 and bottom == top
  lines[0].start == 0
    and lines[0].top == top
    and last.end == end
    and last.bottom == bottom
    and (every line in lines {
      is_sound_line(line, request) and 0.0 <= line.top <= line.bottom <= bottom
    })
    and every i in 1..lines.size {
      lines[i].start == lines[i - 1].end and lines[i].top == lines[i - 1].bottom + gap
    }
}

// The lines are stacked from 0 with the ordinary gap, which is what decides whether they fit.
pub spec fn is_block(lines: [Line], end: Int, height: F64, request: Request) -> Bool {
  is_stack(lines, end, 0.0, request.options.gap, height, request)
}

// The arrangement is as the search leaves it, before it's widened or placed.
pub spec fn is_unfinished(arrangement: Arrangement, request: Request) -> Bool {
  is_block(arrangement.lines, request.words.size, arrangement.height, request)
    and arrangement.gap == request.options.gap
    and every line in arrangement.lines { line.left == 0.0 }
}

pub spec fn have_different_breaks(arrangements: [Arrangement]) -> Bool {
  every i in 0..arrangements.size {
    every j in 0..i {
      breaks_of(arrangements[i].lines) != breaks_of(arrangements[j].lines)
    }
  }
}

// ---- A finished arrangement ----

// The arrangement is ready to draw. It's inside the frame, and is widened, placed and aligned as
// was asked.
pub spec fn is_laid_out(arrangement: Arrangement, request: Request) -> Bool {
  Request { frame, options, .. } = request
  lines = arrangement.lines
  is_in_frame(arrangement, request)
    and is_widened(arrangement, frame, options)
    and is_placed(lines.size, top_of(lines), bottom_of(lines), frame, options)
    and every line in lines { is_aligned(line, frame, options) }
}

// The arrangement stacks all the words inside the frame, with the gap and height that it reports.
pub spec fn is_in_frame(arrangement: Arrangement, request: Request) -> Bool {
  Arrangement { lines, gap, height, .. } = arrangement
  is_stack(lines, request.words.size, top_of(lines), gap, bottom_of(lines), request)
    and bottom_of(lines) <= request.frame.height
    and height == bottom_of(lines) - top_of(lines)
    and height <= request.frame.height
}

// Rounding adds up from line to line, so the claims on how near a block comes to the frame's bottom
// are for blocks of up to this many. The code has no such limit.
pub const most_lines = 10_000

// The gap is in the caller's range. If it stopped below max_gap, the block fills the frame.
pub spec fn is_widened(arrangement: Arrangement, frame: Frame, options: Options) -> Bool {
  Arrangement { lines, gap, height, .. } = arrangement
  options.gap <= gap <= (options.max_gap else options.gap)
    and (if lines.size < 2 { gap == options.gap })
    and if 2 <= lines.size <= most_lines and options.max_gap is some(widest) and gap < widest {
      frame.height - height <= 1e-9 * frame.height
    }
}

// The room that so many lines leave is below them, above them or half on each side, as was asked.
pub spec fn is_placed(count: Int, top: F64, bottom: F64, frame: Frame, options: Options) -> Bool {
  below = frame.height - bottom
  match options.placement {
    :top => top == 0.0
    :middle => if 1 <= count <= most_lines { (top - below).abs() <= 1e-9 * frame.height }
    :bottom => if 1 <= count <= most_lines { below <= 1e-9 * frame.height }
  }
}

// A marked line is where it was asked to be, and no line sticks out at either side.
pub spec fn is_aligned(line: Line, frame: Frame, options: Options) -> Bool {
  right = frame.width - line.width - line.left
  line.left >= 0.0
    and line.left + line.width - frame.width <= 1e-12 * frame.width
    and match if line.is_limited { options.alignment } else { :left } {
      :left => line.left == 0.0
      :center => (line.left - right).abs() <= 1e-12 * frame.width
      :right => right <= 1e-12 * frame.width
    }
}

// ---- The words' ink ----

// Where a word's ink starts and ends, when it's drawn on the line's baseline at the line's scale.
pub spec fn ink_top(line: Line, word: Word) -> F64 { line.baseline - word.ascent * line.scale }

pub spec fn ink_bottom(line: Line, word: Word) -> F64 { line.baseline + word.descent * line.scale }

// How far rounding may move a line's ink. The baseline counts because it can be far outside the
// frame, as it is under an apostrophe on a line of its own.
pub spec fn rounding(line: Line, frame: Frame) -> F64 {
  1e-12 * (frame.height + line.baseline.abs())
}

// No word sticks out above or below the frame. This and `is_ink_apart` look only at what a caller
// draws with, and not at the `top` and `bottom` that a line reports.
pub spec fn is_ink_inside(lines: [Line], words: [Word], frame: Frame) -> Bool {
  every line in lines {
    every at, word in words {
      if line.start <= at < line.end {
        ink_top(line, word) + rounding(line, frame) >= 0.0
          and ink_bottom(line, word) - rounding(line, frame) <= frame.height
      }
    }
  }
}

// Every word of a line is at least the gap above every word of a later line.
pub spec fn is_ink_apart(lines: [Line], words: [Word], frame: Frame, gap: F64) -> Bool {
  every j, lower in lines {
    every i in 0..j { is_clear_of(lines[i], lower, words, frame, gap) }
  }
}

pub spec fn is_clear_of(upper: Line, lower: Line, words: [Word], frame: Frame, gap: F64) -> Bool {
  every i, above in words {
    every j, below in words {
      if upper.start <= i < upper.end and lower.start <= j < lower.end {
        ink_bottom(upper, above) - rounding(upper, frame) + gap
          <= ink_top(lower, below) + rounding(lower, frame)
      }
    }
  }
}

// ---- Whether a text can be set ----

// The lines are a way to set the whole text, if the frame is tall enough.
pub spec fn is_way(lines: [Line], request: Request) -> Bool {
  is_block(lines, request.words.size, bottom_of(lines), request)
}

pub spec fn can_fit(request: Request) -> Bool {
  any lines: List<Line> {
    is_way(lines, request) and bottom_of(lines) <= request.frame.height
  }
}

// The text can't be set, however tall the frame is.
pub spec fn has_no_way(request: Request) -> Bool {
  every lines: List<Line> { not is_way(lines, request) }
}

// ---- Refusals, in the order that they're tried after a phrase past the end ----

pub spec fn is_limit_too_small(word: Word, options: Options) -> Bool {
  word.max_scale is some(own) and own < options.min_scale
}

pub spec fn are_limits_usable(words: [Word], options: Options) -> Bool {
  every word in words { not is_limit_too_small(word, options) }
}

pub spec fn is_first_limit_too_small(at: Int, request: Request) -> Bool {
  Request { words, options, .. } = request
  0 <= at < words.size
    and is_limit_too_small(words[at], options)
    and every i in 0..at { not is_limit_too_small(words[i], options) }
}

// The word has to start a line, but a phrase keeps it with the word before.
pub spec fn is_break_in_phrase(request: Request, at: Int) -> Bool {
  0 <= at < request.words.size
    and request.words[at].starts_line
    and not is_between_phrases(request, at)
}

pub spec fn are_new_lines_usable(request: Request) -> Bool {
  every at in 0..request.words.size { not is_break_in_phrase(request, at) }
}

pub spec fn is_first_break_in_phrase(at: Int, request: Request) -> Bool {
  is_break_in_phrase(request, at) and every i in 0..at { not is_break_in_phrase(request, i) }
}

// A line that held just words[start..end] wouldn't be below min_scale.
pub spec fn is_large_enough(request: Request, start: Int, end: Int) -> Bool {
  // This only rules out a line that would really stick out at min_scale.
  claim if 0 <= start < end <= request.words.size and not result {
    if are_limits_usable(request.words, request.options) { sticks_out(request, start, end) }
  }

  line_scale(request.words, start, end, request.frame, request.options) >= request.options.min_scale
}

// At min_scale, words[start..end] are wider than the frame.
pub spec fn sticks_out(request: Request, start: Int, end: Int) -> Bool {
  natural_width(request.words, start, end) * request.options.min_scale > request.frame.width
}

// Each word or phrase that ends by `last` is large enough on a line of its own.
pub spec fn do_runs_fit(request: Request, last: Int) -> Bool {
  every end in 1..last + 1 {
    if is_between_phrases(request, end) { is_large_enough(request, run_start(request, end), end) }
  }
}

// The run is a whole word or phrase, and the first that's too wide for a line of its own.
pub spec fn is_first_too_wide(run: Phrase, request: Request) -> Bool {
  run.start < run.end <= request.words.size
    and is_between_phrases(request, run.end)
    and run.start == run_start(request, run.end)
    and not is_large_enough(request, run.start, run.end)
    and do_runs_fit(request, run.end - 1)
}

// Some way to set the text is just this tall, and none is shorter.
pub spec fn is_least_height(height: F64, request: Request) -> Bool {
  (any lines: List<Line> { is_way(lines, request) and bottom_of(lines) == height })
    and every lines: List<Line> {
      if is_way(lines, request) { height <= bottom_of(lines) }
    }
}

// ---- Comparing two requests ----

// The two texts differ at most in which of their words start a new line.
pub spec fn differ_only_in_new_lines(a: [Word], b: [Word]) -> Bool {
  a.size == b.size and every at, word in a {
    identical(b[at], Word { ..word, starts_line: b[at].starts_line })
  }
}

// The two differ at most in their height weights.
pub spec fn differ_only_in_height_weight(a: Options, b: Options) -> Bool {
  identical(b, Options { ..a, height_weight: b.height_weight })
}

// Scales a run of words to the frame's width, and stacks such runs into a block.

import ./formula
import ./headline { Frame, Line, Options, Positive, Word }
import ./rules

// A line that has its size, but has no place in a block yet. Its lengths are already scaled.
pub data Strip {
  start: Size,
  end: Size,
  scale: F64,
  width: F64,
  ascent: F64,
  height: F64,
  is_limited: Bool,
}

pub spec fn Strip.is_in_range(self, frame: Frame) -> Bool {
  1e-40 <= @scale <= 1e19
    and 0.0 <= @height <= 1e29
    and if @is_limited { 0.0 <= @width <= frame.width }
}

// It has the size and the mark that its words give it.
pub spec fn Strip.is_fit_of(self, words: [Word], frame: Frame, options: Options) -> Bool {
  identical(@scale, rules.line_scale(words, @start, @end, frame, options))
    and identical(@height, rules.line_height(words, @start, @end, frame, options))
    and identical(@width, rules.natural_width(words, @start, @end) * @scale)
    and @is_limited == formula.is_limited(words, @start, @end, frame, options)
}

// Scales words[start..end] to the frame's width, or as near to it as their size limit allows.
pub fn fit(words: [Word], start: Size, end: Size, frame: Frame, options: Options) -> Strip {
  require start < end <= words.size

  spec natural = rules.natural_width(words, start, end)
  spec size_limit = rules.line_limit(words, start, end, options)
  claim result.start == start and result.end == end
  claim if rules.are_limits_usable(words, options) {
    rules.fills_width(natural, result.scale, result.is_limited, size_limit, frame)
  }

  claim result.width == natural * result.scale
  claim result.is_fit_of(words, frame, options)
  claim result.is_in_range(frame)
  claim identical(result.scale, rules.line_scale(words, start, end, frame, options))
  claim identical(result.ascent, rules.natural_ascent(words, start, end) * result.scale)
  claim identical(result.height, rules.line_height(words, start, end, frame, options))

  first = words[start]
  var width: F64 = first.width, ascent: F64 = first.ascent, descent: F64 = first.descent
  var limit = lower_limit(options.max_scale, first)
  for at in start + 1..end {
    invariant identical(width, rules.natural_width(words, start, at))
    invariant identical(ascent, rules.natural_ascent(words, start, at))
    invariant identical(descent, rules.natural_descent(words, start, at))
    invariant identical(limit, rules.line_limit(words, start, at, options))

    width = width + words[at - 1].space + words[at].width
    ascent = max(ascent, words[at].ascent)
    descent = max(descent, words[at].descent)
    if words[at].max_scale is not none { limit = lower_limit(limit, words[at]) }
  }

  (scale, is_limited) = scale_to_fill(width, limit, frame, options)

  // These let the prover use the ranges that rules.stet claims, which is much quicker.
  prove identical(scale, rules.line_scale(words, start, end, frame, options))
  prove identical((ascent + descent) * scale, rules.line_height(words, start, end, frame, options))

  // These are the ranges that scoring relies on.
  prove 1e-40 <= scale <= 1e19 and 0.0 <= (ascent + descent) * scale <= 1e29
  Strip {
    start,
    end,
    scale,
    width: width * scale,
    ascent: ascent * scale,
    height: (ascent + descent) * scale,
    is_limited,
  }
}

// Returns the size limit of a line that had this limit, once the word has joined it.
fn lower_limit(limit: Positive?, word: Word) -> Positive? {
  own = word.max_scale else return limit
  if limit is some(other) and other <= own { other } else { own }
}

// Returns the scale for a line of this natural width, and whether its size limit stopped it.
fn scale_to_fill(width: F64, size_limit: Positive?, frame: Frame, options: Options) -> (F64, Bool) {
  proved require 1e-9 <= width <= 1e30
  claim if result.1 { 0.0 <= width * result.0 <= frame.width }
  claim if (size_limit else options.min_scale) >= options.min_scale {
    rules.fills_width(width, result.0, result.1, size_limit, frame)
  }

  scale = frame.width / width
  prove (width * scale - frame.width).abs() <= 1e-13 * frame.width

  // The division can round to just past a limit at which the line fills the width exactly.
  if size_limit is some(limit) and limit < scale {
    prove width * limit - frame.width <= 1e-12 * frame.width
    (limit, width * limit < frame.width)
  } else if scale < options.min_scale and width * options.min_scale <= frame.width {
    (options.min_scale, false)
  } else {
    (scale, false)
  }
}

// Places the strip under the lines before it, which reach down to `above`.
pub fn Strip.place(self, above: F64, options: Options) -> Line {
  @line_at(0.0, if @start == 0 { 0.0 } else { above + options.gap })
}

pub fn Strip.line_at(self, left: F64, top: F64) -> Line {
  Line {
    start: @start,
    end: @end,
    scale: @scale,
    left,
    width: @width,
    top,
    baseline: top + @ascent,
    bottom: top + @height,
    is_limited: @is_limited,
  }
}

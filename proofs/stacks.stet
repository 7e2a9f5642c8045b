// Shows where a block's lines end up when they're stacked again, from another top or with a wider
// gap. proofs/drift.stet shows how little rounding adds to that.

import ../headline { Frame, Line }
import ../request { Request }
import ../rules
import ../strips { Strip }

// Where the first `count` strips end, if they're stacked from `top`.
pub spec fn stacked_bottom(sized: [Strip], count: Int, top: F64, gap: F64) -> F64 {
  if not (0 < count <= sized.size) { return top }
  (if count == 1 { top } else { stacked_bottom(sized, count - 1, top, gap) + gap })
    + sized[count - 1].height
}

pub spec fn stacked_top(sized: [Strip], at: Int, top: F64, gap: F64) -> F64 {
  if at == 0 { top } else { stacked_bottom(sized, at, top, gap) + gap }
}

pub spec fn are_in_range(sized: [Strip], frame: Frame) -> Bool {
  every strip in sized { strip.is_in_range(frame) }
}

// The strip is the line without its place.
pub spec fn is_strip_of(strip: Strip, line: Line, request: Request) -> Bool {
  opaque

  Request { words, frame, options, .. } = request
  natural = rules.natural_width(words, line.start, line.end)
  limit = rules.line_limit(words, line.start, line.end, options)
  strip.start == line.start
    and strip.end == line.end
    and identical(strip.scale, line.scale)
    and strip.width == natural * strip.scale
    and rules.fills_width(natural, strip.scale, strip.is_limited, limit, frame)
    and identical(strip.ascent, rules.natural_ascent(words, line.start, line.end) * strip.scale)
    and identical(strip.height, rules.line_height(words, line.start, line.end, frame, options))
}

pub spec fn are_strips_of(sized: [Strip], lines: [Line], request: Request) -> Bool {
  sized.size == lines.size and every at, strip in sized { is_strip_of(strip, lines[at], request) }
}

// Stacked as the search stacked them, the strips end where its lines do.
pub proof fn matches_block(
  sized: [Strip],
  lines: [Line],
  height: F64,
  request: Request,
  count: Int,
) {
  require rules.is_block(lines, request.words.size, height, request),
    are_strips_of(sized, lines, request)
  require 1 <= count <= sized.size
  decreases count
  claim stacked_bottom(sized, count, 0.0, request.options.gap) == lines[count - 1].bottom

  if count > 1 { matches_block(sized, lines, height, request, count - 1) }
  equal_tops_end_alike(
    lines[count - 1].top,
    stacked_top(sized, count - 1, 0.0, request.options.gap),
    sized[count - 1].height,
  )
}

// The two tops are equal, but may be zeros of different signs.
proof fn equal_tops_end_alike(a: F64, b: F64, height: F64) {
  require a == b, 0.0 <= a, 0.0 <= height
  claim a + height == b + height
}

pub proof fn is_restacked(
  lines: [Line],
  sized: [Strip],
  before: [Line],
  height: F64,
  top: F64,
  gap: F64,
  request: Request,
) {
  require rules.is_block(before, request.words.size, height, request),
    are_strips_of(sized, before, request)
  require are_in_range(sized, request.frame), 0.0 <= top <= 1e9, 0.0 <= gap <= 1e9
  require lines.size == sized.size >= 1
  require every at, line in lines {
    identical(line, sized[at].line_at(line.left, stacked_top(sized, at, top, gap)))
  }

  spec bottom = stacked_bottom(sized, sized.size, top, gap)
  claim rules.is_stack(lines, request.words.size, top, gap, bottom, request)
  claim identical(rules.top_of(lines), top) and identical(rules.bottom_of(lines), bottom)
  claim rules.breaks_of(lines) == rules.breaks_of(before)

  prove every at, line in lines {
    line.start == before[at].start
      and line.end == before[at].end
      and rules.is_sound_line(line, request)
  }

  prove every at, line in lines {
    identical(line.top, stacked_top(sized, at, top, gap))
      and identical(line.bottom, stacked_bottom(sized, at + 1, top, gap))
  }

  prove every at, line in lines { 0.0 <= line.top <= line.bottom <= bottom } by {
    descends(sized, at + 1, sized.size, top, gap, request.frame)
  }
}

pub proof fn descends(sized: [Strip], count: Int, more: Int, top: F64, gap: F64, frame: Frame) {
  require are_in_range(sized, frame),
    0.0 <= top <= 1e9,
    0.0 <= gap <= 2e9,
    1 <= count <= more <= sized.size
  decreases more
  claim top <= stacked_top(sized, count - 1, top, gap) <= stacked_bottom(sized, count, top, gap)
  claim stacked_bottom(sized, count, top, gap) <= stacked_bottom(sized, more, top, gap)

  if more > 1 {
    descends(sized, min(count, more - 1), more - 1, top, gap, frame)
  }

  prove 0.0 <= sized[more - 1].height <= 1e29
  if more > 1 {
    next_is_lower(stacked_bottom(sized, more - 1, top, gap), gap, sized[more - 1].height)
  }
}

proof fn next_is_lower(above: F64, gap: F64, height: F64) {
  require 0.0 <= above, 0.0 <= gap <= 2e9, 0.0 <= height <= 1e29
  claim above <= above + gap <= above + gap + height
}

pub proof fn wider_is_lower(sized: [Strip], count: Int, gap: F64, wider: F64, frame: Frame) {
  require are_in_range(sized, frame), 0.0 <= gap <= wider <= 2e9, 1 <= count <= sized.size
  decreases count
  claim stacked_bottom(sized, count, 0.0, gap) <= stacked_bottom(sized, count, 0.0, wider)

  prove 0.0 <= sized[count - 1].height <= 1e29

  if count > 1 {
    wider_is_lower(sized, count - 1, gap, wider, frame)
    descends(sized, count - 1, count - 1, 0.0, gap, frame)
    sums_keep_order(
      stacked_bottom(sized, count - 1, 0.0, gap),
      stacked_bottom(sized, count - 1, 0.0, wider),
      gap,
      wider,
    )
    sums_keep_order(
      stacked_top(sized, count - 1, 0.0, gap),
      stacked_top(sized, count - 1, 0.0, wider),
      sized[count - 1].height,
      sized[count - 1].height,
    )
  }
}

proof fn sums_keep_order(a: F64, b: F64, c: F64, d: F64) {
  require 0.0 <= a <= b, 0.0 <= c <= d <= 1e29
  claim 0.0 <= a + c <= b + d

  prove a + c <= b + c
}

// Makes an arrangement that fits ready to draw, by widening its gaps and placing it in the frame.

import ./headline { Arrangement, Frame, Line }
import ./request { Request }
import ./strips { Strip }

// Takes a block as the search stacked it, down from 0 with the ordinary gap.
pub fn finish(take block: Arrangement, request: Request) -> Arrangement {
  Request { words, frame, options, .. } = request
  if options.max_gap is none and options.placement is :top and options.alignment is :left {
    return block
  }

  sized = block.lines.map(line => strips.fit(words, line.start, line.end, frame, options))
  gap = widened_gap(sized, request)
  top = placed_top(sized, gap, request)
  Arrangement {
    lines: stack(sized, top, gap, request),
    height: bottom_of(sized, top, gap) - top,
    gap,
    score: block.score,
  }
}

// Returns the gap that takes the block to the frame's height, or max_gap if that's less.
fn widened_gap(sized: [Strip], request: Request) -> F64 {
  Request { frame, options, .. } = request
  max_gap = options.max_gap else return options.gap
  if sized.size < 2 { return options.gap }
  if bottom_of(sized, 0.0, max_gap) <= frame.height { return max_gap }

  gaps = F64(sized.size - 1)
  room = frame.height - bottom_of(sized, 0.0, options.gap)
  used = usable(room, frame, extra => bottom_of(sized, 0.0, options.gap + extra / gaps))
  options.gap + used / gaps
}

// Returns where the first line starts.
fn placed_top(sized: [Strip], gap: F64, request: Request) -> F64 {
  Request { frame, options, .. } = request

  // If the gaps could still widen, the block is only short by rounding.
  if sized.size >= 2 and options.max_gap is some(max_gap) and gap < max_gap { return 0.0 }

  room = frame.height - bottom_of(sized, 0.0, gap)
  wanted = match options.placement {
    :top => 0.0
    :middle => room / 2.0
    :bottom => room
  }

  usable(wanted, frame, top => bottom_of(sized, top, gap))
}

// Returns the x at which the line starts.
fn aligned_left(strip: Strip, request: Request) -> F64 {
  if not strip.is_limited { return 0.0 }
  room = request.frame.width - strip.width
  match request.options.alignment {
    :left => 0.0
    :center => room / 2.0
    :right => room
  }
}

// Returns how much of the room under a block it can be given, where `bottom_after` says where it
// would then end. That's all of it, less a hair if rounding would take the block out of the frame.
fn usable(room: F64, frame: Frame, bottom_after: pure fn(F64) -> F64) -> F64 {
  // The hair is counted in parts of the frame's height, and doubles with each try.
  var parts = 0
  while parts < 1 << 54 {
    decreases (1 << 55) - parts

    extra = room - F64(parts) * 1e-16 * frame.height
    if extra <= 0.0 { break }
    if bottom_after(extra) <= frame.height { return extra }
    parts = 2 * parts + 1
  }

  0.0
}

// Returns where the lines would end. This adds in the same order as `stack`, so they round alike.
fn bottom_of(sized: [Strip], top: F64, gap: F64) -> F64 {
  var bottom = top
  for at, strip in sized {
    bottom = (if at == 0 { top } else { bottom + gap }) + strip.height
  }

  bottom
}

fn stack(sized: [Strip], top: F64, gap: F64, request: Request) -> List<Line> {
  var lines = List<Line>()
  for strip in sized {
    line_top = if lines.last() is some(above) { above.bottom + gap } else { top }
    lines.push(strip.line_at(aligned_left(strip, request), line_top))
  }

  lines
}

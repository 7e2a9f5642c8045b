// Makes the arrangements that fit ready to draw, by widening their gaps and placing them.

part proofs/aligning, proofs/filling

import ./headline { Arrangement, Frame, Line, Options }
import ./margins { steps_past_any_room }
import ./proofs/drift
import ./proofs/stacks { are_in_range, stacked_bottom }
import ./request { Request }
import ./rules
import ./strips { Strip }

// Takes blocks as the search stacked them, down from 0 with the ordinary gap.
pub fn finish_all(take blocks: List<Arrangement>, request: Request) -> List<Arrangement> {
  proved require rules.are_limits_usable(request.words, request.options)
  proved require every block in blocks {
    rules.is_unfinished(block, request) and block.height <= request.frame.height
  }

  claim result.size == old blocks.size
  claim every at, each in result { is_finished(each, (old blocks)[at], request) }

  // With these defaults, `finish` would size and stack every line again only to leave it where it
  // is. That makes a request for thousands of arrangements take over half as long again.
  Request { options, .. } = request
  if options.max_gap is none and options.placement is :top and options.alignment is :left {
    prove every block in blocks { is_finished(block, block, request) } by {
      needs_nothing(block, request)
    }

    return blocks
  }

  blocks.map(block => finish(block, request))
}

fn finish(block: Arrangement, request: Request) -> Arrangement {
  proved require rules.are_limits_usable(request.words, request.options)
  proved require rules.is_unfinished(block, request) and block.height <= request.frame.height
  claim is_finished(result, block, request)

  if block.lines.is_empty() { return block }
  sized = strips_of(block.lines, request)
  proof stacks.matches_block(sized, block.lines, block.height, request, sized.size)
  gap = widened_gap(sized, request.frame, request.options)

  // If the gaps could still widen, the block is only short by rounding, so it has nowhere to go.
  is_full = sized.size >= 2 and gap < (request.options.max_gap else gap)
  top = if is_full { 0.0 } else { placed_top(sized, gap, request.frame, request.options) }
  lines = stack(sized, top, gap, request)
  proof stacks.is_restacked(lines, sized, block.lines, block.height, top, gap, request)
  prove every at, line in lines { rules.is_aligned(line, request.frame, request.options) } by {
    left_is_aligned(line, sized[at], request)
  }

  spec bottom = stacked_bottom(sized, sized.size, top, gap)
  prove 0.0 <= top <= bottom <= request.frame.height and bottom - top <= request.frame.height
  if is_full {
    proof full_block_is_placed(sized.size, bottom, request.frame, request.options)
  }

  Arrangement { lines, height: bottom_if_stacked(sized, top, gap) - top, gap, score: block.score }
}

// Sizes the lines again, since their tops and bottoms only give their heights after rounding.
fn strips_of(lines: [Line], request: Request) -> List<Strip> {
  proved require rules.are_limits_usable(request.words, request.options)
  proved require every line in lines { rules.is_sound_line(line, request) }
  claim stacks.are_strips_of(result, lines, request) and are_in_range(result, request.frame)

  Request { words, frame, options, .. } = request
  var sized = List<Strip>()
  for line in lines {
    prove rules.is_sound_line(line, request)
    sized.push(strips.fit(words, line.start, line.end, frame, options))
  }

  sized
}

// Returns the gap that takes the block to the frame's height, or max_gap if that's less.
fn widened_gap(sized: [Strip], frame: Frame, options: Options) -> F64 {
  proved require are_in_range(sized, frame)
  proved require stacked_bottom(sized, sized.size, 0.0, options.gap) <= frame.height
  claim options.gap <= result <= (options.max_gap else options.gap)
  claim if sized.size < 2 { result == options.gap }
  claim stacked_bottom(sized, sized.size, 0.0, result) <= frame.height
  claim if 2 <= sized.size <= rules.most_lines and result < (options.max_gap else result) {
    frame.height - stacked_bottom(sized, sized.size, 0.0, result) <= 1e-9 * frame.height
  }

  max_gap = options.max_gap else return options.gap
  if sized.size < 2 { return options.gap }
  if bottom_if_stacked(sized, 0.0, max_gap) <= frame.height { return max_gap }

  gaps = F64(sized.size - 1)
  room = frame.height - bottom_if_stacked(sized, 0.0, options.gap)
  proof widening_rounds_little(sized, options.gap, frame)
  used = usable(room, frame, extra => bottom_if_stacked(sized, 0.0, options.gap + extra / gaps))
  proof widening_fills_frame(sized, options.gap, max_gap, used, frame)
  options.gap + used / gaps
}

// Returns where the first line starts.
fn placed_top(sized: [Strip], gap: F64, frame: Frame, options: Options) -> F64 {
  proved require are_in_range(sized, frame) and 0.0 <= gap <= 1e9 and sized.size >= 1
  proved require stacked_bottom(sized, sized.size, 0.0, gap) <= frame.height
  claim 0.0 <= result <= frame.height
    and stacked_bottom(sized, sized.size, result, gap) <= frame.height
  claim rules.is_placed(
    sized.size,
    result,
    stacked_bottom(sized, sized.size, result, gap),
    frame,
    options,
  )

  room = frame.height - bottom_if_stacked(sized, 0.0, gap)
  wanted = match options.placement {
    :top => return 0.0
    :middle => room / 2.0
    :bottom => room
  }

  proof moving_rounds_little(sized, gap, wanted, frame)
  used = usable(wanted, frame, top => bottom_if_stacked(sized, top, gap))
  proof moving_places_block(sized, gap, wanted, used, frame, options)
  used
}

// Returns the x at which the line starts.
fn aligned_left(strip: Strip, request: Request) -> F64 {
  if not strip.is_limited { return 0.0 }
  room = request.frame.width - strip.width
  match request.options.alignment {
    :left => 0.0
    :center => room / 2.0
    :right => room
  }
}

// Returns how much of the room under a block it can be given, where `bottom_after` says where it
// would then end. That's all of it, less a hair if rounding would take the block out of the frame.
// margins.stet explains the numbers.
fn usable(room: F64, frame: Frame, bottom_after: pure fn(F64) -> F64) -> F64 {
  proved require 0.0 <= room <= frame.height

  // If rounding only matters very near the frame's bottom, the hair is a thin one.
  spec rounds_little = every extra: F64 {
    if 0.0 < extra <= room - margins.safe_hair * frame.height {
      bottom_after(extra) <= frame.height
    }
  }

  claim identical(result, 0.0) or (0.0 < result <= room and bottom_after(result) <= frame.height)
  claim if rounds_little { result >= room - margins.thickest_hair * frame.height }

  var steps = 0
  while steps < steps_past_any_room {
    invariant 0 <= steps < 2 * steps_past_any_room
      and if rounds_little { steps <= margins.most_steps }
    decreases 2 * steps_past_any_room - steps

    extra = room - F64(steps) * margins.step * frame.height
    if extra <= 0.0 { break }
    if bottom_after(extra) <= frame.height { return extra }
    prove if steps >= margins.safe_steps { extra <= room - margins.safe_hair * frame.height }
    steps = 2 * steps + 1
  }

  0.0
}

// Returns where the lines would end. This adds in the same order as `stack`, so they round alike.
fn bottom_if_stacked(sized: [Strip], top: F64, gap: F64) -> F64 {
  claim identical(result, stacked_bottom(sized, sized.size, top, gap))

  var bottom = top
  for at, strip in sized {
    bottom = (if at == 0 { top } else { bottom + gap }) + strip.height
  }

  bottom
}

fn stack(sized: [Strip], top: F64, gap: F64, request: Request) -> List<Line> {
  claim result.size == sized.size
  claim every at, line in result {
    identical(
      line,
      sized[at].line_at(aligned_left(sized[at], request), stacks.stacked_top(sized, at, top, gap)),
    )
  }

  var lines = List<Line>()
  for strip in sized {
    line_top = if lines.last() is some(above) { above.bottom + gap } else { top }
    lines.push(strip.line_at(aligned_left(strip, request), line_top))
  }

  lines
}

// It's laid out as `arrange` promises, and still has the block's breaks and score.
pub spec fn is_finished(finished: Arrangement, block: Arrangement, request: Request) -> Bool {
  rules.is_laid_out(finished, request)
    and rules.breaks_of(finished.lines) == rules.breaks_of(block.lines)
    and identical(finished.score, block.score)
}

// Shows that each line is where it was asked to be across the frame.

part of finishing

// With no widening, placing or aligning asked for, a block is finished as the search left it. That
// lets `finish_all` skip the work.
proof fn needs_nothing(block: Arrangement, request: Request) {
  require rules.is_unfinished(block, request), block.height <= request.frame.height
  require request.options.max_gap is none,
    request.options.placement is :top,
    request.options.alignment is :left
  claim is_finished(block, block, request)

  prove every line in block.lines { rules.is_aligned(line, request.frame, request.options) } by {
    prove rules.is_sound_line(line, request)
    prove line.width - request.frame.width <= 1e-12 * request.frame.width
      and 0.0 <= line.width <= 1e50
    left_fits(line, request.frame, request.options)
  }

  prove rules.top_of(block.lines) == 0.0 and rules.bottom_of(block.lines) == block.height
  prove block.height == rules.bottom_of(block.lines) - rules.top_of(block.lines)
  prove rules.is_in_frame(block, request)
}

proof fn left_is_aligned(line: Line, strip: Strip, request: Request) {
  require rules.is_sound_line(line, request), strip.is_in_range(request.frame)
  require identical(line, strip.line_at(aligned_left(strip, request), line.top))
  claim rules.is_aligned(line, request.frame, request.options)

  prove line.width - request.frame.width <= 1e-12 * request.frame.width
    and 0.0 <= line.width <= 1e50

  left_fits(line, request.frame, request.options)
}

proof fn left_fits(line: Line, frame: Frame, options: Options) {
  require 0.0 <= line.width <= 1e50, line.width - frame.width <= 1e-12 * frame.width
  require if line.is_limited and options.alignment is not :left {
    line.width <= frame.width
      and line.left
        == if options.alignment is :center {
          (frame.width - line.width) / 2.0
        } else {
          frame.width - line.width
        }
  } else {
    line.left == 0.0
  }

  claim rules.is_aligned(line, frame, options) by {
    cases line.is_limited
    cases options.alignment
  }
}

// Shows how a block grows or shrinks by a line.

import ../headline { Line }
import ../request { Request }
import ../rules

pub proof fn one_more_line(lines: [Line], height: F64, line: Line, request: Request) {
  require rules.is_block(lines, line.start, height, request), rules.is_sound_line(line, request)
  require line.top == if line.start == 0 { 0.0 } else { height + request.options.gap }
  claim rules.is_block(lines + [line], line.end, line.bottom, request)

  prove (line.start == 0) == lines.is_empty()
  prove 0.0 <= height <= line.top <= line.bottom
}

pub proof fn one_less_line(lines: [Line], end: Int, height: F64, request: Request) {
  require rules.is_block(lines, end, height, request), lines.size > 0

  spec above = lines[..lines.size - 1]
  spec last = lines[lines.size - 1]
  claim rules.is_block(above, last.start, rules.bottom_of(above), request)
  claim last.start < end <= request.words.size and rules.is_between_phrases(request, end)
  claim rules.is_large_enough(request, last.start, end)
  claim rules.skips_no_new_line(request.words, last.start, end)
  claim height == rules.bottom_under(request, rules.bottom_of(above), last.start, end)

  if lines.size > 1 {
    lines_descend(lines, end, 0.0, request.options.gap, height, request, lines.size - 2)
  }

  // The two tops are equal, but may be zeros of different signs.
  spec top = if last.start == 0 { 0.0 } else { rules.bottom_of(above) + request.options.gap }
  spec tall = rules.line_height(request.words, last.start, end, request.frame, request.options)
  prove last.top + tall == top + tall
}

pub proof fn lines_descend(
  lines: [Line],
  end: Int,
  top: F64,
  gap: F64,
  bottom: F64,
  request: Request,
  j: Int,
) {
  require rules.is_stack(lines, end, top, gap, bottom, request),
    0.0 <= gap <= 1e9,
    0 <= j < lines.size
  decreases j
  claim every i in 0..j { lines[i].bottom + gap <= lines[j].top }
  claim every i in 0..j + 1 { lines[i].bottom <= lines[j].bottom }

  if j > 0 {
    lines_descend(lines, end, top, gap, bottom, request, j - 1)
    prove lines[j - 1].top <= lines[j - 1].bottom <= lines[j].top
  }
}

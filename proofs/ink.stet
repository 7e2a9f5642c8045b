// Shows that if a block's lines fit the frame, then so does their words' ink.

import ./blocks
import ../headline { Arrangement, Frame, Line, Word }
import ../request { Request }
import ../rules { ink_bottom, ink_top, rounding }

pub proof fn stays_in_place(arrangement: Arrangement, request: Request) {
  require rules.is_in_frame(arrangement, request), 0.0 <= arrangement.gap <= 1e9

  spec lines = arrangement.lines
  spec gap = arrangement.gap
  claim rules.is_ink_inside(lines, request.words, request.frame)
  claim rules.is_ink_apart(lines, request.words, request.frame, gap)

  prove every line in lines { holds_its_ink(line, request) } by {
    line_holds_its_ink(line, request)
  }

  prove every j in 0..lines.size {
    every i in 0..j { lines[i].bottom + gap <= lines[j].top }
  } by {
    blocks.lines_descend(
      lines,
      request.words.size,
      rules.top_of(lines),
      gap,
      rules.bottom_of(lines),
      request,
      j,
    )
  }

  prove every j, lower in lines {
    every i in 0..j {
      rules.is_clear_of(lines[i], lower, request.words, request.frame, gap)
    }
  } by {
    lines_are_clear(lines[i], lower, gap, request)
  }
}

spec fn holds_its_ink(line: Line, request: Request) -> Bool {
  every at, word in request.words {
    if line.start <= at < line.end {
      ink_top(line, word) + rounding(line, request.frame) >= line.top
        and ink_bottom(line, word) - rounding(line, request.frame) <= line.bottom
    }
  }
}

proof fn lines_are_clear(upper: Line, lower: Line, gap: F64, request: Request) {
  require holds_its_ink(upper, request), holds_its_ink(lower, request)
  require 0.0 <= gap <= 1e9, upper.bottom + gap <= lower.top
  claim rules.is_clear_of(upper, lower, request.words, request.frame, gap)
}

proof fn line_holds_its_ink(line: Line, request: Request) {
  require rules.is_sound_line(line, request), 0.0 <= line.top <= line.bottom <= request.frame.height
  claim holds_its_ink(line, request)

  ascent = rules.natural_ascent(request.words, line.start, line.end)
  descent = rules.natural_descent(request.words, line.start, line.end)
  prove ascent + descent >= request.words[line.start].ascent + request.words[line.start].descent
  extremes_round_little(line, ascent, descent, request.frame)
  prove every at, word in request.words {
    if line.start <= at < line.end {
      ink_top(line, word) + rounding(line, request.frame) >= line.top
        and ink_bottom(line, word) - rounding(line, request.frame) <= line.bottom
    }
  } by {
    word_is_between_extremes(line, word, ascent, descent, request.frame)
  }
}

proof fn word_is_between_extremes(line: Line, word: Word, ascent: F64, descent: F64, frame: Frame) {
  require word.ascent <= ascent <= 1e9, word.descent <= descent <= 1e9, 1e-40 <= line.scale <= 1e19
  require -1e30 <= line.baseline <= 1e30
  claim ink_top(line, word) + rounding(line, frame)
    >= line.baseline - ascent * line.scale + rounding(line, frame)
  claim ink_bottom(line, word) - rounding(line, frame)
    <= line.baseline + descent * line.scale - rounding(line, frame)
}

proof fn extremes_round_little(line: Line, ascent: F64, descent: F64, frame: Frame) {
  require 0.0 <= line.top <= line.bottom <= frame.height, 1e-40 <= line.scale <= 1e19
  require -1e9 <= ascent <= 1e9, -1e9 <= descent <= 1e9, ascent + descent >= 1e-9
  require identical(line.baseline, line.top + ascent * line.scale)
  require identical(line.bottom, line.top + (ascent + descent) * line.scale)

  claim -1e30 <= line.baseline <= 1e30
  claim line.baseline - ascent * line.scale + rounding(line, frame) >= line.top by {
    cases ascent >= 0.0
    cases line.baseline >= 0.0
  }

  claim line.baseline + descent * line.scale - rounding(line, frame) <= line.bottom by {
    cases ascent >= 0.0
    cases descent >= 0.0
    cases line.baseline >= 0.0
  }
}

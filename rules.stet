// The terms that the package's claims are written in. None of this is compiled, and it calls none
// of the code that it describes.

import ./headline { Arrangement, Frame, Line, Options, Word }
import ./request { Request }

// The width of words[start..end] at scale 1, with the spaces between them.
pub spec fn natural_width(words: [Word], start: Int, end: Int) -> F64 {
  if not (0 <= start < end <= words.size) { return 0.0 }
  if end == start + 1 { return words[start].width }
  natural_width(words, start, end - 1) + words[end - 2].space + words[end - 1].width
}

// Where words[at] starts at scale 1, in a line that starts with words[start].
pub spec fn natural_left(words: [Word], start: Int, at: Int) -> F64 {
  if 0 <= start < at <= words.size {
    natural_width(words, start, at) + words[at - 1].space
  } else {
    0.0
  }
}

// A line isn't above max_scale, and never sticks out. It fills the width to within a part in 10^12
// unless it's marked, and it's only marked if it's at max_scale and could otherwise be larger.
pub spec fn fills_width(
  natural: F64,
  scale: F64,
  is_limited: Bool,
  frame: Frame,
  options: Options,
) -> Bool {
  overhang = natural * scale - frame.width
  (if options.max_scale is some(limit) { scale <= limit })
    and overhang <= 1e-12 * frame.width
    and if is_limited {
      options.max_scale is some(limit) and scale == limit and limit < frame.width / natural
    } else {
      -overhang <= 1e-12 * frame.width
    }
}

// The line holds at least one word, has the right size, and doesn't end inside a phrase.
pub spec fn is_sound_line(line: Line, request: Request) -> Bool {
  natural = natural_width(request.words, line.start, line.end)
  line.start < line.end <= request.words.size
    and fills_width(natural, line.scale, line.is_limited, request.frame, request.options)
    and line.width == natural * line.scale
    and line.scale >= request.options.min_scale
    and every phrase in request.phrases { line.end <= phrase.start or line.end >= phrase.end }
}

// The lines hold the first `end` words, once each and in order. They're stacked from 0 down to
// `height`, with the gap between them.
pub spec fn is_block(lines: [Line], end: Int, height: F64, request: Request) -> Bool {
  last = lines.last() else return end == 0 and height == 0.0
  lines[0].start == 0
    and lines[0].top == 0.0
    and last.end == end
    and last.bottom == height
    and (every line in lines {
      is_sound_line(line, request) and 0.0 <= line.top <= line.bottom <= height
    })
    and every i in 1..lines.size {
      lines[i].start == lines[i - 1].end
        and lines[i].top == lines[i - 1].bottom + request.options.gap
    }
}

pub spec fn breaks_of(lines: [Line]) -> [Int] { lines.map(line => Int(line.end)) }

pub spec fn have_different_breaks(arrangements: [Arrangement]) -> Bool {
  every i in 0..arrangements.size {
    every j in 0..i {
      breaks_of(arrangements[i].lines) != breaks_of(arrangements[j].lines)
    }
  }
}

// The terms that the package's claims are written in. None of this is compiled, and it calls none
// of the code that it describes.

import ./headline { Frame, Options, Word }

// The width of words[start..end] at scale 1, with the spaces between them.
pub spec fn natural_width(words: [Word], start: Int, end: Int) -> F64 {
  if not (0 <= start < end <= words.size) { return 0.0 }
  if end == start + 1 { return words[start].width }
  natural_width(words, start, end - 1) + words[end - 2].space + words[end - 1].width
}

// A line isn't above max_scale, and never sticks out. It fills the width to within a part in 10^12
// unless it's marked, and it's only marked if it's at max_scale and could otherwise be larger.
pub spec fn fills_width(
  natural: F64,
  scale: F64,
  is_limited: Bool,
  frame: Frame,
  options: Options,
) -> Bool {
  overhang = natural * scale - frame.width
  (if options.max_scale is some(limit) { scale <= limit })
    and overhang <= 1e-12 * frame.width
    and if is_limited {
      options.max_scale is some(limit) and scale == limit and limit < frame.width / natural
    } else {
      -overhang <= 1e-12 * frame.width
    }
}

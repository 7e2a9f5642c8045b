// Scales a run of words to the frame's width, and stacks such runs into a block.

import ./headline { Frame, Line, Options, Word }

// A line that has its size, but has no place in a block yet. Its lengths are already scaled.
pub data Strip {
  start: Size,
  end: Size,
  scale: F64,
  width: F64,
  ascent: F64,
  height: F64,
  is_limited: Bool,
}

// Scales words[start..end] to the frame's width, or as near to it as max_scale allows.
pub fn fit(words: [Word], start: Size, end: Size, frame: Frame, options: Options) -> Strip {
  require start < end <= words.size

  first = words[start]
  var width: F64 = first.width, ascent: F64 = first.ascent, descent: F64 = first.descent
  for at in start + 1..end {
    width = width + words[at - 1].space + words[at].width
    ascent = max(ascent, words[at].ascent)
    descent = max(descent, words[at].descent)
  }

  full_scale = frame.width / width
  scale = if options.max_scale is some(limit) { min(full_scale, limit) } else { full_scale }
  Strip {
    start,
    end,
    scale,
    width: width * scale,
    ascent: ascent * scale,
    height: (ascent + descent) * scale,
    is_limited: scale < full_scale,
  }
}

// Places the strip under the lines before it, which reach down to `above`.
pub fn Strip.place(self, above: F64, options: Options) -> Line {
  top = if @start == 0 { 0.0 } else { above + options.gap }
  Line {
    start: @start,
    end: @end,
    scale: @scale,
    width: @width,
    top,
    baseline: top + @ascent,
    bottom: top + @height,
    is_limited: @is_limited,
  }
}

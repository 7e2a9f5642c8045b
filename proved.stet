// Rules about more than one call. Nothing calls these, and they're only here to be proved.

import ./headline { Frame, Line, Options, Phrase, Word }
import ./request { Request }
import ./rules

// The height that `too_tall` names is just what the text needs: it's set in any frame of the same
// width that's at least that high, and in no other.
pub fn is_needed_height_exact(
  words: [Word],
  low: Frame,
  other: Frame,
  options: Options,
  phrases: [Phrase],
) -> Bool {
  require other.width == low.width
  claim result

  spec first = Request { words, phrases, frame: low, options }
  spec second = Request { words, phrases, frame: other, options }
  prove every lines: List<Line> { rules.is_way(lines, first) == rules.is_way(lines, second) } by {
    prove every line in lines {
      rules.is_sound_line(line, first) == rules.is_sound_line(line, second)
    }
  }

  _ = headline.arrange(words, low, options, phrases) catch problem {
    :too_tall(needed) = problem else return true
    _ = headline.arrange(words, other, options, phrases) catch _ { return other.height < needed }
    return other.height >= needed
  }

  true
}

// Rules about more than one call. Nothing calls these, and they're only here to be proved.

import ./formula
import ./headline { Frame, Line, Options, Phrase, Word }
import ./proofs/line_inputs
import ./request { Request }
import ./rules

// The height that `too_tall` names is just what the text needs: it's set in any frame of the same
// width that's at least that high, and in no other.
pub fn is_needed_height_exact(
  words: [Word],
  low: Frame,
  other: Frame,
  options: Options,
  phrases: [Phrase],
) -> Bool {
  require other.width == low.width
  claim result

  spec first = Request { words, phrases, frame: low, options }
  spec second = Request { words, phrases, frame: other, options }
  prove every lines: List<Line> { rules.is_way(lines, first) == rules.is_way(lines, second) } by {
    prove every line in lines {
      rules.is_sound_line(line, first) == rules.is_sound_line(line, second)
    }
  }

  _ = headline.arrange(words, low, options, phrases) catch problem {
    :too_tall(needed) = problem else return true
    _ = headline.arrange(words, other, options, phrases) catch _ { return other.height < needed }
    return other.height >= needed
  }

  true
}

// Whichever words start a new line, an arrangement with the same breaks has the very same score.
pub fn is_score_unchanged(
  words: [Word],
  with_new_lines: [Word],
  frame: Frame,
  options: Options,
  phrases: [Phrase],
) -> Bool {
  proved require rules.differ_only_in_new_lines(words, with_new_lines)
  claim result

  spec first = Request { words, phrases, frame, options }
  spec second = Request { ..first, words: with_new_lines }
  before = headline.arrange(words, frame, options, phrases) catch _ { return true }
  after = headline.arrange(with_new_lines, frame, options, phrases) catch _ { return true }
  for one in before {
    proof line_inputs.same_sums(rules.breaks_of(one.lines), first, second)
    for other in after {
      if one.breaks() == other.breaks() and one.score.bits() != other.score.bits() { return false }
    }
  }

  true
}

// At a height weight above 2 or 20, the first choice scores no worse than the first choice at that
// lower weight would.
pub fn is_no_worse_when_raised(
  words: [Word],
  frame: Frame,
  lower: Options,
  raised: Options,
  phrases: [Phrase],
) -> ProofOnly<Bool> {
  proved require rules.differ_only_in_height_weight(lower, raised)
  require lower.height_weight == 2.0 or lower.height_weight == 20.0
  require lower.height_weight < raised.height_weight
  claim result

  before = headline.arrange(words, frame, lower, phrases) catch _ { return proof_only(true) }
  after = headline.arrange(words, frame, raised, phrases) catch _ { return proof_only(false) }
  proof_only(
    after[0].score <= formula.score(rules.breaks_of(before[0].lines), words, frame, raised)
  )
}

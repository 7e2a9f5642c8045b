// Breaks a short text into lines that are each scaled to the full width of a frame, as on a poster.
//
// All lengths are in one unit, which is the caller's choice. The origin is the frame's top left
// corner, and y grows downward.

pub module

import ./finishing
import ./formula
import ./proofs/faults
import ./proofs/layouts
import ./ranking
import ./request { Request }
import ./reruns
import ./rules
import ./scoring

// These ranges keep out NaN and infinity, and numbers that would overflow when they're multiplied.
pub type Positive = F64 where 1e-9 <= it <= 1e9
pub type Distance = F64 where 0.0 <= it <= 1e9
pub type Offset = F64 where -1e9 <= it <= 1e9

pub type Count = Int where it >= 1

// A word as it measures at scale 1. Measure all the words at the same font size.
pub data Word {
  width: Positive,
  // The space after the word, which is dropped at the end of a line.
  space: Distance,
  // How far the word reaches above and below its baseline. A dash has a negative descent.
  ascent: Offset,
  descent: Offset,
  // How large the word should be beside the others: 3 asks for three times the size of a 1.
  // However light it is, it asks for at least half the size that it would with no weights.
  weight: Positive = 1.0,
  // The word's line stops growing at this scale, as it does at the block's max_scale.
  max_scale: Positive? = none,
  // The word has to be the first on its line. Others may follow it there.
  starts_line: Bool = false,
} where ascent + descent >= 1e-9

// Makes a word from numbers that haven't been checked. Returns none if a Word can't have them, as
// when it's blank.
pub fn Word.from_measurements(width: F64, space: F64, ascent: F64, descent: F64) -> Word? {
  claim never panics

  // It accepts all that any Word can have, and changes nothing.
  claim every word: Word {
    if rules.has_measurements(word, width, space, ascent, descent) { result is not none }
  }

  claim if result is some(word) {
    rules.has_measurements(word, width, space, ascent, descent)
      and word.weight == 1.0
      and word.max_scale is none
      and not word.starts_line
  }

  if ascent + descent < 1e-9 { return none }
  Word {
    width: try Positive.of(width),
    space: try Distance.of(space),
    ascent: try Offset.of(ascent),
    descent: try Offset.of(descent),
  }
}

// Keeps words[start..end] on one line. Phrases that share a word all end up on the same line.
pub data Phrase { start: Size, end: Size } where start <= end

pub data Frame { width: Positive, height: Positive }

// Where a block that's short goes in the frame.
pub type Placement = top | middle | bottom

// Where a limited line goes across the frame.
pub type Alignment = left | center | right

pub data Options {
  // The most arrangements to return.
  count: Count = 5,
  // The room between one line's bottom and the next one's top. It isn't scaled.
  gap: Distance = 0.0,
  // How much reaching the frame's height counts against giving each word its size.
  height_weight: Distance = 2.0,
  // A line that would have to be smaller than this to fit the width is never used.
  min_scale: Distance = 0.0,
  // A line stops growing at this scale, and is then marked as limited.
  max_scale: Positive? = none,
  // How many unfinished arrangements the search follows at once. Time grows in proportion.
  breadth: Count = 256,
  // A block's gaps all widen until it reaches the frame's height, or they reach this.
  max_gap: Distance? = none,
  placement: Placement = :top,
  alignment: Alignment = :left,
}
  where (max_scale is none or (max_scale is some(limit) and min_scale <= limit))
    and (max_gap is none or (max_gap is some(widest) and gap <= widest))

// Holds words[start..end]. Draw them from x = `left`, at `scale` times the size they were measured
// at.
pub data Line {
  start: Size,
  end: Size,
  scale: F64,
  // It's 0 unless the line is limited.
  left: F64 = 0.0,
  width: F64,
  top: F64,
  baseline: F64,
  bottom: F64,
  // The line is at the block's max_scale or a word's, which leaves it short of the frame's width.
  is_limited: Bool,
}

// One way to set the text. A lower score is better.
pub data Arrangement {
  lines: List<Line>,
  // From its first line's top to its last line's bottom.
  height: F64,
  // The gap between its lines, after widening. With fewer than two lines, it's the ordinary gap.
  gap: F64,
  score: F64,
}

pub type Problem =
  | too_tall(F64)  // It holds the least height of a frame that the text would fit in.
  | too_wide(Phrase)  // These words can't be parted, and are wider than the frame at min_scale.
  | limit_too_small(Size)  // The word at this position has a max_scale that's below min_scale.
  | phrase_past_end(Phrase)  // The phrase goes on past the text's last word.
  | break_in_phrase(Size)  // The word at this position starts a line, but a phrase forbids that.

Problem is Shown {
  fn text(self) -> Text {
    match self {
      :too_tall(needed) => "the text needs a frame that's at least {needed} high"
      :too_wide(run) => "words {run.start}..{run.end} are wider than the frame at min_scale"
      :limit_too_small(at) => "the max_scale of word {at} is below min_scale"
      :phrase_past_end(phrase) => "the phrase {phrase.start}..{phrase.end} runs past the last word"
      :break_in_phrase(at) => "word {at} starts a new line, but it's inside a phrase"
    }
  }
}

// Returns ways to set the words as a solid block in the frame, best first. There's at least one.
// Unless a phrase runs past the last word, it only fails if there's no way at all.
pub fn arrange(
  words: [Word],
  frame: Frame,
  options: Options = Options {},
  phrases: [Phrase] = [],
) -> List<Arrangement> fails Problem {
  spec asked = Request { words, phrases, frame, options }

  // It always ends. It can only panic if a logarithm isn't finite, which no test has seen.
  claim never panics except [scoring.log_of]
  claim terminates

  // Each arrangement stacks all the words inside the frame, in order and with no phrase broken.
  // Each line fills the width or is limited, and the block is widened and placed as was asked.
  claim if succeeds {
    every each in result { rules.is_laid_out(each, asked) }
  }

  // The words themselves stay inside the frame, and the gap apart from those of other lines.
  claim if succeeds {
    every each in result {
      rules.is_ink_inside(each.lines, words, frame)
        and rules.is_ink_apart(each.lines, words, frame, each.gap)
    }
  }

  // No word is larger than its own limit, and each that has to start a line does.
  claim if succeeds {
    every each in result {
      rules.keeps_own_limits(each.lines, words) and rules.has_new_lines(each.lines, words)
    }
  }

  // There are from 1 to `count` arrangements, and no two have the same breaks.
  claim if succeeds { 1 <= result.size <= options.count }
  claim if succeeds {
    every i in 0..result.size {
      every j in 0..i { result[i].breaks() != result[j].breaks() }
    }
  }

  // Every score is a number, and the lowest comes first.
  claim if succeeds {
    (every each in result { each.score >= 0.0 })
      and every i in 1..result.size { result[i - 1].score <= result[i].score }
  }

  // A score goes by the breaks, and not by which of them were asked for, as proved.stet shows.
  claim if succeeds {
    every each in result { formula.is_scored(each, asked) }
  }

  // The first choice is the best that any run of the search found. From that, proved.stet shows
  // that raising the height weight never gives a worse one.
  claim if succeeds {
    reruns.is_found_by_any_run(rules.breaks_of(result[0].lines), asked)
  }

  claim if succeeds {
    every breaks: List<Int> {
      if reruns.is_found_by_any_run(breaks, asked) {
        result[0].score <= formula.score(breaks, words, frame, options)
      }
    }
  }

  // A text is set whenever there's a way to fit it, unless a phrase runs past its end.
  spec are_phrases_inside = rules.are_phrases_inside(asked)
  claim succeeds == (are_phrases_inside and rules.can_fit(asked))

  // These three faults are always refused, in this order, and the refusal names what's at fault.
  claim (fails :phrase_past_end(_)) == not are_phrases_inside
  claim if fails :phrase_past_end(phrase) {
    phrases.has(phrase) and rules.is_past_end(phrase, words)
  }

  spec are_limits_usable = rules.are_limits_usable(words, options)
  claim (fails :limit_too_small(_)) == (are_phrases_inside and not are_limits_usable)
  claim if fails :limit_too_small(at) { rules.is_first_limit_too_small(at, asked) }

  claim (fails :break_in_phrase(_))
    == (are_phrases_inside and are_limits_usable and not rules.are_new_lines_usable(asked))
  claim if fails :break_in_phrase(at) { rules.is_first_break_in_phrase(at, asked) }

  // Words that are called too wide really stick out, so that no taller frame would do.
  claim if fails :too_wide(run) {
    rules.is_first_too_wide(run, asked)
      and rules.sticks_out(asked, run.start, run.end)
      and rules.has_no_way(asked)
  }

  // A text that's called too tall needs just the height that's named.
  claim if fails :too_tall(needed) {
    needed > frame.height and rules.is_least_height(needed, asked)
  }

  request = Request { words, phrases, frame, options }
  if request.first_fault() is some(problem) {
    proof faults.leave_no_way(problem, request)
    fail problem
  }

  best = ranking.best_that_fit(reruns.arrangements(request), request)
  finished = finishing.finish_all(best, request)
  proof layouts.keep_each_word(finished, request)
  finished
}

// Returns the position of the word after each line, so the last is the number of words.
pub fn Arrangement.breaks(self) -> List<Size> {
  claim result.size == @lines.size
  claim every at, line in @lines { result[at] == line.end }

  @lines.map(line => line.end)
}

// Returns the x at which each of the line's words starts. Pass all the words that were arranged.
pub fn Line.word_lefts(self, words: [Word]) -> List<F64> {
  require @start <= @end <= words.size

  claim result.size == @end - @start
  claim every at in @start..@end {
    identical(result[at - @start], @left + rules.natural_left(words, @start, at) * @scale)
  }

  // This adds in the same order as a line's width does, so that the two round alike.
  var lefts = List<F64>(), offset = 0.0
  for at in @start..@end {
    invariant identical(offset, rules.natural_left(words, @start, at)) and lefts.size == at - @start

    lefts.push(@left + offset * @scale)
    offset = offset + words[at].width + words[at].space
  }

  lefts
}

// Tries the rules in NOTES.md on any numbers that the types allow, however extreme.

import headline { Frame, Options, Phrase, Placement, Word }
import ./helpers { expect_rules }

type Words = List<Word> where it.size <= 12

test "the rules hold for any measurements" (
  drawn: Words,
  has_own_limits: Bool,
  has_new_lines: Bool,
  frame: Frame,
  options: Options,
  cuts: [(u8, u8)],
) {
  // Among a dozen limits, one is often below min_scale, and that refusal would hide the rest.
  // Likewise, new lines would leave few long lines to try.
  words = drawn.map(word => Word {
    ..word,
    max_scale: if has_own_limits { word.max_scale } else { none },
    starts_line: has_new_lines and word.starts_line,
  })

  phrases = cuts.first_items(2).map(((a, b)) => {
    start = Int(a) % (words.size + 1)
    Phrase { start, end: min(start + Int(b) % 4, words.size) }
  })

  found = headline.arrange(words, frame, options, phrases) catch problem {
    match problem {
      :too_tall(needed) => { expect needed > frame.height and needed.is_finite() }
      :too_wide(run) => {
        expect run.start < run.end <= words.size and options.min_scale > 0.0
      }
      :limit_too_small(at) => {
        expect words[at].max_scale is some(own) and own < options.min_scale
      }
      :break_in_phrase(at) => {
        expect words[at].starts_line and phrases.any(phrase => phrase.start < at < phrase.end)
      }
      :phrase_past_end(_) => panic("every phrase is inside the text")
    }

    return
  }

  expect_rules(found, words, frame, options, phrases)
}

// Returns a word for each corner of the ranges, including ink that's far from its baseline.
fn extreme_words() -> List<Word> {
  var words = List<Word>()
  for (ascent, descent) in [(1e-9, 0.0), (1e9, 1e9), (1e9, -1e9 + 2e-7), (-1e9 + 2e-7, 1e9)] {
    for (width, space) in [(1e-9, 0.0), (1e-9, 1e9), (1e9, 0.0), (1e9, 1e9)] {
      for weight in [1e-9, 1e9] { words.push(Word { width, space, ascent, descent, weight }) }
    }
  }

  words
}

// A logarithm that isn't finite is the one panic that the proofs leave open.
test "the rules hold at every corner of the ranges" {
  frame = Frame { width: each(1e-9, 1e9), height: each(1e-9, 1e9) }
  limits: List<headline.Positive?> = [none, 1e-9, 1e9]
  options = Options { gap: each(0.0, 1e9), max_scale: each(limits), height_weight: 1e9 }
  finished = Options { ..options, max_gap: 1e9, placement: each(Placement.all), alignment: :right }
  expect_rules_at_corners(frame, options)
  expect_rules_at_corners(frame, finished)
}

fn expect_rules_at_corners(frame: Frame, options: Options) {
  extremes = extreme_words()
  for at, word in extremes {
    texts: List<List<Word>> = [[word], [word, word], [word, extremes[extremes.size - 1 - at], word]]
    for words in texts {
      found = headline.arrange(words, frame, options) catch :too_tall(needed) {
        expect needed > frame.height and needed.is_finite()
        continue
      }

      expect_rules(found, words, frame, options, [])
    }
  }
}

// Tries the rules in NOTES.md on any numbers that the types allow, however extreme.

import headline { Frame, Options, Phrase, Word }
import ./helpers { expect_rules }

type Words = List<Word> where it.size <= 12

test "the rules hold for any measurements" (
  words: Words,
  frame: Frame,
  options: Options,
  cuts: [(u8, u8)],
) {
  phrases = cuts.first_items(2).map(((a, b)) => {
    start = Int(a) % (words.size + 1)
    Phrase { start, end: min(start + Int(b) % 4, words.size) }
  })

  found = headline.arrange(words, frame, options, phrases) catch problem {
    match problem {
      :too_tall(needed) => { expect needed > frame.height and needed.is_finite() }
      :too_wide(run) => {
        expect run.start < run.end <= words.size and options.min_scale > 0.0
      }
      :phrase_past_end(_) => panic("every phrase is inside the text")
    }

    return
  }

  expect_rules(found, words, frame, options, phrases)
}

// Worked cases of texts that are too long for the search to follow every arrangement.

import headline { Frame, Options, Phrase, Word }
import ./helpers { expect_rules, measured }

const passage =
  "IT WAS THE BEST** OF TIMES IT WAS THE WORST** OF TIMES IT WAS THE AGE OF WISDOM* AGAIN "

test "95 words come within a hundredth of the frame's height, if that's given weight" {
  words = measured(passage.repeat(5))
  frame = Frame { width: 600.0, height: each(200.0, 900.0, 5000.0) }
  options = Options { gap: 4.0, height_weight: 20.0 }
  phrases = [Phrase { start: 3, end: 6 }, Phrase { start: 40, end: 44 }]
  found = headline.arrange(words, frame, options, phrases)
  expect_rules(found, words, frame, options, phrases)
  expect found.size == 5 and found[0].height > 0.99 * frame.height
}

test "95 words are widened to the frame's height, or placed if they're still short" {
  words = measured(passage.repeat(5))
    .map(word => Word { ..word, max_scale: if word.weight > 1.0 { none } else { 30.0 } })
  frame = Frame { width: 600.0, height: each(900.1, 5000.3) }
  options = Options { gap: 4.1, max_gap: 12.3, placement: :bottom, alignment: :center }
  expect_rules(headline.arrange(words, frame, options), words, frame, options, [])
}

test "95 words with new lines come within a hundredth of the frame's height too" {
  var words = measured(passage.repeat(5))
  for at in [19, 38, 39, 94] { words[at].starts_line = true }
  frame = Frame { width: 600.0, height: each(500.0, 900.0, 5000.0) }
  options = Options { gap: 4.0, height_weight: 20.0 }
  phrases = [Phrase { start: 19, end: 22 }]
  found = headline.arrange(words, frame, options, phrases)
  expect_rules(found, words, frame, options, phrases)
  expect found.size == 5 and found[0].height > 0.99 * frame.height
}

// Words that are all alike give many arrangements whose heights differ only by rounding.
test "a long text fits in just the height that a refusal names, and in no less" {
  words = measured("ECHO ".repeat(each(29, 40)))
  options = Options { gap: 0.1, min_scale: 3.3, breadth: each(1, 256) }
  _ = headline.arrange(
    words,
    Frame { width: 100.0, height: 1.0 },
    options,
  ) catch :too_tall(needed) {
    frame = Frame { width: 100.0, height: needed }
    expect_rules(headline.arrange(words, frame, options), words, frame, options, [])
    lower = Frame { width: 100.0, height: needed.nextafter(0.0) }
    expect headline.arrange(words, lower, options) fails :too_tall(_)
    return
  }

  panic("the text can't fit in a height of 1")
}

// Words that are kept on one line.

import headline { Frame, Options, Phrase }
import ./helpers { abc, broken, frame_of, measured }

// Returns every arrangement of "A B C D" that keeps the phrases together.
fn all_with(phrases: [Phrase]) -> List<Text> {
  frame = Frame { width: 1.0, height: 100.0 }
  found = headline.arrange(measured("A B C D"), frame, Options { count: 100 }, phrases)
  found.map(each => broken("A B C D", each)).sorted()
}

test "a phrase stays on one line, which it may share" {
  expect all_with([Phrase { start: 1, end: 3 }])
    == ["A / B C / D", "A / B C D", "A B C / D", "A B C D"]
}

test "phrases that overlap are joined, and phrases that only touch aren't" {
  expect all_with([Phrase { start: 1, end: 3 }, Phrase { start: 0, end: 2 }])
    == ["A B C / D", "A B C D"]
  expect all_with([Phrase { start: 2, end: 4 }, Phrase { start: 0, end: 2 }])
    == ["A B / C D", "A B C D"]
}

test "a phrase of one word or none changes nothing" {
  expect all_with([Phrase { start: 1, end: 2 }, Phrase { start: 4, end: 4 }]) == all_with([])
}

test "a phrase that runs past the last word is refused" {
  expect all_with([Phrase { start: 3, end: 5 }]) fails :phrase_past_end(Phrase { start: 3, end: 5 })
}

test "an empty phrase may be at the end of the text, but not past it" {
  words = abc()
  frame = frame_of(170.0)
  options = Options { gap: 5.0 }
  expect headline.arrange(words, frame, options, [Phrase { start: 3, end: 3 }])
    == headline.arrange(words, frame, options)

  past = Phrase { start: 4, end: 4 }
  expect headline.arrange(words, frame, options, [past]) fails :phrase_past_end(named)
    and named == past
}

test "phrases that share a word are too wide together, though either would fit alone" {
  words = abc()
  frame = frame_of(170.0)
  phrases = [Phrase { start: 0, end: 2 }, Phrase { start: 1, end: 3 }]
  at_11 = Options { gap: 5.0, min_scale: 11.0 }
  expect headline.arrange(words, frame, at_11, phrases) fails :too_wide(Phrase { start: 0, end: 3 })
  for phrase in phrases {
    expect not headline.arrange(words, frame, at_11, [phrase]).is_empty()
  }

  at_10 = Options { gap: 5.0, min_scale: 10.0 }
  [only] = headline.arrange(words, frame, at_10, phrases) else panic("not just one")
  expect only.lines.map(line => line.scale.to_fixed(3)) == ["10.909"]
}

import headline { Frame, Line, Options, Phrase, Problem, Word }
import ./helpers { abc, broken, capitals, frame_of, measured, scored }

fn best(text: Str, frame: Frame, options: Options = Options {}) -> Text {
  broken(text, headline.arrange(measured(text), frame, options)[0])
}

test "each line has its scale and its baseline" {
  frame = Frame { width: 60.0, height: 44.0 }
  block = headline.arrange(measured("GO** ON UP"), frame, Options { gap: 2.0 })[0]
  expect block.height == 44.0
  expect block.lines == [
    Line {
      start: 0,
      end: 1,
      scale: 30.0,
      width: 60.0,
      top: 0.0,
      baseline: 30.0,
      bottom: 30.0,
      is_limited: false,
    },
    Line {
      start: 1,
      end: 3,
      scale: 12.0,
      width: 60.0,
      top: 32.0,
      baseline: 44.0,
      bottom: 44.0,
      is_limited: false,
    },
  ]
}

test "the important word is the one that's made large" {
  frame = Frame { width: 90.0, height: 35.0 }
  expect best("MAKE** MORE ROOM", frame) == "MAKE** / MORE ROOM"
  expect best("MAKE MORE ROOM**", frame) == "MAKE MORE / ROOM**"
}

test "a taller frame gets more lines" {
  text = "WORK HARD PLAY NICE"
  expect best(text, Frame { width: 90.0, height: 5.0 }) == text
  expect best(text, Frame { width: 90.0, height: 21.0 }) == "WORK HARD / PLAY NICE"
  expect best(text, Frame { width: 90.0, height: 90.0 }) == "WORK / HARD / PLAY / NICE"
}

test "a greater height weight gives up emphasis for a fuller frame" {
  text = "WORK* HARD* PLAY NICE"
  frame = Frame { width: 90.0, height: 90.0 }
  expect best(text, frame, Options { height_weight: 0.0 }) == "WORK* / HARD* / PLAY NICE"
  expect best(text, frame, Options { height_weight: 100.0 }) == "WORK* / HARD* / PLAY / NICE"
}

// At 1,000 the search runs three times, and each run finds all four.
test "a height weight reorders a short text's arrangements, and each is there once" {
  words = abc()
  frame = frame_of(170.0)
  at_0 = headline.arrange(words, frame, Options { gap: 5.0, height_weight: 0.0 })
  expect scored("A B C", at_0)
    == ["A / B / C: 0.180", "A B / C: 0.384", "A / B C: 0.828", "A B C: 1.770"]

  at_1000 = headline.arrange(words, frame, Options { gap: 5.0, height_weight: 1000.0 })
  expect scored("A B C", at_1000, places: 2)
    == ["A / B / C: 176.65", "A / B C: 530.24", "A B / C: 676.85", "A B C: 937.60"]
}

test "a frame that's too low is refused, with the height that would do" {
  words = measured("NO ROOM")
  expect headline.arrange(words, Frame { width: 70.0, height: 9.9 }) fails :too_tall(needed)
    and needed == 10.0
  expect headline.arrange(words, Frame { width: 70.0, height: 10.0 }).size == 1
}

test "a text with no words has one arrangement, with no lines" {
  [only] = headline.arrange([], Frame { width: 1.0, height: 1.0 }) else panic("not just one")
  expect only.lines.is_empty() and only.height == 0.0 and only.score.is_finite()
}

// Returns every arrangement of "A B C D" that keeps the phrases together.
fn all_with(phrases: [Phrase]) -> List<Text> {
  frame = Frame { width: 1.0, height: 100.0 }
  found = headline.arrange(measured("A B C D"), frame, Options { count: 100 }, phrases)
  found.map(each => broken("A B C D", each)).sorted()
}

test "a phrase stays on one line, which it may share" {
  expect all_with([Phrase { start: 1, end: 3 }])
    == ["A / B C / D", "A / B C D", "A B C / D", "A B C D"]
}

test "phrases that overlap are joined, and phrases that only touch aren't" {
  expect all_with([Phrase { start: 1, end: 3 }, Phrase { start: 0, end: 2 }])
    == ["A B C / D", "A B C D"]
  expect all_with([Phrase { start: 2, end: 4 }, Phrase { start: 0, end: 2 }])
    == ["A B / C D", "A B C D"]
}

test "a phrase of one word or none changes nothing" {
  expect all_with([Phrase { start: 1, end: 2 }, Phrase { start: 4, end: 4 }]) == all_with([])
}

test "a phrase that runs past the last word is refused" {
  expect all_with([Phrase { start: 3, end: 5 }]) fails :phrase_past_end(Phrase { start: 3, end: 5 })
}

test "an empty phrase may be at the end of the text, but not past it" {
  words = abc()
  frame = frame_of(170.0)
  options = Options { gap: 5.0 }
  expect headline.arrange(words, frame, options, [Phrase { start: 3, end: 3 }])
    == headline.arrange(words, frame, options)

  past = Phrase { start: 4, end: 4 }
  expect headline.arrange(words, frame, options, [past]) fails :phrase_past_end(named)
    and named == past
}

test "phrases that share a word are too wide together, though either would fit alone" {
  words = abc()
  frame = frame_of(170.0)
  phrases = [Phrase { start: 0, end: 2 }, Phrase { start: 1, end: 3 }]
  at_11 = Options { gap: 5.0, min_scale: 11.0 }
  expect headline.arrange(words, frame, at_11, phrases) fails :too_wide(Phrase { start: 0, end: 3 })
  for phrase in phrases {
    expect not headline.arrange(words, frame, at_11, [phrase]).is_empty()
  }

  at_10 = Options { gap: 5.0, min_scale: 10.0 }
  [only] = headline.arrange(words, frame, at_10, phrases) else panic("not just one")
  expect only.lines.map(line => line.scale.to_fixed(3)) == ["10.909"]
}

test "a line that reaches max_scale stops there, and is marked" {
  frame = Frame { width: 100.0, height: 30.0 }
  block = headline.arrange(measured("I**** UNDERSTAND"), frame, Options { max_scale: 20.0 })
      .first_where(each => each.lines.size == 2)
    else panic("two lines fit")
  expect block.lines.map(line => (line.scale, line.width, line.is_limited))
    == [(20.0, 20.0, true), (10.0, 100.0, false)]
}

test "no line is smaller than min_scale, even if that makes the text too tall" {
  frame = Frame { width: 70.0, height: 20.0 }
  expect best("NO ROOM", frame, Options { min_scale: 10.0 }) == "NO ROOM"
  expect best("NO ROOM", frame, Options { min_scale: 10.5 }) fails :too_tall(needed)
    and needed == 52.5
}

// 0.7 * 30 is 21, but 21 / 0.7 rounds to just over 30.
test "a line that fills the width exactly at max_scale isn't marked" {
  words = [Word { width: 0.7, space: 0.0, ascent: 1.0, descent: 0.0 }]
  block =
    headline.arrange(words, Frame { width: 21.0, height: 30.0 }, Options { max_scale: 30.0 })[0]
  expect block.lines.map(line => (line.scale, line.width, line.is_limited)) == [(30.0, 21.0, false)]
}

// 1.1 * 30 is 33, but 33 / 1.1 rounds to just under 30.
test "a line that fills the width exactly at min_scale is set" {
  words = [Word { width: 1.1, space: 0.0, ascent: 1.0, descent: 0.0 }]
  block =
    headline.arrange(words, Frame { width: 33.0, height: 30.0 }, Options { min_scale: 30.0 })[0]
  expect block.lines.map(line => (line.scale, line.width, line.is_limited)) == [(30.0, 33.0, false)]
}

test "a word or a phrase that's too wide at min_scale is named" {
  words = measured("A LONG WAIT")
  frame = Frame { width: 8.0, height: 100.0 }
  expect headline.arrange(words, frame, Options { min_scale: 3.0 }) fails :too_wide(Phrase {
    start: 1,
    end: 2,
  })

  expect headline.arrange(words, frame, Options { min_scale: 1.0 }, [
    Phrase { start: 1, end: 3 },
  ]) fails :too_wide(Phrase { start: 1, end: 3 })
}

test "the defaults are the ones that the README lists" {
  expect Options {} == Options {
    count: 5,
    gap: 0.0,
    max_scale: none,
    min_scale: 0.0,
    height_weight: 2.0,
    breadth: 256,
    max_gap: none,
    placement: :top,
    alignment: :left,
  }

  expect Word { width: 1.0, space: 0.0, ascent: 1.0, descent: 0.0 } == Word {
    width: 1.0,
    space: 0.0,
    ascent: 1.0,
    descent: 0.0,
    weight: 1.0,
    max_scale: none,
    starts_line: false,
  }
}

test "the README's example gives the sizes and baselines that it shows" {
  words = capitals([(1.8, 1.0), (2.0, 1.0), (2.9, 3.0), (2.6, 1.0), (3.1, 1.0)])
  frame = Frame { width: 400.0, height: 250.0 }
  block = headline.arrange(words, frame, Options { gap: 10.0 }, [Phrase { start: 3, end: 5 }])[0]
  expect broken("WE ALL LOVE NEW YORK", block) == "WE ALL / LOVE / NEW YORK"
  expect block.lines.map(line => "{line.scale.to_fixed(1)} at {line.baseline.to_fixed(1)}")
    == ["96.4 at 70.4", "137.9 at 181.1", "66.1 at 239.3"]
}

test "each refusal says what's wrong" {
  expect "{Problem.too_tall(52.5)}" == "the text needs a frame that's at least 52.5 high"
  expect "{Problem.too_wide(Phrase { start: 1, end: 3 })}"
    == "words 1..3 are wider than the frame at min_scale"
  expect "{Problem.limit_too_small(2)}" == "the max_scale of word 2 is below min_scale"
  expect "{Problem.phrase_past_end(Phrase { start: 3, end: 5 })}"
    == "the phrase 3..5 runs past the last word"
  expect "{Problem.break_in_phrase(4)}" == "word 4 starts a new line, but it's inside a phrase"
}

test "equal limits set every line at one scale" {
  options = Options { min_scale: 2.0, max_scale: 2.0 }
  found = headline.arrange(measured("AA B C"), Frame { width: 6.0, height: 4.0 }, options)
  expect found.map(each => each.lines.map(line => (line.end, line.scale, line.is_limited)))
    == [[(1, 2.0, true), (3, 2.0, false)]]
}

test "the README's finished poster is where it says" {
  var words = capitals([(2.2, 1.0), (3.7, 3.0), (4.5, 3.0)])
  words[0].max_scale = 60.0
  options = Options { gap: 10.0, max_gap: 40.0, placement: :middle, alignment: :center }
  poster = headline.arrange(words, Frame { width: 400.0, height: 300.0 }, options)[0]
  expect poster.lines.map(
    line => [line.scale, line.left, line.baseline].map(x => x.to_fixed(1)).join(" ")
  ) == ["60.0 134.0 60.0", "108.1 0.0 178.9", "88.9 0.0 283.8"]
}

test "the README's cover keeps its byline apart" {
  text = "MOBY DICK BY HERMAN MELVILLE"
  var words = capitals([(3.3, 1.0), (2.7, 1.0), (1.5, 1.0), (4.9, 1.0), (5.3, 1.0)])
  frame = Frame { width: 400.0, height: 120.0 }
  options = Options { gap: 10.0 }
  expect broken(text, headline.arrange(words, frame, options)[0])
    == "MOBY DICK BY / HERMAN MELVILLE"

  words[2].starts_line = true
  expect broken(text, headline.arrange(words, frame, options)[0])
    == "MOBY DICK / BY HERMAN MELVILLE"
}

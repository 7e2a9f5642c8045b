// The plainest worked cases: a block's lines, its size limits, and the refusals.

import headline { Frame, Line, Options, Phrase, Problem, Word }
import ./helpers { best, measured }

test "each line has its scale and its baseline" {
  frame = Frame { width: 60.0, height: 44.0 }
  block = headline.arrange(measured("GO** ON UP"), frame, Options { gap: 2.0 })[0]
  expect block.height == 44.0
  expect block.lines == [
    Line {
      start: 0,
      end: 1,
      scale: 30.0,
      width: 60.0,
      top: 0.0,
      baseline: 30.0,
      bottom: 30.0,
      is_limited: false,
    },
    Line {
      start: 1,
      end: 3,
      scale: 12.0,
      width: 60.0,
      top: 32.0,
      baseline: 44.0,
      bottom: 44.0,
      is_limited: false,
    },
  ]
}

test "the important word is the one that's made large" {
  frame = Frame { width: 90.0, height: 35.0 }
  expect best("MAKE** MORE ROOM", frame) == "MAKE** / MORE ROOM"
  expect best("MAKE MORE ROOM**", frame) == "MAKE MORE / ROOM**"
}

test "a taller frame gets more lines" {
  text = "WORK HARD PLAY NICE"
  expect best(text, Frame { width: 90.0, height: 5.0 }) == text
  expect best(text, Frame { width: 90.0, height: 21.0 }) == "WORK HARD / PLAY NICE"
  expect best(text, Frame { width: 90.0, height: 90.0 }) == "WORK / HARD / PLAY / NICE"
}

test "a frame that's too low is refused, with the height that would do" {
  words = measured("NO ROOM")
  expect headline.arrange(words, Frame { width: 70.0, height: 9.9 }) fails :too_tall(needed)
    and needed == 10.0
  expect headline.arrange(words, Frame { width: 70.0, height: 10.0 }).size == 1
}

test "a text with no words has one arrangement, with no lines" {
  [only] = headline.arrange([], Frame { width: 1.0, height: 1.0 }) else panic("not just one")
  expect only.lines.is_empty() and only.height == 0.0 and only.score.is_finite()
}

test "a line that reaches max_scale stops there, and is marked" {
  frame = Frame { width: 100.0, height: 30.0 }
  block = headline.arrange(measured("I**** UNDERSTAND"), frame, Options { max_scale: 20.0 })
      .first_where(each => each.lines.size == 2)
    else panic("two lines fit")
  expect block.lines.map(line => (line.scale, line.width, line.is_limited))
    == [(20.0, 20.0, true), (10.0, 100.0, false)]
}

test "no line is smaller than min_scale, even if that makes the text too tall" {
  frame = Frame { width: 70.0, height: 20.0 }
  expect best("NO ROOM", frame, Options { min_scale: 10.0 }) == "NO ROOM"
  expect best("NO ROOM", frame, Options { min_scale: 10.5 }) fails :too_tall(needed)
    and needed == 52.5
}

// 0.7 * 30 is 21, but 21 / 0.7 rounds to just over 30.
test "a line that fills the width exactly at max_scale isn't marked" {
  words = [Word { width: 0.7, space: 0.0, ascent: 1.0, descent: 0.0 }]
  block =
    headline.arrange(words, Frame { width: 21.0, height: 30.0 }, Options { max_scale: 30.0 })[0]
  expect block.lines.map(line => (line.scale, line.width, line.is_limited)) == [(30.0, 21.0, false)]
}

// 1.1 * 30 is 33, but 33 / 1.1 rounds to just under 30.
test "a line that fills the width exactly at min_scale is set" {
  words = [Word { width: 1.1, space: 0.0, ascent: 1.0, descent: 0.0 }]
  block =
    headline.arrange(words, Frame { width: 33.0, height: 30.0 }, Options { min_scale: 30.0 })[0]
  expect block.lines.map(line => (line.scale, line.width, line.is_limited)) == [(30.0, 33.0, false)]
}

test "a word or a phrase that's too wide at min_scale is named" {
  words = measured("A LONG WAIT")
  frame = Frame { width: 8.0, height: 100.0 }
  expect headline.arrange(words, frame, Options { min_scale: 3.0 }) fails :too_wide(Phrase {
    start: 1,
    end: 2,
  })

  expect headline.arrange(words, frame, Options { min_scale: 1.0 }, [
    Phrase { start: 1, end: 3 },
  ]) fails :too_wide(Phrase { start: 1, end: 3 })
}

test "each refusal says what's wrong" {
  expect "{Problem.too_tall(52.5)}" == "the text needs a frame that's at least 52.5 high"
  expect "{Problem.too_wide(Phrase { start: 1, end: 3 })}"
    == "words 1..3 are wider than the frame at min_scale"
  expect "{Problem.limit_too_small(2)}" == "the max_scale of word 2 is below min_scale"
  expect "{Problem.phrase_past_end(Phrase { start: 3, end: 5 })}"
    == "the phrase 3..5 runs past the last word"
  expect "{Problem.break_in_phrase(4)}" == "word 4 starts a new line, but it's inside a phrase"
}

test "equal limits set every line at one scale" {
  options = Options { min_scale: 2.0, max_scale: 2.0 }
  found = headline.arrange(measured("AA B C"), Frame { width: 6.0, height: 4.0 }, options)
  expect found.map(each => each.lines.map(line => (line.end, line.scale, line.is_limited)))
    == [[(1, 2.0, true), (3, 2.0, false)]]
}

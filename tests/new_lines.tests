// Words that start a new line. In the worked cases the frame is 120 wide, and the gap is 5.

import headline { Alignment, Arrangement, Options, Phrase, Placement, Word }
import ./helpers { abc, broken, frame_of, measured, tops }
import ./sketches { Case, Settings, Sketches, case_of }

const plain = Options { gap: 5.0 }

fn breaks(found: [Arrangement]) -> List<Text> { found.map(each => broken("A B C", each)) }

fn scores(found: [Arrangement]) -> List<Text> { found.map(each => each.score.to_fixed(3)) }

test "only the arrangements that break before such a word are left" {
  at_b = headline.arrange(abc([1]), frame_of(170.0), plain)
  expect breaks(at_b) == ["A / B / C", "A / B C"] and scores(at_b) == ["0.533", "1.887"]

  at_c = headline.arrange(abc([2]), frame_of(170.0), plain)
  expect breaks(at_c) == ["A / B / C", "A B / C"] and scores(at_c) == ["0.533", "1.737"]

  expect breaks(headline.arrange(abc([1, 2]), frame_of(170.0), plain)) == ["A / B / C"]
}

test "on the first word it changes nothing" {
  found = headline.arrange(abc([0]), frame_of(170.0), plain)
  expect found == headline.arrange(abc(), frame_of(170.0), plain)
  expect breaks(found) == ["A / B / C", "A B / C", "A / B C", "A B C"]
  expect found.all(each => each.lines[0].top == 0.0)
}

test "an arrangement that's ruled out doesn't use up the count" {
  options = Options { ..plain, count: 1 }
  free = headline.arrange(abc(), frame_of(80.0), options)
  expect breaks(free) == ["A B / C"] and scores(free) == ["0.706"]

  found = headline.arrange(abc([1]), frame_of(80.0), options)
  expect breaks(found) == ["A / B C"] and scores(found) == ["1.321"]
  expect found[0].lines.map(line => line.scale) == [60.0, 15.0] and found[0].height == 80.0
}

test "a text that's too tall needs the least height of the arrangements that are left" {
  frame = frame_of(54.0)
  expect breaks(headline.arrange(abc(), frame, plain)) == ["A B C"]
  expect headline.arrange(abc([1]), frame, plain) fails :too_tall(needed) and needed == 80.0
  expect headline.arrange(abc([2]), frame, plain) fails :too_tall(needed) and needed == 55.0
  expect headline.arrange(abc([1, 2]), frame, plain) fails :too_tall(needed) and needed == 140.0
}

test "a new line is widened and placed like any other" {
  var words = abc([1])
  words[0].max_scale = 15.0
  options = Options { ..plain, max_gap: 10.0, placement: :middle, alignment: :center }
  found = headline.arrange(words, frame_of(100.0), options)
  expect breaks(found) == ["A / B / C", "A / B C"]
  expect found[0].gap == 7.5 and tops(found[0]) == [0.0, 22.5, 70.0] and scores(found)[0] == "0.999"
  expect found[1].gap == 10.0 and tops(found[1]) == [30.0, 55.0]
  expect found.all(each => each.lines[0].is_limited and each.lines[0].left == 45.0)
}

test "a new line still can't be smaller than min_scale" {
  options = Options { ..plain, min_scale: 20.0 }
  expect breaks(headline.arrange(abc([1]), frame_of(170.0), options)) == ["A / B / C"]
}

test "sixty words that each start a line are set by the narrowest search" {
  words = measured("WORD ".repeat(60)).map(word => Word { ..word, starts_line: true })
  options = Options { ..plain, breadth: 1 }
  [only] = headline.arrange(words, frame_of(2095.0), options) else panic("not just one")
  expect only.lines.size == 60 and only.lines.all(line => line.scale == 30.0)
  expect headline.arrange(words, frame_of(2094.0), options) fails :too_tall(needed)
    and needed == 2095.0
}

test "a phrase's first word may start a line, and so may the word after its last" {
  frame = frame_of(170.0)
  expect breaks(headline.arrange(abc([1]), frame, plain, [Phrase { start: 1, end: 3 }]))
    == ["A / B C"]
  expect breaks(headline.arrange(abc([0, 2]), frame, plain, [Phrase { start: 0, end: 2 }]))
    == ["A B / C"]
}

test "the first new line that would break a phrase is refused" {
  frame = frame_of(170.0)
  whole = [Phrase { start: 0, end: 3 }]
  expect headline.arrange(abc([2]), frame, plain, whole) fails :break_in_phrase(2)
  expect headline.arrange(abc([0, 1, 2]), frame, plain, whole) fails :break_in_phrase(1)

  // B is the first word of one phrase, but the other ties it to A.
  joined = [Phrase { start: 1, end: 3 }, Phrase { start: 0, end: 2 }]
  expect headline.arrange(abc([1]), frame, plain, joined) fails :break_in_phrase(1)
}

test "that refusal comes after a phrase past the end and a small limit, and before too wide" {
  frame = frame_of(1.0)
  options = Options { ..plain, min_scale: 70.0 }
  tied = [Phrase { start: 1, end: 3 }]
  var words = abc([2])
  expect headline.arrange(words, frame, options) fails :too_wide(_)
  expect headline.arrange(words, frame, options, tied) fails :break_in_phrase(2)

  words[2].max_scale = 15.0
  expect headline.arrange(words, frame, options, tied) fails :limit_too_small(2)

  overlong = [Phrase { start: 1, end: 4 }]
  expect headline.arrange(words, frame, options, overlong) fails :phrase_past_end(_)
}

test "new lines only take arrangements away, and leave every number in the others as it was" (
  text: Sketches,
  settings: Settings,
  placement: Placement,
  alignment: Alignment,
) {
  Case { words, phrases, frame, options } =
    case_of(text, Settings { ..settings, has_new_lines: true })
  all = Options { ..options, count: Int.max_value(), placement, alignment }
  without = words.map(word => Word { ..word, starts_line: false })
  free = headline.arrange(without, frame, all, phrases) catch _ { [] }
  found = headline.arrange(words, frame, all, phrases) catch _ { [] }
  left = free.filter(
    block => block.lines.all(
      line => not words[line.start + 1..line.end].any(word => word.starts_line)
    )
  )

  expect found.sorted_by(each => each.breaks()) == left.sorted_by(each => each.breaks())
}

// A word's own limit, wider gaps and placing. In the worked cases the frame is 120 wide.

import headline { Alignment, Arrangement, Options, Phrase, Placement, Positive, Word }
import sim
import tasks
import ./helpers { abc, expect_rules, frame_of, measured, scored, tops }
import ./sketches { Case, Settings, Sketches, case_of }

// Gives the first words these limits.
fn limited(take words: List<Word>, limits: [Positive?]) -> List<Word> {
  for at, max_scale in limits { words[at] = Word { ..words[at], max_scale } }
  words
}

fn with_breaks(found: [Arrangement], breaks: List<Size>) -> Arrangement {
  found.first_where(each => each.breaks() == breaks) else panic("those breaks fit")
}

test "a line stops at the least of the block's limit and its words'" {
  options = Options { gap: 5.0, max_scale: 35.0 }
  found = headline.arrange(limited(abc(), [15.0, 50.0]), frame_of(170.0), options)
  expect with_breaks(found, [1, 2, 3]).lines.map(line => (line.scale, line.is_limited))
    == [(15.0, true), (35.0, true), (30.0, false)]

  first = with_breaks(found, [2, 3]).lines[0]
  expect (first.scale, first.width, first.is_limited) == (15.0, 90.0, true)
}

test "a line that fills the width exactly at a word's limit isn't marked" {
  found = headline.arrange(limited(abc(), [20.0]), frame_of(170.0), Options { gap: 5.0 })
  first = with_breaks(found, [2, 3]).lines[0]
  expect (first.scale, first.is_limited) == (20.0, false)
}

test "a word's limit can make a text fit" {
  options = Options { gap: 5.0 }
  expect headline.arrange(measured("AA"), frame_of(40.0), options) fails :too_tall(needed)
    and needed == 60.0
  line = headline.arrange(limited(measured("AA"), [40.0]), frame_of(40.0), options)[0].lines[0]
  expect (line.scale, line.width, line.is_limited) == (40.0, 80.0, true)
}

test "a limit below min_scale is refused after a phrase past the end, and before too wide" {
  text = "AAAAAAA BBB CCCC"
  frame = frame_of(170.0)
  options = Options { gap: 5.0, min_scale: 20.0 }
  words = limited(measured(text), [none, 15.0, 10.0])
  expect headline.arrange(words, frame, options) fails :limit_too_small(1)
  expect headline.arrange(words, frame, options, [
    Phrase { start: 2, end: 4 },
  ]) fails :phrase_past_end(_)
  expect headline.arrange(
    limited(measured(text), [none, 20.0, 20.0]),
    frame,
    options,
  ) fails :too_wide(Phrase { start: 0, end: 1 })
}

test "gaps widen until the block reaches the frame's height, or they reach the largest gap" {
  found = headline.arrange(abc(), frame_of(170.0), Options { gap: 5.0, max_gap: 30.0 })
  [full, short, _, single] = found else panic("all four fit")
  expect full.lines.map(line => (line.scale, line.baseline))
    == [(60.0, 60.0), (40.0, 120.0), (30.0, 170.0)]
  expect full.gap == 20.0 and tops(full) == [0.0, 80.0, 140.0] and full.height == 170.0
  expect full.score.to_fixed(3) == "0.180"
  expect short.breaks() == [2, 3]
  expect short.gap == 30.0 and tops(short) == [0.0, 50.0] and short.height == 80.0
  expect single.breaks() == [3] and single.gap == 5.0
}

test "whether a text fits goes by the ordinary gap" {
  options = Options { gap: 5.0, max_gap: 30.0, min_scale: 30.0 }
  expect headline.arrange(abc(), frame_of(139.0), options) fails :too_tall(needed)
    and needed == 140.0
  [only] = headline.arrange(abc(), frame_of(140.0), options) else panic("not just one")
  expect only.gap == 5.0 and tops(only) == [0.0, 65.0, 110.0]
}

test "the largest gap may equal the gap, but can't be below it" {
  block = headline.arrange(abc(), frame_of(170.0), Options { gap: 5.0, max_gap: 5.0 })[0]
  expect block.gap == 5.0 and block.height == 140.0

  sim.allow_panics(1)
  expect tasks.isolated(() => { _ = options_with(4.9) }) fails _
}

fn options_with(max_gap: headline.Distance) -> Options { Options { gap: 5.0, max_gap } }

test "widening can change which arrangement comes first" {
  text = "P QQQQ RRRR"
  plain = headline.arrange(measured(text), frame_of(190.0), Options { gap: 5.0 })
  expect scored(text, plain[..2]) == ["P / QQQQ / RRRR: 1.724", "P QQQQ / RRRR: 1.875"]

  widened = headline.arrange(measured(text), frame_of(190.0), Options { gap: 5.0, max_gap: 30.0 })
  expect scored(text, widened[..2]) == ["P QQQQ / RRRR: 1.612", "P / QQQQ / RRRR: 1.724"]
  expect widened[0].height == 80.0 and widened[1].gap == 5.0
}

test "a block that's still short goes at the top, middle or bottom" {
  cases: List<(Placement, List<F64>)> = [
    (:top, [0.0, 70.0, 120.0]),
    (:middle, [10.0, 80.0, 130.0]),
    (:bottom, [20.0, 90.0, 140.0]),
  ]
  for (placement, expected) in cases {
    options = Options { gap: 5.0, max_gap: 10.0, placement }
    block = headline.arrange(abc(), frame_of(170.0), options)[0]
    expect block.gap == 10.0 and block.height == 150.0 and block.score.to_fixed(3) == "0.415"
    expect tops(block) == expected
    expect block.lines[2].baseline == expected[2] + 30.0
      and block.lines[2].bottom == expected[2] + 30.0
  }
}

test "a single line has no gap to widen, and is placed like any block" {
  (placement, top, baseline) =
    each((Placement.middle, "14.545", "25.455"), (Placement.bottom, "29.091", "40.000"))
  options = Options { gap: 5.0, max_gap: 30.0, placement }
  [only] = headline.arrange(abc(), frame_of(40.0), options) else panic("not just one")
  [line] = only.lines else panic("not one line")
  expect line.scale.to_fixed(3) == "10.909" and only.height.to_fixed(3) == "10.909"
  expect only.gap == 5.0 and only.score.to_fixed(3) == "1.810"
  expect line.top.to_fixed(3) == top and line.baseline.to_fixed(3) == baseline
}

test "a marked line can be centered, and its words move with it" {
  options = Options { gap: 5.0, max_scale: 35.0, alignment: :center }
  words = limited(abc(), [15.0])
  found = headline.arrange(words, frame_of(170.0), options)
  expect with_breaks(found, [1, 2, 3]).lines.map(line => (line.is_limited, line.scale, line.left))
    == [(true, 15.0, 45.0), (true, 35.0, 7.5), (false, 30.0, 0.0)]

  first = with_breaks(found, [2, 3]).lines[0]
  expect first.left == 15.0 and first.word_lefts(words) == [15.0, 60.0]

  full =
    with_breaks(headline.arrange(limited(abc(), [20.0]), frame_of(170.0), options), [2, 3]).lines[0]
  expect (full.is_limited, full.scale, full.left) == (false, 20.0, 0.0)
}

test "a marked line can go at the right" {
  options = Options { gap: 5.0, alignment: :right }
  line = headline.arrange(limited(measured("AA"), [40.0]), frame_of(40.0), options)[0].lines[0]
  expect (line.is_limited, line.scale, line.width, line.left) == (true, 40.0, 80.0, 40.0)
}

test "a text with no words has a height of 0 and the ordinary gap, wherever it's placed" {
  options = Options { gap: 5.0, max_gap: 30.0, placement: each(Placement.all) }
  [only] = headline.arrange([], frame_of(100.0), options) else panic("not just one")
  expect only.lines.is_empty() and only.height == 0.0 and only.gap == 5.0
}

// All that placing has to leave alone.
fn unplaced(block: Arrangement) -> (F64, F64, List<(Size, F64, F64, Bool)>) {
  (
    block.score,
    block.gap,
    block.lines.map(line => (line.end, line.scale, line.width, line.is_limited)),
  )
}

test "placing changes no break, scale, mark, gap, score or order" (
  text: Sketches,
  settings: Settings,
  placement: Placement,
  alignment: Alignment,
) {
  Case { words, phrases, frame, options } = case_of(text, settings)
  placing = Options { ..options, placement, alignment }
  plain = headline.arrange(words, frame, options, phrases) catch _ { [] }
  placed = headline.arrange(words, frame, placing, phrases) catch _ { [] }
  expect placed.map(unplaced) == plain.map(unplaced)
  if not placed.is_empty() { expect_rules(placed, words, frame, placing, phrases) }
}

// Cuts the frame to just the height of an arrangement, so that rounding decides what fits. The
// model can't be used for that, since it adds heights up in its own order.

import headline { Frame, Options, Placement, Word }
import ./helpers { expect_rules }

// With few widths, many arrangements have the same lines in another order.
type Small = Int where 0 <= it <= 2
type Sketch { width: Small, weight: Small }
type Sketches = List<Sketch> where 4 <= it.size <= 6

fn words_of(text: [Sketch]) -> List<Word> {
  text.map(sketch => Word {
    width: 2.3 + 0.6 * F64(sketch.width),
    space: 0.3,
    ascent: 0.7,
    descent: 0.0,
    weight: F64(1 + sketch.weight),
  })
}

// Returns the height of every way to break the words.
fn all_heights(words: [Word], options: Options) -> List<F64> {
  tall = Frame { width: 400.0, height: 1e5 }
  all = headline.arrange(words, tall, Options { ..options, count: Int.max_value() })
  expect all.size == 1 << (words.size - 1)
  all.map(each => each.height)
}

test "a short text gets the best that fits, however few are asked for" (text: Sketches) {
  words = words_of(text)
  options = Options { gap: 10.0, count: Int.max_value() }
  heights = all_heights(words, options)
  for height in heights {
    frame = Frame { width: 400.0, height }
    all = headline.arrange(words, frame, options)
    expect all.size == heights.count(each => each <= height)

    first = headline.arrange(words, frame, Options { ..options, count: 1 })[0]
    expect first.score.is_near(all[0].score, 1e-9)
  }
}

// The last word is too wide to share a line, and the others are so flat that the outlook can't tell
// which drafts leave room for it. So the promising ones, which are the tallest, all come to
// nothing.
test "the narrowest search finds as many as were asked for, if just that many fit" {
  var words = [1.0, 1.13, 1.29, 1.47, 1.71, 1.93].map(width => Word {
    width,
    space: 0.1,
    ascent: 1e-5,
    descent: 0.0,
  })

  words.push(Word { width: 100.0, space: 0.0, ascent: 100.0, descent: 0.0 })
  options = Options { count: Int.max_value(), min_scale: 4.0, height_weight: 1e9 }
  all = headline.arrange(words, Frame { width: 400.0, height: 1e5 }, options)
  expect all.size == 32

  count = each(1, 2, 5, 20)
  frame = Frame { width: 400.0, height: all.map(each => each.height).sorted()[count - 1] }
  expect headline.arrange(words, frame, Options { ..options, count, breadth: 1 }).size == count
}

// Sharing the room out evenly often adds up to just over the frame's height.
test "a widened block ends within rounding of the frame's bottom, and never below it" (
  text: Sketches,
  room: u8,
) {
  words = words_of(text)
  options = Options { gap: 0.1, max_gap: 1e9, count: Int.max_value() }
  frame = Frame { width: 400.0, height: 750.3 + 1.7 * F64(room) }
  all = headline.arrange(words, frame, options)
  expect_rules(all, words, frame, options, [])
  expect all.all(each => each.lines.size == 1 or each.height.is_near(frame.height, 1e-11))
}

// The largest gap is just what a block needs, or the next number to either side of that.
test "the rules hold where the largest gap and the frame's height stop a block together" (
  text: Sketches,
  placement: Placement,
) {
  words = words_of(text)
  frame = Frame { width: 400.0, height: 750.3 }
  free = Options { gap: 0.1, max_gap: 1e9, count: Int.max_value() }
  for block in headline.arrange(words, frame, free) {
    for max_gap in [block.gap.nextafter(0.0), block.gap, block.gap.nextafter(1e9)] {
      options = Options { ..free, placement, max_gap: max(max_gap, free.gap) }
      expect_rules(headline.arrange(words, frame, options), words, frame, options, [])
    }
  }
}

// Starting a block at the room that it leaves often ends it just below the frame's bottom.
test "a placed block never leaves the frame by rounding" (
  text: Sketches,
  room: u8,
  placement: Placement,
) {
  words = words_of(text)
  options = Options { gap: 0.1, max_gap: 7.3, count: Int.max_value(), placement }
  frame = Frame { width: 400.0, height: 750.3 + 1.7 * F64(room) }
  expect_rules(headline.arrange(words, frame, options), words, frame, options, [])
}

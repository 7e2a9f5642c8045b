const frame = Frame { width: 120.0, height: 100.0 }

const words = [
  Word { width: 30.0, space: 10.0, ascent: 7.0, descent: 0.0 },
  Word { width: 20.0, space: 5.0, ascent: 5.0, descent: 2.0 },
  Word { width: 10.0, space: 5.0, ascent: 4.0, descent: -3.0 },
]

test "a line has the spaces between its words, and its highest and deepest word's reach" {
  expect fit(words, 0, 2, frame, Options {}) == Strip {
    start: 0,
    end: 2,
    scale: 2.0,
    width: 120.0,
    ascent: 14.0,
    height: 18.0,
    is_limited: false,
  }
}

test "a dash on a line of its own is only as tall as its ink" {
  expect fit(words, 2, 3, frame, Options {}).height == 12.0
}

test "there's a gap between lines, but none above the first" {
  options = Options { gap: 4.0 }
  first = fit(words, 0, 1, frame, Options {}).place(0.0, options)
  second = fit(words, 1, 2, frame, Options {}).place(first.bottom, options)
  expect (first.top, first.baseline, first.bottom) == (0.0, 28.0, 28.0)
  expect (second.top, second.baseline, second.bottom) == (32.0, 62.0, 74.0)
}

test "a line says where each of its words starts" {
  expect fit(words, 0, 2, frame, Options {}).place(0.0, Options {}).word_lefts(words) == [0.0, 80.0]
}

test "a line is only marked if its limit keeps it from the full width" {
  stopped = fit(words, 0, 1, frame, Options { max_scale: 3.0 })
  expect (stopped.scale, stopped.width, stopped.height, stopped.is_limited)
    == (3.0, 90.0, 21.0, true)
  expect not fit(words, 0, 1, frame, Options { max_scale: 4.0 }).is_limited
}

import ./strips

fn square(weight: F64) -> Word {
  Word { width: 1.0, space: 0.0, ascent: 1.0, descent: 0.0, weight }
}

test "lines cost nothing if they fill the frame with sizes in proportion to the weights" {
  words = [square(2.0), square(1.0), square(1.0)]
  for gap in [0.0, 3.0] {
    frame = Frame { width: 10.0, height: 15.0 + gap }
    targets = Targets.new(words, frame, Options { gap })
    expect targets.line_cost(strips.fit(words, 0, 1, frame, Options {}), frame) < 1e-20
    expect targets.line_cost(strips.fit(words, 1, 3, frame, Options {}), frame) < 1e-20
  }
}

test "no word's ideal size is below half of what it would be with no weights" {
  // With no weights, both words would be at scale 2.
  words = [square(each(3.0, 100.0, 1e9)), square(1.0)]
  frame = Frame { width: 8.0, height: 1.0 }
  at_one = strips.fit(words, 1, 2, Frame { width: 1.0, height: 1.0 }, Options {})
  expect Targets.new(words, frame, Options {}).line_cost(at_one, frame) < 1e-20
}

test "the same error costs more in a more important word" {
  words = [square(3.0), square(1.0), square(1.0)]
  frame = Frame { width: 11.0, height: 1.0 }
  targets = Targets.new(words, frame, Options {})
  half_size = Strip { ..strips.fit(words, 0, 1, frame, Options {}), scale: 1.5 }
  minor_half_size = Strip { ..strips.fit(words, 1, 2, frame, Options {}), scale: 0.5 }
  expect targets.line_cost(half_size, frame)
    .is_near(3.0 * targets.line_cost(minor_half_size, frame), 1e-12)
}

test "unused height costs its share of the frame, times the height's weight" {
  frame = Frame { width: 10.0, height: 100.0 }
  expect unused_height_cost(100.0, frame, Options {}) == 0.0
  expect unused_height_cost(75.0, frame, Options { height_weight: 8.0 }) == 2.0
}

test "a limited line costs the share of the width that it leaves empty" {
  frame = Frame { width: 8.0, height: 0.5 }
  options = Options { max_scale: 2.0 }
  strip = strips.fit([square(1.0)], 0, 1, frame, options)
  expect Targets.new([square(1.0)], frame, options).line_cost(strip, frame) == 0.75
}

test "a word that's too large also costs by how much of the frame it covers" {
  words = [square(3.0), square(1.0), square(1.0)]
  frame = Frame { width: 11.0, height: 1.0 }
  double_size = strips.fit(words, 1, 2, Frame { width: 2.0, height: 1.0 }, Options {})
  cost = Targets.new(words, frame, Options {}).line_cost(double_size, frame)
  expect cost.is_near((0.2 + 2.0 * 4.0 / 11.0) * F64(2).ln().powi(2), 1e-12)
}

test "every positive, finite number has a logarithm that's in range" {
  expect log_of(F64(0).nextafter(1.0)).is_near(-744.44, 0.01)
  expect log_of(F64.max_value()).is_near(709.78, 0.01)
}

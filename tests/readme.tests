// The README's examples give what it shows, and the defaults are the ones that it lists.

import headline { Frame, Options, Phrase, Word }
import ./helpers { broken, capitals }

test "the README's example gives the sizes and baselines that it shows" {
  words = capitals([(1.8, 1.0), (2.0, 1.0), (2.9, 3.0), (2.6, 1.0), (3.1, 1.0)])
  frame = Frame { width: 400.0, height: 250.0 }
  block = headline.arrange(words, frame, Options { gap: 10.0 }, [Phrase { start: 3, end: 5 }])[0]
  expect broken("WE ALL LOVE NEW YORK", block) == "WE ALL / LOVE / NEW YORK"
  expect block.lines.map(line => "{line.scale.to_fixed(1)} at {line.baseline.to_fixed(1)}")
    == ["96.4 at 70.4", "137.9 at 181.1", "66.1 at 239.3"]
}

test "the README's finished poster is where it says" {
  var words = capitals([(2.2, 1.0), (3.7, 3.0), (4.5, 3.0)])
  words[0].max_scale = 60.0
  options = Options { gap: 10.0, max_gap: 40.0, placement: :middle, alignment: :center }
  poster = headline.arrange(words, Frame { width: 400.0, height: 300.0 }, options)[0]
  expect poster.lines.map(
    line => [line.scale, line.left, line.baseline].map(x => x.to_fixed(1)).join(" ")
  ) == ["60.0 134.0 60.0", "108.1 0.0 178.9", "88.9 0.0 283.8"]
}

test "the README's cover keeps its byline apart" {
  text = "MOBY DICK BY HERMAN MELVILLE"
  var words = capitals([(3.3, 1.0), (2.7, 1.0), (1.5, 1.0), (4.9, 1.0), (5.3, 1.0)])
  frame = Frame { width: 400.0, height: 120.0 }
  options = Options { gap: 10.0 }
  expect broken(text, headline.arrange(words, frame, options)[0])
    == "MOBY DICK BY / HERMAN MELVILLE"

  words[2].starts_line = true
  expect broken(text, headline.arrange(words, frame, options)[0])
    == "MOBY DICK / BY HERMAN MELVILLE"
}

test "the defaults are the ones that the README lists" {
  expect Options {} == Options {
    count: 5,
    gap: 0.0,
    max_scale: none,
    min_scale: 0.0,
    height_weight: 2.0,
    breadth: 256,
    max_gap: none,
    placement: :top,
    alignment: :left,
  }

  expect Word { width: 1.0, space: 0.0, ascent: 1.0, descent: 0.0 } == Word {
    width: 1.0,
    space: 0.0,
    ascent: 1.0,
    descent: 0.0,
    weight: 1.0,
    max_scale: none,
    starts_line: false,
  }
}

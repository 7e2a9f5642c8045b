// How many arrangements come back, and how `count` broadens the search.

import headline { Frame, Options, Word }
import tasks
import ./helpers { measured }
import ./sketches { Case, Settings, Sketches, case_of }

test "there are as many arrangements as were asked for, unless there aren't that many" {
  frame = Frame { width: 10.0, height: 100.0 }
  expect headline.arrange(measured("A B C"), frame, Options { count: 2 }).size == 2
  all = headline.arrange(measured("A B C"), frame, Options { count: Int.max_value() })
  expect all.map(each => each.breaks()).sorted() == [[1, 2, 3], [1, 3], [2, 3], [3]]
}

test "a count far above the breadth gets every arrangement" {
  frame = Frame { width: 1.0, height: 100.0 }
  expect headline.arrange(measured("A ".repeat(12)), frame, Options { count: 5000 }).size == 2048
}

// Other breaks give lines of the same heights in another order, whose sum rounds to just too much.
test "asking for one arrangement gets the first of five, in a frame that it fills exactly" {
  words = [(2.9, 2.0), (2.9, 1.0), (3.5, 1.0), (2.9, 2.0), (2.9, 2.0), (3.5, 3.0)].map(
    ((width, weight)) => Word { width, space: 0.3, ascent: 0.7, descent: 0.0, weight }
  )
  frame = Frame { width: 400.0, height: 294.2444082583127 }
  block = headline.arrange(words, frame, Options { gap: 10.0, count: each(5, 1) })[0]
  expect block.breaks() == [2, 4, 5, 6] and block.height == frame.height
}

// There are 2^29 ways to break this text. One line is 1 high, and any two are at least 4.
test "asking for every arrangement of a long text is cheap if few of them fit" {
  words = measured("A ".repeat(30))
  options = Options { count: Int.max_value() }
  tasks.isolated(limits: tasks.Limits { memory: 16 << 20 }, () => {
    expect headline.arrange(words, Frame { width: 59.0, height: 2.0 }, options).size == 1
    expect headline.arrange(words, Frame { width: 59.0, height: 0.5 }, options) fails :too_tall(_)
  })
}

test "a count above the breadth gets what a search of that breadth would" (
  text: Sketches,
  settings: Settings,
) {
  Case { words, phrases, frame, options } = case_of(text, settings)
  narrow = headline.arrange(words, frame, Options { ..options, breadth: 1 }, phrases) catch _ { [] }
  matched = Options { ..options, breadth: options.count }
  expect narrow == (headline.arrange(words, frame, matched, phrases) catch _ { [] })
}

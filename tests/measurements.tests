// Which measurements a word can have, and which of them count.

import headline { Frame, Word }
import ./helpers { broken, frame_of, measured }
import ./sketches { Case, Settings, Sketches, case_of }

test "a blank word is turned down" {
  (ascent, descent) = each((0.0, 0.0), (0.2, -0.3))
  expect Word.from_measurements(0.35, 0.35, ascent, descent) is none
}

test "a dash is the same word however it's made" {
  expect Word.from_measurements(0.35, 0.35, 0.36, -0.22)
    == Word { width: 0.35, space: 0.35, ascent: 0.36, descent: -0.22 }
}

test "an underscore is accepted, and its baseline is above the frame" {
  underscore = Word.from_measurements(2.0, 1.0, -0.1, 0.3) else panic("it has ink")
  line = headline.arrange([underscore], frame_of(40.0))[0].lines[0]
  expect line.scale == 60.0 and line.top == 0.0
  expect line.bottom.is_near(12.0, 1e-12) and line.baseline == -6.0
}

test "a width or a space that's out of range is turned down" {
  width = each(0.0, 0.0 / 0.0, F64.infinity())
  expect Word.from_measurements(width, 0.35, 0.73, 0.0) is none
  expect Word.from_measurements(0.35, -1.0, 0.73, 0.0) is none
}

test "the space after the last word doesn't change which arrangement is best" {
  text = "WE ALL LOVE** NEW YORK"
  var words = measured(text)
  words[4] = Word { ..words[4], space: each(0.0, 1.0) }
  block = headline.arrange(words, Frame { width: 90.0, height: 100.0 })[0]
  expect broken(text, block) == "WE ALL / LOVE** / NEW / YORK"
}

test "the space after the last word changes nothing" (
  text: Sketches,
  settings: Settings,
  space: headline.Distance,
) {
  Case { words, phrases, frame, options } = case_of(text, settings)
  var respaced = copy words
  respaced[words.size - 1] = Word { ..words[words.size - 1], space }
  found = headline.arrange(words, frame, options, phrases) catch _ { [] }
  expect found == (headline.arrange(respaced, frame, options, phrases) catch _ { [] })
}

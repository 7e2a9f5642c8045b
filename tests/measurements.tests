// Making a word from measurements that nothing has checked.

import headline { Word }
import ./helpers { frame_of }

test "a blank word is turned down" {
  (ascent, descent) = each((0.0, 0.0), (0.2, -0.3))
  expect Word.from_measurements(0.35, 0.35, ascent, descent) is none
}

test "a dash is the same word however it's made" {
  expect Word.from_measurements(0.35, 0.35, 0.36, -0.22)
    == Word { width: 0.35, space: 0.35, ascent: 0.36, descent: -0.22 }
}

test "an underscore is accepted, and its baseline is above the frame" {
  underscore = Word.from_measurements(2.0, 1.0, -0.1, 0.3) else panic("it has ink")
  line = headline.arrange([underscore], frame_of(40.0))[0].lines[0]
  expect line.scale == 60.0 and line.top == 0.0
  expect line.bottom.is_near(12.0, 1e-12) and line.baseline == -6.0
}

test "a width or a space that's out of range is turned down" {
  width = each(0.0, 0.0 / 0.0, F64.infinity())
  expect Word.from_measurements(width, 0.35, 0.73, 0.0) is none
  expect Word.from_measurements(0.35, -1.0, 0.73, 0.0) is none
}

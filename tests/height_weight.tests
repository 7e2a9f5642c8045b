// Raising the height weight of a long text, whose search can't follow every arrangement.

import headline { Frame, Options }
import ./helpers { in_demo_font, rescored }

const address = """
  Four score and seven years ago our fathers brought forth on this continent, a new nation,
  conceived in Liberty, and dedicated to the proposition that all men are created equal. Now we are
  engaged in a great civil war, testing whether that nation, or any nation so conceived and so
  dedicated, can long endure. We are met on a great battlefield of that war. We have come to
  dedicate a portion of that field, as a final resting place for those who here gave their lives
  that that nation might live. It is altogether fitting and proper that we should do this.
  """

test "102 words at a height weight of 20 do as well as the default's first choice would" {
  var words = in_demo_font(address)
  for at, text in address.words().list() {
    if text.ends_with(".") and at + 1 < words.size { words[at + 1].starts_line = true }
  }

  frame = Frame { width: 400.0, height: 700.0 }
  usual = Options { gap: 10.0, min_scale: 20.0 }
  first = headline.arrange(words, frame, usual)[0]
  expect words.size == 102 and first.height.to_fixed(1) == "699.8"

  bound = rescored(first, frame, 2.0, 20.0)
  expect bound.to_fixed(3) == "0.039"
  expect headline.arrange(words, frame, Options { ..usual, height_weight: 20.0 })[0].score
    <= bound + 1e-9
}

test "54 words at a height weight of 10,000 do as well as the first choice at 20 would" {
  words = in_demo_font(address)
  frame = Frame { width: 400.0, height: 560.0 }
  at_20 = headline.arrange(words[..54], frame, Options { gap: 10.0, height_weight: 20.0 })[0]
  raised = headline.arrange(words[..54], frame, Options { gap: 10.0, height_weight: 1e4 })[0]
  expect raised.score <= rescored(at_20, frame, 20.0, 1e4) + 1e-9
  expect raised.score < 0.6335
}

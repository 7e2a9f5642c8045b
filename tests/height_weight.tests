// What the height weight does, above all to a long text, whose search can't follow every
// arrangement.

import headline { Arrangement, Frame, Options }
import ./helpers { abc, best, expect_rules, frame_of, in_demo_font, rescored, scored }
import ./sketches { Case, Settings, Small, case_of, random_text }

test "a greater height weight gives up emphasis for a fuller frame" {
  text = "WORK* HARD* PLAY NICE"
  frame = Frame { width: 90.0, height: 90.0 }
  expect best(text, frame, Options { height_weight: 0.0 }) == "WORK* / HARD* / PLAY NICE"
  expect best(text, frame, Options { height_weight: 100.0 }) == "WORK* / HARD* / PLAY / NICE"
}

// At 1,000 the search runs three times, and each run finds all four.
test "a height weight reorders a short text's arrangements, and each is there once" {
  words = abc()
  frame = frame_of(170.0)
  at_0 = headline.arrange(words, frame, Options { gap: 5.0, height_weight: 0.0 })
  expect scored("A B C", at_0)
    == ["A / B / C: 0.180", "A B / C: 0.384", "A / B C: 0.828", "A B C: 1.770"]

  at_1000 = headline.arrange(words, frame, Options { gap: 5.0, height_weight: 1000.0 })
  expect scored("A B C", at_1000, places: 2)
    == ["A / B / C: 176.65", "A / B C: 530.24", "A B / C: 676.85", "A B C: 937.60"]
}

const address = """
  Four score and seven years ago our fathers brought forth on this continent, a new nation,
  conceived in Liberty, and dedicated to the proposition that all men are created equal. Now we are
  engaged in a great civil war, testing whether that nation, or any nation so conceived and so
  dedicated, can long endure. We are met on a great battlefield of that war. We have come to
  dedicate a portion of that field, as a final resting place for those who here gave their lives
  that that nation might live. It is altogether fitting and proper that we should do this.
  """

test "102 words at a height weight of 20 do as well as the default's first choice would" {
  var words = in_demo_font(address)
  for at, text in address.words().list() {
    if text.ends_with(".") and at + 1 < words.size { words[at + 1].starts_line = true }
  }

  frame = Frame { width: 400.0, height: 700.0 }
  usual = Options { gap: 10.0, min_scale: 20.0 }
  first = headline.arrange(words, frame, usual)[0]
  expect words.size == 102 and first.height.to_fixed(1) == "699.8"

  bound = rescored(first, frame, 2.0, 20.0)
  expect bound.to_fixed(3) == "0.039"
  expect headline.arrange(words, frame, Options { ..usual, height_weight: 20.0 })[0].score
    <= bound + 1e-9
}

test "54 words at a height weight of 10,000 do as well as the first choice at 20 would" {
  words = in_demo_font(address)
  frame = Frame { width: 400.0, height: 560.0 }
  at_20 = headline.arrange(words[..54], frame, Options { gap: 10.0, height_weight: 20.0 })[0]
  raised = headline.arrange(words[..54], frame, Options { gap: 10.0, height_weight: 1e4 })[0]
  expect raised.score <= rescored(at_20, frame, 20.0, 1e4) + 1e-9
  expect raised.score < 0.6335
}

// A narrow search misses its best in a text of this length, as the default does in a long one.
test "a raised height weight does as well as the first choices at 2 and at 20 would" (
  seed: u64,
  settings: Settings,
  breadth: Small,
) {
  var text = random_text(20, seed)
  text[7].starts_line = true
  text[12].ties = 4
  Case { words, phrases, frame, options } = case_of(text, settings)
  narrow = Options { ..options, breadth: 1 + breadth }
  var bounds = List<(F64, Arrangement)>()
  for height_weight in [2.0, 2.5, 20.0, 21.0, 1e4, 1e9] {
    raised = Options { ..narrow, height_weight }
    found = headline.arrange(words, frame, raised, phrases) catch _ {
      expect bounds.is_empty()
      return
    }

    expect_rules(found, words, frame, raised, phrases)
    for (lower, first) in bounds {
      expect found[0].score <= rescored(first, frame, lower, height_weight) + 1e-12 * height_weight
    }

    if height_weight == 2.0 or height_weight == 20.0 { bounds.push((height_weight, found[0])) }
  }
}

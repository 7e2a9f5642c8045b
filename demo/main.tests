fn best_lines(marked: Str, height: Positive) -> List<Text> {
  text = read_wording(marked)
  arrange(text, Frame { width: 400.0, height })[0].lines
    .map(line => text.texts[line.start..line.end].join(" "))
}

test "a small word isn't blown up just to fill the frame" {
  expect best_lines(sample, 560.0)
    == ["THE ONLY", "THING WE", "HAVE TO", "FEAR IS", "FEAR", "ITSELF"]
  expect best_lines("It was the best** of times, it was the worst** of times", 560.0)
    == ["IT WAS THE", "BEST", "OF TIMES,", "IT WAS THE", "WORST", "OF TIMES"]
}

test "a tilde keeps words together" {
  expect best_lines("New York**", 560.0) == ["NEW", "YORK"]
  expect best_lines("New~York**", 560.0) == ["NEW YORK"]
}

test "a word that the font can't set is named" {
  expect read_wording("a café") fails Unreadable { word: "café" }
  expect read_wording("a **") fails Unreadable { word: "**" }
}

test "each poster draws every word" {
  text = read_wording("Rock &* roll")
  frame = Frame { width: 400.0, height: 900.0 }
  svg = draw_posters(text, arrange(text, frame), frame).text()
  expect ["<rect", ">ROCK<", ">&amp;<", ">ROLL<"].all(part => svg.count(part) == 3)
}

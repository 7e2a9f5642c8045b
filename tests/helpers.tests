import headline { Arrangement, Word }

// Measures a text in a font whose letters and spaces are all 1 by 1. Each * adds 1 to a word's
// weight.
pub fn measured(text: Str) -> List<Word> {
  text.words().map(word => Word {
    width: F64(word.trim_chars("*").size),
    space: 1.0,
    ascent: 1.0,
    descent: 0.0,
    weight: F64(1 + word.count("*")),
  })
}

// Returns the text with a slash at each break.
pub fn broken(text: Str, arrangement: Arrangement) -> Text {
  words = text.words().list()
  arrangement.lines.map(line => words[line.start..line.end].join(" ")).join(" / ")
}

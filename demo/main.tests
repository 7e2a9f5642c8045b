fn best_lines(typed: Str, height: Positive) -> List<Text> {
  text = read_wording(typed)
  arrange(text, Frame { width: 400.0, height })[0].lines
    .map(line => text.texts[line.start..line.end].join(" "))
}

test "a small word isn't blown up just to fill the frame" {
  expect best_lines(sample, 560.0)
    == ["THE ONLY", "THING WE", "HAVE TO", "FEAR IS", "FEAR", "ITSELF"]
  expect best_lines("It was the best** of times, it was the worst** of times", 560.0)
    == ["IT WAS THE", "BEST", "OF TIMES,", "IT WAS THE", "WORST", "OF TIMES"]
}

test "a third star doesn't shrink a word" {
  typed = each("We want** you", "We want*** you")
  expect best_lines(typed, 400.0) == ["WE", "WANT", "YOU"]

  first = arrange(read_wording(typed), Frame { width: 400.0, height: 400.0 })[0]
  expect first.lines[1].scale.to_fixed(2) == "117.79"
}

test "a tilde keeps words together" {
  expect best_lines("New York**", 560.0) == ["NEW", "YORK"]
  expect best_lines("New~York**", 560.0) == ["NEW YORK"]
}

test "a word that the font can't set is named" {
  expect read_wording("a café") fails Unreadable { word: "café" }
  expect read_wording("a **") fails Unreadable { word: "**" }
}

test "a star between two letters or digits is refused" {
  word = each("M*A*S*H", "2**3", "/f*ck*", "Great@9*2")
  expect read_wording("See {word}") fails Unreadable { word: named } and named == word
}

test "a star anywhere else adds weight" {
  text = read_wording("hungry**, *Love* Great**@92.5 New*~*York")
  expect text.texts == ["HUNGRY,", "LOVE", "GREAT", "NEW", "YORK"]
  expect text.words.map(word => F64(word.weight)) == [3.0, 3.0, 3.0, 2.0, 2.0]
  expect text.words[2].max_scale == 92.5
}

// Returns the runs of letters and digits.
fn runs(text: Str) -> List<Text> {
  text.upper_ascii()
    .split_in(ascii_set("*-'."))
    .filter(run => not run.is_empty())
    .map(run => "{run}")
}

// This tries every word of up to five of these characters.
test "a word is set unless dropping its stars would join two runs of letters or digits" {
  var words: List<Text> = [""]
  for _ in 0..5 {
    words = words.flat_map(word => ["a", "Z", "7", "*", "-", "'"].map(next => "{word}{next}"))
    for word in words {
      drawn = word.replace("*", "").upper_ascii()
      if drawn.is_empty() or runs(drawn) != runs(word) {
        expect read_wording(word) fails Unreadable { word: named } and named == word
      } else {
        text = read_wording(word)
        expect text.texts == [drawn] and text.words[0].weight == F64(1 + word.count("*"))
      }
    }
  }
}

fn picture(typed: Str, height: Positive) -> Text {
  text = read_wording(typed)
  frame = Frame { width: 400.0, height }
  draw_posters(text, arrange(text, frame), frame).text()
}

test "each poster draws every word" {
  svg = picture("Rock &* roll", 900.0)
  expect ["<rect", ">ROCK<", ">&amp;<", ">ROLL<"].all(part => svg.count(part) == 3)
}

test "a lone letter is one poster at the largest size, and is refused if that's too tall" {
  svg = picture("I", 560.0)
  expect svg.count("<rect") == 1 and svg.count("<text") == 1 and svg.contains(">I<")
  expect svg.contains("<text x=\"151.63\" y=\"374.77\"") and svg.contains("font-size=\"260.00\"")
  expect refusal("I", 100.0) == "the text needs a frame that's at least 189.541015625 high"
}

test "an empty text is one poster with no words on it" {
  svg = picture("", 560.0)
  expect svg.count("<rect") == 1 and svg.count("<text") == 0
}

test "an @ gives a word its own limit" {
  text = read_wording("The@60 Great**@92.5~Gatsby@200* tonight")
  expect text.texts == ["THE", "GREAT", "GATSBY", "TONIGHT"]
  expect text.words.map(word => word.max_scale else 0.0) == [60.0, 92.5, 200.0, 0.0]
  expect text.words.map(word => F64(word.weight)) == [1.0, 3.0, 2.0, 1.0]
}

test "a limit that isn't a font size is named" {
  word = each("a@", "a@0", "a@-5", "a@big", "a@1e10", "a@1@2")
  expect read_wording(word) fails BadLimit { word: named } and named == word
}

test "a poster's gaps widen from 10 up to 40, and it's centered both ways" {
  text = read_wording("The@60 Great** Gatsby**")
  frame = Frame { width: 400.0, height: 560.0 }
  blocks = arrange(text, frame)
  [the, _, gatsby] = blocks[0].lines else panic("each word has a line")
  expect blocks[0].gap == 40.0 and the.top.is_near(560.0 - gatsby.bottom, 1e-9)
  expect the.scale == 60.0 and the.left.is_near(400.0 - the.left - the.width, 1e-9)

  // The picture adds only its margin to the positions.
  svg = draw_posters(text, blocks[..1], frame).text()
  expect svg.contains("translate(32 32)")
  expect svg.contains("<text x=\"{the.left.to_fixed(2)}\" y=\"{the.baseline.to_fixed(2)}\"")

  snug = Frame { width: 400.0, height: blocks[0].height - 59.0 }
  expect arrange(text, snug)[0].gap.is_near(10.5, 1e-9)
}

test "a slash at the front of a word starts a new line, and isn't drawn" {
  typed = "A brief history* of time** /Stephen Hawking"
  expect best_lines(typed, 120.0) == ["A BRIEF HISTORY OF TIME", "STEPHEN HAWKING"]

  text = read_wording(typed)
  frame = Frame { width: 400.0, height: each(120.0, 200.0) }
  blocks = arrange(text, frame)
  expect blocks.all(block => block.lines.any(line => text.texts[line.start] == "STEPHEN"))
  expect draw_posters(text, blocks, frame).text().count(">STEPHEN<") == blocks.size
}

test "a word with a slash can have the other marks too" {
  text = read_wording("/In /New**@60~York")
  expect text.texts == ["IN", "NEW", "YORK"]
  expect text.words.map(word => word.starts_line) == [true, true, false]
  expect text.words[1].weight == 3.0 and text.words[1].max_scale == 60.0
}

test "a slash that's anywhere else is refused" {
  word = each("24/7", "7/", "/", "//a", "*/a", "/a/b")
  expect read_wording("Open {word}") fails Unreadable { word: named } and named == word
}

fn refusal(typed: Str, height: Positive = 560.0) -> Text {
  _ = best_lines(typed, height) catch e { return "{e}" }
  panic("the text was set")
}

test "a slash after a tilde is refused, since it would break the phrase" {
  (typed, word) =
    each(("In New~/York", "/York"), ("I love New~/York", "/York"), ("A /B~/C~/D", "/C"))
  expect refusal(typed) == "\"{word}\" starts a new line, but it's inside a phrase"
}

type Fault = new_line | glyph | star | limit

test "whatever is wrong with a word, wherever it is, it's quoted as it was typed" (
  is_tied: [Bool],
  fault: Fault,
) {
  word = match fault {
    :new_line => "/yoRk*@60"
    :glyph => "caFé*@60"
    :star => "yo*Rk@60"
    :limit => "yoRk*@0"
  }

  before = is_tied.first_items(6).map(tie => if tie { "~so*" } else { "  /so" }).join("")
  expect refusal("Oh{before}~{word} and~/after").contains("\"{word}\"")
}

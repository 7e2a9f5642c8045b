// Makes words and frames for the other tests, reads arrangements, and checks the rules on them.

import headline { Arrangement, Frame, Options, Phrase, Positive, Word }
import ../demo/font

// Measures a text in a font whose letters and spaces are all 1 by 1. Each * adds 1 to a word's
// weight.
pub fn measured(text: Str) -> List<Word> {
  text.words().map(word => Word {
    width: F64(word.trim_chars("*").size),
    space: 1.0,
    ascent: 1.0,
    descent: 0.0,
    weight: F64(1 + word.count("*")),
  })
}

// Three words of widths 2, 3 and 4. Those at these positions start a new line.
pub fn abc(starts: [Size] = []) -> List<Word> {
  var words = measured("AA BBB CCCC")
  for at in starts { words[at].starts_line = true }
  words
}

// Makes a word of each width and weight, as the README's examples measure them.
pub fn capitals(figures: [(Positive, Positive)]) -> List<Word> {
  figures.map(((width, weight)) => Word { width, space: 0.35, ascent: 0.73, descent: 0.0, weight })
}

pub fn in_demo_font(text: Str) -> List<Word> {
  text.upper_ascii().words().map(word => font.measure(word, 1.0) else panic("no glyph"))
}

// The frame that `abc` is set in, which is 120 wide.
pub fn frame_of(height: Positive) -> Frame { Frame { width: 120.0, height } }

// Returns the text with a slash at each break.
pub fn broken(text: Str, arrangement: Arrangement) -> Text {
  words = text.words().list()
  arrangement.lines.map(line => words[line.start..line.end].join(" ")).join(" / ")
}

// Sets a text as `measured` reads it, and returns its first choice's breaks.
pub fn best(text: Str, frame: Frame, options: Options = Options {}) -> Text {
  broken(text, headline.arrange(measured(text), frame, options)[0])
}

// Returns each arrangement's breaks and its score to so many places, as in "A B / C: 0.384".
pub fn scored(text: Str, found: [Arrangement], places: Size = 3) -> List<Text> {
  found.map(each => "{broken(text, each)}: {each.score.to_fixed(places)}")
}

pub fn tops(block: Arrangement) -> List<F64> { block.lines.map(line => line.top) }

// Returns what a block that was scored at one height weight would score at another.
pub fn rescored(block: Arrangement, frame: Frame, from: F64, to: F64) -> F64 {
  block.score + (to - from) * (1.0 - block.height / frame.height)
}

pub fn expect_rules(
  found: [Arrangement],
  words: [Word],
  frame: Frame,
  options: Options,
  phrases: [Phrase],
) {
  expect 1 <= found.size <= options.count
  expect Set.of(found.map(each => each.breaks())).size == found.size
  for rank, arrangement in found {
    expect arrangement.score.is_finite()
    expect rank == 0 or found[rank - 1].score <= arrangement.score

    top = arrangement.lines.first()?.top else 0.0
    var next_word = 0, bottom = 0.0
    for line in arrangement.lines {
      expect line.start == next_word and line.end > line.start
      expect not phrases.any(phrase => phrase.start < line.end < phrase.end)
      expect not words[line.start + 1..line.end].any(word => word.starts_line)
      expect line.top == if next_word == 0 { top } else { bottom + arrangement.gap }
      expect line.bottom >= line.top and line.baseline.is_finite()
      expect_width(line, words, frame, options)
      expect_ink_inside(line, words[line.start..line.end])
      next_word = line.end
      bottom = line.bottom
    }

    expect next_word == words.size and arrangement.height == bottom - top
    expect 0.0 <= top and bottom <= frame.height
    if next_word > 0 { expect_placed(top, frame.height - bottom, frame, options) }
    expect_gap(arrangement, frame, options)
  }
}

fn expect_placed(above: F64, below: F64, frame: Frame, options: Options) {
  match options.placement {
    :top => { expect above == 0.0 }
    :middle => { expect above.is_near(below, 1e-12 * frame.height) }
    :bottom => { expect below <= 1e-12 * frame.height }
  }
}

fn expect_gap(arrangement: Arrangement, frame: Frame, options: Options) {
  expect options.gap <= arrangement.gap <= (options.max_gap else options.gap)
  if arrangement.lines.size < 2 {
    expect arrangement.gap == options.gap
  } else if options.max_gap is some(widest) and arrangement.gap < widest {
    expect arrangement.height.is_near(frame.height, 1e-9 * frame.height)
  }
}

// Finds the line's right edge as a caller who draws it would.
fn expect_width(line: headline.Line, words: [Word], frame: Frame, options: Options) {
  expect_aligned(line, words, frame, options)
  last_left =
    headline.Line { ..line, left: 0.0 }.word_lefts(words).last() else panic("a line has a word")
  right = last_left + words[line.end - 1].width * line.scale
  expect (right / line.width).is_near(1.0, 1e-12)
  limits = [options.max_scale] + words[line.start..line.end].map(word => word.max_scale)
  expect options.min_scale <= line.scale
  expect limits.all(limit => line.scale <= (limit else F64.max_value()))
  if line.is_limited {
    expect limits.any(limit => limit == line.scale) and line.width < frame.width
  } else {
    expect (right / frame.width).is_near(1.0, 1e-12)
  }
}

fn expect_aligned(line: headline.Line, words: [Word], frame: Frame, options: Options) {
  lefts = line.word_lefts(words)
  right_margin = frame.width - lefts[lefts.size - 1] - words[line.end - 1].width * line.scale
  expect lefts[0] == line.left and line.left >= 0.0 and right_margin >= -1e-12 * frame.width
  match if line.is_limited { options.alignment } else { :left } {
    :left => { expect line.left == 0.0 }
    :center => { expect line.left.is_near(right_margin, 1e-12 * frame.width) }
    :right => { expect right_margin <= 1e-12 * frame.width }
  }
}

// The highest word reaches the line's top from its baseline, and the deepest reaches its bottom.
fn expect_ink_inside(line: headline.Line, words: [Word]) {
  highest = words.map(word => line.baseline - word.ascent * line.scale).min() else panic("no word")
  deepest = words.map(word => line.baseline + word.descent * line.scale).max() else panic("no word")
  rounding = 1e-12 * (line.bottom + line.baseline.abs())
  expect highest.is_near(line.top, rounding) and deepest.is_near(line.bottom, rounding)
}

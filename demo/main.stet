import cli
import headline { Arrangement, Frame, Options, Phrase, Positive, Word }
import markup
import ./font

const sample = "The only thing we have to fear** is fear*** itself*"
const margin = 32.0

// Prints an SVG picture of the three best posters for a text. To hold a word down, give its largest
// font size after an @, as in The@60. To start a new line, put a / at the front of a word.
data Command {
  text: Text?,               // each * makes a word more important, and a ~ keeps two words together
  height: Positive = 560.0,  // the height of the frame, which is 400 wide
}

Command is cli.Cli { text as "TEXT", height as "--height" }

type Wording {
  // Each word as it was typed, with its marks, and as it's drawn.
  typed: List<Text> = [],
  texts: List<Text> = [],
  words: List<Word> = [],
  phrases: List<Phrase> = [],
}

type Unreadable { word: Text }
type BadLimit { word: Text }
type BreakInPhrase { word: Text }

Unreadable is Shown {
  fn text(self) -> Text { "the demo's font can't set \"{@word}\"" }
}

BadLimit is Shown {
  fn text(self) -> Text {
    "the @ in \"{@word}\" has to be followed by a font size from 1e-9 to 1e9"
  }
}

BreakInPhrase is Shown {
  fn text(self) -> Text { "\"{@word}\" starts a new line, but it's inside a phrase" }
}

fn read_size(digits: Str) -> Positive? { Positive.of(try digits.to_float()) }

fn is_letter_or_digit(byte: u8) -> Bool { byte.is_letter() or byte.is_digit() }

// A star between two letters or digits is part of the word, as in M*A*S*H, and the font has none.
fn has_inner_star(word: Str) -> Bool {
  pieces = word.split('*').filter(piece => not piece.is_empty())
  for at in 1..pieces.size {
    before = pieces[at - 1]
    if is_letter_or_digit(before[before.size - 1]) and is_letter_or_digit(pieces[at][0]) {
      return true
    }
  }

  false
}

fn read_wording(typed: Str) -> Wording {
  var text = Wording {}
  for group in typed.words() {
    start = text.words.size
    for word in group.split('~') {
      if has_inner_star(word) { fail Unreadable { word } }
      plain = word.trim_prefix("/").replace("*", "").upper_ascii()
      (letters, limit) = plain.cut('@')
      weight = F64(1 + word.count("*"))
      var measured = font.measure(letters, weight) else fail Unreadable { word }
      measured.starts_line = word.starts_with("/")
      if limit is some(digits) {
        measured.max_scale = read_size(digits) else fail BadLimit { word }
      }

      text.words.push(measured)
      text.texts.push(letters)
      text.typed.push(word)
    }

    text.phrases.push(Phrase { start, end: text.words.size })
  }

  text
}

fn arrange(text: Wording, frame: Frame) -> List<Arrangement> {
  options = Options {
    count: 3,
    gap: 10.0,
    max_gap: 40.0,
    max_scale: 260.0,
    placement: :middle,
    alignment: :center,
  }

  headline.arrange(text.words, frame, options, text.phrases) catch :break_in_phrase(at) {
    fail BreakInPhrase { word: text.typed[at] }
  }
}

// Draws each word by itself at its measured width, so the block is solid even in a fallback font.
fn draw_words(text: Wording, block: Arrangement) -> List<Html> {
  var drawn = List<Html>()
  for line in block.lines {
    for offset, left in line.word_lefts(text.words) {
      at = line.start + offset
      word = text.words[at]
      color = if word.weight > 1.0 { "#c8321e" } else { "#1e2430" }
      drawn.push("""
        <text x="{left.to_fixed(2)}" y="{line.baseline.to_fixed(2)}" fill="{color}"
          font-size="{line.scale.to_fixed(2)}" textLength="{(word.width * line.scale).to_fixed(2)}"
          lengthAdjust="spacingAndGlyphs">{text.texts[at]}</text>
        """)
    }
  }

  drawn
}

fn draw_posters(text: Wording, blocks: [Arrangement], frame: Frame) -> Html {
  width = frame.width + 2.0 * margin
  height = frame.height + 2.0 * margin
  var posters = List<Html>()
  for rank, block in blocks {
    left = F64(rank) * (width + margin)
    posters.push("""
      <rect x="{left}" width="{width}" height="{height}" fill="#f6efe0"/>
      <g transform="translate({left + margin} {margin})">{draw_words(text, block)}</g>
      """)
  }

  """
    <svg xmlns="http://www.w3.org/2000/svg" width="{F64(blocks.size) * (width + margin) - margin}"
      height="{height}" font-family="{font.family}" font-weight="bold">{posters}</svg>
    """
}

fn main() -> u8 {
  command = cli.read<Command>("demo") catch e { return cli.report(e) }
  text = read_wording(command.text else sample)
  frame = Frame { width: 400.0, height: command.height }
  Console.print(draw_posters(text, arrange(text, frame), frame).text())
  0
}

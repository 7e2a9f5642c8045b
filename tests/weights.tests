// What a word's weight does. In the worked cases the frame is 400 wide, and the gap is 10.

import headline { Arrangement, Frame, Options, Positive, Word }
import ./helpers { broken, capitals, in_demo_font, scored }
import ./sketches { Case, Settings, Sketches, case_of }

fn ranked(words: [Word], height: Positive) -> List<Arrangement> {
  headline.arrange(words, Frame { width: 400.0, height }, Options { gap: 10.0 })
}

fn scales(block: Arrangement) -> List<Text> { block.lines.map(line => line.scale.to_fixed(1)) }

test "a very heavy word stays large, in a full frame" {
  weight = each(9.0, 10.0, 20.0, 100.0, 1e9)
  first = ranked(capitals([(2.9, weight), (1.1, 1.0), (2.0, 1.0)]), 200.0)[0]
  expect broken("LOVE IS ALL", first) == "LOVE / IS ALL"
  expect scales(first) == ["137.9", "115.9"] and first.height.to_fixed(1) == "195.3"
}

test "a very heavy word's own line scores well ahead of the single line" {
  (weight, apart, together) = each((10.0, "0.465", "2.578"), (1e9, "0.417", "2.800"))
  found = ranked(capitals([(2.9, weight), (1.1, 1.0), (2.0, 1.0)]), 200.0)
  expect scored("LOVE IS ALL", found) == ["LOVE / IS ALL: {apart}", "LOVE IS ALL: {together}"]
}

test "a very light word doesn't empty the frame" {
  first = ranked(capitals([(2.2, each(1.0, 0.01)), (3.7, 1.0), (4.5, 1.0)]), 200.0)[0]
  expect broken("THE GREAT GATSBY", first) == "THE GREAT / GATSBY"
  expect scales(first) == ["64.0", "88.9"] and first.height.to_fixed(1) == "121.6"
}

test "equal weights give the same scores as none" {
  weight = each(1.0, 7.0)
  found = ranked(capitals([(2.9, weight), (1.1, weight), (2.0, weight)]), 200.0)
  expect scored("LOVE IS ALL", found) == ["LOVE / IS ALL: 0.064", "LOVE IS ALL: 2.103"]
}

const headlines: List<Text> = [
  "Love is all",
  "We want you",
  "The Great Gatsby",
  "Keep calm and carry on",
  "Make love not war",
  "Just do it",
  "Yes we can",
  "I have a dream",
  "Gone with the wind",
  "To kill a mockingbird",
  "Pride and prejudice",
  "War and peace",
  "The old man and the sea",
  "A brief history of time",
  "Man walks on moon",
  "Dewey defeats Truman",
  "Nixon resigns",
  "Titanic sinks four hours after hitting iceberg",
  "Headless body in topless bar",
  "Ford to city: drop dead",
  "Wall St. lays an egg",
  "Loose lips sink ships",
  "We can do it!",
  "Your country needs you",
  "Dig for victory",
  "All you need is love",
  "Less is more",
  "Stay hungry, stay foolish",
  "The medium is the message",
  "To be or not to be",
  "May the force be with you",
  "The show must go on",
  "One flew over the cuckoo's nest",
  "The sound of music",
  "Back to the future",
  "No country for old men",
  "Give peace a chance",
  "Votes for women",
  "Think different",
  "The only thing we have to fear is fear itself",
]

// The first choices for a headline with no weights, and with a weight on words[at].
type Trial { at: Size, plain: Arrangement, weighted: Arrangement }

// Weights each word of each headline in turn, in four frames.
fn trials(weight: Positive) -> List<Trial> {
  var all = List<Trial>()
  for text in headlines {
    words = in_demo_font(text)
    for height in [120.0, 200.0, 400.0, 560.0] {
      plain = ranked(words, height)[0]
      for at in 0..words.size {
        var reweighted = copy words
        reweighted[at].weight = weight
        all.push(Trial { at, plain, weighted: ranked(reweighted, height)[0] })
      }
    }
  }

  all
}

// Returns the scale of words[at], and that of the largest other word.
fn sizes(block: Arrangement, at: Size) -> (F64, F64) {
  var by_word = block.lines.flat_map(line => List.filled(line.end - line.start, line.scale))
  own = by_word.remove(at)
  (own, by_word.max() else panic("a headline has two words"))
}

// The word is smaller, it's no larger beside the largest other word, and the block is shorter.
fn Trial.is_spoiled_by_more(self) -> Bool {
  (own, other) = sizes(@weighted, @at)
  (plain_own, plain_other) = sizes(@plain, @at)
  own < plain_own and own / other <= plain_own / plain_other and @weighted.height < @plain.height
}

// The largest other word is smaller, the word is no smaller beside it, and the block is shorter.
fn Trial.is_spoiled_by_less(self) -> Bool {
  (own, other) = sizes(@weighted, @at)
  (plain_own, plain_other) = sizes(@plain, @at)
  other < plain_other
    and own / other >= plain_own / plain_other
    and @weighted.height < @plain.height
}

fn Trial.stands_out(self) -> Bool {
  (own, other) = sizes(@weighted, @at)
  own > other
}

test "more weight spoils at most one first choice in a hundred" {
  all = trials(each(2.0, 3.0, 4.0, 10.0, 20.0, 100.0, 1e9))
  expect all.count(trial => trial.is_spoiled_by_more()) <= all.size / 100
}

test "less weight spoils at most one first choice in a hundred" {
  all = trials(each(0.3, 0.01, 1e-9))
  expect all.count(trial => trial.is_spoiled_by_less()) <= all.size / 100
}

// Ignoring the weights would spoil nothing. The owner asks for nine tenths of these counts, which
// are what sizes in strict proportion to the weights get.
test "a weight of 2 or 3 often makes its word the largest" {
  (weight, usual) = each((2.0, 220), (3.0, 251))
  expect 10 * trials(weight).count(trial => trial.stands_out()) >= 9 * usual
}

test "only the weights' ratios matter" (text: Sketches, settings: Settings, boost: u8) {
  Case { words, phrases, frame, options } = case_of(text, settings)
  var uneven = copy words
  uneven[0].weight = words[0].weight + F64(boost)
  found = headline.arrange(uneven, frame, options, phrases) catch _ { [] }
  for factor in [1e-9, 7.0, 1e6] {
    scaled = uneven.map(word => Word { ..word, weight: word.weight * factor })
    again = headline.arrange(scaled, frame, options, phrases) catch _ { [] }
    expect again.size == found.size
    for rank, block in again { expect block.score.is_near(found[rank].score, 1e-9) }
  }
}

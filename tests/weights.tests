// What a weight does to the first choice. The frame is always 400 wide, and the gap is 10.

import headline { Arrangement, Frame, Options, Positive, Word }
import ./helpers { broken }

fn ranked(words: [Word], height: Positive) -> List<Arrangement> {
  headline.arrange(words, Frame { width: 400.0, height }, Options { gap: 10.0 })
}

// Makes a word of each width and weight.
fn capitals(figures: [(Positive, Positive)]) -> List<Word> {
  figures.map(((width, weight)) => Word { width, space: 0.35, ascent: 0.73, descent: 0.0, weight })
}

fn scales(block: Arrangement) -> List<Text> { block.lines.map(line => line.scale.to_fixed(1)) }

test "a very heavy word stays large, in a full frame" {
  weight = each(9.0, 10.0, 20.0, 100.0, 1e9)
  first = ranked(capitals([(2.9, weight), (1.1, 1.0), (2.0, 1.0)]), 200.0)[0]
  expect broken("LOVE IS ALL", first) == "LOVE / IS ALL"
  expect scales(first) == ["137.9", "115.9"] and first.height.to_fixed(1) == "195.3"
}

test "a very light word doesn't empty the frame" {
  first = ranked(capitals([(2.2, each(1.0, 0.01)), (3.7, 1.0), (4.5, 1.0)]), 200.0)[0]
  expect broken("THE GREAT GATSBY", first) == "THE GREAT / GATSBY"
  expect scales(first) == ["64.0", "88.9"] and first.height.to_fixed(1) == "121.6"
}

test "equal weights give the same scores as none" {
  weight = each(1.0, 7.0)
  found = ranked(capitals([(2.9, weight), (1.1, weight), (2.0, weight)]), 200.0)
  expect found.map(each => "{broken("LOVE IS ALL", each)}: {each.score.to_fixed(3)}")
    == ["LOVE / IS ALL: 0.064", "LOVE IS ALL: 2.103"]
}

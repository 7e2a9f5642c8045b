// Finds the ways to break a text, by working through its words and adding one line at a time.

import ./drafts { Draft }
import ./headline { Arrangement, Frame, Options, Word }
import ./scoring { Targets }
import ./strips

// Returns arrangements of all the words, in no order. Some may be taller than the frame.
pub fn arrangements(words: [Word], frame: Frame, options: Options) -> List<Arrangement> {
  targets = Targets.new(words, frame, options)

  // drafts_by_end[n] has the drafts that hold the first n words.
  var drafts_by_end: List<List<Draft>> = [[Draft.empty()]]
  for end in 1..=words.size {
    var longer = List<Draft>()
    for start in 0..end {
      strip = strips.fit(words, start, end, frame)
      cost = targets.line_cost(strip)
      for draft in drafts_by_end[start] { longer.push(draft.followed_by(strip, cost, options)) }
    }

    drafts_by_end.push(longer)
  }

  drafts_by_end[words.size].map(draft => Arrangement {
    lines: draft.line_list(),
    height: draft.height,
    score: draft.cost + scoring.unused_height_cost(draft.height, frame, options),
  })
}

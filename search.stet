// Finds the ways to break a text, by working through its words and adding one line at a time.

import ./drafts { Draft }
import ./headline { Arrangement }
import ./request { Request }
import ./scoring { Targets }

// Returns arrangements of all the words, in no order. Some may be taller than the frame.
pub fn arrangements(request: Request) -> List<Arrangement> {
  Request { words, frame, options, .. } = request
  targets = Targets.new(words, frame, options)

  // drafts_by_end[n] has the drafts that hold the first n words. Inside a phrase there are none.
  var drafts_by_end: List<List<Draft>> = [[Draft.empty()]]
  for end in 1..=words.size {
    longer = if request.may_break(end) { next_drafts(request, targets, drafts_by_end) } else { [] }
    drafts_by_end.push(longer)
  }

  drafts_by_end[words.size].map(draft => Arrangement {
    lines: draft.line_list(),
    height: draft.height,
    score: draft.cost + scoring.unused_height_cost(draft.height, frame, options),
  })
}

// Returns the drafts that hold one more word than any so far.
fn next_drafts(request: Request, targets: Targets, drafts_by_end: [List<Draft>]) -> List<Draft> {
  end = drafts_by_end.size
  var longer = List<Draft>()
  for start, drafts in drafts_by_end {
    strip = request.strip(start, end) else continue
    cost = targets.line_cost(strip, request.frame)
    for draft in drafts { longer.push(draft.followed_by(strip, cost, request.options)) }
  }

  longer
}

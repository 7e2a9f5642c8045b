// Finds good ways to break a text, by working through its words and adding one line at a time.
//
// The number of ways doubles with each word, so this is a beam search: of the drafts that end at
// the same word, it only goes on with some.

import ./beam { Choice }
import ./drafts { Draft }
import ./headline { Arrangement }
import ./outlook { Outlook }
import ./request { Request }
import ./scoring { Targets }

// Returns arrangements of all the words, in no order. Some may be taller than the frame.
pub fn arrangements(request: Request) -> List<Arrangement> {
  Request { words, frame, options, .. } = request
  targets = Targets.new(words, frame, options)
  outlook = Outlook.new(request, targets)

  // drafts_by_end[n] has the drafts that hold the first n words. Inside a phrase there are none.
  var drafts_by_end: List<List<Draft>> = [[Draft.empty()]]
  for end in 1..=words.size {
    choices = if request.may_break(end) {
      beam.choose(request, targets, outlook, drafts_by_end)
    } else {
      Set()
    }

    drafts_by_end.push(build(request, targets, drafts_by_end, choices))
  }

  drafts_by_end[words.size].map(draft => Arrangement {
    lines: draft.line_list(),
    height: draft.height,
    score: draft.cost + scoring.unused_height_cost(draft.height, frame, options),
  })
}

// Builds the chosen drafts, which hold one more word than any so far.
fn build(
  request: Request,
  targets: Targets,
  drafts_by_end: [List<Draft>],
  choices: Set<Choice>,
) -> List<Draft> {
  choices.map(choice => {
    strip = request.strip(choice.start, drafts_by_end.size) else panic("a chosen line is allowed")
    cost = targets.line_cost(strip, request.frame)
    drafts_by_end[choice.start][choice.index].followed_by(strip, cost, request.options)
  })
}

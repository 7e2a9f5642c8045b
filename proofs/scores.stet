// Shows that the search adds up the formula's score.

import ../drafts { Draft }
import ../formula
import ../request { Request }
import ../strips { Strip }

pub proof fn one_more_line(draft: Draft, next: Draft, strip: Strip, request: Request) {
  spec words = request.words
  spec frame = request.frame
  spec options = request.options

  require draft.is_sound(strip.start, request), strip.is_fit_of(words, frame, options)
  require next.breaks() == draft.breaks() + [strip.end]
  require identical(next.height, strip.place(draft.height, options).bottom)
  require identical(next.slack, draft.next_slack(strip.start, options))
  require identical(
    next.cost,
    draft.cost + formula.line_cost(words, strip.start, strip.end, frame, options),
  )

  claim next.is_scored(request)

  prove (draft.breaks().last() else 0) == strip.start
  prove identical(next.breaks()[..next.breaks().size - 1], draft.breaks())
}

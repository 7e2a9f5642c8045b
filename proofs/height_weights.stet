// Shows that the height weight changes no line and no line's cost, so a draft that was found at one
// weight can be used at another.

import ./line_inputs
import ../drafts { Draft }
import ../headline { Distance }
import ../request { Request }
import ../rules

pub proof fn stays_sound(draft: Draft, height_weight: Distance, request: Request) {
  spec rerun = request.with_height_weight(height_weight)

  require draft.is_sound(request.words.size, rerun)

  claim draft.is_sound(request.words.size, request)

  // Its height, slack and cost are the same at both weights, and so is each of its lines.
  line_inputs.same_sums(draft.breaks(), rerun, request)
  prove every line in draft.all_lines() { rules.is_sound_line(line, request) } by {
    prove rules.is_sound_line(line, rerun)
    line_inputs.same_measures(line.start, line.end, rerun, request)
  }
}

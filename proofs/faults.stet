// Shows that a request which is refused before the search has no way to be set.

import ./new_lines
import ./widths
import ../headline { Problem }
import ../request { Request }
import ../rules

// A phrase past the end is the exception. It's refused though there may be a way.
pub proof fn leave_no_way(problem: Problem, request: Request) {
  require request.first_fault() is some(first) and identical(first, problem)
  claim problem is :phrase_past_end(_) or rules.has_no_way(request)

  if problem is :limit_too_small(at) { widths.limit_rules_out_every_way(at, request) }
  if problem is :break_in_phrase(at) { new_lines.phrase_rules_out_every_way(at, request) }
  if problem is :too_wide(run) { widths.rules_out_every_way(run, request) }
}

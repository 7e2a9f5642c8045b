// Shows that the height weight changes no line and no line's cost, so a draft that was found at one
// weight can be used at another.

import ./scores
import ../drafts { Draft }
import ../request { Request }
import ../rules

// The two differ at most in their height weights.
spec fn are_alike(a: Request, b: Request) -> Bool {
  identical(a.words, b.words)
    and identical(a.phrases, b.phrases)
    and identical(a.frame, b.frame)
    and rules.are_options_alike(a.options, b.options)
}

pub proof fn stays_sound(draft: Draft, a: Request, b: Request) {
  require are_alike(a, b), draft.is_sound(a.words.size, a)
  claim draft.is_sound(b.words.size, b)

  scores.same_sums(draft.breaks(), a.words, b.words, a.frame, a.options, b.options)
  prove every line in draft.all_lines() { rules.is_sound_line(line, b) } by {
    prove rules.is_sound_line(line, a)
    scores.same_measures(a.words, b.words, line.start, line.end, a.options, b.options)
  }
}

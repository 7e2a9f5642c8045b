// Runs the search, and runs it again at lower height weights if the request's is high. Then it
// merges what the runs found.
//
// The outlook rounds heights, and the height weight multiplies that error, so a high one can lead
// a single run far astray.

import ./drafts { Draft, are_different, are_sound }
import ./formula
import ./headline { Arrangement, Distance, Line }
import ./proofs/height_weights
import ./request { Request }
import ./rules
import ./search

// The search is run again at each of these that's below the request's height weight. They're the
// default and the README's advice.
const safer_height_weights: List<Distance> = [2.0, 20.0]

// Some run finds that these breaks fit: the one at the request's own height weight, or a rerun.
pub spec fn is_found_by_any_run(breaks: [Int], request: Request) -> Bool {
  is_found_by_one_run(breaks, request) or is_found_by_reruns(breaks, safer_height_weights, request)
}

// They're found by a run at one of these height weights that's below the request's own.
spec fn is_found_by_reruns(breaks: [Int], height_weights: [Distance], request: Request) -> Bool {
  any lower in height_weights {
    lower < request.options.height_weight
      and is_found_by_one_run(breaks, request.with_height_weight(lower))
  }
}

// They're found by the run at just this request's height weight.
spec fn is_found_by_one_run(breaks: [Int], request: Request) -> Bool {
  opaque

  search.can_run(request) and has_fitting_draft(search.whole_drafts(request), breaks, request)
}

// One of the drafts fits the frame, and has these breaks.
spec fn has_fitting_draft(drafts: [Draft], breaks: [Int], request: Request) -> Bool {
  any draft in drafts { draft.fits(request) and draft.breaks() == breaks }
}

// One of the drafts fits the frame, and scores no worse than these breaks would.
spec fn has_draft_as_good(drafts: [Draft], breaks: [Int], request: Request) -> Bool {
  Request { words, frame, options, .. } = request
  any draft in drafts {
    draft.fits(request) and draft.score(request) <= formula.score(breaks, words, frame, options)
  }
}

// Returns arrangements of all the words, in no order, stacked down from 0 with the ordinary gap.
// Some may be taller than the frame.
pub fn arrangements(request: Request) -> List<Arrangement> {
  proved require search.can_run(request)
  claim every each in result { rules.is_unfinished(each, request) }
  claim every each in result { formula.is_scored(each, request) }
  claim rules.have_different_breaks(result)
  claim every each in result {
    if each.height <= request.frame.height { each.score >= 0.0 }
  }

  claim result.size >= 1
  claim every lines: List<Line> {
    if rules.is_way(lines, request) {
      any each in result { each.height <= rules.bottom_of(lines) }
    }
  }

  claim every each in result {
    if each.height <= request.frame.height {
      is_found_by_any_run(rules.breaks_of(each.lines), request)
    }
  }

  claim every breaks: List<Int> {
    if is_found_by_any_run(breaks, request) {
      any each in result {
        each.height <= request.frame.height
          and each.score <= formula.score(breaks, request.words, request.frame, request.options)
      }
    }
  }

  var found = search.whole_drafts(request)
  for done, height_weight in safer_height_weights {
    invariant every draft in found {
      if draft.fits(request) { is_found_by_any_run(draft.breaks(), request) }
    }

    invariant every breaks: List<Int> {
      if is_found_by_one_run(breaks, request)
          or is_found_by_reruns(breaks, safer_height_weights[..done], request) {
        has_draft_as_good(found, breaks, request)
      }
    }

    invariant are_sound(found, request.words.size, request) and are_different(found)

    if height_weight < request.options.height_weight {
      others = drafts_at(height_weight, request)

      // Each that fits was found by this rerun, so that holds of those that are added.
      prove every other in others {
        if other.fits(request) { is_found_by_any_run(other.breaks(), request) }
      } by {
        prove has_fitting_draft(others, other.breaks(), request)
      }

      add_better(edit found, others, request)

      // A draft's score goes by its breaks, so whatever is as good as it is as good as they are.
      prove every other in others {
        if other.fits(request) { has_draft_as_good(found, other.breaks(), request) }
      } by {
        prove other.is_scored(request)
        prove identical(
          other.score(request),
          formula.score(other.breaks(), request.words, request.frame, request.options),
        )
      }
    }
  }

  found.map(draft => Arrangement {
    lines: draft.line_list(),
    height: draft.height,
    gap: request.options.gap,
    score: draft.score(request),
  })
}

// Returns the drafts that the request would get at another height weight.
fn drafts_at(height_weight: Distance, request: Request) -> List<Draft> {
  proved require search.can_run(request)
  claim are_sound(result, request.words.size, request) and are_different(result)
  claim every breaks: List<Int> {
    is_found_by_one_run(breaks, request.with_height_weight(height_weight))
      == has_fitting_draft(result, breaks, request)
  }

  found = search.whole_drafts(request.with_height_weight(height_weight))
  prove every draft in found { draft.is_sound(request.words.size, request) } by {
    height_weights.stays_sound(draft, height_weight, request)
  }

  found
}

// Adds those of the others that fit, and beat all that were found to fit. So none is there twice.
fn add_better(edit found: List<Draft>, others: [Draft], request: Request) {
  spec end = request.words.size

  proved require are_sound(found, end, request) and are_different(found)
  proved require are_sound(others, end, request) and are_different(others)
  claim are_sound(found, end, request) and are_different(found)
  claim found.size >= old found.size and identical(found[..old found.size], old found)
  claim every i in old found.size..found.size {
    any other in others { identical(found[i], other) }
  }

  claim every other in others {
    if other.fits(request) {
      any kept in found {
        kept.fits(request) and kept.score(request) <= other.score(request)
      }
    }
  }

  best = found.filter(draft => draft.fits(request)).map(draft => draft.score(request)).min()
  prove if best is some(least) {
    any kept in found { kept.fits(request) and kept.score(request) == least }
  }

  prove every kept in found {
    if kept.fits(request) { best is some(least) and least <= kept.score(request) }
  }

  for at, draft in others {
    invariant found.size >= old found.size and identical(found[..old found.size], old found)
    invariant every i in old found.size..found.size {
      any j in 0..at { identical(found[i], others[j]) }
    }

    if not draft.fits(request) { continue }
    if best is some(least) and least <= draft.score(request) { continue }

    // A draft with the same breaks would have the same score.
    prove every kept in old found { kept.breaks() != draft.breaks() } by {
      prove kept.is_scored(request) and draft.is_scored(request)
    }

    found.push(draft)
  }
}

// Decides which drafts the search goes on with, of all those that end at the same word.

import ./drafts { Draft }
import ./headline { Count }
import ./outlook { Outlook }
import ./request { Request }
import ./rules
import ./scoring { Targets }

// Heights that agree to within one such part of the frame differ only by rounding.
const height_parts = 1e12

// Names a draft that hasn't been built yet: drafts_by_end[start][index], with one more line.
pub data Choice { start: Size, index: Size }

// The estimate is the best score that it could go on to get, and is infinite if it can't fit.
// The search spends most of its time moving these about, so they hold no more than they must.
type Candidate { choice: Choice, height: F64, estimate: F64 }

// Picks the drafts to keep, among those that hold one more word than any so far.
pub fn choose(
  request: Request,
  targets: Targets,
  outlook: Outlook,
  drafts_by_end: [List<Draft>],
) -> Set<Choice> {
  proved require targets.word_count() == outlook.word_count() == request.words.size
  proved require drafts_by_end.size <= request.words.size and have_heights(drafts_by_end)
  claim every choice in result { choice.is_allowed(request, drafts_by_end) }

  // Whatever is left out, one that's kept is no taller.
  claim every other: Choice {
    if other.is_allowed(request, drafts_by_end) {
      any choice in result {
        choice.height(request, drafts_by_end) <= other.height(request, drafts_by_end)
      }
    }
  }

  var candidates = all_candidates(request, targets, outlook, drafts_by_end)
  very_shortest = candidates.min_by(each => each.height)?.choice else return Set()
  candidates.retain(each => each.estimate.is_finite())
  var chosen = most_promising(request, drafts_by_end, candidates)

  // The shortest are kept however poor they look, since the promising ones may all turn out too
  // tall. So if `count` arrangements fit, that many are found.
  chosen.extend(shortest(request.options.count, candidates))

  // Even if none can fit, the very shortest is kept, to find the height that `too_tall` names.
  chosen.add(very_shortest)
  chosen
}

// Lists every way to add a line to a draft so that it holds one more word than any so far.
fn all_candidates(
  request: Request,
  targets: Targets,
  outlook: Outlook,
  drafts_by_end: [List<Draft>],
) -> List<Candidate> {
  proved require targets.word_count() == outlook.word_count() == request.words.size
  proved require drafts_by_end.size <= request.words.size and have_heights(drafts_by_end)
  claim every each in result { each.is_right(request, drafts_by_end) }
  claim every choice: Choice {
    if choice.is_allowed(request, drafts_by_end) {
      any each in result { each.choice == choice }
    }
  }

  end = drafts_by_end.size
  earliest = request.earliest_start(end)
  var candidates = List<Candidate>()
  for start, drafts in drafts_by_end {
    invariant every each in candidates { each.is_right(request, drafts_by_end) }
    invariant every choice: Choice {
      if choice.is_allowed(request, drafts_by_end) and choice.start < start {
        any each in candidates { each.choice == choice }
      }
    }

    if start < earliest { continue }
    strip = request.strip(start, end) else continue
    cost = targets.line_cost(strip, request.frame)
    for index, draft in drafts {
      invariant every each in candidates { each.is_right(request, drafts_by_end) }
      invariant every choice: Choice {
        if choice.is_allowed(request, drafts_by_end)
            and (choice.start < start or (choice.start == start and choice.index < index)) {
          any each in candidates { each.choice == choice }
        }
      }

      height = strip.place(draft.height, request.options).bottom
      slack = draft.next_slack(start, request.options)
      estimate = draft.cost + cost + outlook.least_cost(request, end, height, slack)
      candidates.push(Candidate { choice: Choice { start, index }, height, estimate })
    }
  }

  candidates
}

// Drafts of the same height and slack can be finished in the same ways, so only the best `count` of
// them can matter. Without that rule, a text whose words are all alike would fill the beam with
// reorderings of the same lines.
fn most_promising(
  request: Request,
  drafts_by_end: [List<Draft>],
  take candidates: List<Candidate>,
) -> Set<Choice> {
  proved require every each in candidates { each.choice.is_allowed(request, drafts_by_end) }
  claim every choice in result {
    any each in old candidates { each.choice == choice }
  }

  Request { frame, options, .. } = request
  breadth = max(options.breadth, options.count)

  // Rounding can decide which of two such drafts fits, so the rule only applies when room is short.
  if candidates.size <= breadth { return Set.of(candidates.map(each => each.choice)) }

  var queue = Heap.of(candidates, is_more_promising)
  var chosen = Set<Choice>(), seen_by_height = Map<(u64, u64), Int>()
  while chosen.size < breadth {
    invariant every next in queue.items() {
      any each in old candidates { each.choice == next.choice }
    }

    invariant every choice in chosen {
      any each in old candidates { each.choice == choice }
    }

    invariant every _, seen in seen_by_height { 0 <= seen <= old candidates.size - queue.size }
    invariant queue.size <= old candidates.size

    next = queue.pop(is_more_promising) else break
    parts = (next.height / frame.height * height_parts).round()
    Choice { start, index } = next.choice
    slack = drafts_by_end[start][index].next_slack(start, options)
    edit seen = seen_by_height.get_or_insert((parts.bits(), slack.bits()), 0)
    seen += 1
    if seen <= options.count { chosen.add(next.choice) }
  }

  chosen
}

// Returns up to `count` of the candidates, shortest first.
fn shortest(count: Count, take candidates: List<Candidate>) -> List<Choice> {
  proved require every each in candidates { each.height >= 0.0 }
  claim every choice in result {
    any each in old candidates { each.choice == choice }
  }

  claim result.size == min(count, old candidates.size)

  var queue = Heap.of(candidates, is_shorter), chosen = List<Choice>()
  while chosen.size < count {
    invariant chosen.size <= count and chosen.size + queue.size == old candidates.size

    next = queue.pop(is_shorter) else break
    chosen.push(next.choice)
  }

  chosen
}

fn is_more_promising(a: Candidate, b: Candidate) -> Bool { a.estimate < b.estimate }

fn is_shorter(a: Candidate, b: Candidate) -> Bool { a.height < b.height }

// It names a draft, and the line to add is large enough and skips no new line.
pub spec fn Choice.is_allowed(self, request: Request, drafts_by_end: [List<Draft>]) -> Bool {
  @start < drafts_by_end.size
    and @index < drafts_by_end[@start].size
    and rules.is_large_enough(request, @start, drafts_by_end.size)
    and rules.skips_no_new_line(request.words, @start, drafts_by_end.size)
}

// How tall the draft will be with its new line.
pub spec fn Choice.height(self, request: Request, drafts_by_end: [List<Draft>]) -> F64 {
  if not @is_allowed(request, drafts_by_end) { return 0.0 }
  rules.bottom_under(request, drafts_by_end[@start][@index].height, @start, drafts_by_end.size)
}

spec fn Candidate.is_right(self, request: Request, drafts_by_end: [List<Draft>]) -> Bool {
  @choice.is_allowed(request, drafts_by_end)
    and identical(@height, @choice.height(request, drafts_by_end))
    and @height >= 0.0
}

pub spec fn have_heights(drafts_by_end: [List<Draft>]) -> Bool {
  every drafts in drafts_by_end {
    every draft in drafts { draft.height >= 0.0 }
  }
}

// Decides which drafts the search goes on with, of all those that end at the same word.

import ./drafts { Draft }
import ./outlook { Outlook }
import ./request { Request }
import ./scoring { Targets }

// Heights that agree to within one such part of the frame differ only by rounding.
const height_parts = 1e12

// Names a draft that hasn't been built yet: drafts_by_end[start][index], with one more line.
pub data Choice { start: Size, index: Size }

// The estimate is the best score that it could go on to get, and is infinite if it can't fit.
type Candidate { choice: Choice, height: F64, estimate: F64 }

// Picks the drafts to keep, among those that hold one more word than any so far.
pub fn choose(
  request: Request,
  targets: Targets,
  outlook: Outlook,
  drafts_by_end: [List<Draft>],
) -> Set<Choice> {
  end = drafts_by_end.size
  var candidates = List<Candidate>()
  for start, drafts in drafts_by_end {
    strip = request.strip(start, end) else continue
    cost = targets.line_cost(strip, request.frame)
    for index, draft in drafts {
      height = strip.place(draft.height, request.options).bottom
      estimate = draft.cost + cost + outlook.least_cost(request, end, height)
      candidates.push(Candidate { choice: Choice { start, index }, height, estimate })
    }
  }

  var chosen = most_promising(request, candidates.filter(each => each.estimate.is_finite()))
  chosen.extend(shortest(request.options.count, candidates))
  chosen
}

// Drafts of the same height can be finished in the same ways, so only the best `count` of them can
// matter. Without that rule, a text whose words are all alike would fill the beam with reorderings
// of the same lines.
fn most_promising(request: Request, take candidates: List<Candidate>) -> Set<Choice> {
  Request { frame, options, .. } = request
  var queue = Heap.of(candidates, is_more_promising)
  var chosen = Set<Choice>(), seen_by_height = Map<u64, Int>()
  while chosen.size < max(options.breadth, options.count) {
    next = queue.pop(is_more_promising) else break
    edit seen =
      seen_by_height.get_or_insert((next.height / frame.height * height_parts).round().bits(), 0)
    seen += 1
    if seen <= options.count { chosen.add(next.choice) }
  }

  chosen
}

// The shortest drafts are kept however poor they look, since the promising ones may all turn out
// too tall. So if `count` arrangements fit, that many are found.
fn shortest(count: Int, take candidates: List<Candidate>) -> List<Choice> {
  var queue = Heap.of(candidates, is_shorter), chosen = List<Choice>()
  while chosen.size < count {
    next = queue.pop(is_shorter) else break
    chosen.push(next.choice)
  }

  chosen
}

fn is_more_promising(a: Candidate, b: Candidate) -> Bool { a.estimate < b.estimate }

fn is_shorter(a: Candidate, b: Candidate) -> Bool { a.height < b.height }

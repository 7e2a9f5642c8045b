// Estimates the best score that a draft could go on to get, so that the search can compare drafts
// that have used different amounts of the frame.
//
// Finishing a text within a given height is a knapsack problem, which a table can solve once the
// heights are whole numbers. So the frame's height is cut into bands. Lines are rounded down and
// the room for them is rounded up, which means that an estimate is never too high.

import ./request { Request }
import ./scoring { Targets }

const bands = 2048

// least_costs[start][room] is the least that the words from `start` on can add to the score in that
// many bands. It counts the height that they use as a saving, and is infinite if they don't fit.
pub type Outlook { least_costs: List<List<F64>> }
  claim every row in @least_costs { row.size == bands + 1 }

pub spec fn Outlook.word_count(self) -> Int { @least_costs.size - 1 }

pub fn Outlook.new(request: Request, targets: Targets) -> Outlook {
  proved require targets.word_count() == request.words.size
  claim result.word_count() == request.words.size

  Request { words, frame, options, .. } = request
  var least_costs = List.filled(words.size, List.filled(bands + 1, F64.infinity()))
  least_costs.push(List.filled(bands + 1, 0.0))

  // Only a draft that has a line is ever estimated, so each line here has a gap above it.
  for start in reverse 1..words.size {
    invariant least_costs.size == words.size + 1
      and every row in least_costs { row.size == bands + 1 }

    if not request.may_break(start) { continue }
    var best = List.filled(bands + 1, F64.infinity())
    for end in start + 1..=words.size {
      strip = request.strip(start, end) else break
      share = (options.gap + strip.height) / frame.height
      used = (share * F64(bands)).floor().to_int(0, bands) else continue
      cost = targets.line_cost(strip, frame) - options.height_weight * share
      rest = least_costs[end]
      for room in used..bands + 1 { best[room] = min(best[room], cost + rest[room - used]) }
    }

    least_costs[start] = best
  }

  Outlook { least_costs }
}

// Returns the least that a draft of this height, which holds the words before `start`, can still
// add to its score. That's infinite if the other words can't fit under it.
pub fn Outlook.least_cost(self, request: Request, start: Size, height: F64) -> F64 {
  proved require start <= @word_count() and height >= 0.0

  Request { frame, options, .. } = request
  if height > frame.height { return F64.infinity() }
  room = ((1.0 - height / frame.height) * F64(bands)).ceil().to_int(0, bands)
    else panic("the height is inside the frame")
  @least_costs[start][room] + scoring.unused_height_cost(height, frame, options)
}

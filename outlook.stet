// Estimates the best score that a draft could go on to get, so that the search can compare drafts
// that have used different amounts of the frame.
//
// Finishing a text within a given height is a knapsack problem, which a table can solve once the
// heights are whole numbers. So the frame's height is cut into bands. Lines are rounded down and
// the room for them is rounded up, which means that an estimate is never too high.
//
// That table counts all the height that widening could add as a saving, even past the frame's
// bottom. So where gaps can widen, there's a second one, which stops counting there but doesn't
// know what fits. Neither is ever too high, so the higher is the better estimate.

import ./request { Request }
import ./scoring { Targets }
import ./strips { Strip }

const bands = 2048

pub type Outlook {
  // least_costs[start][room] is the least that the words from `start` on can add to the score in
  // that many bands. It counts the height that they use as a saving, and is infinite if they don't
  // fit.
  least_costs: List<List<F64>>,
  // widened_costs[start][short] is the least that they can add to a draft that's that many bands
  // short at its widest, with the cost of what's still unused. It's empty if gaps can't widen.
  widened_costs: List<List<F64>>,
}
  claim every row in @least_costs { row.size == bands + 1 }
  claim every row in @widened_costs { row.size == bands + 1 }

// Names one of those two tables.
type TableKind = least | widened

pub spec fn Outlook.word_count(self) -> Int { @least_costs.size - 1 }

pub fn Outlook.new(request: Request, targets: Targets) -> Outlook {
  proved require targets.word_count() == request.words.size
  claim result.word_count() == request.words.size

  Outlook {
    least_costs: cost_table(:least, request, targets),
    widened_costs: if gain_per_gap(request) > 0.0 {
      cost_table(:widened, request, targets)
    } else {
      []
    },
  }
}

// Returns the share of the frame's height that one gap can gain by widening.
fn gain_per_gap(request: Request) -> F64 {
  scoring.slack_per_gap(request.options) / request.frame.height
}

// Works back from the text's end. Each word's row is the best of all the lines that can start at
// that word, each followed by the row of the word after it.
fn cost_table(kind: TableKind, request: Request, targets: Targets) -> List<List<F64>> {
  proved require targets.word_count() == request.words.size
  claim result.size == request.words.size + 1 and every row in result { row.size == bands + 1 }

  Request { words, options, .. } = request
  var rows = List.filled(words.size, List.filled(bands + 1, F64.infinity()))
  rows.push(match kind {
    :least => List.filled(bands + 1, 0.0)
    :widened => List.filled_by(bands + 1, short => options.height_weight * F64(short) / F64(bands))
  })

  // Only a draft that has a line is ever estimated, so each line here has a gap above it.
  for start in reverse 1..words.size {
    invariant rows.size == words.size + 1 and every row in rows { row.size == bands + 1 }

    if not request.may_break(start) { continue }
    var best = List.filled(bands + 1, F64.infinity())
    for end in start + 1..=request.latest_end(start) {
      strip = request.strip(start, end) else break
      match kind {
        :least => try_at_ordinary_gap(edit best, strip, rows[end], request, targets)
        :widened => try_at_widest_gap(edit best, strip, rows[end], request, targets)
      }
    }

    rows[start] = best
  }

  rows
}

// Lowers a row of `least_costs` wherever there's room for the line, and it does better.
fn try_at_ordinary_gap(
  edit best: [F64],
  strip: Strip,
  rest: [F64],
  request: Request,
  targets: Targets,
) {
  proved require best.size == rest.size == bands + 1
  proved require strip.start <= strip.end <= targets.word_count()
    and strip.is_in_range(request.frame)

  Request { frame, options, .. } = request
  share = (options.gap + strip.height) / frame.height
  used = (share * F64(bands)).floor().to_int(0, bands) else return
  cost = targets.line_cost(strip, frame) - options.height_weight * (share + gain_per_gap(request))
  for room in used..bands + 1 { best[room] = min(best[room], cost + rest[room - used]) }
}

// Lowers a row of `widened_costs` wherever the line does better, whether or not it fits. Here lines
// are rounded up and what's short is rounded down, so that this errs low too.
fn try_at_widest_gap(
  edit best: [F64],
  strip: Strip,
  rest: [F64],
  request: Request,
  targets: Targets,
) {
  proved require best.size == rest.size == bands + 1
  proved require strip.start <= strip.end <= targets.word_count()
    and strip.is_in_range(request.frame)

  Request { frame, options, .. } = request
  widest = options.max_gap else options.gap
  reach = whole_bands(((widest + strip.height) / frame.height * F64(bands)).ceil())
  cost = targets.line_cost(strip, frame)
  for short in 0..bands + 1 {
    best[short] = min(best[short], cost + rest[max(short - reach, 0)])
  }
}

// Widening stops at the frame's height. So a line can't cover more than all the bands, and a draft
// can't be short by less than none.
fn whole_bands(count: F64) -> Int { count.to_int_clamped(0, bands) }

// Returns the least that a draft which holds the words before `start` can still add to its score.
// That's infinite if the other words can't fit under it. `height` is the draft's at the ordinary
// gap, and `slack` is the length that widening all its gaps could add, as in a Draft.
pub fn Outlook.least_cost(self, request: Request, start: Size, height: F64, slack: F64) -> F64 {
  proved require start <= @word_count() and height >= 0.0

  Request { frame, options, .. } = request
  if height > frame.height { return F64.infinity() }
  room = ((1.0 - height / frame.height) * F64(bands)).ceil().to_int(0, bands)
    else panic("the height is inside the frame")
  least = @least_costs[start][room] + scoring.unused_height_cost(height + slack, frame, options)
  widened = @widened_costs.get(start) else return least
  max(least, widened[whole_bands(((1.0 - (height + slack) / frame.height) * F64(bands)).floor())])
}

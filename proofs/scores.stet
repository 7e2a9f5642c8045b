// Shows that the search adds up the formula's score, and that no part of that depends on which
// words start a new line. Only the cost of the unused height depends on the height weight.

import ../drafts { Draft }
import ../formula
import ../headline { Frame, Options, Word }
import ../request { Request }
import ../rules { are_alike, are_options_alike }
import ../strips { Strip }

pub proof fn one_more_line(draft: Draft, next: Draft, strip: Strip, request: Request) {
  spec words = request.words
  spec frame = request.frame
  spec options = request.options

  require draft.is_sound(strip.start, request), strip.is_fit_of(words, frame, options)
  require next.breaks() == draft.breaks() + [strip.end]
  require identical(next.height, strip.place(draft.height, options).bottom)
  require identical(next.slack, draft.next_slack(strip.start, options))
  require identical(
    next.cost,
    draft.cost + formula.line_cost(words, strip.start, strip.end, frame, options),
  )

  claim next.is_scored(request)

  prove (draft.breaks().last() else 0) == strip.start
  prove identical(next.breaks()[..next.breaks().size - 1], draft.breaks())
}

pub proof fn same_sums(
  breaks: [Int],
  a: [Word],
  b: [Word],
  frame: Frame,
  options: Options,
  other: Options,
) {
  require are_alike(a, b), are_options_alike(options, other)
  decreases breaks.size
  claim identical(
    formula.height(breaks, a, frame, options),
    formula.height(breaks, b, frame, other),
  )
  claim identical(formula.cost(breaks, a, frame, options), formula.cost(breaks, b, frame, other))
  claim identical(formula.slack(breaks, options), formula.slack(breaks, other))

  if breaks.last() is some(end) {
    above = breaks[..breaks.size - 1]
    same_sums(above, a, b, frame, options, other)
    same_line(a, b, above.last() else 0, end, frame, options, other)
  }
}

proof fn same_line(
  a: [Word],
  b: [Word],
  start: Int,
  end: Int,
  frame: Frame,
  options: Options,
  other: Options,
) {
  require are_alike(a, b), are_options_alike(options, other)

  spec tall = rules.line_height(a, start, end, frame, options)
  claim identical(tall, rules.line_height(b, start, end, frame, other))
  claim identical(
    formula.line_cost(a, start, end, frame, options),
    formula.line_cost(b, start, end, frame, other),
  )

  same_measures(a, b, start, end, options, other)
  scale = rules.line_scale(a, start, end, frame, options)
  same_emphasis(a, b, start, end, scale, tall, frame, options, other)
}

pub proof fn same_measures(
  a: [Word],
  b: [Word],
  start: Int,
  end: Int,
  options: Options,
  other: Options,
) {
  require are_alike(a, b), are_options_alike(options, other)
  decreases max(end, 0)
  claim identical(rules.natural_width(a, start, end), rules.natural_width(b, start, end))
  claim identical(rules.natural_ascent(a, start, end), rules.natural_ascent(b, start, end))
  claim identical(rules.natural_descent(a, start, end), rules.natural_descent(b, start, end))
  claim identical(rules.line_limit(a, start, end, options), rules.line_limit(b, start, end, other))

  if end > 0 { same_measures(a, b, start, end - 1, options, other) }
}

proof fn same_emphasis(
  a: [Word],
  b: [Word],
  start: Int,
  end: Int,
  scale: F64,
  tall: F64,
  frame: Frame,
  options: Options,
  other: Options,
) {
  require are_alike(a, b), are_options_alike(options, other)
  decreases max(end, 0)
  claim identical(
    formula.emphasis(a, start, end, scale, tall, frame, options),
    formula.emphasis(b, start, end, scale, tall, frame, other),
  )

  same_totals(a, b, a.size, options, other)
  same_totals(formula.unweighted(a), formula.unweighted(b), a.size, options, other)
  if end > 0 {
    same_emphasis(a, b, start, end - 1, scale, tall, frame, options, other)
  }
}

proof fn same_totals(a: [Word], b: [Word], count: Int, options: Options, other: Options) {
  require are_alike(a, b), are_options_alike(options, other), 0 <= count <= a.size
  decreases count
  claim identical(formula.word_area(a, count), formula.word_area(b, count))
  claim identical(formula.gap_area(a, count, options), formula.gap_area(b, count, other))
  claim identical(formula.total_weight(a[..count]), formula.total_weight(b[..count]))

  if count > 0 { same_totals(a, b, count - 1, options, other) }
}

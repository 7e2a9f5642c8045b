// Shows that two requests give the same breaks the same sizes and costs, if they agree on all that
// those go by.

import ../formula
import ../request { Request }
import ../rules

// A line's size and cost go by the words, the frame and the options. They don't go by the phrases,
// the new lines or the height weight, so those may differ.
pub spec fn agree(one: Request, other: Request) -> Bool {
  rules.differ_only_in_new_lines(one.words, other.words)
    and identical(one.frame, other.frame)
    and rules.differ_only_in_height_weight(one.options, other.options)
}

pub proof fn same_sums(breaks: [Int], one: Request, other: Request) {
  require agree(one, other)
  decreases breaks.size
  claim identical(
    formula.height(breaks, one.words, one.frame, one.options),
    formula.height(breaks, other.words, other.frame, other.options),
  )
  claim identical(
    formula.cost(breaks, one.words, one.frame, one.options),
    formula.cost(breaks, other.words, other.frame, other.options),
  )
  claim identical(formula.slack(breaks, one.options), formula.slack(breaks, other.options))

  if breaks.last() is some(end) {
    above = breaks[..breaks.size - 1]
    same_sums(above, one, other)
    same_line(above.last() else 0, end, one, other)
  }
}

proof fn same_line(start: Int, end: Int, one: Request, other: Request) {
  require agree(one, other)

  spec tall = rules.line_height(one.words, start, end, one.frame, one.options)
  claim identical(tall, rules.line_height(other.words, start, end, other.frame, other.options))
  claim identical(
    formula.line_cost(one.words, start, end, one.frame, one.options),
    formula.line_cost(other.words, start, end, other.frame, other.options),
  )

  same_measures(start, end, one, other)
  scale = rules.line_scale(one.words, start, end, one.frame, one.options)
  same_emphasis(start, end, scale, tall, one, other)
}

pub proof fn same_measures(start: Int, end: Int, one: Request, other: Request) {
  require agree(one, other)
  decreases max(end, 0)
  claim identical(
    rules.natural_width(one.words, start, end),
    rules.natural_width(other.words, start, end),
  )
  claim identical(
    rules.natural_ascent(one.words, start, end),
    rules.natural_ascent(other.words, start, end),
  )
  claim identical(
    rules.natural_descent(one.words, start, end),
    rules.natural_descent(other.words, start, end),
  )
  claim identical(
    rules.line_limit(one.words, start, end, one.options),
    rules.line_limit(other.words, start, end, other.options),
  )

  if end > 0 { same_measures(start, end - 1, one, other) }
}

proof fn same_emphasis(start: Int, end: Int, scale: F64, tall: F64, one: Request, other: Request) {
  require agree(one, other)
  decreases max(end, 0)
  claim identical(
    formula.emphasis(one.words, start, end, scale, tall, one.frame, one.options),
    formula.emphasis(other.words, start, end, scale, tall, other.frame, other.options),
  )

  same_totals(one.words.size, one, other)
  same_totals(
    one.words.size,
    Request { ..one, words: formula.unweighted(one.words) },
    Request { ..other, words: formula.unweighted(other.words) },
  )

  if end > 0 { same_emphasis(start, end - 1, scale, tall, one, other) }
}

proof fn same_totals(count: Int, one: Request, other: Request) {
  require agree(one, other), 0 <= count <= one.words.size
  decreases count
  claim identical(formula.word_area(one.words, count), formula.word_area(other.words, count))
  claim identical(
    formula.gap_area(one.words, count, one.options),
    formula.gap_area(other.words, count, other.options),
  )
  claim identical(
    formula.total_weight(one.words[..count]),
    formula.total_weight(other.words[..count]),
  )

  if count > 0 { same_totals(count - 1, one, other) }
}

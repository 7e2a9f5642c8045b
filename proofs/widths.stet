// Shows that a run of words which is too wide for a line of its own is too wide for any line, and
// that no line can hold a word whose limit is too small.

import ../headline { Line, Phrase, Word }
import ../request { Request }
import ../rules { natural_width }

pub proof fn rules_out_every_way(run: Phrase, request: Request) {
  require rules.is_first_too_wide(run, request),
    rules.are_limits_usable(request.words, request.options)
  claim rules.has_no_way(request)

  prove every lines: List<Line> { not rules.is_way(lines, request) } by {
    if rules.is_way(lines, request) { no_line_reaches(run, lines, lines.size - 1, request) }
  }
}

// A line that got past the run's start would have to hold all of it.
proof fn no_line_reaches(run: Phrase, lines: [Line], at: Int, request: Request) {
  require rules.are_limits_usable(request.words, request.options)
  require rules.is_first_too_wide(run, request), rules.is_way(lines, request), 0 <= at < lines.size
  decreases at
  claim lines[at].end <= run.start

  if at > 0 { no_line_reaches(run, lines, at - 1, request) }
  line = lines[at]
  prove rules.is_sound_line(line, request) and line.start <= run.start
  if line.end > run.start {
    prove rules.is_between_phrases(request, line.end)
    more_words_are_wider(request.words, line.start, run.start, run.end, line.end)
    wider_is_smaller(request, line.start, run.start, run.end, line.end)
  }
}

proof fn wider_is_smaller(
  request: Request,
  start: Int,
  inner_start: Int,
  inner_end: Int,
  end: Int,
) {
  require 0 <= start <= inner_start < inner_end <= end <= request.words.size
  require natural_width(request.words, inner_start, inner_end)
    <= natural_width(request.words, start, end)
  require rules.is_large_enough(request, start, end),
    rules.are_limits_usable(request.words, request.options)
  claim rules.is_large_enough(request, inner_start, inner_end)

  // A line can be large enough by the quotient or by the product, and rounding keeps both in order.
  spec inner = natural_width(request.words, inner_start, inner_end)
  spec outer = natural_width(request.words, start, end)
  prove request.frame.width / outer <= request.frame.width / inner
  prove inner * request.options.min_scale <= outer * request.options.min_scale
}

proof fn more_words_are_wider(
  words: [Word],
  start: Int,
  inner_start: Int,
  inner_end: Int,
  end: Int,
) {
  require 0 <= start <= inner_start < inner_end <= end <= words.size
  decreases end
  claim natural_width(words, inner_start, inner_end) <= natural_width(words, start, end)

  if inner_end < end {
    more_words_are_wider(words, start, inner_start, inner_end, end - 1)
  } else if inner_start + 1 < end {
    more_words_are_wider(words, start, inner_start, end - 1, end - 1)
  }
}

pub proof fn limit_rules_out_every_way(word: Int, request: Request) {
  require 0 <= word < request.words.size,
    rules.is_limit_too_small(request.words[word], request.options)
  claim rules.has_no_way(request)

  prove every lines: List<Line> { not rules.is_way(lines, request) } by {
    if rules.is_way(lines, request) { no_line_holds(word, lines, lines.size - 1, request) }
  }
}

// A line that held the word would be at most its limit, and at least min_scale.
proof fn no_line_holds(word: Int, lines: [Line], at: Int, request: Request) {
  require 0 <= word < request.words.size,
    rules.is_limit_too_small(request.words[word], request.options)
  require rules.is_way(lines, request), 0 <= at < lines.size
  decreases at
  claim lines[at].end <= word

  if at > 0 { no_line_holds(word, lines, at - 1, request) }
}

// What the caller asked for, and which lines that allows.

import ./headline { Distance, Frame, Options, Phrase, Problem, Word }
import ./rules
import ./strips { Strip }

pub data Request { words: [Word], phrases: [Phrase], frame: Frame, options: Options }

pub fn Request.with_height_weight(self, height_weight: Distance) -> Request {
  Request { ..self, options: Options { ..@options, height_weight } }
}

// Whether a line may end just before words[at], and another start there.
pub fn Request.may_break(self, at: Size) -> Bool {
  claim result == rules.is_between_phrases(self, at)

  not @phrases.any(phrase => phrase.start < at < phrase.end)
}

// A line that ends at `end` can't start before the last word that has to start one.
pub fn Request.earliest_start(self, end: Size) -> Size {
  proved require end <= @words.size
  claim every start in 0..end {
    (start >= result) == rules.skips_no_new_line(@words, start, end)
  }

  @words[..end].find_last_where(word => word.starts_line) else 0
}

// A line that starts at `start` can't go on past the next word that has to start one.
pub fn Request.latest_end(self, start: Size) -> Size {
  proved require start < @words.size

  following = @words[start + 1..].find_where(word => word.starts_line) else return @words.size
  start + 1 + following
}

// Returns the line that holds words[start..end], or none if it would be smaller than min_scale.
pub fn Request.strip(self, start: Size, end: Size) -> Strip? {
  require start < end <= @words.size
  claim (result is not none) == rules.is_large_enough(self, start, end)

  strip = strips.fit(@words, start, end, @frame, @options)
  if strip.scale >= @options.min_scale { strip } else { none }
}

// Returns why the request has to be refused however tall its frame is, if it does.
pub fn Request.first_fault(self) -> Problem? {
  if @phrases.first_where(phrase => phrase.end > @words.size) is some(phrase) {
    return :phrase_past_end(phrase)
  }

  if @first_limit_too_small() is some(at) { return :limit_too_small(at) }
  if @first_break_in_phrase() is some(at) { return :break_in_phrase(at) }
  if @first_too_wide() is some(run) { return :too_wide(run) }
  none
}

// Returns the position of the first word whose own limit is below min_scale.
fn Request.first_limit_too_small(self) -> Size? {
  @words.find_where(word => word.max_scale is some(limit) and limit < @options.min_scale)
}

// Returns the position of the first word that has to start a line where a phrase allows no break.
fn Request.first_break_in_phrase(self) -> Size? {
  claim if result is some(at) { rules.is_break_in_phrase(self, at) }
  claim every at in 0..(result else @words.size) { not rules.is_break_in_phrase(self, at) }

  for at, word in @words {
    if word.starts_line and not @may_break(at) { return at }
  }

  none
}

// Returns the first word or phrase that's too wide even for a line of its own.
fn Request.first_too_wide(self) -> Phrase? {
  claim if result is some(run) { rules.is_first_too_wide(run, self) }
  claim if result is none { rules.do_runs_fit(self, @words.size) }

  var start: Size = 0
  for end in 1..@words.size + 1 {
    // The run that's being read began at `start`, and all the runs before it fit.
    invariant start == rules.run_start(self, end) and rules.do_runs_fit(self, end - 1)

    if not @may_break(end) { continue }
    if @strip(start, end) is none { return Phrase { start, end } }
    start = end
  }

  none
}

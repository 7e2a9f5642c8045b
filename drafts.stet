// A draft is an arrangement of the text's first few words, which grows a line at a time.

import ./formula
import ./headline { Line, Options }
import ./request { Request }
import ./rules
import ./scoring
import ./strips { Strip }

// Drafts that start alike share those lines, so adding a line doesn't copy the ones above it.
type Lines = empty | more(Frozen<Lines>, Line)

pub type Draft {
  lines: Frozen<Lines>,
  // Its height with the ordinary gap, and how much widening the gaps could add to that.
  pub readonly height: F64,
  pub readonly slack: F64,
  // The sum of the lines' costs.
  pub readonly cost: F64,
}
  claim @cost >= 0.0 and @slack >= 0.0
  claim every line in sequence(@lines) { line.left == 0.0 }

pub fn Draft.empty() -> Draft {
  Draft { lines: Frozen.of(Lines.empty), height: 0.0, slack: 0.0, cost: 0.0 }
}

pub fn Draft.followed_by(self, strip: Strip, cost: F64, options: Options) -> Draft {
  proved require cost >= 0.0
  claim identical(result.all_lines(), @all_lines() + [strip.place(@height, options)])
  claim identical(result.height, strip.place(@height, options).bottom)

  line = strip.place(@height, options)
  Draft {
    lines: Frozen.of(Lines.more(@lines, line)),
    height: line.bottom,
    slack: @next_slack(strip.start, options),
    cost: @cost + cost,
  }
}

// Returns the slack that the draft will have with one more line, which begins at `start`.
pub fn Draft.next_slack(self, start: Size, options: Options) -> F64 {
  claim result >= 0.0

  if start == 0 { 0.0 } else { @slack + scoring.slack_per_gap(options) }
}

pub fn Draft.fits(self, request: Request) -> Bool { @height <= request.frame.height }

// Returns the score of a draft that holds all the words.
pub fn Draft.score(self, request: Request) -> F64 {
  claim if 0.0 <= @height <= request.frame.height { result >= 0.0 }

  Request { frame, options, .. } = request
  @cost + scoring.unused_height_cost(min(@height + @slack, frame.height), frame, options)
}

pub fn Draft.line_list(self) -> List<Line> {
  claim identical(result, @all_lines())

  var last_first = List<Line>(), rest = @lines
  while rest is :more(above, last) {
    invariant identical(sequence(rest) + last_first.reversed(), @all_lines())
    decreases sequence(rest).size

    last_first.push(last)
    rest = above
  }

  last_first.reverse()
  last_first
}

pub spec fn Draft.all_lines(self) -> [Line] { sequence(@lines) }

pub spec fn Draft.breaks(self) -> [Int] { rules.breaks_of(@all_lines()) }

pub spec fn Draft.is_sound(self, end: Int, request: Request) -> Bool {
  rules.is_block(@all_lines(), end, @height, request) and @is_scored(request)
}

pub spec fn Draft.is_scored(self, request: Request) -> Bool {
  opaque

  Request { words, frame, options, .. } = request
  identical(@height, formula.height(@breaks(), words, frame, options))
    and identical(@slack, formula.slack(@breaks(), options))
    and identical(@cost, formula.cost(@breaks(), words, frame, options))
}

// Each draft holds the first `end` words by the rules, and has the score that its breaks give it.
pub spec fn are_sound(drafts: [Draft], end: Int, request: Request) -> Bool {
  every draft in drafts { draft.is_sound(end, request) }
}

// No two have the same breaks.
pub spec fn are_different(drafts: [Draft]) -> Bool {
  every i in 0..drafts.size {
    every j in 0..i { drafts[i].breaks() != drafts[j].breaks() }
  }
}

spec fn sequence(lines: Lines) -> [Line] {
  :more(above, last) = lines else return []
  sequence(above) + [last]
}

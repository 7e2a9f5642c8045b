import ./headline { Frame, Options, Phrase, Word }
import ./strips

type Small = Int where 0 <= it <= 5
type Sketch { width: Small, ascent: Small, weight: Small, starts_line: Bool }
type Sketches = List<Sketch> where 2 <= it.size <= 7

fn words_of(text: [Sketch]) -> List<Word> {
  text.map(sketch => Word {
    width: F64(2 + 3 * sketch.width),
    space: 1.0,
    ascent: F64(3 + sketch.ascent),
    descent: 0.5,
    weight: F64(1 + sketch.weight),
  })
}

// Tries every way to set the words from `start` on under a draft of this height. Returns the least
// that one which ends above `floor` adds to the score.
fn cheapest_finish(
  request: Request,
  targets: Targets,
  start: Size,
  height: F64,
  floor: F64,
) -> F64 {
  Request { words, frame, options, .. } = request
  if height > floor { return F64.infinity() }
  if start == words.size { return scoring.unused_height_cost(height, frame, options) }
  var least = F64.infinity()
  for end in start + 1..=words.size {
    strip = request.strip(start, end) else continue
    rest = cheapest_finish(request, targets, end, strip.place(height, options).bottom, floor)
    least = min(least, targets.line_cost(strip, request.frame) + rest)
  }

  least
}

// Breaks the text where the sketches say, and returns each line's end and bottom.
fn sketched_drafts(text: [Sketch], request: Request) -> List<(Size, F64)> {
  var drafts = List<(Size, F64)>(), start: Size = 0, height = 0.0
  for end in 1..=text.size {
    if end < text.size and not text[end].starts_line { continue }
    strip = request.strip(start, end) else panic("there's no min_scale")
    height = strip.place(height, request.options).bottom
    drafts.push((end, height))
    start = end
  }

  drafts
}

// Rounding to bands only shows when there's no room to spare, so the frame is cut to fit.
test "an estimate is never too high, and is only too low by what a band for each line allows" (
  text: Sketches,
  gap: Small,
  pull: Small,
) {
  words = words_of(text)
  options = Options { gap: F64(gap), height_weight: F64(pull * pull) }
  loose = Request { words, phrases: [], frame: Frame { width: 60.0, height: 1e9 }, options }
  drafts = sketched_drafts(text, loose)
  frame = Frame { width: 60.0, height: drafts[drafts.size - 1].1 }
  request = Request { ..loose, frame }
  targets = Targets.new(words, frame, options)
  outlook = Outlook.new(request, targets)
  for (start, height) in drafts {
    estimate = outlook.least_cost(request, start, height, 0.0)
    expect estimate <= cheapest_finish(request, targets, start, height, frame.height) + 1e-9

    stretched = frame.height * (1.0 + F64(words.size - start + 1) / 2048.0)
    expect estimate >= cheapest_finish(request, targets, start, height, stretched) - 1e-9
  }
}

test "a draft has an estimate if the last word just fits under it, and none if it's far too tall" {
  words = List.filled(2, Word { width: 1.0, space: 0.0, ascent: 1.0, descent: 0.0 })
  frame = Frame { width: 1.0, height: 3.0 }
  request = Request { words, phrases: [], frame, options: Options {} }
  outlook = Outlook.new(request, Targets.new(words, frame, Options {}))
  expect outlook.least_cost(request, 1, 2.0, 0.0).is_finite()
  expect outlook.least_cost(request, 1, 2.01, 0.0) == F64.infinity()
  expect outlook.least_cost(request, 2, F64(3).nextafter(4.0), 0.0) == F64.infinity()
}

test "a draft whose height is lost in rounding has an estimate if the last word fills the frame" {
  words = List.filled(2, Word { width: 1.0, space: 0.0, ascent: 1.0, descent: 0.0 })
  frame = Frame { width: 1.0, height: 1.0 }
  request = Request { words, phrases: [], frame, options: Options {} }
  outlook = Outlook.new(request, Targets.new(words, frame, Options {}))
  expect outlook.least_cost(request, 1, 1e-18, 0.0).is_finite()
}

// The last word takes exactly half of the bands, and the room that's left is a hair less than half.
test "a draft has an estimate if the last word only fits because the heights' sum is rounded" {
  words = List.filled(2, Word { width: 1.0, space: 0.0, ascent: 1.0, descent: 0.0 })
  frame = Frame { width: 1.0, height: 2.0 }
  request = Request { words, phrases: [], frame, options: Options {} }
  height = F64(1).nextafter(2.0)
  expect height + 1.0 <= frame.height
  expect Outlook.new(request, Targets.new(words, frame, Options {}))
    .least_cost(request, 1, height, 0.0)
    .is_finite()
}

test "an estimate doesn't count on a break inside a phrase" {
  words = List.filled(3, Word { width: 1.0, space: 0.0, ascent: 1.0, descent: 0.0 })
  frame = Frame { width: 1.0, height: 3.0 }
  free = Request { words, phrases: [], frame, options: Options {} }
  tied = Request { ..free, phrases: [Phrase { start: 1, end: 3 }] }
  targets = Targets.new(words, frame, Options {})
  together = targets.line_cost(strips.fit(words, 1, 3, frame, Options {}), frame)
    + scoring.unused_height_cost(1.5, frame, Options {})
  expect Outlook.new(tied, targets).least_cost(tied, 1, 1.0, 0.0).is_near(together, 1e-9)
  expect Outlook.new(free, targets).least_cost(free, 1, 1.0, 0.0) < together - 0.1
}

test "an estimate doesn't count on a line that has a new line's word after its first" {
  var words = List.filled(3, Word { width: 1.0, space: 0.0, ascent: 1.0, descent: 0.0 })
  words[2].starts_line = true
  frame = Frame { width: 1.0, height: 3.0 }
  options = Options {}
  request = Request { words, phrases: [], frame, options }
  outlook = Outlook.new(request, Targets.new(words, frame, options))

  // Together the last two words would be half a unit high, and apart they're two.
  expect outlook.least_cost(request, 1, 1.0, 0.0).is_finite()
  expect outlook.least_cost(request, 1, 2.0, 0.0) == F64.infinity()
}

test "with widening, an estimate counts the cost of each new line" {
  var words = List.filled(3, Word { width: 1.0, space: 0.0, ascent: 1.0, descent: 0.0 })
  words[0].weight = 4.0
  words[2].starts_line = true
  frame = Frame { width: 1.0, height: 3.0 }
  options = Options { max_gap: 9.0 }
  request = Request { words, phrases: [], frame, options }
  targets = Targets.new(words, frame, options)
  apart = 2.0 * targets.line_cost(strips.fit(words, 1, 2, frame, options), frame)
  expect targets.line_cost(strips.fit(words, 1, 3, frame, options), frame) < apart - 0.1
  expect Outlook.new(request, targets).least_cost(request, 1, 1.0, 0.0).is_near(apart, 1e-9)
}

// Tries every way to finish a draft that would reach down to `widest` at the largest gap. Returns
// the least that one which ends above `floor` at the ordinary gap adds to the score.
fn cheapest_widened(
  request: Request,
  targets: Targets,
  start: Size,
  height: F64,
  widest: F64,
  floor: F64,
) -> F64 {
  Request { words, frame, options, .. } = request
  if height > floor { return F64.infinity() }
  if start == words.size {
    return options.height_weight * max(1.0 - widest / frame.height, 0.0)
  }

  var least = F64.infinity()
  for end in start + 1..=words.size {
    strip = request.strip(start, end) else continue
    lower = widest + (options.max_gap else options.gap) + strip.height
    rest =
      cheapest_widened(request, targets, end, strip.place(height, options).bottom, lower, floor)
    least = min(least, targets.line_cost(strip, frame) + rest)
  }

  least
}

test "with widening, an estimate is never too high, and is nearly the cost of some way to finish" (
  text: Sketches,
  widening: Small,
  room: Small,
  pull: Small,
) {
  words = words_of(text)
  extra = F64(1 + widening.pow(3))
  options = Options { gap: 2.0, max_gap: 2.0 + extra, height_weight: F64(pull * pull) }
  loose = Request { words, phrases: [], frame: Frame { width: 60.0, height: 1e9 }, options }
  drafts = sketched_drafts(text, loose)
  frame = Frame { width: 60.0, height: drafts[drafts.size - 1].1 + F64(room.pow(3)) }
  request = Request { ..loose, frame }
  targets = Targets.new(words, frame, options)
  outlook = Outlook.new(request, targets)
  for gaps, (start, height) in drafts {
    slack = F64(gaps) * extra
    estimate = outlook.least_cost(request, start, height, slack)
    best = cheapest_widened(request, targets, start, height, height + slack, frame.height)
    expect estimate <= best + 1e-9

    // The last word's estimates decide what's returned, so they have to be exact.
    if start == words.size { expect estimate.is_near(best, 1e-9) }
    unbounded = cheapest_widened(request, targets, start, height, height + slack, F64.infinity())
    expect estimate
      >= unbounded - options.height_weight * F64(words.size - start + 1) / 2048.0 - 1e-9
  }
}

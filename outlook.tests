import ./headline { Frame, Options, Phrase, Word }
import ./strips

type Small = Int where 0 <= it <= 5
type Sketch { width: Small, ascent: Small, weight: Small, starts_line: Bool }
type Sketches = List<Sketch> where 2 <= it.size <= 7

// Tries every way to set the words from `start` on under a draft of this height. Returns the least
// that one which ends above `floor` adds to the score.
fn cheapest_finish(
  request: Request,
  targets: Targets,
  start: Size,
  height: F64,
  floor: F64,
) -> F64 {
  Request { words, frame, options, .. } = request
  if height > floor { return F64.infinity() }
  if start == words.size { return scoring.unused_height_cost(height, frame, options) }
  var least = F64.infinity()
  for end in start + 1..=words.size {
    strip = request.strip(start, end) else continue
    rest = cheapest_finish(request, targets, end, strip.place(height, options).bottom, floor)
    least = min(least, targets.line_cost(strip, request.frame) + rest)
  }

  least
}

// Breaks the text where the sketches say, and returns each line's end and bottom.
fn sketched_drafts(text: [Sketch], request: Request) -> List<(Size, F64)> {
  var drafts = List<(Size, F64)>(), start: Size = 0, height = 0.0
  for end in 1..=text.size {
    if end < text.size and not text[end].starts_line { continue }
    strip = request.strip(start, end) else panic("there's no min_scale")
    height = strip.place(height, request.options).bottom
    drafts.push((end, height))
    start = end
  }

  drafts
}

// Rounding to bands only shows when there's no room to spare, so the frame is cut to fit.
test "an estimate is never too high, and is only too low by what a band for each line allows" (
  text: Sketches,
  gap: Small,
  pull: Small,
) {
  words = text.map(sketch => Word {
    width: F64(2 + 3 * sketch.width),
    space: 1.0,
    ascent: F64(3 + sketch.ascent),
    descent: 0.5,
    weight: F64(1 + sketch.weight),
  })

  options = Options { gap: F64(gap), height_weight: F64(pull * pull) }
  loose = Request { words, phrases: [], frame: Frame { width: 60.0, height: 1e9 }, options }
  drafts = sketched_drafts(text, loose)
  frame = Frame { width: 60.0, height: drafts[drafts.size - 1].1 }
  request = Request { ..loose, frame }
  targets = Targets.new(words, frame, options)
  outlook = Outlook.new(request, targets)
  for (start, height) in drafts {
    estimate = outlook.least_cost(request, start, height)
    expect estimate <= cheapest_finish(request, targets, start, height, frame.height) + 1e-9

    stretched = frame.height * (1.0 + F64(words.size - start + 1) / 2048.0)
    expect estimate >= cheapest_finish(request, targets, start, height, stretched) - 1e-9
  }
}

test "a draft has an estimate if the last word just fits under it, and none if it's far too tall" {
  words = List.filled(2, Word { width: 1.0, space: 0.0, ascent: 1.0, descent: 0.0 })
  frame = Frame { width: 1.0, height: 3.0 }
  request = Request { words, phrases: [], frame, options: Options {} }
  outlook = Outlook.new(request, Targets.new(words, frame, Options {}))
  expect outlook.least_cost(request, 1, 2.0).is_finite()
  expect outlook.least_cost(request, 1, 2.01) == F64.infinity()
  expect outlook.least_cost(request, 2, F64(3).nextafter(4.0)) == F64.infinity()
}

test "a draft whose height is lost in rounding has an estimate if the last word fills the frame" {
  words = List.filled(2, Word { width: 1.0, space: 0.0, ascent: 1.0, descent: 0.0 })
  frame = Frame { width: 1.0, height: 1.0 }
  request = Request { words, phrases: [], frame, options: Options {} }
  outlook = Outlook.new(request, Targets.new(words, frame, Options {}))
  expect outlook.least_cost(request, 1, 1e-18).is_finite()
}

// The last word takes exactly half of the bands, and the room that's left is a hair less than half.
test "a draft has an estimate if the last word only fits because the heights' sum is rounded" {
  words = List.filled(2, Word { width: 1.0, space: 0.0, ascent: 1.0, descent: 0.0 })
  frame = Frame { width: 1.0, height: 2.0 }
  request = Request { words, phrases: [], frame, options: Options {} }
  height = F64(1).nextafter(2.0)
  expect height + 1.0 <= frame.height
  expect Outlook.new(request, Targets.new(words, frame, Options {}))
    .least_cost(request, 1, height)
    .is_finite()
}

test "an estimate doesn't count on a break inside a phrase" {
  words = List.filled(3, Word { width: 1.0, space: 0.0, ascent: 1.0, descent: 0.0 })
  frame = Frame { width: 1.0, height: 3.0 }
  free = Request { words, phrases: [], frame, options: Options {} }
  tied = Request { ..free, phrases: [Phrase { start: 1, end: 3 }] }
  targets = Targets.new(words, frame, Options {})
  together = targets.line_cost(strips.fit(words, 1, 3, frame, Options {}), frame)
    + scoring.unused_height_cost(1.5, frame, Options {})
  expect Outlook.new(tied, targets).least_cost(tied, 1, 1.0).is_near(together, 1e-9)
  expect Outlook.new(free, targets).least_cost(free, 1, 1.0) < together - 0.1
}

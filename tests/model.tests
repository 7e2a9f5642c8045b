// Compares the package with a slow model that tries every set of breaks and shares no code with it.

import headline { Frame, Options, Word }
import random
import ./sketches { Case, Settings, Sketch, Sketches, Small, case_of, random_text }

// Its height is with the ordinary gap, which decides whether it fits.
type Candidate { breaks: List<Size>, height: F64, gap: F64, widened_height: F64, score: F64 }

// Finds by bisection the scale for a weight of 1 at which the words would cover the frame.
fn Case.base_scale(self) -> F64 {
  var drawn = copy @words, low = 0.0, high = 1e4
  drawn[drawn.size - 1].space = 0.0
  for _ in 0..100 {
    middle = (low + high) / 2.0
    area = drawn.sum(word => {
      scale = middle * word.weight
      (word.width + word.space) * scale * ((word.ascent + word.descent) * scale + @options.gap)
    })

    if area < @frame.width * (@frame.height + @options.gap) { low = middle } else { high = middle }
  }

  low
}

// No word's ideal scale is below half of what it would be with no weights.
fn Case.ideal_scales(self) -> List<F64> {
  even = Case { ..self, words: @words.map(word => Word { ..word, weight: 1.0 }) }.base_scale()
  base = @base_scale()
  @words.map(word => if base * word.weight < even / 2.0 { even / 2.0 } else { base * word.weight })
}

// Returns none if the breaks cut a phrase, miss a new line or need a line that's too small.
fn Case.candidate(self, breaks: List<Size>, ideals: [F64]) -> Candidate? {
  if @phrases.any(phrase => breaks.any(at => phrase.start < at and at < phrase.end)) { return none }
  for at in 1..@words.size {
    if @words[at].starts_line and not breaks.has(at) { return none }
  }

  var height = @options.gap * F64(breaks.size - 1), score = 0.0
  for index, end in breaks {
    start = breaks.get(index - 1) else 0
    line = @words[start..end]
    width = line.sum(word => word.width + word.space) - line[line.size - 1].space
    var scale = min(@frame.width / width, @options.max_scale else F64.infinity())
    for word in line { scale = min(scale, word.max_scale else F64.infinity()) }
    if scale < @options.min_scale { return none }
    ascent = try line.map(word => F64(word.ascent)).max()
    descent = try line.map(word => F64(word.descent)).max()
    height += scale * (ascent + descent)
    score += 1.0 - width * scale / @frame.width
    for at, word in line {
      share = word.weight / @words.sum(each => F64(each.weight))
      ratio = scale / ideals[start + at]
      area = word.width * (ascent + descent) * scale * scale / @frame.width / @frame.height
      score += share * ratio.ln().powi(2) + 2.0 * area * max(ratio, 1.0).ln().powi(2)
    }
  }

  gaps = F64(breaks.size - 1)
  var gap: F64 = @options.gap
  if @options.max_gap is some(widest) and breaks.size >= 2 and height < @frame.height {
    gap = min(widest, gap + (@frame.height - height) / gaps)
  }

  widened_height = height + gaps * (gap - @options.gap)
  score += @options.height_weight * (@frame.height - widened_height) / @frame.height
  Candidate { breaks, height, gap, widened_height, score }
}

fn Case.candidates(self) -> List<Candidate> {
  ideals = @ideal_scales()
  var all = List<Candidate>()
  for bits in 0..1 << (@words.size - 1) {
    var breaks = List<Size>()
    for at in 1..@words.size {
      if ((bits >> (at - 1)) & 1) == 1 { breaks.push(at) }
    }

    breaks.push(@words.size)
    if @candidate(breaks, ideals) is some(found) { all.push(found) }
  }

  all
}

fn Case.new_lines_in_phrases(self) -> List<Size> {
  var found = List<Size>()
  for phrase in @phrases {
    for at in phrase.start + 1..phrase.end {
      if @words[at].starts_line { found.push(at) }
    }
  }

  found
}

fn Case.expect_the_best(self) {
  all = @candidates()
  fitting = all.filter(each => each.height <= @frame.height).sorted_by(each => each.score)
  found = headline.arrange(@words, @frame, @options, @phrases) catch problem {
    expect fitting.is_empty()
    if all.map(each => each.height).min() is some(least) {
      expect problem is :too_tall(needed) and needed.is_near(least, 1e-9)
    } else if @words.find_where(word => (word.max_scale else 1e9) < @options.min_scale)
        is some(at) {
      expect problem == :limit_too_small(at)
    } else if @new_lines_in_phrases().min() is some(at) {
      expect problem == :break_in_phrase(at)
    } else {
      expect problem is :too_wide(_)
    }

    return
  }

  expect not fitting.is_empty() and found.size == min(fitting.size, @options.count)
  for rank, arrangement in found {
    // Arrangements with equal scores may come in either order.
    expect arrangement.score.is_near(fitting[rank].score, 1e-9)
    expect fitting.any(
      each => each.breaks == arrangement.breaks()
        and each.score.is_near(arrangement.score, 1e-9)
        and each.gap.is_near(arrangement.gap, 1e-9)
        and each.widened_height.is_near(arrangement.height, 1e-9)
    )
  }
}

test "it returns the best of all the ways to break a text" (text: Sketches, settings: Settings) {
  case_of(text, settings).expect_the_best()
}

test "it finds the best of 16,384 ways, though it only follows 256" {
  var rng = random.new(each(u64(1), 2, 3, 4, 5, 6))
  text = List.filled_by(15, _ => Sketch {
    width: rng.below(6),
    space: 2,
    ascent: rng.below(6),
    descent: rng.below(6),
    weight: rng.below(3),
    ties: 0,
  })

  height = u8(10 + rng.below(100))
  case_of(text, Settings { height, count: 2, gap: 1, pull: 2, least: 0, most: 0 }).expect_the_best()
}

// Ten words have 512 ways, so this is the longest text whose best are promised, and the first whose
// last word has to choose among them.
test "ten words get their best after widening" (seed: u64, settings: Settings, widening: Small) {
  text = random_text(10, seed)
  case_of(text, Settings { ..settings, widening, least: 0 }).expect_the_best()
}

test "it finds the best of 16,384 ways after widening, though it only follows 256" {
  text = random_text(15, each(u64(1), 2, 3))
  settings = Settings {
    height: 255,
    count: 2,
    gap: 1,
    pull: 4,
    least: 0,
    most: 1,
    widening: each(2, 3),
  }

  case_of(text, settings).expect_the_best()
}

// A break that was asked for late in the text has to be allowed for from the first line on.
test "it finds the best of the ways that a new line leaves, though it only follows 256" {
  var text = random_text(15, each(u64(1), 2))
  text[each(2, 13)].starts_line = true
  settings = Settings {
    height: 40,
    count: 2,
    gap: 1,
    pull: 4,
    least: 0,
    most: 0,
    has_new_lines: true,
  }

  case = case_of(text, settings)
  case.expect_the_best()
  Case { ..case, options: Options { ..case.options, max_gap: 9.0 } }.expect_the_best()
}

test "even the narrowest search finds as many as were asked for" (
  text: Sketches,
  settings: Settings,
) {
  case = case_of(text, settings)
  fitting = case.candidates().count(each => each.height <= case.frame.height)
  options = Options { ..case.options, breadth: 1 }
  found = headline.arrange(case.words, case.frame, options, case.phrases) catch _ { [] }
  expect found.size == min(fitting, options.count)
}

// With words that are all alike, a score only depends on how many lines there are of each length.
// So the best score is that of some arrangement whose lines never get longer.
fn Case.best_score_from(self, breaks: List<Size>, longest: Int, ideals: [F64]) -> F64 {
  done = breaks.last() else 0
  if done == @words.size {
    found = @candidate(breaks, ideals) else panic("there are no phrases or limits")
    return if found.height <= @frame.height { found.score } else { F64.infinity() }
  }

  var best = F64.infinity()
  for length in 1..=min(longest, @words.size - done) {
    best = min(best, @best_score_from(breaks + [done + length], length, ideals))
  }

  best
}

test "30 words that are all alike don't crowd out their best arrangement" {
  words = List.filled(30, Word { width: 3.0, space: 0.3, ascent: 0.73, descent: 0.0 })
  frame = Frame { width: 600.0, height: each(735.0, 1230.0, 1335.0, 1635.0, 1740.0) }
  case = Case { words, phrases: [], frame, options: Options { gap: 6.0 } }
  found = headline.arrange(words, frame, case.options)
  expect found[0].score.is_near(case.best_score_from([], 30, case.ideal_scales()), 1e-9)
}

// The first nine words are so flat that all 256 ways to break them are within a band of each other,
// and the last is only tall on a line of its own. Height is all that counts, so the taller a draft
// the better it looks, and the search can't tell that it's too tall until the last line.
fn misleading_case(frame_height: F64, options: Options) -> Case {
  var words = [1.0, 1.13, 1.29, 1.47, 1.71, 1.93, 2.23, 2.57, 2.99].map(width => Word {
    width,
    space: 0.1,
    ascent: 1e-5,
    descent: 0.0,
  })

  words.push(Word { width: 1.0, space: 0.1, ascent: 1.0, descent: 0.0 })
  Case {
    words,
    phrases: [],
    frame: Frame { width: 1.0, height: frame_height },
    options: Options { ..options, height_weight: 1e9 },
  }
}

test "ten words get their best arrangement at the default breadth, though 254 others look better" {
  roomy = misleading_case(2.0, Options {})
  tall = roomy.candidates().filter(each => each.breaks.has(9)).sorted_by(each => each.height)
  expect tall.size == 256

  // The shortest draft is always kept, so the second shortest is the hardest to find.
  rank = each(1, 2, 100, 254)
  case = misleading_case((tall[rank].height + tall[rank + 1].height) / 2.0, Options { count: 1 })
  best = case.candidates()
      .filter(each => each.height <= case.frame.height)
      .min_by(each => each.score)
    else panic("the shorter ones fit")
  expect best.breaks == tall[rank].breaks
  expect headline.arrange(case.words, case.frame, case.options)[0].breaks() == best.breaks
}

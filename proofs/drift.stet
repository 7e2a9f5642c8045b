// Shows how little rounding can add to a block's bottom, when it's moved down or widened.
// margins.stet says how the margins follow from each other.

import ./stacks { are_in_range, descends, stacked_bottom }
import ../headline { Frame }
import ../margins { drift_of_all_lines, drift_per_line, most_drift, safe_hair, thickest_hair }
import ../rules
import ../strips { Strip }

// A bottom has moved down by `extra`, give or take the rounding of `most_lines` lines.
pub spec fn is_lowered(before: F64, after: F64, extra: F64, frame: Frame) -> Bool {
  0.0 <= before <= frame.height
    and 0.0 <= after <= 1e10
    and (after - before - extra).abs() <= most_drift * frame.height
}

// A block that's lowered by clearly less than its room stays in the frame.
pub proof fn stays_inside(before: F64, after: F64, extra: F64, frame: Frame) {
  require is_lowered(before, after, extra, frame),
    0.0 <= extra <= frame.height - before - safe_hair * frame.height
  claim after <= frame.height
}

pub proof fn ends_at_bottom(before: F64, after: F64, extra: F64, frame: Frame) {
  require is_lowered(before, after, extra, frame), 0.0 <= extra <= frame.height
  require extra >= frame.height - before - thickest_hair * frame.height
  claim frame.height - after <= 1e-9 * frame.height
}

pub proof fn ends_in_middle(before: F64, after: F64, top: F64, frame: Frame) {
  require is_lowered(before, after, top, frame), 0.0 <= top <= (frame.height - before) / 2.0
  require top >= (frame.height - before) / 2.0 - thickest_hair * frame.height
  claim (top - (frame.height - after)).abs() <= 1e-9 * frame.height
}

// Sharing `extra` among the gaps lowers the block's bottom by about that much.
pub proof fn widening_adds_up(sized: [Strip], gap: F64, extra: F64, frame: Frame) {
  require are_in_range(sized, frame), 0.0 <= gap <= 1e9, 0.0 <= extra <= frame.height
  require 2 <= sized.size <= rules.most_lines,
    stacked_bottom(sized, sized.size, 0.0, gap) <= frame.height

  spec before = stacked_bottom(sized, sized.size, 0.0, gap)
  spec after = stacked_bottom(sized, sized.size, 0.0, gap + extra / F64(sized.size - 1))
  claim is_lowered(before, after, extra, frame)

  gaps = F64(sized.size - 1)
  each = extra / gaps
  descends(sized, sized.size, sized.size, 0.0, gap, frame)
  prove 0.0 <= each <= frame.height and (gaps * each - extra).abs() <= 1e-15 * frame.height
  drifts_little(sized, sized.size, 0.0, gap, each, gap + each, frame)
  prove F64(sized.size) * drift_per_line * frame.height <= drift_of_all_lines * frame.height
  prove (after - before - 0.0 - gaps * each).abs() <= drift_of_all_lines * frame.height
  descends(sized, sized.size, sized.size, 0.0, gap + each, frame)
  stays_near(after, before, gaps * each, extra, frame)
}

proof fn stays_near(after: F64, before: F64, added: F64, extra: F64, frame: Frame) {
  require 0.0 <= before <= frame.height,
    0.0 <= extra <= frame.height,
    0.0 <= after,
    0.0 <= added <= 2e9
  require (added - extra).abs() <= 1e-15 * frame.height,
    (after - before - 0.0 - added).abs() <= drift_of_all_lines * frame.height
  claim is_lowered(before, after, extra, frame)
}

// Starting at `top` lowers the block's bottom by about that much.
pub proof fn moving_adds_up(sized: [Strip], gap: F64, top: F64, frame: Frame) {
  require are_in_range(sized, frame), 0.0 <= gap <= 1e9, 0.0 <= top <= frame.height
  require 1 <= sized.size, stacked_bottom(sized, sized.size, 0.0, gap) <= frame.height

  spec before = stacked_bottom(sized, sized.size, 0.0, gap)
  spec after = stacked_bottom(sized, sized.size, top, gap)
  claim if sized.size <= rules.most_lines { is_lowered(before, after, top, frame) }

  descends(sized, sized.size, sized.size, 0.0, gap, frame)
  if sized.size <= rules.most_lines {
    drifts_little(sized, sized.size, top, gap, 0.0, gap, frame)
    prove F64(sized.size) * drift_per_line * frame.height <= drift_of_all_lines * frame.height
    prove F64(sized.size - 1) * 0.0 == 0.0
    prove (after - before - top - 0.0).abs() <= drift_of_all_lines * frame.height
    prove (after - before - 0.0 - top).abs() <= drift_of_all_lines * frame.height
    descends(sized, sized.size, sized.size, top, gap, frame)
    stays_near(after, before, top, top, frame)
  }
}

// After `count` lines, the bottom is lower by the top and by what the gaps gained, but for
// rounding.
spec fn is_near(after: F64, before: F64, top: F64, each: F64, count: Int, frame: Frame) -> Bool {
  (after - before - top - F64(count - 1) * each).abs() <= F64(count) * drift_per_line * frame.height
}

// Each line adds at most `drift_per_line` of the frame's height to the error.
//
// The lemmas below show that for one more line. They count on 9e-15 of it, since the allowance is
// rounded too. The line's sums use 4e-15, the product that counts the gaps uses 1e-15, and the rest
// covers the subtractions in `is_near`. Bounds such as 1.2 and 3.3 frames only say roughly how
// large each number is, which is what limits its rounding.
proof fn drifts_little(
  sized: [Strip],
  count: Int,
  top: F64,
  gap: F64,
  each: F64,
  wider: F64,
  frame: Frame,
) {
  require are_in_range(sized, frame), 1 <= count <= sized.size <= rules.most_lines
  require 0.0 <= gap <= 1e9,
    0.0 <= top <= frame.height,
    0.0 <= each <= frame.height,
    wider == gap + each
  require top + F64(sized.size - 1) * each <= 1.1 * frame.height
  require stacked_bottom(sized, sized.size, 0.0, gap) <= frame.height
  decreases count
  claim is_near(
    stacked_bottom(sized, count, top, wider),
    stacked_bottom(sized, count, 0.0, gap),
    top,
    each,
    count,
    frame,
  )

  descends(sized, count, sized.size, 0.0, gap, frame)
  prove 0.0 <= sized[count - 1].height <= 1e29
  if count == 1 {
    first_line_drifts(top, each, sized[0].height, frame)
  } else {
    drifts_little(sized, count - 1, top, gap, each, wider, frame)
    descends(sized, count - 1, count - 1, 0.0, gap, frame)
    descends(sized, count - 1, count - 1, top, wider, frame)
    prove F64(count - 1) <= F64(sized.size - 1)
    prove top + F64(count - 1) * each <= 1.2 * frame.height
    after = stacked_bottom(sized, count - 1, top, wider)
    before = stacked_bottom(sized, count - 1, 0.0, gap)
    next_line_drifts(
      after,
      before,
      top,
      gap,
      each,
      wider,
      sized[count - 1].height,
      count - 1,
      frame,
    )
  }
}

proof fn first_line_drifts(top: F64, each: F64, height: F64, frame: Frame) {
  require 0.0 <= top <= frame.height,
    0.0 <= each <= frame.height,
    0.0 <= height,
    0.0 + height <= frame.height
  claim is_near(top + height, 0.0 + height, top, each, 1, frame)
}

proof fn next_line_drifts(
  after: F64,
  before: F64,
  top: F64,
  gap: F64,
  each: F64,
  wider: F64,
  height: F64,
  count: Int,
  frame: Frame,
) {
  require 1 <= count < rules.most_lines,
    0.0 <= gap <= 1e9,
    0.0 <= top <= frame.height,
    0.0 <= each <= frame.height
  require wider == gap + each,
    0.0 <= height <= 1e29,
    0.0 <= before,
    before + gap + height <= frame.height
  require 0.0 <= after, top + F64(count) * each <= 1.2 * frame.height
  require is_near(after, before, top, each, count, frame)
  claim is_near(after + wider + height, before + gap + height, top, each, count + 1, frame)

  prove before <= frame.height and gap <= frame.height and height <= frame.height
  prove 0.0 <= F64(count) * each <= 1.2 * frame.height

  one_more_gap(count, each, frame)
  one_more_part(count, frame)
  added = F64(count - 1) * each
  allowed = F64(count) * drift_per_line * frame.height
  next_allowed = F64(count + 1) * drift_per_line * frame.height
  stays_bounded(after, before, top, added, allowed, frame)
  sums_drift(
    after,
    before,
    top,
    gap,
    each,
    wider,
    height,
    added,
    F64(count) * each,
    allowed,
    next_allowed,
    frame,
  )
}

proof fn one_more_gap(count: Int, each: F64, frame: Frame) {
  require 1 <= count < rules.most_lines,
    0.0 <= each <= frame.height,
    F64(count) * each <= 1.2 * frame.height
  claim 0.0 <= F64(count - 1) * each <= F64(count) * each
  claim (F64(count) * each - F64(count - 1) * each - each).abs() <= 1e-15 * frame.height
}

proof fn one_more_part(count: Int, frame: Frame) {
  require 1 <= count < rules.most_lines

  spec allowed = F64(count) * drift_per_line * frame.height
  spec next_allowed = F64(count + 1) * drift_per_line * frame.height
  claim 0.0 <= allowed <= 1e-9 * frame.height and 0.0 <= next_allowed <= 1e-9 * frame.height
  claim next_allowed - allowed >= 9e-15 * frame.height
}

proof fn stays_bounded(after: F64, before: F64, top: F64, added: F64, allowed: F64, frame: Frame) {
  require 0.0 <= after,
    0.0 <= before <= frame.height,
    0.0 <= top <= frame.height,
    0.0 <= added <= 1.2 * frame.height
  require (after - before - top - added).abs() <= allowed <= 1e-9 * frame.height
  claim after <= 3.3 * frame.height

  prove after <= 1e10
}

// This is the step of `next_line_drifts` with a name for each product, which leaves only sums.
proof fn sums_drift(
  after: F64,
  before: F64,
  top: F64,
  gap: F64,
  each: F64,
  wider: F64,
  height: F64,
  added: F64,
  next_added: F64,
  allowed: F64,
  next_allowed: F64,
  frame: Frame,
) {
  spec whole = frame.height

  require 0.0 <= after <= 3.3 * whole, 0.0 <= before <= whole, 0.0 <= top <= whole
  require 0.0 <= gap <= whole, 0.0 <= each <= whole, 0.0 <= height <= whole, wider == gap + each
  require before + gap + height <= whole
  require 0.0 <= added <= next_added <= 1.2 * whole,
    (next_added - added - each).abs() <= 1e-15 * whole
  require 0.0 <= allowed <= 1e-9 * whole,
    0.0 <= next_allowed <= 1e-9 * whole,
    next_allowed - allowed >= 9e-15 * whole
  require (after - before - top - added).abs() <= allowed

  claim (after + wider + height - (before + gap + height) - top - next_added).abs() <= next_allowed

  apart = after - before
  next_apart = after + wider + height - (before + gap + height)
  prove (next_apart - apart - each).abs() <= 4e-15 * whole by {
    cases apart >= 0.0
    cases next_apart >= 0.0
  }

  prove -whole <= apart <= 3.4 * whole and -whole <= next_apart <= 4.5 * whole
  errors_add(apart, next_apart, top, each, added, next_added, allowed, next_allowed, frame)
}

proof fn errors_add(
  apart: F64,
  next_apart: F64,
  top: F64,
  each: F64,
  added: F64,
  next_added: F64,
  allowed: F64,
  next_allowed: F64,
  frame: Frame,
) {
  spec whole = frame.height

  require -whole <= apart <= 3.4 * whole,
    -whole <= next_apart <= 4.5 * whole,
    0.0 <= top <= whole,
    0.0 <= each <= whole
  require (next_apart - apart - each).abs() <= 4e-15 * whole
  require 0.0 <= added <= next_added <= 1.2 * whole,
    (next_added - added - each).abs() <= 1e-15 * whole
  require 0.0 <= allowed <= 1e-9 * whole,
    0.0 <= next_allowed <= 1e-9 * whole,
    next_allowed - allowed >= 9e-15 * whole
  require (apart - top - added).abs() <= allowed

  claim (next_apart - top - next_added).abs() <= next_allowed by {
    cases apart - top >= 0.0
    cases next_apart - top >= 0.0
    cases next_apart - apart >= 0.0
  }
}

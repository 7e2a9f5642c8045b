// Shows that widening and placing take a block to within a hair of where it should be. For each,
// one lemma gives `usable` what it needs, and another says what follows from its answer.

part of finishing

proof fn widening_rounds_little(sized: [Strip], gap: F64, frame: Frame) {
  require are_in_range(sized, frame), sized.size >= 2, 0.0 <= gap <= 1e9
  require stacked_bottom(sized, sized.size, 0.0, gap) <= frame.height

  spec before = stacked_bottom(sized, sized.size, 0.0, gap)
  spec gaps = F64(sized.size - 1)
  claim 0.0 <= frame.height - before <= frame.height
  claim every extra: F64 {
    if sized.size <= rules.most_lines
        and 0.0 < extra <= frame.height - before - margins.safe_hair * frame.height {
      stacked_bottom(sized, sized.size, 0.0, gap + extra / gaps) <= frame.height
    }
  } by {
    prove 0.0 <= extra <= frame.height
    drift.widening_adds_up(sized, gap, extra, frame)
    after = stacked_bottom(sized, sized.size, 0.0, gap + extra / gaps)
    drift.stays_inside(before, after, extra, frame)
  }

  stacks.descends(sized, sized.size, sized.size, 0.0, gap, frame)
}

proof fn widening_fills_frame(sized: [Strip], gap: F64, max_gap: F64, used: F64, frame: Frame) {
  require are_in_range(sized, frame), sized.size >= 2, 0.0 <= gap <= max_gap <= 1e9

  spec before = stacked_bottom(sized, sized.size, 0.0, gap)
  spec wider = gap + used / F64(sized.size - 1)
  spec after = stacked_bottom(sized, sized.size, 0.0, wider)

  require before <= frame.height,
    not (stacked_bottom(sized, sized.size, 0.0, max_gap) <= frame.height)
  require 0.0 <= used <= frame.height, used == 0.0 or after <= frame.height
  require if sized.size <= rules.most_lines {
    used >= frame.height - before - margins.thickest_hair * frame.height
  }

  claim after <= frame.height and gap <= wider < max_gap
  claim if sized.size <= rules.most_lines { frame.height - after <= 1e-9 * frame.height }

  if used == 0.0 { stacks.wider_is_lower(sized, sized.size, wider, gap, frame) }

  // This gap fits and max_gap doesn't, so it's the narrower.
  if max_gap <= wider {
    stacks.wider_is_lower(sized, sized.size, max_gap, wider, frame)
  }

  if sized.size <= rules.most_lines {
    drift.widening_adds_up(sized, gap, used, frame)
    drift.ends_at_bottom(before, after, used, frame)
  }
}

proof fn moving_rounds_little(sized: [Strip], gap: F64, wanted: F64, frame: Frame) {
  require are_in_range(sized, frame), sized.size >= 1, 0.0 <= gap <= 1e9

  spec before = stacked_bottom(sized, sized.size, 0.0, gap)
  spec room = frame.height - before

  require before <= frame.height, wanted == room or wanted == room / 2.0

  claim 0.0 <= wanted <= frame.height
  claim every top: F64 {
    if sized.size <= rules.most_lines and 0.0 < top <= wanted - margins.safe_hair * frame.height {
      stacked_bottom(sized, sized.size, top, gap) <= frame.height
    }
  } by {
    prove 0.0 <= top <= room - margins.safe_hair * frame.height <= frame.height
    drift.moving_adds_up(sized, gap, top, frame)
    drift.stays_inside(before, stacked_bottom(sized, sized.size, top, gap), top, frame)
  }

  stacks.descends(sized, sized.size, sized.size, 0.0, gap, frame)
  prove 0.0 <= room / 2.0 <= room <= frame.height
}

proof fn moving_places_block(
  sized: [Strip],
  gap: F64,
  wanted: F64,
  top: F64,
  frame: Frame,
  options: Options,
) {
  require are_in_range(sized, frame),
    sized.size >= 1,
    0.0 <= gap <= 1e9,
    options.placement is not :top

  spec before = stacked_bottom(sized, sized.size, 0.0, gap)
  spec after = stacked_bottom(sized, sized.size, top, gap)
  spec room = frame.height - before

  require before <= frame.height,
    identical(wanted, if options.placement is :middle { room / 2.0 } else { room })
  require 0.0 <= top <= wanted <= frame.height
  require if sized.size <= rules.most_lines { top >= wanted - margins.thickest_hair * frame.height }

  claim rules.is_placed(sized.size, top, after, frame, options)

  drift.moving_adds_up(sized, gap, top, frame)
  if sized.size > rules.most_lines { return }
  if options.placement is :middle {
    drift.ends_in_middle(before, after, top, frame)
  } else {
    drift.ends_at_bottom(before, after, top, frame)
  }
}

// A block that fills the frame is at its top, middle and bottom at once.
proof fn full_block_is_placed(count: Int, bottom: F64, frame: Frame, options: Options) {
  require 0.0 <= bottom <= frame.height
  require if count <= rules.most_lines { frame.height - bottom <= 1e-9 * frame.height }
  claim rules.is_placed(count, 0.0, bottom, frame, options) and bottom - 0.0 == bottom
}

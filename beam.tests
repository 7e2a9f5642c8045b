import ./headline { Frame, Options }
import ./strips { Strip }

fn draft_of(line_count: Size, options: Options) -> Draft {
  var draft = Draft.empty()
  for start in 0..line_count {
    strip = Strip {
      start,
      end: start + 1,
      scale: 1.0,
      width: 1.0,
      ascent: 1.0,
      height: 1.0,
      is_limited: false,
    }

    draft = draft.followed_by(strip, 0.0, options)
  }

  draft
}

// Returns the positions of the candidates that are kept, given each one's height and estimate, and
// how many lines it has above its last.
fn kept(options: Options, figures: [(F64, F64)], lines_above: [Size] = []) -> List<Size> {
  request = Request { words: [], phrases: [], frame: Frame { width: 1.0, height: 100.0 }, options }
  candidates = List.filled_by(figures.size, index => Candidate {
    choice: Choice { start: lines_above.get(index) else 0, index },
    height: figures[index].0,
    estimate: figures[index].1,
  })

  drafts_by_end = List.filled_by(3, end => List.filled(figures.size, draft_of(end, options)))
  most_promising(request, drafts_by_end, candidates).keys().map(choice => choice.index).sorted()
}

test "the beam is as broad as the larger of breadth and count" {
  figures = [(10.0, 4.0), (20.0, 1.0), (30.0, 3.0), (40.0, 2.0)]
  expect kept(Options { breadth: 1, count: 1 }, figures) == [1]
  expect kept(Options { breadth: 3, count: 1 }, figures) == [1, 2, 3]
  expect kept(Options { breadth: 1, count: 3 }, figures) == [1, 2, 3]
}

test "of drafts whose heights differ only by rounding, a full beam keeps the best `count`" {
  figures = [(50.0, 3.0), (F64(50).nextafter(0.0), 1.0), (F64(50).nextafter(99.0), 2.0), (9.0, 4.0)]
  expect kept(Options { breadth: 3, count: 2 }, figures) == [1, 2, 3]
  expect kept(Options { breadth: 4, count: 2 }, figures) == [0, 1, 2, 3]
}

test "drafts whose heights differ by two parts in 10^12 of the frame don't displace each other" {
  figures = [(50.0, 1.0), (50.0 + 2e-10, 2.0), (9.0, 3.0)]
  expect kept(Options { breadth: 2, count: 1 }, figures) == [0, 1]
}

test "drafts of the same height don't displace each other if one can be widened further" {
  figures = [(50.0, 1.0), (50.0, 2.0), (9.0, 3.0)]
  widening = Options { breadth: 2, count: 1, max_gap: 10.0 }
  expect kept(widening, figures, [0, 1]) == [0, 1] and kept(widening, figures, [1, 2]) == [0, 1]
  expect kept(widening, figures, [2, 2]) == [0, 2]
  expect kept(Options { ..widening, max_gap: none }, figures, [0, 1]) == [0, 2]
}

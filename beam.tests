import ./headline { Frame, Options }

// Returns the positions of the candidates that are kept, given each one's height and estimate.
fn kept(options: Options, figures: [(F64, F64)], slacks: [F64] = []) -> List<Size> {
  request = Request { words: [], phrases: [], frame: Frame { width: 1.0, height: 100.0 }, options }
  candidates = List.filled_by(figures.size, index => Candidate {
    choice: Choice { start: 0, index },
    height: figures[index].0,
    slack: slacks.get(index) else 0.0,
    estimate: figures[index].1,
  })

  most_promising(request, candidates).keys().map(choice => choice.index).sorted()
}

test "the beam is as broad as the larger of breadth and count" {
  figures = [(10.0, 4.0), (20.0, 1.0), (30.0, 3.0), (40.0, 2.0)]
  expect kept(Options { breadth: 1, count: 1 }, figures) == [1]
  expect kept(Options { breadth: 3, count: 1 }, figures) == [1, 2, 3]
  expect kept(Options { breadth: 1, count: 3 }, figures) == [1, 2, 3]
}

test "of drafts whose heights differ only by rounding, a full beam keeps the best `count`" {
  figures = [(50.0, 3.0), (F64(50).nextafter(0.0), 1.0), (F64(50).nextafter(99.0), 2.0), (9.0, 4.0)]
  expect kept(Options { breadth: 3, count: 2 }, figures) == [1, 2, 3]
  expect kept(Options { breadth: 4, count: 2 }, figures) == [0, 1, 2, 3]
}

test "drafts whose heights differ by two parts in 10^12 of the frame don't displace each other" {
  figures = [(50.0, 1.0), (50.0 + 2e-10, 2.0), (9.0, 3.0)]
  expect kept(Options { breadth: 2, count: 1 }, figures) == [0, 1]
}

test "drafts of the same height don't displace each other if one can be widened further" {
  figures = [(50.0, 1.0), (50.0, 2.0), (9.0, 3.0)]
  expect kept(Options { breadth: 2, count: 1 }, figures, [10.0, 20.0, 0.0]) == [0, 1]
  expect kept(Options { breadth: 2, count: 1 }, figures, [10.0, 10.0, 0.0]) == [0, 2]
}
